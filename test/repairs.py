#!/usr/bin/env python3
"""Repairs a table of 2,000 papers and 1,000 reviewers with the built server, after ten dropouts.
With the argument `short`, it goes on to a table that's all holes, for which reviewers run short.

The rows are put straight into the database, to save time.
"""
import sys
import served
from served import CHAIR, sql


def count(rows):
    return int(sql(f"select count(*) from {rows}"))


def count_added(repair):
    changes = chair.call(200, "GET", f"/runs/{repair['id']}/changes")["papers"]
    return sum(len(change["added"]) for change in changes)


def repair_after_ten_dropouts():
    sql("create table was as select * from assignment")
    for reviewer in range(1, 11):
        chair.call(204, "POST", f"/reviewers/{reviewer}/dropout")
    freed = count("was join reviewer on address = was.reviewer where load_cap = 0")
    assert freed > 10

    repair = chair.run("/repairs", within=300)
    assert (repair["assigned"], repair["unassigned"], repair["is_best"]) == (2000, 0, True)
    assert count("(table was except table assignment) lost") == freed
    assert count("assignment join reviewer on address = assignment.reviewer where load_cap = 0") == 0
    assert count_added(repair) == freed


def repair_short_handed():
    """Reviewer 1 has a seat on every paper, and drops out. Each of the others has four papers, and
    room for no more. Two thirds of the papers can then be covered, each by two old members and a
    third from a paper that's left out."""
    sql("""
        begin;
        update reviewer set load_cap = case when id = 1 then 2000 else 4 end;
        delete from assignment;
        insert into assignment
          select paper.id, address
          from paper, unnest(array[1, 2 + paper.id % 999, 2 + (paper.id + 1 + paper.id / 1000 * 30) % 999]) seat
            join reviewer on reviewer.id = seat
          where paper.id <= 1998;
        delete from paper where id > 1998;
        commit""")
    chair.call(204, "POST", "/reviewers/1/dropout")
    unassigned = chair.call(200, "GET", "/assignments")["unassigned"]
    assert [paper["reason"] for paper in unassigned] == ["reviewer_left"] * 1998

    repair = chair.run("/repairs", within=300)
    assert (repair["assigned"], repair["unassigned"]) == (1332, 666)
    assert count_added(repair) == 1332


with served.server() as chair:
    served.add_reviewers([f"r{i}@u{i}.edu" for i in range(1, 1001)], 8)
    sql(f"""
        insert into paper (submitter_id, title, abstract, authors)
          select member_id, 'On Flows', '', array[address] from person, generate_series(1, 2000) where address = '{CHAIR}';
        insert into bid
          select address, paper.id, (array['eager', 'willing', 'unwilling'])[1 + abs(hashtext(paper.id || address)) % 3]
          from reviewer, paper where hashtext(address || paper.id) & 63 = 0""")
    assert chair.run("/runs", within=300)["assigned"] == 2000

    repair_after_ten_dropouts()
    if sys.argv[1:] == ["short"]:
        repair_short_handed()

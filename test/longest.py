#!/usr/bin/env python3
"""Takes the built server through a workshop that needs the most memory that authors can make it:
2,000 papers of 101 authors each, with every text and address as long as it may be. Every route
that reads papers has to work. slow/largest.py has the most reviewers and bids.

The rows are put straight into the database, to save time.
"""
from concurrent.futures import ThreadPoolExecutor
import served
from served import CHAIR, sql


def add_papers():
    # An address's domain is kept twice in memory, so the longest domain costs the most.
    sql(r"""
        create function longest(n int) returns text language sql as $$
          select 'a@' || repeat(repeat('d', 63) || '.', 3) || lpad(n::text, 56, 'd') || '.edu'
        $$;
        insert into paper (submitter_id, title, abstract, authors)
          select member_id, repeat(U&'\+01D6FC', 500), repeat(U&'\+01D6FC', 10000),
            array(select longest(p * 101 + a) from generate_series(0, 100) a)
          from person, generate_series(1, 2000) p""")


def longest_reviewers(first, last):
    return sql(f"select longest(-i) from generate_series({first}, {last}) i").split()


def is_released(paper):
    return sql(f"select unassigned_reason from paper where id = {paper}") == "late_conflict"


def declare_at_once():
    """Twelve conflicts at once mustn't add to the server's peak memory as twelve plans would."""
    papers = sql(f"select paper_id from assignment where reviewer = '{CHAIR}' limit 12").split()
    before = served.peak_kb()
    with ThreadPoolExecutor(12) as pool:
        list(pool.map(lambda paper: chair.call(204, "PUT", f"/papers/{paper}/conflict"), papers))
    assert all(map(is_released, papers))
    print(f"peak memory: {before} KB before the declarations, and {served.peak_kb()} KB after")
    assert served.peak_kb() < before + 100_000


def correct_to_longest():
    """A paper gets the longest texts, and coauthors of whom the last is its reviewer."""
    paper = sql("select min(paper_id) from assignment")
    chair.call(204, "PATCH", f"/papers/{paper}", sql(rf"""
        select json_build_object('title', repeat(U&'\+01D6FD', 500), 'abstract', repeat(U&'\+01D6FD', 10000),
          'coauthors', authors[3:] || (select min(reviewer) from assignment where paper_id = paper.id))
        from paper where id = {paper}"""))
    assert is_released(paper)


def import_largest_history():
    """This is 4 MB, in which one paper's authors have all written with its reviewers."""
    paper = sql("select max(paper_id) from assignment")
    chair.call(204, "POST", "/history", sql(f"""
        select json_build_object('papers', json_agg(json_build_object('authors', authors || array(
          select reviewer from assignment where paper_id = paper.id and paper.id = {paper}))))
        from paper where id between {paper} - 157 and {paper}"""))
    assert is_released(paper)


def replace_every_reviewer():
    """Everyone drops out and three new reviewers take over, which makes the longest changes."""
    for reviewer in range(1, 11):
        chair.call(204, "POST", f"/reviewers/{reviewer}/dropout")
    chair.call(200, "GET", "/assignments")
    served.add_reviewers(longest_reviewers(11, 13), 2000)

    repair = chair.run("/repairs", within=300)
    assert (repair["assigned"], repair["unassigned"]) == (2000, 0)
    changes = chair.call(200, "GET", f"/runs/{repair['id']}/changes")["papers"]
    assert sum(len(change["added"] + change["dropped"]) for change in changes) == 12_000


def add_submissions():
    """They make 50 MB of history. With a reviewer on each, the plan has to hold it all too."""
    sql(f"""
        begin;
        delete from assignment;
        update paper set unassigned_reason = 'cleared_by_chair', authors[1] = '{CHAIR}';
        commit""")
    chair.call(204, "DELETE", "/history")
    for _ in range(2):
        chair.call(204, "POST", "/history/submissions")
        assert sql("select count(*) from past_author") == "202000"
    chair.call(200, "GET", "/bids")


with served.server() as chair:
    add_papers()
    served.add_reviewers([CHAIR] + longest_reviewers(1, 9), 600)
    chair.call(200, "GET", "/papers")
    chair.call(200, "GET", "/bids")

    run = chair.run("/runs", within=300)
    assert (run["assigned"], run["unassigned"]) == (2000, 0)
    chair.call(204, "PATCH", "/assignments", served.stored_panels())

    declare_at_once()
    correct_to_longest()
    import_largest_history()
    replace_every_reviewer()

    assert len(chair.call(200, "GET", "/assignments")["assigned"]) == 2000
    assert chair.call(200, "GET", "/assignments.csv").count("\n") == 2001

    add_submissions()
    print(f"peak memory: {served.peak_kb()} KB")

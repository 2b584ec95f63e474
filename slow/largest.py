#!/usr/bin/env python3
"""Sends the built server's heavy routes the most that the quotas allow: 2,000 papers of 101 authors
each, 1,000 reviewers who have all bid on every paper, and 4 MB of history. The reviewers run
short, so the run has to search. Most rows are put straight into the database, to save time.

It takes about a minute. README.md says how to run it.
"""
import os, sys

sys.path.append(os.path.dirname(__file__) + "/../test")
import served
from served import CHAIR, sql


def fill_workshop():
    served.add_reviewers([CHAIR] + [f"r{i}@u{i}.edu" for i in range(1, 1000)], 5)
    sql("""
        insert into paper (submitter_id, title, abstract, authors)
          select 'r' || p % 999 + 1 || '@u' || p % 999 + 1 || '.edu', repeat('t', 500), repeat('a', 10000),
            array(select 'a' || (p * 50 + a) % 20000 || '@u' || (p * 101 + a) % 5003 || '.edu' from generate_series(0, 100) a)
          from generate_series(1, 2000) p;
        insert into bid
          select address, paper.id, case hashtext(address || paper.id) & 63 when 0 then 'eager' when 1 then 'willing' else 'unwilling' end
          from person, paper order by 1, 2;
        analyze person, reviewer, paper, bid""")


def largest_history():
    return sql("""
        select json_build_object('papers', json_agg(json_build_object('authors', authors[k:k + 8] || (
          'r' || (id * 9 + k) % 999 + 1 || '@u' || (id * 9 + k) % 999 + 1 || '.edu'))))
        from paper, generate_series(1, 81, 10) k""")


with served.server() as chair:
    fill_workshop()
    chair.call(409, "POST", "/papers", {"title": "One too many"})
    chair.call(409, "POST", "/reviewers", {"email": "one@too.many", "load_cap": 1})
    history = largest_history()
    chair.call(204, "POST", "/history", history)

    run = chair.run("/runs", within=600)
    assert (run["assigned"], run["unassigned"]) == (1666, 334)
    assert chair.call(200, "GET", "/assignments.csv").count("\n") == 2001
    chair.call(200, "GET", "/assignments")
    chair.call(200, "GET", "/bids")
    chair.call(204, "PATCH", "/assignments", served.stored_panels())

    paper = sql(f"select min(paper_id) from assignment where reviewer = '{CHAIR}'")
    chair.call(204, "PUT", f"/papers/{paper}/conflict")
    assert sql(f"select unassigned_reason from paper where id = {paper}") == "late_conflict"

    # A tenth of the reviewers drop out, so a repair has to search too.
    for reviewer in range(1, 101):
        chair.call(204, "POST", f"/reviewers/{reviewer}/dropout")
    repair = chair.run("/repairs", within=600)
    assert (repair["assigned"], repair["unassigned"]) == (1500, 500)
    chair.call(200, "GET", f"/runs/{repair['id']}/changes")

    # The database checks an import against every assignment, so import it again now that there are some.
    chair.call(204, "DELETE", "/history")
    chair.call(204, "POST", "/history", history)
    chair.call(204, "POST", "/history/submissions")

    # Every reviewer declares a conflict with one of the chair's papers, which is then submitted again.
    sql(f"""
        update paper set submitter_id = member_id from person where id = {paper} and address = '{CHAIR}';
        insert into declaration select address, {paper} from reviewer on conflict do nothing""")
    chair.call(204, "DELETE", f"/papers/{paper}")
    chair.submit()
    assert sql("select count(*) from declaration") == "1000"
    print(f"peak memory: {served.peak_kb()} KB")

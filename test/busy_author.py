#!/usr/bin/env python3
"""One author keeps changing her papers' coauthors, while the built server does a run and a repair."""
import functools, random
import served

REVIEWERS = [f"r{i}@u{i}.edu" for i in range(100)]
rng = random.Random(1)


def change_coauthors(paper):
    ann.correct(paper, coauthors=[f"bo@u{i}.edu" for i in rng.sample(range(100), 50)])


def check_table():
    """Returns the panels of the other authors' papers."""
    # No request can show the table and the authors at one moment.
    assert served.sql("""
        select count(*) from assignment join paper on id = paper_id
        where 'bo@' || split_part(reviewer, '@', 2) = any(authors)""") == "0"
    table = chair.call(200, "GET", "/assignments")
    assert all(row["paper_id"] in hers and row["reason"] == "late_conflict" for row in table["unassigned"])
    panels = {row["paper_id"]: row["reviewers"] for row in table["assigned"] if row["paper_id"] not in hers}
    assert len(panels) == 295 and all(len(set(panel)) == 3 for panel in panels.values())
    return panels


with served.server() as chair:
    served.add_reviewers(REVIEWERS, 12)
    served.add_papers(295)
    ann = served.sign_up("ann@mit.edu")
    hers = [ann.submit() for _ in range(5)]

    with served.meanwhile([functools.partial(change_coauthors, paper) for paper in hers]):
        chair.run("/runs", within=30)
        panels = check_table()
        chair.run("/repairs", within=30)
        assert check_table() == panels

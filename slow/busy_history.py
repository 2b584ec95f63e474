#!/usr/bin/env python3
"""Authors and reviewers keep changing things, while the built server does runs and repairs that a
large history makes slow. Each has to take about as long as it does alone, and no request may fail.

It takes about two minutes. README.md says how to run it.
"""
import os, sys, time

sys.path.append(os.path.dirname(__file__) + "/../test")
import served

REVIEWERS = [f"r{i}@u{i}.edu" for i in range(80)]


def submits_and_withdraws():
    return lambda: ann.call(204, "DELETE", f"/papers/{ann.submit()}")


def corrects(field, values):
    paper = ann.submit()

    def step():
        values.reverse()
        ann.correct(paper, **{field: values[0]})

    return step


def corrects_title():
    return corrects("title", ["On Flows", "On Cuts"])


def declares_and_retracts(paper):
    return lambda: [rae.call(204, method, f"/papers/{paper}/conflict") for method in ("PUT", "DELETE")]


def timed_run(name, route, steps, within, period=0):
    """Every paper starts without reviewers, so that each run has as much to save. Returns its time."""
    print(name, flush=True)
    chair.call(204, "PATCH", "/assignments", {"papers": [{"paper_id": 1 + at, "reviewers": []} for at in range(400)]})
    with served.meanwhile(steps, period):
        began = time.time()
        chair.run(route, within)
        return time.time() - began


with served.server() as chair:
    ann, rae = served.sign_up("ann@mit.edu"), served.sign_up(REVIEWERS[0])
    ann.timeout = rae.timeout = 300  # Their requests wait while a run saves its answer.
    served.add_reviewers(REVIEWERS, 17)
    served.add_papers(400)
    served.sql(f"""
        insert into past_author
          select md5(work::text), case when n = 0 then (array{REVIEWERS})[1 + work % 80] else work || '.' || n || '@cern.ch' end
          from generate_series(1, 500000) work, generate_series(0, 4) n""")

    alone = timed_run("alone", "/runs", [], within=300)
    for name, steps, period in [
        ("submitting and withdrawing, once a second", [submits_and_withdraws()], 1),
        ("eight times a second", [submits_and_withdraws()], 1 / 8),
        ("correcting titles", [corrects_title(), corrects_title()], 1 / 4),
        ("declaring and retracting", [declares_and_retracts(1)], 1 / 8),
    ]:
        timed_run(name, "/runs", steps, 5 * alone, period)

    everyone = [
        submits_and_withdraws(),
        corrects_title(),
        corrects("coauthors", [[], [f"bo@u{i}.edu" for i in range(40)]]),
        declares_and_retracts(1),
    ]
    for route in "/runs", "/repairs":
        timed_run("all of those and coauthors, with no pause", route, everyone, 5 * alone)

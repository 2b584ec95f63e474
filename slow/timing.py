#!/usr/bin/env python3
"""An author times her corrections, to find out who reviews her papers and whether anyone does.

It needs an idle machine, and takes about eight minutes. README.md says how to run it.
"""
import os, random, sys, time

sys.path.append(os.path.dirname(__file__) + "/../test")
import served

REVIEWERS = [f"r{i}@u{i}.edu" for i in range(40)]
rng = random.Random(1)


def time_of(paper, coauthors):
    began = time.perf_counter()
    ann.correct(paper, coauthors=coauthors)
    return time.perf_counter() - began


def paper_with(panel):
    paper = ann.submit()
    chair.call(204, "PATCH", "/assignments", {"papers": [{"paper_id": paper, "reviewers": panel}]})
    return paper


def slowest_guess_is_right():
    panel = rng.sample(REVIEWERS, 3)
    paper = paper_with(panel)
    return max(REVIEWERS, key=lambda guess: time_of(paper, [guess])) in panel


def first_is_slower(papers, pair):
    made_up = [f"{pair}.{i}@nowhere.org" for i in range(100)]
    times = {paper: time_of(paper, made_up) for paper in papers[:: 1 if pair % 2 else -1]}
    return times[papers[0]] > times[papers[1]]


with served.server() as chair:
    served.add_reviewers(REVIEWERS, 50)
    ann = served.sign_up("ann@mit.edu")

    named = sum(slowest_guess_is_right() for _ in range(40))
    print(f"the slowest correction named a reviewer for {named} papers of 40", flush=True)

    papers = [paper_with(REVIEWERS[:3]), ann.submit()]
    slower = sum(first_is_slower(papers, pair) for pair in range(400))
    print(f"the paper with a panel was the slower in {slower} pairs of 400")
    assert named <= 12 and 160 <= slower <= 240

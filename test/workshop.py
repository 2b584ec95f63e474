#!/usr/bin/env python3
"""Takes the built server through a workshop, with many callers at once, and checks the downloaded
table against the spec with none of the server's code.

By default it has the size that SPEC.md speaks of. Pass PAPERS REVIEWERS LOAD_CAP for another.
"""
import collections, csv, io, random, sys, time
from concurrent.futures import ThreadPoolExecutor
import served

PAPERS, REVIEWERS, LOAD_CAP = map(int, sys.argv[1:] or (300, 80, 12))
POINTS = {"eager": 2, "willing": 1, None: 0, "unwilling": -1}
WEBMAIL = ["gmail.com", "qq.com"]
rng = random.Random(1)


def at_once(step, items):
    began = time.time()
    with ThreadPoolExecutor(8) as pool:
        results = list(pool.map(step, items))
    print(f"{len(results)} times {step.__name__}: {time.time() - began:.1f} s", flush=True)
    return results


def people(kind, count):
    domains = WEBMAIL * 5 + [f"uni{i}.edu" for i in range(40)]
    return [f"{kind}.{i}@{rng.choice(domains)}" for i in range(count)]


def can_be_bettered(panels, points):
    """Whether passing papers from reviewer to reviewer can raise the total, by Bellman-Ford."""
    load = collections.Counter(reviewer for panel in panels.values() for reviewer in panel)
    gains = {}
    for paper, panel in panels.items():
        for giver in panel:
            gains["spare", giver] = 0
            for taker in points[paper].keys() - panel:
                gain = points[paper][taker] - points[paper][giver]
                gains[giver, taker] = max(gain, gains.get((giver, taker), gain))
                if load[taker] < LOAD_CAP:
                    gains[taker, "spare"] = 0
    best = collections.Counter()
    for _ in range(REVIEWERS + 2):
        before = dict(best)
        for (giver, taker), gain in gains.items():
            best[taker] = max(best[taker], best[giver] + gain)
        if before == dict(best):
            return False
    return True


def play(chair):
    reviewers, authors = people("reviewer", REVIEWERS), people("author", PAPERS // 25 + 1)
    everyone = reviewers + authors + people("coauthor", PAPERS)
    clients = dict(zip(reviewers + authors, at_once(served.sign_up, reviewers + authors)))

    def list_reviewer(email):
        chair.call(201, "POST", "/reviewers", {"email": email, "load_cap": LOAD_CAP})

    def submit(names):
        paper = {"title": "On Flows", "coauthors": [name.upper() for name in names[1:]]}
        return clients[names[0]].call(201, "POST", "/papers", paper)["id"], names

    def bid(pair):
        clients[pair[0]].call(204, "PUT", f"/papers/{pair[1]}/bid", {"bid": bids[pair]})

    def declare(pair):
        clients[pair[0]].call(204, "PUT", f"/papers/{pair[1]}/conflict")

    at_once(list_reviewer, reviewers)
    drafts = [[authors[i % len(authors)]] + rng.sample(everyone, 3) for i in range(PAPERS)]
    papers = dict(at_once(submit, drafts))
    pairs = [(reviewer, paper) for reviewer in reviewers for paper in sorted(papers)]
    bids = {pair: rng.choice(["eager", "willing", "unwilling"]) for pair in rng.sample(pairs, PAPERS * 8)}
    declared = set(rng.sample(sorted(bids), PAPERS))
    at_once(bid, bids)
    at_once(declare, declared)

    history = [rng.sample(everyone, 3) for _ in range(PAPERS * 2)]
    chair.call(204, "POST", "/history", {"papers": [{"authors": names} for names in history]})
    wrote_together = {(a, b) for names in history for a in names for b in names}

    def has_conflict(reviewer, paper):
        domain = reviewer.rsplit("@")[1]
        return (reviewer, paper) in declared or any(
            author == reviewer
            or (reviewer, author) in wrote_together
            or (author.endswith("@" + domain) and domain not in WEBMAIL)
            for author in papers[paper]
        )

    points = collections.defaultdict(dict)
    for reviewer, paper in pairs:
        if not has_conflict(reviewer, paper):
            points[paper][reviewer] = POINTS[bids.get((reviewer, paper))]

    run = chair.run("/runs", within=120)

    rows = list(csv.DictReader(io.StringIO(chair.call(200, "GET", "/assignments.csv"))))
    assert [int(row["paper_id"]) for row in rows] == sorted(papers)
    panels = {
        int(row["paper_id"]): {row[f"reviewer_{i}"] for i in (1, 2, 3)}
        for row in rows
        if not row["why_unassigned"]
    }
    assert len(panels) == run["assigned"] == min(PAPERS, REVIEWERS * LOAD_CAP // 3)
    assert run["unassigned"] == PAPERS - len(panels)
    assert all(row["why_unassigned"].startswith("Covering it would") for row in rows if row["why_unassigned"])
    assert all(len(panel) == 3 and panel <= points[paper].keys() for paper, panel in panels.items())
    assert max(collections.Counter(name for panel in panels.values() for name in panel).values()) <= LOAD_CAP
    assert run["total_bid"] == sum(points[paper][name] for paper, panel in panels.items() for name in panel)
    assert not can_be_bettered(panels, points)


with served.server() as chair:
    play(chair)

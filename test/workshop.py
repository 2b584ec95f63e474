#!/usr/bin/env python3
"""Takes the built server through a workshop, with many callers at once, and checks the downloaded
table against the spec with none of the server's code.

By default it has the size that SPEC.md speaks of. Pass PAPERS REVIEWERS LOAD_CAP for another.
"""
import collections, csv, io, json, os, random, re, subprocess, sys, time
import urllib.error, urllib.request
from concurrent.futures import ThreadPoolExecutor

PAPERS, REVIEWERS, LOAD_CAP = map(int, sys.argv[1:] or (300, 80, 12))
POINTS = {"eager": 2, "willing": 1, None: 0, "unwilling": -1}
WEBMAIL = ["gmail.com", "qq.com"]
PASSWORD = "a long password"
rng = random.Random(1)


def call(token, method, path, body=None):
    headers = {"content-type": "application/json"}
    if token:
        headers["authorization"] = "Bearer " + token
    data = None if body is None else json.dumps(body).encode()
    request = urllib.request.Request(os.environ["URL"] + path, data, headers, method=method)
    try:
        with urllib.request.urlopen(request, timeout=60) as reply:
            text = reply.read().decode("utf-8-sig")
            return json.loads(text) if "json" in reply.headers.get("content-type", "") else text
    except urllib.error.HTTPError as e:
        sys.exit(f"{method} {path}: {e.code} {e.read()}")


def at_once(step, items):
    began = time.time()
    with ThreadPoolExecutor(8) as pool:
        results = list(pool.map(step, items))
    print(f"{len(results)} times {step.__name__}: {time.time() - began:.1f} s", flush=True)
    return results


def wait_for(look, seconds=120):
    deadline = time.time() + seconds
    while not (found := look()):
        assert time.time() < deadline, "timed out"
        time.sleep(0.05)
    return found


def is_up():
    try:
        return urllib.request.urlopen(os.environ["URL"] + "/healthz").status == 200
    except OSError:
        return False


def sign_up(email):
    call(None, "POST", "/email-codes", {"email": email})
    mail = re.compile(re.escape(email) + r".*?\b(\w{4}-\w{4}-\w{4})\b", re.S)
    code = wait_for(lambda: mail.search(open("server.log").read())).group(1)
    return call(None, "POST", "/signup", {"email": email, "code": code, "password": PASSWORD})["token"]


def people(kind, count):
    domains = WEBMAIL * 5 + [f"uni{i}.edu" for i in range(40)]
    return [f"{kind}.{i}@{rng.choice(domains)}" for i in range(count)]


def can_be_bettered(panels, points):
    """Whether passing papers from reviewer to reviewer can raise the total, by Bellman-Ford."""
    load = collections.Counter(reviewer for panel in panels.values() for reviewer in panel)
    gains = {}
    for paper, panel in panels.items():
        for giver in panel:
            gains["spare", giver] = 0
            for taker in points[paper].keys() - panel:
                gain = points[paper][taker] - points[paper][giver]
                gains[giver, taker] = max(gain, gains.get((giver, taker), gain))
                if load[taker] < LOAD_CAP:
                    gains[taker, "spare"] = 0
    best = collections.Counter()
    for _ in range(REVIEWERS + 2):
        before = dict(best)
        for (giver, taker), gain in gains.items():
            best[taker] = max(best[taker], best[giver] + gain)
        if before == dict(best):
            return False
    return True


def play():
    chair = call(None, "POST", "/login", {"email": "chair@workshop.org", "password": PASSWORD})["token"]
    reviewers, authors = people("reviewer", REVIEWERS), people("author", PAPERS // 25 + 1)
    everyone = reviewers + authors + people("coauthor", PAPERS)
    tokens = dict(zip(reviewers + authors, at_once(sign_up, reviewers + authors)))

    def list_reviewer(email):
        call(chair, "POST", "/reviewers", {"email": email, "load_cap": LOAD_CAP})

    def submit(names):
        paper = {"title": "On Flows", "coauthors": [name.upper() for name in names[1:]]}
        return call(tokens[names[0]], "POST", "/papers", paper)["id"], names

    def bid(pair):
        call(tokens[pair[0]], "PUT", f"/papers/{pair[1]}/bid", {"bid": bids[pair]})

    def declare(pair):
        call(tokens[pair[0]], "PUT", f"/papers/{pair[1]}/conflict")

    at_once(list_reviewer, reviewers)
    drafts = [[authors[i % len(authors)]] + rng.sample(everyone, 3) for i in range(PAPERS)]
    papers = dict(at_once(submit, drafts))
    pairs = [(reviewer, paper) for reviewer in reviewers for paper in sorted(papers)]
    bids = {pair: rng.choice(["eager", "willing", "unwilling"]) for pair in rng.sample(pairs, PAPERS * 8)}
    declared = set(rng.sample(sorted(bids), PAPERS))
    at_once(bid, bids)
    at_once(declare, declared)

    history = [rng.sample(everyone, 3) for _ in range(PAPERS * 2)]
    call(chair, "POST", "/history", {"papers": [{"authors": names} for names in history]})
    wrote_together = {(a, b) for names in history for a in names for b in names}

    def has_conflict(reviewer, paper):
        domain = reviewer.rsplit("@")[1]
        return (reviewer, paper) in declared or any(
            author == reviewer
            or (reviewer, author) in wrote_together
            or (author.endswith("@" + domain) and domain not in WEBMAIL)
            for author in papers[paper]
        )

    points = collections.defaultdict(dict)
    for reviewer, paper in pairs:
        if not has_conflict(reviewer, paper):
            points[paper][reviewer] = POINTS[bids.get((reviewer, paper))]

    path = f"/runs/{call(chair, 'POST', '/runs')['id']}"
    wait_for(lambda: call(chair, "GET", path)["status"] != "running")
    run = call(chair, "GET", path)
    print(run)

    rows = list(csv.DictReader(io.StringIO(call(chair, "GET", "/assignments.csv"))))
    assert [int(row["paper_id"]) for row in rows] == sorted(papers)
    panels = {
        int(row["paper_id"]): {row[f"reviewer_{i}"] for i in (1, 2, 3)}
        for row in rows
        if not row["why_unassigned"]
    }
    assert len(panels) == run["assigned"] == min(PAPERS, REVIEWERS * LOAD_CAP // 3)
    assert run["unassigned"] == PAPERS - len(panels)
    assert all(row["why_unassigned"].startswith("Covering it would") for row in rows if row["why_unassigned"])
    assert all(len(panel) == 3 and panel <= points[paper].keys() for paper, panel in panels.items())
    assert max(collections.Counter(name for panel in panels.values() for name in panel).values()) <= LOAD_CAP
    assert run["total_bid"] == sum(points[paper][name] for paper, panel in panels.items() for name in panel)
    assert not can_be_bettered(panels, points)


settings = {
    "CHAIR_EMAIL": "chair@workshop.org",
    "CHAIR_PASSWORD": PASSWORD,
    "SMTP": "log",
    "MAIL_FROM": "papers@workshop.org",
}
with open("server.log", "w") as log:
    server = subprocess.Popen([os.environ["PROGRAM"]], env=os.environ | settings, stdout=log, stderr=log)
try:
    wait_for(is_up)
    play()
finally:
    server.terminate()
    server.wait()

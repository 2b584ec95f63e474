#!/usr/bin/env python3
"""Takes the built server through histories in which very many people have written together.

There are always 1,000 reviewers, and by default 200 papers. Pass PAPERS for another number. The
reviewers and the papers are put straight into the database, to save time.
"""
import collections, concurrent.futures, random, sys
import served
from served import CHAIR, sql

PAPERS = int(sys.argv[1]) if sys.argv[1:] else 200
REVIEWERS = [CHAIR] + [f"r{i}@r{i}.edu" for i in range(1, 1000)]
rng = random.Random(1)


def add_papers(papers):
    """Each is a list of authors, and its id is its place in the list."""
    rows = ",".join(f"({at}, '{{{','.join(authors)}}}')" for at, authors in enumerate(papers))
    sql(f"""
        insert into paper (id, submitter_id, title, abstract, authors)
          select id, member_id, 'On Flows', '', authors::text[]
          from person, (values {rows}) given (id, authors) where address = '{CHAIR}'""")


def empty_workshop():
    sql("delete from paper")
    chair.call(204, "DELETE", "/history")


def import_history(works):
    """Sends as few imports as the limit of 4 MB allows."""
    batch, size = [], 0
    for authors in works:
        more = 20 + sum(len(author) + 3 for author in authors)
        if size + more > 4_000_000:
            chair.call(204, "POST", "/history", {"papers": batch})
            batch, size = [], 0
        batch.append({"authors": authors})
        size += more
    chair.call(204, "POST", "/history", {"papers": batch})


def run():
    """Returns the table that a run leaves."""
    chair.run("/runs", within=600)
    return chair.call(200, "GET", "/assignments")


def one_large_collaboration():
    papers = [[f"ann{p}@mit.edu"] + [f"a{p}.{i}@cern.ch" for i in range(100)] for p in range(30)]
    everyone = REVIEWERS + [author for authors in papers for author in authors[1:]]
    steps = [lambda: add_papers(papers), lambda: import_history([everyone])]
    for order in steps, reversed(steps):
        empty_workshop()
        for step in order:
            step()
        chair.call(200, "GET", "/assignments")
        assert [paper["reason"] for paper in run()["unassigned"]] == ["too_few_reviewers"] * 30


def free_reviewers(papers, works):
    """Returns, for each paper, the reviewers who haven't written with any of its authors."""
    listed, works_by = set(REVIEWERS), collections.defaultdict(list)
    reviewers_of = [listed.intersection(authors) for authors in works]
    for at, authors in enumerate(works):
        for author in authors:
            works_by[author].append(at)
    shared = [{at for author in authors for at in works_by[author]} for authors in papers]
    return [listed.difference(*(reviewers_of[at] for at in theirs)) for theirs in shared]


def panels_in(table):
    return {paper["paper_id"]: set(paper["reviewers"]) for paper in table["assigned"]}


def database_refuses_work(reviewer, author):
    try:
        sql(f"insert into past_author values ('new', '{reviewer}'), ('new', '{author}')")
    except served.Refused as refusal:
        return "no_past_coauthor" in str(refusal)
    return False


def settle_on_small_history():
    """Has Postgres keep plans that suit a tiny history, as it would when one is about to grow."""
    import_history([["ann@mit.edu", "bo@cmu.edu"]])
    sql("vacuum analyze past_author")
    for _ in range(12):
        import_history([["ann@mit.edu", f"{rng.random()}@cmu.edu"]])
        chair.call(200, "GET", "/bids")


def check_conflicts(papers, works, add_history):
    """Whatever the history, it's taken, and it shuts out those reviewers that it should and no others."""
    free = free_reviewers(papers, works)
    empty_workshop()
    add_papers(papers)
    before = panels_in(run())
    paper = rng.randrange(len(papers))
    assert database_refuses_work(min(before[paper]), rng.choice(papers[paper]))

    settle_on_small_history()
    add_history()
    kept = {paper: panel for paper, panel in before.items() if panel <= free[paper]}
    assert panels_in(chair.call(200, "GET", "/assignments")) == kept
    assert sql("select count(*) from assignment") == str(3 * len(kept))

    panels = panels_in(run())
    print(f"  {len(kept)} panels were kept, and a run fills {len(panels)}", flush=True)
    assert panels.keys() == {paper for paper in range(len(papers)) if len(free[paper]) >= 3}
    assert all(panel <= free[paper] for paper, panel in panels.items())

    shown, page = [], {"next": ""}
    while page.get("next") is not None:
        page = chair.call(200, "GET", "/bids?after=" + page["next"])
        shown += [paper["conflict"] is None for paper in page["items"]]
    assert shown == [CHAIR in reviewers for reviewers in free]
    check_corrections(papers, works, panels)


def check_corrections(papers, works, panels):
    """Twelve papers take others' coauthors at once. Just the panels that then have a conflict go."""
    chosen = rng.sample(sorted(panels), min(12, len(panels)))
    corrected = [papers[paper][:1] + rng.choice(papers)[1:] for paper in chosen]
    correct = lambda paper, authors: chair.correct(paper, coauthors=authors[1:])
    with concurrent.futures.ThreadPoolExecutor(12) as pool:
        list(pool.map(correct, chosen, corrected))

    free = free_reviewers(corrected, works)
    lost = {paper for paper, theirs in zip(chosen, free) if not panels[paper] <= theirs}
    print(f"  {len(chosen)} corrections took away {len(lost)} panels", flush=True)
    stored = sql("select distinct paper_id from assignment").split()
    assert set(map(int, stored)) == panels.keys() - lost


def drawn_history(people, work_count, reviewers_each, authors_each):
    """Nearly all reviewers write with nearly everyone, so a paper's fate hangs on the other few."""
    print(f"{work_count} past papers by {reviewers_each} reviewers and {authors_each} of {people} authors")
    authors = [f"{i}@cern.ch" for i in range(people)]
    few = REVIEWERS[:3] + rng.sample(REVIEWERS[3:], 3)
    many = [reviewer for reviewer in REVIEWERS if reviewer not in few]
    papers = [rng.sample(authors, 101) for _ in range(PAPERS)]
    works = [rng.sample(many, reviewers_each) + rng.sample(authors, authors_each) for _ in range(work_count)]
    works += [[reviewer, author] for reviewer in few for author in rng.sample(authors, people // 150)]
    check_conflicts(papers, works, lambda: import_history(works))


def submissions_as_history():
    """Every address is as long as it may be. Half of the papers are by a hundred reviewers."""
    print("the submissions themselves")
    longest = lambda i: f"{i:064}@{('d' * 61 + '.') * 3}edu"
    papers = [[longest(paper * 101 + i) for i in range(101)] for paper in range(PAPERS)]
    for paper in range(0, PAPERS - 1, 2):
        papers[paper][1:] = rng.sample(REVIEWERS, 100)
    # The others have authors from so many of those that few reviewers are left.
    for paper in range(1, PAPERS, 2):
        papers[paper][1:51] = [authors[0] for authors in rng.sample(papers[::2], 50)]
    check_conflicts(papers, papers, lambda: chair.call(204, "POST", "/history/submissions"))


with served.server() as chair:
    served.add_reviewers(REVIEWERS, 2000)
    one_large_collaboration()

    # One paper by everyone; several, so that few authors have the same coauthors; and very many by
    # a few authors who are also on most of the submissions.
    drawn_history(PAPERS * 101, 1, 994, PAPERS * 101)
    drawn_history(PAPERS * 101, 40, 400, PAPERS * 10)
    drawn_history(200, PAPERS, 100, 100)
    submissions_as_history()

#!/usr/bin/env python3
"""Takes the built server through histories in which very many people have written together.

The reviewers and the papers are put straight into the database, to save time.
"""
import json, os, subprocess, time
import urllib.error, urllib.request

CHAIR, PASSWORD = "chair@workshop.org", "a long password"
REVIEWERS = [CHAIR] + [f"r{i}@r{i}.edu" for i in range(1, 1000)]
token = ""


def call(status, method, path, body=None):
    headers = {"content-type": "application/json"}
    if token:
        headers["authorization"] = "Bearer " + token
    data = None if body is None else json.dumps(body, separators=(",", ":")).encode()
    request = urllib.request.Request(os.environ["URL"] + path, data, headers, method=method)
    began = time.time()
    try:
        reply = urllib.request.urlopen(request, timeout=60)
    except urllib.error.HTTPError as refusal:
        reply = refusal
    text = reply.read()
    if time.time() - began > 1:
        print(f"  {method} {path}: {time.time() - began:.1f} s", flush=True)
    assert reply.status == status, f"{method} {path}: {reply.status} {text}"
    return json.loads(text) if "json" in reply.headers.get("content-type", "") else text


def sql(script):
    command = ["psql", os.environ["DATABASE_URL"], "-qAt1", "-v", "ON_ERROR_STOP=1", "-f-"]
    return subprocess.run(command, input=script, text=True, check=True, stdout=subprocess.PIPE).stdout


def wait_for(look, seconds=600):
    deadline = time.time() + seconds
    while not (found := look()):
        assert time.time() < deadline, "timed out"
        time.sleep(0.1)
    return found


def is_up():
    try:
        return urllib.request.urlopen(os.environ["URL"] + "/healthz").status == 200
    except OSError:
        return False


def add_reviewers():
    sql(f"""
        insert into st_member (id, name, login_name, stamp)
          select address, address, address, '' from unnest(array{REVIEWERS[1:]}) address;
        insert into person select id, name from st_member where role = 0;
        insert into reviewer (address, load_cap) select address, 2000 from person""")


def add_papers(papers):
    """Each is a list of authors, and its id is its place in the list."""
    rows = ",".join(f"({at}, '{{{','.join(authors)}}}')" for at, authors in enumerate(papers))
    sql(f"""
        insert into paper (id, submitter_id, title, abstract, authors)
          select id, member_id, 'On Flows', '', authors::text[]
          from person, (values {rows}) given (id, authors) where address = '{CHAIR}'""")


def empty_workshop():
    sql("delete from paper")
    call(204, "DELETE", "/history")


def import_history(works):
    call(204, "POST", "/history", {"papers": [{"authors": authors} for authors in works]})


def run():
    """Returns the table that a run leaves."""
    path = f"/runs/{call(202, 'POST', '/runs')['id']}"
    wait_for(lambda: call(200, "GET", path)["status"] != "running")
    assert call(200, "GET", path)["status"] == "done"
    return call(200, "GET", "/assignments")


def one_large_collaboration():
    papers = [[f"ann{p}@mit.edu"] + [f"a{p}.{i}@cern.ch" for i in range(100)] for p in range(30)]
    everyone = REVIEWERS + [author for authors in papers for author in authors[1:]]
    steps = [lambda: add_papers(papers), lambda: import_history([everyone])]
    for order in steps, reversed(steps):
        empty_workshop()
        for step in order:
            step()
        call(200, "GET", "/assignments")
        assert [paper["reason"] for paper in run()["unassigned"]] == ["too_few_reviewers"] * 30


settings = {"CHAIR_EMAIL": CHAIR, "CHAIR_PASSWORD": PASSWORD, "SMTP": "log", "MAIL_FROM": CHAIR}
with open("server.log", "w") as log:
    server = subprocess.Popen([os.environ["PROGRAM"]], env=os.environ | settings, stdout=log, stderr=log)
try:
    wait_for(is_up)
    token = call(200, "POST", "/login", {"email": CHAIR, "password": PASSWORD})["token"]
    add_reviewers()
    one_large_collaboration()
finally:
    server.terminate()
    server.wait()

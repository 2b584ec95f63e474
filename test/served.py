"""What the scripts in test/ and slow/ share: it starts the built server, calls it, and reaches its
database. It knows nothing of the right answers, which each script works out for itself.

It needs PROGRAM, a free PORT and the DATABASE_URL of an empty database, and writes server.log in
the current folder. It's for scripts to import, and isn't one.
"""
import contextlib, http.client, json, os, re, subprocess, threading, time, urllib.request
from concurrent.futures import ThreadPoolExecutor

CHAIR, PASSWORD = "chair@workshop.org", "a long password"
this_thread = threading.local()
process = None  # the server's, once it has started


def connection(timeout):
    """Each thread keeps one open, so that a request's time is the server's and not a handshake's.
    One that's been idle is replaced, since the server may be about to close it."""
    if time.time() > getattr(this_thread, "reuse_until", 0):
        this_thread.connection = http.client.HTTPConnection("127.0.0.1", int(os.environ["PORT"]))
        this_thread.connection.connect()
    this_thread.reuse_until = time.time() + 10
    this_thread.connection.sock.settimeout(timeout)
    return this_thread.connection


class Client:
    """One caller, whom threads may share. Each reply has to come within `timeout` seconds."""

    def __init__(self, token=None, timeout=60):
        self.token, self.timeout = token, timeout

    def call(self, status, method, path, body=None):
        """Returns the reply's JSON or text, which has to come with this status. A body that's
        text is sent as it is, and any other as JSON with no spaces. A slow reply's time is printed."""
        headers = {"content-type": "application/json"}
        if self.token:
            headers["authorization"] = "Bearer " + self.token
        if body is not None and not isinstance(body, str):
            body = json.dumps(body, separators=(",", ":"))

        began, opened = time.time(), connection(self.timeout)
        opened.request(method, path, body and body.encode(), headers)
        reply = opened.getresponse()
        text = reply.read().decode("utf-8-sig")
        if time.time() - began > 1:
            print(f"  {method} {path}: {time.time() - began:.1f} s", flush=True)

        assert reply.status == status, f"{method} {path}: {reply.status} {text}"
        return json.loads(text) if "json" in reply.getheader("content-type", "") else text

    def submit(self):
        return self.call(201, "POST", "/papers", {"title": "On Flows"})["id"]

    def correct(self, paper, **fields):
        self.call(204, "PATCH", f"/papers/{paper}", fields)

    def run(self, route, within):
        """Starts a run or a repair, which has to be done in so many seconds, and returns its record."""
        began, path = time.time(), f"/runs/{self.call(202, 'POST', route)['id']}"
        wait_for(lambda: self.call(200, "GET", path)["status"] != "running", within)
        run = self.call(200, "GET", path)
        assert run["status"] == "done", run
        print(f"  {route}: {time.time() - began:.1f} s, {run}", flush=True)
        return run


class Refused(Exception):
    """The database refused a statement. This has its message."""


def sql(script):
    """Returns the rows as psql prints them, one on each line."""
    command = ["psql", os.environ["DATABASE_URL"], "-qAt", "-v", "ON_ERROR_STOP=1", "-f-"]
    done = subprocess.run(command, input=script, encoding="utf-8", capture_output=True)
    if done.returncode:
        raise Refused(done.stderr)
    return done.stdout.strip()


def wait_for(look, seconds=120):
    deadline = time.time() + seconds
    while not (found := look()):
        assert time.time() < deadline, f"still waiting after {seconds:.0f} s"
        time.sleep(0.05)
    return found


def is_up():
    with contextlib.suppress(OSError):
        return urllib.request.urlopen(f"http://127.0.0.1:{os.environ['PORT']}/healthz").status == 200


def sign_up(email):
    Client().call(202, "POST", "/email-codes", {"email": email})
    mail = re.compile(re.escape(email) + r".*?\b(\w{4}-\w{4}-\w{4})\b", re.S)
    code = wait_for(lambda: mail.search(open("server.log").read())).group(1)
    return Client(Client().call(201, "POST", "/signup", {"email": email, "code": code, "password": PASSWORD})["token"])


def add_reviewers(emails, load_cap):
    """They're put straight into the database, to save time. Some may have signed up already."""
    sql(f"""
        insert into st_member (id, name, login_name, stamp)
          select email, email, email, '' from unnest(array{emails}) email
          where email not in (select address from person);
        insert into person select id, name from st_member on conflict do nothing;
        insert into reviewer (address, load_cap) select unnest(array{emails}), {load_cap}""")


def add_papers(count):
    sql(f"""
        insert into paper (submitter_id, title, abstract, authors)
          select member_id, 'On Flows', '', array[address, 'a' || n || '@cmu.edu']
          from person, generate_series(1, {count}) n where address = '{CHAIR}'""")


def stored_panels():
    """Returns the body of an adjustment that sets every paper to the reviewers that it has."""
    return sql("""
        select json_build_object('papers', json_agg(json_build_object(
          'paper_id', id, 'reviewers', array(select reviewer from assignment where paper_id = paper.id))))
        from paper""")


def peak_kb():
    """Returns the most memory that the server has had."""
    return int(re.search(r"VmHWM:\s*(\d+)", open(f"/proc/{process.pid}/status").read()).group(1))


@contextlib.contextmanager
def meanwhile(steps, period=0):
    """Repeats each step in a thread of its own, once in each period if it can. None may fail."""
    has_ended = threading.Event()

    def repeat(step):
        while not has_ended.is_set():
            began = time.time()
            step()
            has_ended.wait(began + period - time.time())

    with ThreadPoolExecutor(len(steps) + 1) as pool:
        repeating = pool.map(repeat, steps)
        try:
            yield
        finally:
            has_ended.set()
        list(repeating)


@contextlib.contextmanager
def server():
    """Gives the chair's client."""
    global process
    settings = {"CHAIR_EMAIL": CHAIR, "CHAIR_PASSWORD": PASSWORD, "SMTP": "log", "MAIL_FROM": CHAIR}
    with open("server.log", "w") as log:
        process = subprocess.Popen([os.environ["PROGRAM"]], env=os.environ | settings, stdout=log, stderr=log)
    try:
        wait_for(is_up)
        yield Client(Client().call(200, "POST", "/login", {"email": CHAIR, "password": PASSWORD})["token"])
    except Exception:
        print("The server's log ends:\n", *open("server.log").readlines()[-5:], sep="", flush=True)
        raise
    finally:
        process.terminate()
        process.wait()

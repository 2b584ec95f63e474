"""Starts the built server for a script, and calls it. It's for scripts to import, and isn't one."""
import contextlib, http.client, json, os, re, subprocess, threading, time
from concurrent.futures import ThreadPoolExecutor

CHAIR, PASSWORD = "chair@workshop.org", "a long password"


class Client:
    """One caller, on one connection."""

    def __init__(self, token=None):
        self.token = token
        self.connection = http.client.HTTPConnection("127.0.0.1", int(os.environ["PORT"]), timeout=300)

    def call(self, status, method, path, body=None):
        headers = {"content-type": "application/json"}
        if self.token:
            headers["authorization"] = "Bearer " + self.token
        self.connection.request(method, path, None if body is None else json.dumps(body).encode(), headers)
        reply = self.connection.getresponse()
        text = reply.read()
        assert reply.status == status, f"{method} {path}: {reply.status} {text}"
        return json.loads(text) if text else None

    def submit(self):
        return self.call(201, "POST", "/papers", {"title": "On Flows"})["id"]

    def correct(self, paper, **fields):
        self.call(204, "PATCH", f"/papers/{paper}", fields)

    def run(self, route, within):
        """Starts a run or a repair, which has to be done in so many seconds. Returns how many it took."""
        began, path = time.time(), f"/runs/{self.call(202, 'POST', route)['id']}"
        wait_for(lambda: self.call(200, "GET", path)["status"] != "running", within)
        assert self.call(200, "GET", path)["status"] == "done"
        print(f"  {route}: {time.time() - began:.1f} s", flush=True)
        return time.time() - began


def sql(script):
    command = ["psql", os.environ["DATABASE_URL"], "-qAt", "-v", "ON_ERROR_STOP=1", "-f-"]
    return subprocess.run(command, input=script, text=True, stdout=subprocess.PIPE, check=True).stdout


def wait_for(look, seconds=120):
    deadline = time.time() + seconds
    while not (found := look()):
        assert time.time() < deadline, f"still waiting after {seconds:.0f} s"
        time.sleep(0.05)
    return found


def is_up():
    with contextlib.suppress(OSError):
        connection = Client().connection
        connection.request("GET", "/healthz")
        return connection.getresponse().status == 200


def sign_up(email):
    Client().call(202, "POST", "/email-codes", {"email": email})
    mail = re.compile(re.escape(email) + r".*?\b(\w{4}-\w{4}-\w{4})\b", re.S)
    code = wait_for(lambda: mail.search(open("server.log").read())).group(1)
    return Client(Client().call(201, "POST", "/signup", {"email": email, "code": code, "password": PASSWORD})["token"])


def add_reviewers(emails, load_cap):
    """They're put straight into the database, to save time. Some may have signed up already."""
    sql(f"""
        insert into st_member (id, name, login_name, stamp)
          select email, email, email, '' from unnest(array{emails}) email
          where email not in (select address from person);
        insert into person select id, name from st_member on conflict do nothing;
        insert into reviewer (address, load_cap) select unnest(array{emails}), {load_cap}""")


def add_papers(count):
    sql(f"""
        insert into paper (submitter_id, title, abstract, authors)
          select member_id, 'On Flows', '', array[address, 'a' || n || '@cmu.edu']
          from person, generate_series(1, {count}) n where address = '{CHAIR}'""")


@contextlib.contextmanager
def meanwhile(steps, period=0):
    """Repeats each step in a thread of its own, once in each period if it can. None may fail."""
    has_ended = threading.Event()

    def repeat(step):
        while not has_ended.is_set():
            began = time.time()
            step()
            has_ended.wait(began + period - time.time())

    with ThreadPoolExecutor(len(steps) + 1) as pool:
        repeating = pool.map(repeat, steps)
        try:
            yield
        finally:
            has_ended.set()
        list(repeating)


@contextlib.contextmanager
def server():
    """Gives the chair's client."""
    settings = {"CHAIR_EMAIL": CHAIR, "CHAIR_PASSWORD": PASSWORD, "SMTP": "log", "MAIL_FROM": CHAIR}
    with open("server.log", "w") as log:
        process = subprocess.Popen([os.environ["PROGRAM"]], env=os.environ | settings, stdout=log, stderr=log)
    try:
        wait_for(is_up)
        yield Client(Client().call(200, "POST", "/login", {"email": CHAIR, "password": PASSWORD})["token"])
    finally:
        process.terminate()
        process.wait()

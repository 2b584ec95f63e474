// What the scenes share. A scene runs the real server beside an empty database, on a simulated
// network and clock.
import json
import sql
import server/db { Schema }
import server/scenarios {
  Reply, TestClient, anonymous, as_user, becomes_true, checkpoint, last_as_reply,
  mail_relay_address,
}
import server/test_db
import ./database
import ./main

pub const password: Str = "a long password"

pub fn with_server(scene: fn()) { with_upgrade(database.Migrations.steps.size, [], scene) }

// The server starts on a database that has only the first `old_steps` migrations, and these rows.
pub fn with_upgrade(old_steps: Size, inserts: [Sql], scene: fn()) {
  test_db.run(
    main.main,
    database.Migrations.steps[..old_steps],
    settings: [
      "CHAIR_EMAIL=chair@workshop.org",
      "CHAIR_PASSWORD={password}",
      "SMTP={mail_relay_address("smtp")}",
      "MAIL_FROM=papers@workshop.org",
    ],
    inserts: inserts,
    scene,
  )
}

pub fn post_login(email: Str, given: Str = password) -> Reply {
  anonymous().post("/login", json.object().put("email", email).put("password", given).finish())
}

pub fn log_in_chair() -> TestClient {
  as_user("chair").with_login(post_login("chair@workshop.org"))
}

// Asks for a code at `path`, and returns the one that's mailed.
pub fn mailed_code(email: Str, path: Str = "/email-codes") -> Text {
  since = checkpoint()
  expect anonymous().post(path, json.object().put("email", email).finish()).status() == 202
  to_them: Text = "MAIL {email.lower_ascii()}"
  expect becomes_true(20s, () => not since.outgoing_calls(to_them).is_empty())
  Text(last_as_reply(since.outgoing_calls(to_them)).body.lines()[0])
}

pub fn post_sign_up(email: Str, code: Str) -> Reply {
  body = json.object().put("email", email).put("code", code).put("password", password).finish()
  anonymous().post("/signup", body)
}

pub fn sign_up(email: Str) -> TestClient {
  as_user(email).with_login(post_sign_up(email, mailed_code(email)))
}

pub fn post_paper(author: TestClient, coauthors: [Text] = []) -> Reply {
  author.post(
    "/papers",
    json.object().put("title", "On Flows").put("coauthors", coauthors).finish(),
  )
}

pub fn patch_coauthors(caller: TestClient, paper: Int, coauthors: [Text]) -> Reply {
  caller.patch("/papers/{paper}", json.object().put("coauthors", coauthors).finish())
}

pub fn post_reviewer(chair: TestClient, email: Str, load_cap: Int) -> Reply {
  chair.post("/reviewers", json.object().put("email", email).put("load_cap", load_cap).finish())
}

// Lists a reviewer, who then signs up.
pub fn add_reviewer(chair: TestClient, email: Str, load_cap: Int = 5) -> TestClient {
  expect post_reviewer(chair, email, load_cap).status() == 201
  sign_up(email)
}

pub fn put_bid(reviewer: TestClient, paper: Int, bid: Str) -> Reply {
  reviewer.put("/papers/{paper}/bid", json.object().put("bid", bid).finish())
}

// Returns, for each paper in order, the conflict that a reviewer is shown, or "none".
pub fn conflicts_shown(reviewer: TestClient) -> List<Text> {
  shown = json.parse(reviewer.get("/bids").body)
  shown.at("items").items().map(paper => Text(paper.at("conflict").opt_text() else "none"))
}

// Starts a fresh run, or a repair if the route is "/repairs", and returns its id.
pub fn start_run(chair: TestClient, route: Str = "/runs") -> Int {
  reply = chair.post(route, "")
  expect reply.status() == 202 and reply.text_at("status") == "running"
  expect reply.text_at("kind") == kind_of(route)
  reply.int_at("id")
}

fn kind_of(route: Str) -> Text {
  if route == "/runs" { "fresh" } else { "repair" }
}

// Waits for a run to end, whether as done or as failed, and returns it.
pub fn ended_run(chair: TestClient, id: Int, patience: Duration = 5m) -> Reply {
  expect becomes_true(patience, () => chair.get("/runs/{id}").text_at("status") != "running")
  chair.get("/runs/{id}")
}

// Both of those, for a run that has to be done.
pub fn run_until_done(chair: TestClient, route: Str = "/runs") -> Reply {
  run = ended_run(chair, start_run(chair, route), patience: 1m)
  expect run.text_at("status") == "done" and run.text_at("kind") == kind_of(route)
  run
}

// Returns the `assigned`, `unassigned` and `total_bid` of a run, which has to be done. A scene's
// workshop is small, so the run also has to have found the best.
pub fn numbers_in(run: Reply) -> (Int, Int, Int) {
  expect run.text_at("status") == "done" and run.json_at("is_best") == "true"
  (run.int_at("assigned"), run.int_at("unassigned"), run.int_at("total_bid"))
}

// Imports one past paper.
pub fn post_history(chair: TestClient, authors: [Text]) -> Reply {
  chair.post("/history", `{"papers":[` + json.object().put("authors", authors).finish() + "]}")
}

// Scenes name a reviewer by the first letter of their address, which no two of these share.
const a_to_h: List<Text> = [
  "a@a.edu", "b@b.edu", "c@c.edu", "d@d.edu", "e@e.edu", "f@f.edu", "g@g.edu", "h@h.edu",
]

pub const rae_to_wes: List<Text> = [
  "rae@eth.ch", "sam@ox.ac.uk", "tom@inria.fr", "uma@kth.se", "vic@tum.de", "wes@cmu.edu",
]

// A name is one of those letters, or else a whole address.
fn email_of(name: Str) -> Text {
  if name.has('@') { return name }
  (a_to_h + rae_to_wes).first_where(email => email[..1] == name) else panic("no such reviewer")
}

data Adjustment is json.Json { paper_id: Int, reviewers: List<Text> }

// Each change is a paper's id and its reviewers' names, as in (1, "a b rae@gmail.com").
pub fn patch_assignments(chair: TestClient, changes: [(Int, Str)]) -> Reply {
  papers = changes.map(((paper_id, names)) => {
    Adjustment { paper_id, reviewers: names.words().map(email_of) }
  })

  chair.patch("/assignments", json.object().put("papers", papers).finish())
}

// The author is ann@mit.edu. The reviewers are in the order of their ids, and of `emails`.
pub data Workshop {
  chair: TestClient,
  author: TestClient,
  reviewers: List<TestClient>,
  emails: List<Text>,
}

// The author has submitted papers 1, 2 and so on, and there's a confirmed reviewer for each cap.
pub fn Workshop.new(papers: Int, load_caps: [Int], emails: [Text] = a_to_h) -> Workshop {
  (chair, author) = (log_in_chair(), sign_up("ann@mit.edu"))
  for id in 1..=papers { expect post_paper(author).int_at("id") == id }

  reviewers = List.filled_by(load_caps.size, at => add_reviewer(chair, emails[at], load_caps[at]))
  Workshop { chair, author, reviewers, emails: emails[..load_caps.size] }
}

// Rae, Sam and Tom are eager for both papers, and Uma hasn't bid.
pub fn three_eager_of_four() -> Workshop {
  workshop = Workshop(papers: 2, load_caps: [2, 2, 2, 2], emails: rae_to_wes)
  workshop.bid("r s t", "eager", [1, 2])
  workshop
}

pub fn Workshop.reviewer(self, name: Str) -> TestClient {
  @reviewers[@emails.find(email_of(name)) else panic("they aren't in this workshop")]
}

// Each of these reviewers places this bid on each of these papers.
pub fn Workshop.bid(self, names: Str, level: Str, papers: [Int]) {
  for name in names.words() {
    for paper in papers {
      expect put_bid(@reviewer(name), paper, level).status() == 204
    }
  }
}

pub fn Workshop.declare(self, name: Str, paper: Int) {
  expect @reviewer(name).put("/papers/{paper}/conflict", "").status() == 204
}

pub fn Workshop.adjust(self, changes: [(Int, Str)]) -> Reply { patch_assignments(@chair, changes) }

// Returns, for each paper in order, its reviewers' letters or the reason that it has none.
pub fn Workshop.outcomes(self) -> List<Text> { outcomes_shown(@chair) }

pub fn outcomes_shown(chair: TestClient) -> List<Text> {
  shown = json.parse(chair.get("/assignments").body)
  var found = List<(Int, Text)>()
  for paper in shown.at("assigned").items() {
    found.push((paper.at("paper_id").int(), letters_in(paper.at("reviewers"))))
  }

  for paper in shown.at("unassigned").items() {
    found.push((paper.at("paper_id").int(), Text(paper.at("reason").text())))
  }

  found.sorted().map(paper => paper.1)
}

// Returns, for each unassigned paper in order, the letters of its old panel.
pub fn old_panels_shown(chair: TestClient) -> List<Text> {
  shown = json.parse(chair.get("/assignments").body)
  shown.at("unassigned").items().map(paper => letters_in(paper.at("old_panel")))
}

// Returns a line for each paper that a repair filled, such as "1: +a b -c".
pub fn changes_shown(chair: TestClient, run_id: Int) -> List<Text> {
  shown = json.parse(chair.get("/runs/{run_id}/changes").body)
  shown.at("papers").items().map(paper => {
    "{paper.at("paper_id").int()}: +{letters_in(paper.at("added"))} -{letters_in(paper.at("dropped"))}"
  })
}

fn letters_in(emails: json.Node) -> Text {
  emails.decode<List<Text>>().map(email => email[..1]).join(" ")
}

// Holds the server to a plain model of NOTES.md's rules. The proofs stop at the SQL statements, so
// this is what checks those.
import json
import random
import server/scenarios { TestClient }
import server/test_db
import ./scenes {
  add_reviewer, log_in_chair, patch_coauthors, post_history, post_paper, put_bid, sign_up,
  with_server,
}

const reviewers: List<Text> = ["a@a.edu", "b@cs.b.ac.uk", "c@c.edu", "d@gmail.com", "e@gmail.com"]

// Declared conflicts pile up on an account, so there are enough for some to stay clear of them.
const submitters: List<Text> = List.filled_by(8, at => "ann{at}@gmail.com")

const coauthors: List<Text> = [
  "bo@a.edu", "cy@cmu.edu", "di@ucl.ac.uk", "d@gmail.com", "ed@ee.b.ac.uk", "flo@lab.gmail.com",
]

// The submitter is the first author. A panel is in order of address. A paper with no panel has a
// reason.
data Paper {
  id: Int,
  authors: List<Text>,
  taken_off: List<Text> = [],
  points: Map<Text, Int> = Map(),
  declared: Set<Text> = Set(),
  panel: List<Text> = [],
  reason: Text? = "awaiting_run",
  old_panel: List<Text> = [],
}

data Model {
  load_caps: Map<Text, Int>,
  papers: List<Paper> = [],
  deleted: List<Paper> = [],
  history: List<List<Text>> = [],
  changes_by_repair: Map<Int, List<Change>> = Map(),
}

data Change is json.Json { paper_id: Int, added: List<Text>, dropped: List<Text> }

// A webmail address has none.
fn institution(email: Str) -> Text? {
  domain = try email.cut('@').1
  if domain == "gmail.com" { return none }
  labels = domain.split('.').list()
  is_three = labels[labels.size - 1].size == 2
    and "ac co com edu go gov ne net or org re res".words().has(labels[labels.size - 2])
  labels.last_items(if is_three { 3 } else { 2 }).join(".")
}

fn Model.has_conflict(self, reviewer: Str, paper: Paper) -> Bool {
  paper.declared.has(reviewer) or paper.authors.any(author => {
    author == reviewer
      or (institution(author) is not none and institution(author) == institution(reviewer))
      or @history.any(work => work.has(author) and work.has(reviewer))
  })
}

fn Model.is_within_caps(self) -> Bool {
  @load_caps.all((reviewer, cap) => @papers.count(paper => paper.panel.has(reviewer)) <= cap)
}

fn Paper.release(edit self, reason: Str) {
  @old_panel = replace(edit @panel, [])
  @reason = Text(reason)
}

fn Model.release_conflicted(edit self) {
  for at in 0..@papers.size {
    if @papers[at].panel.any(member => @has_conflict(member, @papers[at])) {
      @papers[at].release("late_conflict")
    }
  }
}

fn trios() -> List<List<Text>> {
  var found = List<List<Text>>()
  for k in 0..reviewers.size {
    for j in 0..k {
      for i in 0..j { found.push([reviewers[i], reviewers[j], reviewers[k]]) }
    }
  }

  found
}

// Returns how many papers are covered, how many old members are back, and the total bid.
fn Model.score(self) -> (Int, Int, Int) {
  covered = @papers.count(paper => not paper.panel.is_empty())
  back = @papers.sum(paper => paper.panel.count(member => paper.old_panel.has(member)))
  (covered, back, @papers.sum(paper => paper.panel.sum(member => paper.points.get(member) else 0)))
}

// Tries every panel for each paper from `at` on that has none.
fn Model.best_score(edit self, at: Size = 0) -> (Int, Int, Int) {
  if at == @papers.size {
    return if @is_within_caps() { @score() } else { (0, 0, 0) }
  }

  var best = @best_score(at + 1)
  if not @papers[at].panel.is_empty() { return best }
  for trio in trios() {
    if trio.any(member => @has_conflict(member, @papers[at])) { continue }
    @papers[at].panel = trio
    score = @best_score(at + 1)
    if score > best { best = score }
  }

  @papers[at].panel = []
  best
}

data Clients { chair: TestClient, submitters: Map<Text, TestClient>, reviewers: List<TestClient> }

// Reads the rows and not the table that's shown, since loading a plan would hide a stored conflict.
fn stored_outcome(id: Int) -> (List<Text>, Text?) {
  panel = test_db.rows("select reviewer from assignment where paper_id = {id} order by 1")
  reason = test_db.rows("select unassigned_reason from paper where id = {id}")[0][0]
  (panel.filter_map(row => row[0]), reason)
}

// There may be several best answers, so the model checks the server's and then adopts it.
fn run(edit model: Model, chair: TestClient, route: Str) {
  ended = scenes.run_until_done(chair, route)
  best = model.best_score()
  var changes = List<Change>()
  for at, paper in copy model.papers {
    (panel, reason) = stored_outcome(paper.id)
    expect paper.panel.is_empty() or panel == paper.panel
    eligible =
      reviewers.filter(one => model.load_caps[one] > 0 and not model.has_conflict(one, paper))
    if panel.is_empty() {
      expect reason == if eligible.size < 3 { "too_few_reviewers" } else { "reviewers_full" }
    } else {
      expect reason is none and panel.size == 3 and panel.all(member => eligible.has(member))
    }

    model.papers[at] = Paper { ..paper, panel, reason }
    if panel != paper.panel {
      changes.push(Change {
        paper_id: paper.id,
        added: panel.filter(member => not paper.old_panel.has(member)),
        dropped: paper.old_panel.filter(member => not panel.has(member)),
      })
    }
  }

  if route == "/repairs" { model.changes_by_repair[ended.int_at("id")] = changes }

  expect model.is_within_caps() and model.score() == best
  expect (ended.int_at("assigned"), ended.int_at("total_bid")) == (best.0, best.2)
  expect ended.int_at("unassigned") == model.papers.size - best.0
  expect ended.json_at("is_best") == "true"
  for edit paper in model.papers {
    if paper.reason is none { paper.old_panel = [] }
  }
}

fn pick<T: Copy>(edit rng: random.Rng, choices: [T]) -> T { choices[rng.below(choices.size)] }

type Step =
  | withdraw
  | correct
  | bid
  | declare
  | retract
  | import_work
  | add_submissions
  | clear_history
  | set_cap
  | drop_out
  | adjust
  | run
  | repair

fn take_step(edit model: Model, clients: Clients, edit rng: random.Rng) {
  if model.papers.size < 3 {
    (submitter, coauthor) = (pick(edit rng, submitters), pick(edit rng, coauthors))
    id = post_paper(clients.submitters[submitter], [coauthor]).int_at("id")
    var declared = Set<Text>()
    for earlier in model.deleted {
      if earlier.authors[0] == submitter { declared.add_all(earlier.declared) }
    }

    return model.papers.push(Paper { id, authors: [submitter, coauthor], declared })
  }

  (at, who) = (rng.below(model.papers.size), rng.below(reviewers.size))
  (id, address, reviewer) = (model.papers[at].id, reviewers[who], clients.reviewers[who])
  match pick(edit rng, Step.all) {
    :withdraw => {
      caller = pick(edit rng, [clients.chair, clients.submitters[model.papers[at].authors[0]]])
      expect caller.delete("/papers/{id}").status() == 204
      model.deleted.push(model.papers.remove(at))
    }
    :correct => {
      submitter = model.papers[at].authors[0]
      caller = pick(edit rng, [clients.chair, clients.submitters[submitter]])
      listed = List.filled_by(rng.below(3), _ => pick(edit rng, coauthors + [submitter]))
      expect patch_coauthors(reviewer, id, listed).status() == 404
      expect patch_coauthors(caller, id, listed).status() == 204
      model.papers[at].taken_off += model.papers[at].authors[1..].filter(one => not listed.has(one))
      model.papers[at].authors = Set.of([submitter] + listed).keys()
      expect clients.chair.get("/papers").json_at("items.{at}.authors")
        == json.encode(model.papers[at].authors)
    }
    :bid => for edit paper in model.papers {
      (bid, points) = pick(edit rng, [("eager", 2), ("willing", 1), ("unwilling", -1)])
      expect put_bid(reviewer, paper.id, bid).status() == 204
      paper.points[address] = points
    }
    :declare => {
      expect reviewer.put("/papers/{id}/conflict", "").status() == 204
      model.papers[at].declared.add(address)
    }
    :retract => {
      status = reviewer.delete("/papers/{id}/conflict").status()
      expect status == if model.papers[at].declared.has(address) { 204 } else { 404 }
      model.papers[at].declared.retain(one => one != address)
    }
    :import_work => {
      work: List<Text> = [
        address,
        pick(edit rng, coauthors),
        pick(edit rng, coauthors + submitters),
      ]
      expect post_history(clients.chair, work).status() == 204
      model.history.push(work)
    }
    :add_submissions => {
      expect clients.chair.post("/history/submissions", "").status() == 204
      model.history += model.papers.map(paper => paper.authors)
    }
    :clear_history => {
      expect clients.chair.delete("/history").status() == 204
      model.history.clear()
    }
    :set_cap => {
      var wanted = copy model
      wanted.load_caps[address] = rng.below(4)
      body = json.object().put("load_cap", wanted.load_caps[address]).finish()
      status = clients.chair.patch("/reviewers/{who + 1}", body).status()
      expect status == if wanted.is_within_caps() { 204 } else { 409 }
      if status == 204 { model = wanted }
    }
    :drop_out => {
      expect clients.chair.post("/reviewers/{who + 1}/dropout", "").status() == 204
      for edit paper in model.papers {
        if paper.panel.has(address) { paper.release("reviewer_left") }
      }

      // Most come back, or there would soon be too few for any panel.
      listed = clients.chair.get("/reviewers")
      expect listed.int_at("items.{who}.load_cap") == 0
      model.load_caps[address] = rng.below(4)
      body = json.object().put("load_cap", model.load_caps[address]).finish()
      expect clients.chair.patch("/reviewers/{who + 1}", body).status() == 204
    }
    :adjust => {
      (paper, panel) = (model.papers[at], pick(edit rng, trios() + [[]]))
      reason: Text? = if panel.is_empty() { "cleared_by_chair" } else { none }
      var wanted = copy model
      wanted.papers[at] = Paper { ..paper, panel, reason, old_panel: [] }
      is_allowed = wanted.is_within_caps() and not panel.any(one => model.has_conflict(one, paper))

      status = scenes.patch_assignments(clients.chair, [(id, panel.join(" "))]).status()
      expect status == if is_allowed { 204 } else { 409 }
      if is_allowed { model = wanted }
    }
    :run => {
      model.papers = model.papers.map(paper => Paper { ..paper, panel: [], old_panel: [] })
      run(edit model, clients.chair, "/runs")
    }
    :repair => run(edit model, clients.chair, "/repairs")
  }

  model.release_conflicted()
}

test "the stored and shown assignments agree with a plain model after every step" with scenarios {
  set_time_limit(5m)
  with_server(() => {
    chair = log_in_chair()
    clients = Clients {
      chair,
      submitters: Map.of(submitters, email => (email, sign_up(email))),
      reviewers: reviewers.map(email => add_reviewer(chair, email, 2)),
    }

    var model = Model { load_caps: Map.of(reviewers, email => (email, 2)) }
    var rng = random.new(6), reasons_seen = Set<Text?>()
    for _ in 0..550 {
      take_step(edit model, clients, edit rng)

      var shown = Map<Int, (List<Text>, Text?, List<Text>)>()
      reply = json.parse(chair.get("/assignments").body)
      for row in reply.at("assigned").items() {
        shown[row.at("paper_id").int()] = (row.at("reviewers").decode<List<Text>>(), none, [])
      }

      for row in reply.at("unassigned").items() {
        old_panel = row.at("old_panel").decode<List<Text>>()
        shown[row.at("paper_id").int()] = ([], Text(row.at("reason").text()), old_panel)
      }

      expect shown
        == Map.of(model.papers, paper => (paper.id, (paper.panel, paper.reason, paper.old_panel)))
      listed = chair.get("/papers")
      for at, paper in model.papers {
        expect listed.int_at("items.{at}.coauthors_removed") == paper.taken_off.size
        expect stored_outcome(paper.id) == (paper.panel, paper.reason)
        reasons_seen.add(paper.reason)
      }
    }

    // They're read only now, to show that nothing since has altered them.
    for id, changes in model.changes_by_repair {
      expect chair.get("/runs/{id}/changes").json_at("papers") == json.encode(changes)
    }

    expect model.changes_by_repair.any((_, changes) => changes.any(one => one.dropped.size == 1))
    expect reasons_seen.size == 7  // each of the six, and none
  })
}

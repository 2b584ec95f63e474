import json
import random
import server/scenarios { TestClient, kill }
import ./addresses { address }
import ./bids { Bid }
import ./conflicts { Paper, Reviewer }
import ./scenes {
  add_reviewer, changes_shown, log_in_chair, old_panels_shown, outcomes_shown, post_history,
  post_paper, put_bid, run_until_done, sign_up, with_server,
}

// The proof says that an answer which passes the audit is right. This says that the solver's does.
test "a table can always be repaired, and a second repair then changes nothing" {
  var rng = random.new(3), changed = 0
  for _ in 0..600 {
    papers = List.filled_by(rng.below(12), id => Paper { id, title: "On Flows", authors: [] })
    var reviewers = List<Reviewer>(), placed = BidsByReviewer()
    conflicts_in_ten = rng.below(7)
    for at in 0..3 + rng.below(9) {
      var next = Reviewer { address: address("r{at}@r{at}.edu"), load_cap: u32(rng.below(5)) }
      for id in 0..papers.size {
        if rng.below(10) < conflicts_in_ten { next.declared_papers.add(id) }
        bid = Bid.all.get(rng.below(4)) else continue
        placed.get_or_insert(next.address, Map())[id] = bid
      }

      reviewers.push(next)
    }

    // An old member may have a conflict or no room, or may have been removed.
    var current = Plan(reviewers, papers)
    var people = reviewers.map(reviewer => reviewer.address) + [address("gone@gone.edu")]
    for at in 0..papers.size {
      rng.shuffle(edit people)
      if rng.below(3) > 0 { current.unassign(at, :late_conflict, people[..3]) }
      if rng.below(2) > 0 {
        current.assign(at, people[..3]) catch _ {}
      }
    }

    changed += Repair(current, placed).apply_to(edit current).size
    repaired = copy current
    expect Repair(current, placed).apply_to(edit current).is_empty()
    expect current.entries == repaired.entries
  }

  expect changed > 600
}

test "a repair is stale if the chair's adjustment was saved just after it read the table" {
  people = ["a@a.edu", "b@b.edu", "c@c.edu"].map(email => address(email))
  papers = [1, 2].map(id => Paper { id, title: "On Flows", authors: [] })
  var current = Plan(people.map(person => Reviewer { address: person, load_cap: 2 }), papers)
  current.assign(0, people)
  repaired = Repair(current, Map())

  if each(true, false) { current.assign(1, people) } else { current.unassign(0, :cleared_by_chair) }
  expect repaired.apply_to(edit current) fails Stale {}
}

// ## The ticket's cases
// Papers A, B and C are 1, 2 and 3, and a reviewer goes by their first letter.

const emails: List<Text> = [
  "rae@eth.ch", "sam@ox.ac.uk", "tom@inria.fr", "uma@kth.se", "vic@tum.de", "wes@cmu.edu",
]

fn place_of(letter: Str) -> Size {
  "rstuvw".find(letter.bytes[0]) else panic("no such reviewer")
}

data Trial { chair: TestClient, ann: TestClient, reviewers: List<TestClient> }

fn Trial.new(papers: Int, load_caps: [Int]) -> Trial {
  (chair, ann) = (log_in_chair(), sign_up("ann@mit.edu"))
  for id in 1..=papers { expect post_paper(ann).int_at("id") == id }

  reviewers = List.filled_by(load_caps.size, at => add_reviewer(chair, emails[at], load_caps[at]))
  Trial { chair, ann, reviewers }
}

fn Trial.give(self, paper: Int, letters: Str) {
  panel = letters.words().map(letter => emails[place_of(letter)])
  change = json.object().put("paper_id", paper).put("reviewers", panel).finish()
  expect @chair.patch("/assignments", `{"papers":[` + change + "]}").status() == 204
}

fn Trial.bid(self, letters: Str, level: Str, papers: [Int]) {
  for letter in letters.words() {
    for paper in papers {
      expect put_bid(@reviewers[place_of(letter)], paper, level).status() == 204
    }
  }
}

fn Trial.rae_declares(self, paper: Int) {
  expect @reviewers[0].put("/papers/{paper}/conflict", "").status() == 204
}

// Returns its `assigned`, `unassigned` and `total_bid`.
fn Trial.repair(self) -> (Int, Int, Int) {
  run = run_until_done(@chair, "/repairs")
  expect run.text_at("kind") == "repair" and run.json_at("is_best") == "true"
  (run.int_at("assigned"), run.int_at("unassigned"), run.int_at("total_bid"))
}

fn repair_after_a_late_conflict() -> Trial {
  trial = Trial(papers: 2, load_caps: [2, 2, 2, 2, 2])
  for paper in 1..=2 { trial.give(paper, "r s t") }
  trial.bid("u", "eager", [1, 2])
  trial.bid("v", "willing", [1, 2])
  trial.bid("s", "unwilling", [1])
  trial.rae_declares(1)
  kill()
  scenarios.start([])
  expect outcomes_shown(trial.chair) == ["late_conflict", "r s t"]
  expect trial.chair.get("/assignments").json_at("unassigned.0.old_panel")
    == json.encode(emails[..3])

  expect trial.repair() == (2, 0, 1)
  expect outcomes_shown(trial.chair) == ["s t u", "r s t"]
  expect trial.chair.get("/runs/1/changes").body
    == `{"papers":[{"paper_id":1,"added":["uma@kth.se"],"dropped":["rae@eth.ch"]}]}`

  expect trial.repair() == (2, 0, 1)
  expect outcomes_shown(trial.chair) == ["s t u", "r s t"]
  expect trial.chair.get("/runs/2/changes").body == `{"papers":[]}`
  trial
}

test "old members come back after a late conflict and after a dropout, and the changes last"
    with scenarios {
  with_server(() => {
    trial = repair_after_a_late_conflict()
    chair = trial.chair
    expect chair.post("/reviewers/2/dropout", "").status() == 204
    expect chair.get("/reviewers").int_at("items.1.load_cap") == 0
    expect outcomes_shown(chair) == ["reviewer_left", "reviewer_left"]
    expect chair.get("/assignments.csv").body.count("One of its reviewers dropped out.") == 2
    expect chair.delete("/reviewers/2").status() == 204
    expect old_panels_shown(chair) == ["s t u", "r s t"]

    expect trial.repair() == (2, 0, 5)
    expect outcomes_shown(chair) == ["t u v", "r t u"]
    expect changes_shown(chair, 3) == ["1: +v -s", "2: +u -s"]

    before = [1, 2, 3].map(id => chair.get("/runs/{id}/changes").body)
    expect chair.delete("/papers/1").status() == 204
    expect [1, 2, 3].map(id => chair.get("/runs/{id}/changes").body) == before
  })
}

test "a repair leaves a panel alone even if a swap would cover another paper" with scenarios {
  with_server(() => {
    trial = Trial(papers: 2, load_caps: [1, 2, 2, 1])
    trial.give(1, "r s t")
    trial.give(2, "s t u")
    trial.rae_declares(1)
    expect trial.repair() == (1, 1, 0)
    expect outcomes_shown(trial.chair) == ["reviewers_full", "s t u"]
    expect old_panels_shown(trial.chair) == ["r s t"]

    expect trial.chair.patch("/reviewers/4", `{"load_cap":2}`).status() == 204
    expect trial.repair() == (2, 0, 0)
    expect outcomes_shown(trial.chair) == ["s t u", "s t u"]
    expect changes_shown(trial.chair, 2) == ["1: +u -r"]
  })
}

test "covering a paper comes before bringing an old member back" with scenarios {
  with_server(() => {
    trial = Trial(papers: 1, load_caps: [1, 1, 1, 1, 1, 1])
    trial.give(1, "r s t")
    trial.rae_declares(1)
    expect post_paper(trial.ann, ["bo@inria.fr", "cy@kth.se", "di@tum.de"]).status() == 201
    expect trial.repair() == (2, 0, 0)
    expect outcomes_shown(trial.chair) == ["t u v", "r s w"]
    expect changes_shown(trial.chair, 1) == ["1: +u v -r s", "2: +r s w -"]
  })
}

test "old members come before bids in a repair, and count for nothing in a fresh run"
    with scenarios {
  with_server(() => {
    trial = Trial(papers: 2, load_caps: [1, 1, 1, 1])
    trial.bid("r s t u", "eager", [2])
    trial.give(1, "r s t")
    expect post_history(trial.chair, ["rae@eth.ch", "ann@mit.edu"]).status() == 204
    expect trial.repair() == (1, 1, 0)
    expect outcomes_shown(trial.chair) == ["s t u", "reviewers_full"]
    expect old_panels_shown(trial.chair) == [""]

    run = run_until_done(trial.chair)
    expect run.text_at("kind") == "fresh" and run.int_at("total_bid") == 6
    expect outcomes_shown(trial.chair) == ["reviewers_full", "s t u"]
    expect old_panels_shown(trial.chair) == [""]
    expect trial.chair.get("/runs/2/changes").status() == 404
  })
}

test "a repair tries a paper that the chair cleared, which has no old panel" with scenarios {
  with_server(() => {
    trial = Trial(papers: 2, load_caps: [3, 3, 3, 3, 3])
    expect post_paper(trial.ann, ["bo@eth.ch", "cy@ox.ac.uk", "di@inria.fr"]).status() == 201
    trial.bid("t u v", "eager", [1, 2])
    for paper in 1..=2 { trial.give(paper, "r s t") }
    trial.rae_declares(2)
    trial.give(2, "")
    expect outcomes_shown(trial.chair) == ["r s t", "cleared_by_chair", "awaiting_run"]
    expect old_panels_shown(trial.chair) == ["", ""]

    expect trial.repair() == (2, 1, 8)
    expect outcomes_shown(trial.chair) == ["r s t", "t u v", "too_few_reviewers"]
    expect changes_shown(trial.chair, 1) == ["2: +t u v -"]
  })
}

test "an old member who has retracted their conflict comes back, and the paper is still listed"
    with scenarios {
  with_server(() => {
    trial = Trial(papers: 1, load_caps: [1, 1, 1, 1])
    trial.bid("u", "eager", [1])
    trial.give(1, "r s t")
    trial.rae_declares(1)
    expect trial.reviewers[0].delete("/papers/1/conflict").status() == 204
    expect trial.repair() == (1, 0, 0)
    expect changes_shown(trial.chair, 1) == ["1: + -"]
  })
}

test "only the chair starts a repair, reads its changes or records a dropout" with scenarios {
  with_server(() => {
    trial = Trial(papers: 1, load_caps: [1, 1, 1])
    expect trial.repair() == (1, 0, 0)
    for other in [trial.ann, trial.reviewers[0]] {
      expect other.post("/repairs", "").status() == 403
      expect other.get("/runs/1/changes").status() == 403
      expect other.post("/reviewers/1/dropout", "").status() == 403
    }

    expect trial.chair.get("/runs/2/changes").status() == 404
  })
}

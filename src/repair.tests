import json
import random
import server/scenarios { kill }
import ./addresses { address }
import ./answers { Answer, Misfit }
import ./bids { Bid }
import ./conflicts { Paper, Reviewer }
import ./scenes {
  Workshop, changes_shown, numbers_in, old_panels_shown, post_history, post_paper, rae_to_wes,
  run_until_done, with_server,
}

// The proof says that an answer which passes the audit is right. This says that the solver's does.
test "a table can always be repaired, and a second repair then changes nothing" {
  var rng = random.new(3), changed = 0
  for _ in 0..600 {
    papers = List.filled_by(rng.below(12), id => Paper { id, title: "On Flows", authors: [] })
    var reviewers = List<Reviewer>(), placed = BidsByReviewer()
    conflicts_in_ten = rng.below(7)
    for at in 0..3 + rng.below(9) {
      var next = Reviewer { address: address("r{at}@r{at}.edu"), load_cap: u32(rng.below(5)) }
      for id in 0..papers.size {
        if rng.below(10) < conflicts_in_ten { next.declared_papers.add(id) }
        bid = Bid.all.get(rng.below(4)) else continue
        placed.get_or_insert(next.address, Map())[id] = bid
      }

      reviewers.push(next)
    }

    // An old member may have a conflict or no room, or may have been removed.
    var current = Plan(reviewers, papers)
    var people = reviewers.map(reviewer => reviewer.address) + [address("gone@gone.edu")]
    for at in 0..papers.size {
      rng.shuffle(edit people)
      if rng.below(3) > 0 { current.unassign(at, :late_conflict, people[..3]) }
      if rng.below(2) > 0 {
        current.assign(at, people[..3]) catch _ {}
      }
    }

    changed += Answer(:repair, current, placed).apply_to(edit current).size
    repaired = copy current
    expect Answer(:repair, current, placed).apply_to(edit current).is_empty()
    expect current.entries == repaired.entries
  }

  expect changed > 600
}

test "a repair is stale if the chair's adjustment was saved just after it read the table" {
  people = ["a@a.edu", "b@b.edu", "c@c.edu"].map(email => address(email))
  papers = [1, 2].map(id => Paper { id, title: "On Flows", authors: [] })
  var current = Plan(people.map(person => Reviewer { address: person, load_cap: 2 }), papers)
  current.assign(0, people)
  repaired = Answer(:repair, current, Map())

  if each(true, false) { current.assign(1, people) } else { current.unassign(0, :cleared_by_chair) }
  expect repaired.apply_to(edit current) fails Misfit.panels_changed
}

// ## Repairs through the server

fn repair_after_a_late_conflict() -> Workshop {
  workshop = Workshop(papers: 2, load_caps: [2, 2, 2, 2, 2], emails: rae_to_wes)
  for paper in 1..=2 { expect workshop.adjust([(paper, "r s t")]).status() == 204 }
  workshop.bid("u", "eager", [1, 2])
  workshop.bid("v", "willing", [1, 2])
  workshop.bid("s", "unwilling", [1])
  workshop.declare("r", 1)
  kill()
  scenarios.start([])
  expect workshop.outcomes() == ["late_conflict", "r s t"]
  expect workshop.chair.get("/assignments").json_at("unassigned.0.old_panel")
    == json.encode(rae_to_wes[..3])

  expect numbers_in(run_until_done(workshop.chair, "/repairs")) == (2, 0, 1)
  expect workshop.outcomes() == ["s t u", "r s t"]
  expect workshop.chair.get("/runs/1/changes").body
    == `{"papers":[{"paper_id":1,"added":["uma@kth.se"],"dropped":["rae@eth.ch"]}]}`

  expect numbers_in(run_until_done(workshop.chair, "/repairs")) == (2, 0, 1)
  expect workshop.outcomes() == ["s t u", "r s t"]
  expect workshop.chair.get("/runs/2/changes").body == `{"papers":[]}`
  workshop
}

test "old members come back after a late conflict and after a dropout, and the changes last"
    with scenarios {
  with_server(() => {
    workshop = repair_after_a_late_conflict()
    chair = workshop.chair
    expect chair.post("/reviewers/2/dropout", "").status() == 204
    expect chair.get("/reviewers").int_at("items.1.load_cap") == 0
    expect workshop.outcomes() == ["reviewer_left", "reviewer_left"]
    expect chair.get("/assignments.csv").body.count("One of its reviewers dropped out.") == 2
    expect chair.delete("/reviewers/2").status() == 204
    expect old_panels_shown(chair) == ["s t u", "r s t"]

    expect numbers_in(run_until_done(workshop.chair, "/repairs")) == (2, 0, 5)
    expect workshop.outcomes() == ["t u v", "r t u"]
    expect changes_shown(chair, 3) == ["1: +v -s", "2: +u -s"]

    before = [1, 2, 3].map(id => chair.get("/runs/{id}/changes").body)
    expect chair.delete("/papers/1").status() == 204
    expect [1, 2, 3].map(id => chair.get("/runs/{id}/changes").body) == before
  })
}

test "a repair leaves a panel alone even if a swap would cover another paper" with scenarios {
  with_server(() => {
    workshop = Workshop(papers: 2, load_caps: [1, 2, 2, 1], emails: rae_to_wes)
    expect workshop.adjust([(1, "r s t")]).status() == 204
    expect workshop.adjust([(2, "s t u")]).status() == 204
    workshop.declare("r", 1)
    expect numbers_in(run_until_done(workshop.chair, "/repairs")) == (1, 1, 0)
    expect workshop.outcomes() == ["reviewers_full", "s t u"]
    expect old_panels_shown(workshop.chair) == ["r s t"]

    expect workshop.chair.patch("/reviewers/4", `{"load_cap":2}`).status() == 204
    expect numbers_in(run_until_done(workshop.chair, "/repairs")) == (2, 0, 0)
    expect workshop.outcomes() == ["s t u", "s t u"]
    expect changes_shown(workshop.chair, 2) == ["1: +u -r"]
  })
}

test "covering a paper comes before bringing an old member back" with scenarios {
  with_server(() => {
    workshop = Workshop(papers: 1, load_caps: [1, 1, 1, 1, 1, 1], emails: rae_to_wes)
    expect workshop.adjust([(1, "r s t")]).status() == 204
    workshop.declare("r", 1)
    expect post_paper(workshop.author, ["bo@inria.fr", "cy@kth.se", "di@tum.de"]).status() == 201
    expect numbers_in(run_until_done(workshop.chair, "/repairs")) == (2, 0, 0)
    expect workshop.outcomes() == ["t u v", "r s w"]
    expect changes_shown(workshop.chair, 1) == ["1: +u v -r s", "2: +r s w -"]
  })
}

test "old members come before bids in a repair, and count for nothing in a fresh run"
    with scenarios {
  with_server(() => {
    workshop = Workshop(papers: 2, load_caps: [1, 1, 1, 1], emails: rae_to_wes)
    workshop.bid("r s t u", "eager", [2])
    expect workshop.adjust([(1, "r s t")]).status() == 204
    expect post_history(workshop.chair, ["rae@eth.ch", "ann@mit.edu"]).status() == 204
    expect numbers_in(run_until_done(workshop.chair, "/repairs")) == (1, 1, 0)
    expect workshop.outcomes() == ["s t u", "reviewers_full"]
    expect old_panels_shown(workshop.chair) == [""]

    run = run_until_done(workshop.chair)
    expect run.text_at("kind") == "fresh" and run.int_at("total_bid") == 6
    expect workshop.outcomes() == ["reviewers_full", "s t u"]
    expect old_panels_shown(workshop.chair) == [""]
    expect workshop.chair.get("/runs/2/changes").status() == 404
  })
}

test "a repair tries a paper that the chair cleared, which has no old panel" with scenarios {
  with_server(() => {
    workshop = Workshop(papers: 2, load_caps: [3, 3, 3, 3, 3], emails: rae_to_wes)
    expect post_paper(workshop.author, ["bo@eth.ch", "cy@ox.ac.uk", "di@inria.fr"]).status() == 201
    workshop.bid("t u v", "eager", [1, 2])
    for paper in 1..=2 { expect workshop.adjust([(paper, "r s t")]).status() == 204 }
    workshop.declare("r", 2)
    expect workshop.adjust([(2, "")]).status() == 204
    expect workshop.outcomes() == ["r s t", "cleared_by_chair", "awaiting_run"]
    expect old_panels_shown(workshop.chair) == ["", ""]

    expect numbers_in(run_until_done(workshop.chair, "/repairs")) == (2, 1, 8)
    expect workshop.outcomes() == ["r s t", "t u v", "too_few_reviewers"]
    expect changes_shown(workshop.chair, 1) == ["2: +t u v -"]
  })
}

test "an old member who has retracted their conflict comes back, and the paper is still listed"
    with scenarios {
  with_server(() => {
    workshop = Workshop(papers: 1, load_caps: [1, 1, 1, 1], emails: rae_to_wes)
    workshop.bid("u", "eager", [1])
    expect workshop.adjust([(1, "r s t")]).status() == 204
    workshop.declare("r", 1)
    expect workshop.reviewer("r").delete("/papers/1/conflict").status() == 204
    expect numbers_in(run_until_done(workshop.chair, "/repairs")) == (1, 0, 0)
    expect changes_shown(workshop.chair, 1) == ["1: + -"]
  })
}

test "only the chair starts a repair, reads its changes or records a dropout" with scenarios {
  with_server(() => {
    workshop = Workshop(papers: 1, load_caps: [1, 1, 1], emails: rae_to_wes)
    expect numbers_in(run_until_done(workshop.chair, "/repairs")) == (1, 0, 0)
    for other in [workshop.author, workshop.reviewer("r")] {
      expect other.post("/repairs", "").status() == 403
      expect other.get("/runs/1/changes").status() == 403
      expect other.post("/reviewers/1/dropout", "").status() == 403
    }

    expect workshop.chair.get("/runs/2/changes").status() == 404
  })
}

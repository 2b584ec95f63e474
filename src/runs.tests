import json
import random
import sql
import tasks
import server/scenarios { becomes_true, kill }
import server/test_db
import ./scenes {
  Workshop, three_eager_of_four, changes_shown, ended_run, numbers_in, run_until_done, start_run,
  old_panels_shown, patch_coauthors, post_history, post_paper, post_reviewer, put_bid, with_server,
}

with scenarios

test "a run assigns the highest total bid within the caps, and records its outcome" {
  with_server(() => {
    workshop = Workshop(papers: 2, load_caps: [2, 2, 1, 1])
    for (reviewer, paper, bid) in [
      (2, 1, "eager"),
      (2, 2, "eager"),
      (3, 1, "willing"),
      (3, 2, "unwilling"),
    ] {
      expect put_bid(workshop.reviewers[reviewer], paper, bid).status() == 204
    }

    expect workshop.adjust([(1, "a b c")]).status() == 204
    run = run_until_done(workshop.chair)
    expect workshop.outcomes() == ["a b d", "a b c"]
    expect numbers_in(run) == (2, 0, 3)

    for other in [workshop.author, workshop.reviewers[0]] {
      expect other.post("/runs", "").status() == 403 and other.get("/runs").status() == 403
    }
  })
}

test "a run passes over every kind of conflict, however eager, and anyone unconfirmed" {
  with_server(() => {
    workshop = Workshop(papers: 0, load_caps: [9, 9, 9, 9, 9, 9, 9])
    expect post_reviewer(workshop.chair, "h@h.edu", 9).status() == 201
    expect post_paper(workshop.author, ["a@a.edu", "bo@B.edu"]).status() == 201
    expect post_paper(workshop.author, ["a@a.edu", "bo@B.edu", "e@e.edu"]).status() == 201

    expect post_history(workshop.chair, ["c@c.edu", "ann@mit.edu"]).status() == 204
    for paper in 1..=2 {
      expect workshop.reviewers[3].put("/papers/{paper}/conflict", "").status() == 204
      for eager in workshop.reviewers[..4] { expect put_bid(eager, paper, "eager").status() == 204 }
    }

    expect run_until_done(workshop.chair).int_at("unassigned") == 1
    expect workshop.outcomes() == ["e f g", "too_few_reviewers"]
  })
}

test "a paper that there's no room for is covered by the next run, once the caps are raised" {
  with_server(() => {
    workshop = Workshop(papers: 2, load_caps: [1, 2, 2])
    expect put_bid(workshop.reviewers[0], 2, "willing").status() == 204
    _ = run_until_done(workshop.chair)
    expect workshop.outcomes() == ["reviewers_full", "a b c"]

    expect workshop.chair.patch("/reviewers/1", `{"load_cap":2}`).status() == 204
    _ = run_until_done(workshop.chair)
    expect workshop.outcomes() == ["a b c", "a b c"]
    expect workshop.chair.get("/runs").int_at("items.0.id") == 2
  })
}

test "a run that keeps failing blocks other changes, until it's recorded as failed" {
  with_server(() => {
    workshop = Workshop(papers: 1, load_caps: [1, 1, 1])
    scenarios.allow_wrong_statements()
    with db.Pool = db.new_pool(), db.Db = test_db.of_scene() {
      _ = db.execute("alter table bid rename to lost_bid")
    }

    id = start_run(workshop.chair, each("/runs", "/repairs"))
    expect workshop.chair.post("/runs", "").status() == 409
    expect workshop.chair.post("/repairs", "").status() == 409
    expect workshop.adjust([(1, "a b c")]).status() == 409
    expect workshop.chair.post("/reviewers/1/dropout", "").status() == 409
    expect workshop.chair.get("/runs/{id}/changes").status() == 404

    expect ended_run(workshop.chair, id).text_at("status") == "failed"
    expect workshop.chair.get("/runs/{id}/changes").status() == 404
    expect workshop.outcomes() == ["awaiting_run"]
    expect workshop.adjust([(1, "a b c")]).status() == 204
  })
}

test "a run outlasts a crash" {
  with_server(() => {
    workshop = Workshop(papers: 1, load_caps: [1, 1, 1])
    id = start_run(workshop.chair, each("/runs", "/repairs"))
    kill()
    scenarios.start([])
    expect ended_run(workshop.chair, id).text_at("status") == "done"
    expect workshop.outcomes() == ["a b c"]
  })
}

test "a job that's tried again after its run is done changes nothing, even if it then gives up" {
  with_server(() => {
    workshop = Workshop(papers: 1, load_caps: [1, 1, 1])
    done = run_until_done(workshop.chair)
    expect workshop.adjust([(1, "")]).status() == 204

    scenarios.allow_wrong_statements()
    with db.Pool = db.new_pool(), db.Db = test_db.of_scene() {
      if each(false, true) { _ = db.execute("alter table bid rename to lost_bid") }
      db.transaction(tx => run_queue.add(edit tx, 1))
    }

    expect becomes_true(
      5m,
      () => test_db.rows("select id from st_jobs where queue = 'runs'").is_empty(),
    )
    expect workshop.chair.get("/runs/1").body == done.body
    expect workshop.outcomes() == ["cleared_by_chair"]
  })
}

test "a conflict that's declared during a run is kept to, whenever it comes" {
  with_server(() => {
    workshop = Workshop(papers: 1, load_caps: [1, 1, 1, 1])
    expect put_bid(workshop.reviewers[0], 1, "eager").status() == 204

    // A slow database spreads the run out, so that the delays fall before, in and after it.
    scenarios.set_peer("sql", :slow(20ms))
    id = start_run(workshop.chair)
    scenarios.wait(100ms * each(0..12))
    expect workshop.reviewers[0].put("/papers/1/conflict", "").status() == 204
    expect ended_run(workshop.chair, id).text_at("status") == "done"
    expect workshop.outcomes() == ["b c d"] or workshop.outcomes() == ["late_conflict"]
  })
}

// Where a run is held up. A lock on a table does that, and would hold up any request that uses the
// table too, so there are two places at which it reads. Both come after the run has its snapshot.
type Hold =
  | reading_history  // Meanwhile, nobody can import history, correct coauthors or list their bids.
  | reading_bids     // Meanwhile, nobody can bid or withdraw a paper.
  | saving           // The run has the plan to itself, so every change to the plan waits.

fn Hold.lock(self) -> sql.Statement {
  match self {
    :reading_history => "lock table past_author"
    :reading_bids => "lock table bid"
    :saving => "lock table old_seat in share mode"
  }
}

// Starts a run, and takes the step after it has taken in the workshop and before it ends.
fn during_run(workshop: Workshop, route: Str, hold: Hold = :reading_history, step: fn()) {
  var patient = test_db.of_scene()
  patient.idle_transaction_timeout = none
  with db.Pool = db.new_pool(), db.Db = patient {
    db.transaction_no_retry(tx => {
      _ = tx.execute_and_count(hold.lock())
      _ = start_run(workshop.chair, route)
      scenarios.wait(1s)
      step()
    })
  }
}

test "a conflict that's retracted before a run ends doesn't cost the paper its new panel" {
  with_server(() => {
    workshop = Workshop(papers: 1, load_caps: [1, 1, 1, 1])
    expect put_bid(workshop.reviewers[3], 1, "unwilling").status() == 204

    during_run(workshop, each("/runs", "/repairs"), () => {
      expect workshop.reviewers[0].put("/papers/1/conflict", "").status() == 204
      expect workshop.reviewers[0].delete("/papers/1/conflict").status() == 204
    })

    expect ended_run(workshop.chair, 1).text_at("status") == "done"
    expect workshop.outcomes() == ["a b c"]
  })
}

test "a repair neither uses nor undoes the loss of a panel, even to a conflict that's retracted" {
  with_server(() => {
    // While paper 2 has d, paper 1 can't be covered, since a has a conflict with it.
    workshop = Workshop(papers: 2, load_caps: [1, 2, 2, 1])
    expect workshop.reviewers[0].put("/papers/1/conflict", "").status() == 204
    expect workshop.adjust([(2, "b c d")]).status() == 204
    during_run(workshop, "/repairs", () => {
      expect workshop.reviewers[3].put("/papers/2/conflict", "").status() == 204
      if each(true, false) {
        expect workshop.reviewers[3].delete("/papers/2/conflict").status() == 204
      }
    })

    expect ended_run(workshop.chair, 1).int_at("assigned") == 1
    expect workshop.outcomes() == ["reviewers_full", "late_conflict"]
    expect old_panels_shown(workshop.chair) == ["", "b c d"]
    expect changes_shown(workshop.chair, 1).is_empty()
  })
}

test "a fresh run fills a paper that loses its panel meanwhile, if it has chosen others" {
  with_server(() => {
    workshop = Workshop(papers: 1, load_caps: [1, 1, 1, 1])
    expect put_bid(workshop.reviewers[0], 1, "unwilling").status() == 204
    expect workshop.adjust([(1, "a b c")]).status() == 204
    during_run(workshop, "/runs", () => {
      expect workshop.reviewers[0].put("/papers/1/conflict", "").status() == 204
    })

    expect ended_run(workshop.chair, 1).text_at("status") == "done"
    expect workshop.outcomes() == ["b c d"]
  })
}

test "a repair passes over a paper that's withdrawn or submitted while it runs" {
  with_server(() => {
    workshop = Workshop(papers: 2, load_caps: [3, 3, 3])
    during_run(workshop, "/repairs", () => {
      expect workshop.author.delete("/papers/1").status() == 204
      expect post_paper(workshop.author).status() == 201
    })

    expect ended_run(workshop.chair, 1).text_at("status") == "done"
    expect workshop.outcomes() == ["a b c", "awaiting_run"]
    expect changes_shown(workshop.chair, 1) == ["2: +a b c -"]
  })
}

test "a title that's corrected during a run is in the table that the run leaves" {
  with_server(() => {
    workshop = Workshop(papers: 1, load_caps: [1, 1, 1])
    during_run(workshop, each("/runs", "/repairs"), () => {
      expect workshop.author.patch("/papers/1", `{"title":"On Cuts"}`).status() == 204
      expect workshop.chair.get("/runs/1").text_at("status") == "running"
    })

    expect ended_run(workshop.chair, 1).text_at("status") == "done"
    expect workshop.chair.get("/assignments").text_at("assigned.0.title") == "On Cuts"
  })
}

test "a new coauthor during a run takes away the panel that it chose, or that stood" {
  with_server(() => {
    workshop = Workshop(papers: 1, load_caps: [1, 1, 1, 1])
    expect put_bid(workshop.reviewers[3], 1, "unwilling").status() == 204
    expect post_history(workshop.chair, ["a@a.edu", "cy@yale.edu"]).status() == 204
    if each(false, true) { expect workshop.adjust([(1, "a b c")]).status() == 204 }

    // The correction reads the history, so the run is held up at the bids.
    coauthor: Text = each("bo@a.edu", "cy@yale.edu")
    during_run(workshop, each("/runs", "/repairs"), hold: :reading_bids, () => {
      expect patch_coauthors(workshop.author, 1, [coauthor]).status() == 204
    })

    expect ended_run(workshop.chair, 1).text_at("status") == "done"
    expect workshop.outcomes() == ["late_conflict"]
    expect old_panels_shown(workshop.chair) == ["a b c"]
  })
}

test "a conflict during a fresh run costs that paper alone its panel" {
  with_server(() => {
    workshop = three_eager_of_four()

    // The correction reads the history, so the run is held up at the bids.
    during_run(workshop, "/runs", hold: :reading_bids, () => {
      reply = if each(true, false) {
        patch_coauthors(workshop.author, 1, ["di@eth.ch"])
      } else {
        workshop.reviewers[0].put("/papers/1/conflict", "")
      }

      expect reply.status() == 204
    })

    expect numbers_in(ended_run(workshop.chair, 1)) == (2, 0, 12)
    expect workshop.outcomes() == ["late_conflict", "r s t"]
    expect old_panels_shown(workshop.chair) == ["r s t"]

    _ = run_until_done(workshop.chair, "/repairs")
    expect workshop.outcomes() == ["s t u", "r s t"]
    expect changes_shown(workshop.chair, 2) == ["1: +u -r"]
  })
}

test "a cap or a removal that spoils a run's answer starts it again, with or without a conflict" {
  with_server(() => {
    workshop = three_eager_of_four()
    is_removed = each(false, true)
    during_run(workshop, each("/runs", "/repairs"), () => {
      if each(false, true) {
        expect workshop.reviewers[0].put("/papers/1/conflict", "").status() == 204
      }

      reply = if is_removed {
        workshop.chair.delete("/reviewers/1")
      } else {
        workshop.chair.patch("/reviewers/1", `{"load_cap":1}`)
      }

      expect reply.status() == 204
    })

    expect numbers_in(ended_run(workshop.chair, 1)) == (2, 0, if is_removed { 8 } else { 10 })
    expect old_panels_shown(workshop.chair).is_empty()
  })
}

test "a new bid, a higher cap and the removal of someone it didn't choose don't start a run again" {
  with_server(() => {
    workshop = three_eager_of_four()
    chair = workshop.chair
    during_run(workshop, "/runs", () => {
      workshop.bid("r", "unwilling", [1])
      expect chair.delete("/reviewers/4").status() == 204
      expect chair.patch("/reviewers/2", `{"load_cap":5}`).status() == 204
    })

    expect numbers_in(ended_run(chair, 1)) == (2, 0, 12)
    expect workshop.outcomes() == ["r s t", "r s t"]
    expect numbers_in(run_until_done(chair, "/repairs")) == (2, 0, 9)
  })
}

test "a lower cap doesn't start a run again if a withdrawal has made room for it" {
  with_server(() => {
    workshop = three_eager_of_four()
    during_run(workshop, "/runs", () => {
      expect workshop.author.delete("/papers/1").status() == 204
      expect workshop.chair.patch("/reviewers/1", `{"load_cap":1}`).status() == 204
      expect post_paper(workshop.author).status() == 201
    })

    expect numbers_in(ended_run(workshop.chair, 1)) == (2, 0, 12)
    expect workshop.outcomes() == ["r s t", "awaiting_run"]
  })
}

test "a dropout during a run is refused, with 404 if nobody has that id" {
  with_server(() => {
    workshop = three_eager_of_four()
    chair = workshop.chair
    during_run(workshop, "/runs", () => {
      expect chair.post("/reviewers/99/dropout", "").status() == 404
      expect chair.post("/reviewers/4/dropout", "").status() == 409
    })

    expect numbers_in(ended_run(chair, 1)) == (2, 0, 12)
    for at in 0..4 {
      expect chair.get("/reviewers").int_at("items.{at}.load_cap") == 2
    }
  })
}

// Paper 2 has Rae, Sam and Tom when the repair begins.
fn repair_while_sam_declares(paper: Int) -> Workshop {
  workshop = three_eager_of_four()
  expect workshop.adjust([(2, "r s t")]).status() == 204
  during_run(workshop, "/repairs", () => {
    expect workshop.reviewers[1].put("/papers/{paper}/conflict", "").status() == 204
  })

  expect numbers_in(ended_run(workshop.chair, 1)) == (2, 0, 12)
  expect changes_shown(workshop.chair, 1) == ["1: +r s t -"]
  expect old_panels_shown(workshop.chair) == ["r s t"]
  workshop
}

test "a paper that loses a standing panel during a repair stays without one" {
  with_server(() => {
    expect repair_while_sam_declares(2).outcomes() == ["r s t", "late_conflict"]
  })
}

test "a conflict with a paper that a repair fills is as if it had come just afterwards" {
  with_server(() => {
    workshop = repair_while_sam_declares(1)
    expect workshop.outcomes() == ["late_conflict", "r s t"]

    _ = run_until_done(workshop.chair, "/repairs")
    expect workshop.outcomes() == ["r t u", "r s t"]
    expect changes_shown(workshop.chair, 2) == ["1: +u -s"]
  })
}

// Gives some reviewers conflicts of every kind, with at most one correction for each paper.
fn bring_conflicts(workshop: Workshop, edit rng: random.Rng) {
  for paper in 1..=4 {
    at = rng.below(5)
    letter = "abcde"[at..at + 1]
    status = match rng.below(8) {
      0 => workshop.reviewers[at].put("/papers/{paper}/conflict", "").status()
      1 => patch_coauthors(workshop.author, paper, ["{letter}@{letter}.edu"]).status()
      2 => patch_coauthors(workshop.author, paper, ["bo@cs.{letter}.edu"]).status()
      3 => post_history(workshop.chair, ["{letter}@{letter}.edu", "{paper}@yale.edu"]).status()
      else => continue
    }

    expect status == 204
  }
}

// Returns what the chair sees after each of many runs and repairs, in which reviewers may run
// short.
fn runs_with_conflicts(come_during: Bool) -> List<Text> {
  var seen = List<Text>(), rng = random.new(1)
  with_server(() => {
    workshop = Workshop(papers: 4, load_caps: [3, 3, 2, 2, 2])
    chair = workshop.chair
    for id in 1..=24 {
      for paper in 1..=4 {
        reviewer = workshop.reviewers[rng.below(5)]
        expect put_bid(reviewer, paper, ["eager", "unwilling"][rng.below(2)]).status() == 204
        expect patch_coauthors(workshop.author, paper, ["{paper}@yale.edu"]).status() == 204
        _ = reviewer.delete("/papers/{paper}/conflict")
      }

      route: Str = if id % 3 == 1 { "/runs" } else { "/repairs" }

      // Imports and corrections use the history, so the run is held up at the bids.
      during_run(workshop, route, hold: :reading_bids, () => {
        if come_during { bring_conflicts(workshop, edit rng) }
      })

      numbers = numbers_in(ended_run(workshop.chair, id))
      if not come_during { bring_conflicts(workshop, edit rng) }
      seen.push("{numbers} {chair.get("/runs/{id}/changes").body} {chair.get("/assignments").body}")
      expect chair.delete("/history").status() == 204
    }
  })

  seen
}

test "whatever conflicts come during a run, it's as if they had come just afterwards" {
  set_time_limit(2m)
  (during, afterwards) = (runs_with_conflicts(true), runs_with_conflicts(false))
  for at, seen in during { expect seen == afterwards[at] }
  expect during.count(seen => seen.contains("late_conflict")) >= 12
}

// Everything that an author or a reviewer can change.
type Meddling = submit_and_withdraw | correct_title | correct_coauthors | bid | declare_and_retract

// Each request has to succeed, however long it waits.
fn meddle(workshop: Workshop, how: Meddling, turn: Int) {
  (author, reviewer) = (workshop.author.with_timeout(1h), workshop.reviewers[0].with_timeout(1h))
  reply = match how {
    :submit_and_withdraw => author.delete("/papers/{post_paper(author).int_at("id")}")
    :correct_title => author.patch("/papers/1", json.object().put("title", "No. {turn}").finish())
    :correct_coauthors => patch_coauthors(author, 1, ["bo@{["a", "b", "c", "d"][turn % 4]}.edu"])
    :bid => put_bid(reviewer, 1, ["eager", "willing"][turn % 2])
    :declare_and_retract => {
      expect reviewer.put("/papers/1/conflict", "").status() == 204
      reviewer.delete("/papers/1/conflict")
    }
  }

  expect reply.status() == 204
}

test "whatever an author or a reviewer keeps doing, a slow run is done in about its usual time" {
  set_time_limit(5m)
  with_server(() => {
    workshop = Workshop(papers: 2, load_caps: [9, 9, 9, 9])
    (route, how) = (each("/runs", "/repairs"), each(Meddling.all))

    // Saving the answer now takes seconds, as it does with a large history.
    scenarios.set_peer("sql", :slow(200ms))
    began = Clock.monotonic()
    expect ended_run(workshop.chair, start_run(workshop.chair, route)).text_at("status") == "done"
    alone = Clock.monotonic() - began
    expect workshop.adjust([(1, ""), (2, "")]).status() == 204

    deadline = Clock.monotonic() + alone * 5
    _ = start_run(workshop.chair, route)
    var turn = 0
    while run_statuses() != ["done", "done"] {
      expect Clock.monotonic() < deadline
      meddle(workshop, how, turn)
      turn += 1
    }
  })
}

test "requests wait for a run that's slow to save, and then see its answer" {
  set_time_limit(5m)
  with_server(() => {
    workshop = Workshop(papers: 3, load_caps: [3, 3, 3])
    (author, reviewer) = (workshop.author.with_timeout(1h), workshop.reviewers[0].with_timeout(1h))

    // The run is held up as it writes, and there are more requests than the server has connections.
    statuses = tasks.map_index(21, i => {
      if i == 0 {
        during_run(workshop, "/runs", hold: :saving, () => scenarios.wait(1m))
        return 204
      }

      scenarios.wait(10s)
      match i {
        1 => reviewer.put("/papers/1/conflict", "").status()
        2 => patch_coauthors(author, 2, ["bo@b.edu"]).status()
        else => author.delete("/papers/{post_paper(author).int_at("id")}").status()
      }
    })

    expect statuses.all(status => status == 204)
    expect numbers_in(ended_run(workshop.chair, 1)) == (3, 0, 0)
    expect test_db.rows("select distinct paper_id from assignment") == [["3"]]
    expect old_panels_shown(workshop.chair) == ["a b c", "a b c"]
  })
}

test "of a fresh run and two repairs that are started at once, one is taken" {
  with_server(() => {
    workshop = Workshop(papers: 1, load_caps: [1, 1, 1])
    statuses =
      tasks.map(["/repairs", "/runs", "/repairs"], route => workshop.chair.post(route, "").status())
    expect statuses.sorted() == [202, 409, 409]
  })
}

test "whatever fails for a moment, a run that was started is done, and its whole answer is saved" {
  set_time_limit(5m)
  with_server(() => {
    workshop = Workshop(papers: 2, load_caps: [2, 2, 1, 1])
    expect put_bid(workshop.reviewers[2], 2, "eager").status() == 204
    simulate(() => {
      _ = workshop.chair.post("/runs", "")
      scenarios.wait(2s)
    })

    expect becomes_true(10m, () => run_statuses().all(status => status == "done"))
    expected: List<Text> = if run_statuses().has("done") {
      ["a b d", "a b c"]
    } else {
      ["awaiting_run", "awaiting_run"]
    }

    expect workshop.outcomes() == expected
  })
}

test "whatever fails for a moment, a repair is saved together with its changes, and only once" {
  set_time_limit(5m)
  with_server(() => {
    workshop = Workshop(papers: 2, load_caps: [2, 2, 2, 1])
    expect workshop.adjust([(1, "a b c"), (2, "a b c")]).status() == 204
    expect workshop.reviewers[0].put("/papers/1/conflict", "").status() == 204
    simulate(() => {
      _ = workshop.chair.post("/repairs", "")
      scenarios.wait(2s)
    })

    expect becomes_true(10m, () => run_statuses().all(status => status == "done"))
    recorded = test_db.rows("select paper_id, added, dropped from repair_change")
    if run_statuses().is_empty() {
      expect workshop.outcomes() == ["late_conflict", "a b c"] and recorded.is_empty()
    } else {
      expect workshop.outcomes() == ["b c d", "a b c"]
      expect recorded == [["1", `{d@d.edu}`, `{a@a.edu}`]]
    }
  })
}

fn run_statuses() -> List<Text> {
  test_db.rows("select status from run").filter_map(row => row[0])
}

// How many migrations there were while every run started afresh.
const before_repairs = 27

test "an older version's runs are fresh, and its unassigned papers have no old panel" {
  stored: Sql = """
    insert into st_member (id, name, login_name, stamp) values ('ann', 'ann@mit.edu', 'ann@mit.edu', '');
    insert into person select id, name from st_member;
    insert into paper (submitter_id, title, abstract, authors, unassigned_reason)
      values ('ann', 'On Flows', '', array['ann@mit.edu'], 'late_conflict');
    insert into run (status) values ('done'), ('failed')
    """
  scenes.with_upgrade(before_repairs, [stored], () => {
    chair = scenes.log_in_chair()
    expect [0, 1].all(at => chair.get("/runs").text_at("items.{at}.kind") == "fresh")
    expect scenes.outcomes_shown(chair) == ["late_conflict"] and old_panels_shown(chair) == [""]
  })
}

import server/scenarios { Reply, becomes_true, kill }
import server/test_db
import ./scenes { Workshop, post_history, post_paper, post_reviewer, put_bid, with_server }

with scenarios

fn start_run(workshop: Workshop) -> Int {
  reply = workshop.chair.post("/runs", "")
  expect reply.status() == 202 and reply.text_at("status") == "running"
  reply.int_at("id")
}

fn ended_run(workshop: Workshop, id: Int) -> Reply {
  expect becomes_true(5m, () => workshop.chair.get("/runs/{id}").text_at("status") != "running")
  workshop.chair.get("/runs/{id}")
}

fn run_to_end(workshop: Workshop) -> Reply { ended_run(workshop, start_run(workshop)) }

test "a run assigns the highest total bid within the caps, and records its outcome" {
  with_server(() => {
    workshop = Workshop(papers: 2, load_caps: [2, 2, 1, 1])
    for (reviewer, paper, bid) in [
      (2, 1, "eager"),
      (2, 2, "eager"),
      (3, 1, "willing"),
      (3, 2, "unwilling"),
    ] {
      expect put_bid(workshop.reviewers[reviewer], paper, bid).status() == 204
    }

    expect workshop.adjust([(1, "a b c")]).status() == 204
    run = run_to_end(workshop)
    expect workshop.outcomes() == ["a b d", "a b c"]
    expect run.text_at("status") == "done" and run.json_at("is_best") == "true"
    expect (run.int_at("assigned"), run.int_at("unassigned"), run.int_at("total_bid")) == (2, 0, 3)

    for other in [workshop.author, workshop.reviewers[0]] {
      expect other.post("/runs", "").status() == 403 and other.get("/runs").status() == 403
    }
  })
}

test "a run passes over every kind of conflict, however eager, and anyone unconfirmed" {
  with_server(() => {
    workshop = Workshop(papers: 0, load_caps: [9, 9, 9, 9, 9, 9, 9])
    expect post_reviewer(workshop.chair, "h@h.edu", 9).status() == 201
    expect post_paper(workshop.author, ["a@a.edu", "bo@B.edu"]).status() == 201
    expect post_paper(workshop.author, ["a@a.edu", "bo@B.edu", "e@e.edu"]).status() == 201

    expect post_history(workshop.chair, ["c@c.edu", "ann@mit.edu"]).status() == 204
    for paper in 1..=2 {
      expect workshop.reviewers[3].put("/papers/{paper}/conflict", "").status() == 204
      for eager in workshop.reviewers[..4] { expect put_bid(eager, paper, "eager").status() == 204 }
    }

    expect run_to_end(workshop).int_at("unassigned") == 1
    expect workshop.outcomes() == ["e f g", "too_few_reviewers"]
  })
}

test "a paper that there's no room for is covered by the next run, once the caps are raised" {
  with_server(() => {
    workshop = Workshop(papers: 2, load_caps: [1, 2, 2])
    expect put_bid(workshop.reviewers[0], 2, "willing").status() == 204
    _ = run_to_end(workshop)
    expect workshop.outcomes() == ["reviewers_full", "a b c"]

    expect workshop.chair.patch("/reviewers/1", `{"load_cap":2}`).status() == 204
    _ = run_to_end(workshop)
    expect workshop.outcomes() == ["a b c", "a b c"]
    expect workshop.chair.get("/runs").int_at("items.0.id") == 2
  })
}

test "a run that keeps failing blocks other changes, until it's recorded as failed" {
  with_server(() => {
    workshop = Workshop(papers: 1, load_caps: [1, 1, 1])
    scenarios.allow_wrong_statements()
    with db.Pool = db.new_pool(), db.Db = test_db.of_scene() {
      _ = db.execute("alter table bid rename to lost_bid")
    }

    id = start_run(workshop)
    expect workshop.chair.post("/runs", "").status() == 409
    expect workshop.adjust([(1, "a b c")]).status() == 409
    expect workshop.chair.post("/reviewers/1/dropout", "").status() == 409

    expect ended_run(workshop, id).text_at("status") == "failed"
    expect workshop.outcomes() == ["awaiting_run"]
    expect workshop.adjust([(1, "a b c")]).status() == 204
  })
}

test "a run outlasts a crash" {
  with_server(() => {
    workshop = Workshop(papers: 1, load_caps: [1, 1, 1])
    id = start_run(workshop)
    kill()
    scenarios.start([])
    expect ended_run(workshop, id).text_at("status") == "done"
    expect workshop.outcomes() == ["a b c"]
  })
}

test "a conflict that's declared during a run is kept to, whenever it comes" {
  with_server(() => {
    workshop = Workshop(papers: 1, load_caps: [1, 1, 1, 1])
    expect put_bid(workshop.reviewers[0], 1, "eager").status() == 204

    // A slow database spreads the run out, so that the delays fall before, in and after it.
    scenarios.set_peer("sql", :slow(20ms))
    id = start_run(workshop)
    scenarios.wait(100ms * each(0..12))
    expect workshop.reviewers[0].put("/papers/1/conflict", "").status() == 204
    expect ended_run(workshop, id).text_at("status") == "done"
    expect workshop.outcomes() == ["b c d"] or workshop.outcomes() == ["late_conflict"]
  })
}

test "a run whose answer has gone stale solves the workshop again" {
  with_server(() => {
    workshop = Workshop(papers: 1, load_caps: [1, 1, 1, 1])
    expect put_bid(workshop.reviewers[0], 1, "eager").status() == 204

    // The lock holds the run up after it has read the conflicts, and before it reads the bids.
    with db.Pool = db.new_pool(), db.Db = test_db.of_scene() {
      db.transaction_no_retry(tx => {
        _ = tx.execute_and_count("lock table bid")
        _ = start_run(workshop)
        scenarios.wait(1s)
        expect workshop.reviewers[0].put("/papers/1/conflict", "").status() == 204
      })
    }

    expect ended_run(workshop, 1).text_at("status") == "done"
    expect workshop.outcomes() == ["b c d"]
  })
}

test "whatever fails for a moment, a run that was started is done, and its whole answer is saved" {
  set_time_limit(5m)
  with_server(() => {
    workshop = Workshop(papers: 2, load_caps: [2, 2, 1, 1])
    expect put_bid(workshop.reviewers[2], 2, "eager").status() == 204
    simulate(() => {
      _ = workshop.chair.post("/runs", "")
      scenarios.wait(2s)
    })

    expect becomes_true(10m, () => run_statuses().all(status => status == "done"))
    expected: List<Text> = if run_statuses().has("done") {
      ["a b d", "a b c"]
    } else {
      ["awaiting_run", "awaiting_run"]
    }

    expect workshop.outcomes() == expected
  })
}

fn run_statuses() -> List<Text> {
  test_db.rows("select status from run").filter_map(row => row[0])
}

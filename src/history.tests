import server/scenarios
import server/test_db
import ./scenes {
  Workshop, add_reviewer, conflicts_shown, log_in_chair, outcomes_shown, run_until_done,
  post_history, post_paper, sign_up, with_server,
}

with scenarios

test "a past paper with a coauthor is a conflict, and one with a coauthor's coauthor isn't" {
  with_server(() => {
    (chair, ann) = (log_in_chair(), sign_up("ann@mit.edu"))
    _ = post_paper(ann, ["bo@cmu.edu"])
    _ = post_paper(ann, ["cy@cmu.edu"])
    rae = add_reviewer(chair, "rae@eth.ch")
    expect post_history(chair, ["di@ucl.ac.uk", "BO@cmu.edu", "Rae@eth.ch", "rae@eth.ch"]).status()
      == 204
    expect post_history(chair, ["di@ucl.ac.uk", "cy@cmu.edu"]).status() == 204

    expect rae.get("/bids").text_at("items.0.conflict") == "past_coauthor"
    expect rae.get("/bids").json_at("items.1.conflict") == "null"
  })
}

test "an import may repeat papers and have other fields, but one bad address refuses it all" {
  with_server(() => {
    chair = log_in_chair()
    _ = post_paper(sign_up("ann@mit.edu"))
    rae = add_reviewer(chair, "rae@eth.ch")
    paper = `{"title":"On Cuts","authors":["ann@mit.edu","rae@eth.ch"]}`
    expect chair.post("/history", `{"papers":[` + paper + `,{"authors":["bo"]}]}`).status() == 400
    expect rae.get("/bids").json_at("items.0.conflict") == "null"

    for _ in 0..2 {
      expect chair.post("/history", `{"papers":[` + paper + "," + paper + "]}").status() == 204
    }

    expect rae.get("/bids").text_at("items.0.conflict") == "past_coauthor"
  })
}

test "only the chair imports or clears the history" {
  with_server(() => {
    (chair, ann) = (log_in_chair(), sign_up("ann@mit.edu"))
    _ = post_paper(ann)
    rae = add_reviewer(chair, "rae@eth.ch")
    expect post_history(ann, ["ann@mit.edu", "rae@eth.ch"]).status() == 403
    expect post_history(chair, ["ann@mit.edu", "rae@eth.ch"]).status() == 204

    expect rae.delete("/history").status() == 403
    expect chair.delete("/history").status() == 204
    expect rae.get("/bids").json_at("items.0.conflict") == "null"
  })
}

test "a shared submission is a conflict once the chair adds it, and until the history is cleared" {
  with_server(() => {
    (chair, ann, bo) = (log_in_chair(), sign_up("ann@mit.edu"), sign_up("bo@cmu.edu"))
    rae = add_reviewer(chair, "rae@eth.ch")
    for other in ["sam@ox.ac.uk", "tom@inria.fr"] { _ = add_reviewer(chair, other) }
    _ = post_paper(ann)
    shared_paper = post_paper(bo, ["ann@mit.edu", "rae@eth.ch"]).int_at("id")
    _ = post_paper(sign_up("cy@kth.se"))
    _ = run_until_done(chair)
    expect outcomes_shown(chair) == ["r s t", "too_few_reviewers", "r s t"]

    expect ann.post("/history/submissions", "").status() == 403
    expect chair.post("/history/submissions", "").status() == 204
    expect outcomes_shown(chair) == ["late_conflict", "too_few_reviewers", "r s t"]
    expect conflicts_shown(rae) == ["past_coauthor", "own_paper", "none"]

    expect bo.delete("/papers/{shared_paper}").status() == 204
    expect conflicts_shown(rae) == ["past_coauthor", "none"]
    expect chair.delete("/history").status() == 204
    expect conflicts_shown(rae) == ["none", "none"]
  })
}

test "adding the submissions stores what importing their authors does, once, and no later paper" {
  with_server(() => {
    workshop = Workshop(papers: 0, load_caps: [])
    chair = workshop.chair
    expect chair.post("/history/submissions", "").status() == 204
    for _ in 0..2 { _ = post_paper(workshop.author, ["Cy@kth.se", "bo@cmu.edu"]) }
    for _ in 0..2 {
      expect chair.post("/history/submissions", "").status() == 204
    }

    _ = post_paper(workshop.author, ["di@ucl.ac.uk"])
    added = test_db.rows("select * from past_author order by address")

    expect chair.delete("/history").status() == 204
    expect post_history(chair, ["ann@mit.edu", "bo@cmu.edu", "cy@kth.se"]).status() == 204
    expect added.size == 3 and added == test_db.rows("select * from past_author order by address")
  })
}

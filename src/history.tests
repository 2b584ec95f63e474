import server/scenarios
import ./scenes { add_reviewer, log_in_chair, post_history, post_paper, sign_up, with_server }

with scenarios

test "a past paper with a coauthor is a conflict, and one with a coauthor's coauthor isn't" {
  with_server(() => {
    (chair, ann) = (log_in_chair(), sign_up("ann@mit.edu"))
    _ = post_paper(ann, ["bo@cmu.edu"])
    _ = post_paper(ann, ["cy@cmu.edu"])
    rae = add_reviewer(chair, "rae@eth.ch")
    expect post_history(chair, ["di@ucl.ac.uk", "BO@cmu.edu", "Rae@eth.ch", "rae@eth.ch"]).status()
      == 204
    expect post_history(chair, ["di@ucl.ac.uk", "cy@cmu.edu"]).status() == 204

    expect rae.get("/bids").text_at("items.0.conflict") == "past_coauthor"
    expect rae.get("/bids").json_at("items.1.conflict") == "null"
  })
}

test "an import may repeat papers and have other fields, but one bad address refuses it all" {
  with_server(() => {
    chair = log_in_chair()
    _ = post_paper(sign_up("ann@mit.edu"))
    rae = add_reviewer(chair, "rae@eth.ch")
    paper = `{"title":"On Cuts","authors":["ann@mit.edu","rae@eth.ch"]}`
    expect chair.post("/history", `{"papers":[` + paper + `,{"authors":["bo"]}]}`).status() == 400
    expect rae.get("/bids").json_at("items.0.conflict") == "null"

    for _ in 0..2 {
      expect chair.post("/history", `{"papers":[` + paper + "," + paper + "]}").status() == 204
    }

    expect rae.get("/bids").text_at("items.0.conflict") == "past_coauthor"
  })
}

test "only the chair imports or clears the history" {
  with_server(() => {
    (chair, ann) = (log_in_chair(), sign_up("ann@mit.edu"))
    _ = post_paper(ann)
    rae = add_reviewer(chair, "rae@eth.ch")
    expect post_history(ann, ["ann@mit.edu", "rae@eth.ch"]).status() == 403
    expect post_history(chair, ["ann@mit.edu", "rae@eth.ch"]).status() == 204

    expect rae.delete("/history").status() == 403
    expect chair.delete("/history").status() == 204
    expect rae.get("/bids").json_at("items.0.conflict") == "null"
  })
}

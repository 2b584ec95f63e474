// A reviewer goes by their first letter.
import json
import server/scenarios { TestClient, anonymous, kill }
import ./scenes {
  add_reviewer, changes_shown, conflicts_shown, log_in_chair, old_panels_shown, outcomes_shown,
  put_bid, run_until_done, sign_up, with_server,
}

with scenarios

data Trial {
  chair: TestClient,
  ann: TestClient,
  rae: TestClient,
  sam: TestClient,
  tom: TestClient,
  uma: TestClient,
}

// Ann has submitted paper 1, with a typo in its title.
fn Trial.new() -> Trial {
  (chair, ann) = (log_in_chair(), sign_up("ann@mit.edu"))
  paper = `{"title":"On Flwos","abstract":"We study flows.","coauthors":["bo@cmu.edu"]}`
  expect ann.post("/papers", paper).int_at("id") == 1

  Trial {
    chair,
    ann,
    rae: add_reviewer(chair, "rae@eth.ch", 2),
    sam: add_reviewer(chair, "sam@ox.ac.uk", 2),
    tom: add_reviewer(chair, "tom@inria.fr", 2),
    uma: add_reviewer(chair, "uma@kth.se", 2),
  }
}

const as_submitted: Str =
  `{"id":1,"title":"On Flwos","abstract":"We study flows.","authors":["ann@mit.edu","bo@cmu.edu"]}`

fn Trial.paper(self) -> Text { @ann.get("/papers").json_at("items.0") }

fn Trial.give_to_rae_sam_and_tom(self, paper: Int) {
  panel: List<Text> = ["rae@eth.ch", "sam@ox.ac.uk", "tom@inria.fr"]
  change = json.object().put("paper_id", paper).put("reviewers", panel).finish()
  expect @chair.patch("/assignments", `{"papers":[` + change + "]}").status() == 204
}

test "a corrected paper keeps its id, bids, conflicts and reviewers, and shows everywhere" {
  with_server(() => {
    trial = Trial()
    Trial { chair, ann, rae, uma, .. } = trial
    expect put_bid(rae, 1, "eager").status() == 204
    expect uma.put("/papers/1/conflict", "").status() == 204
    _ = run_until_done(chair)

    expect ann.patch("/papers/1", `{"title":"On Flows"}`).status() == 204
    kill()
    scenarios.start([])
    expect trial.paper() == as_submitted.replace("Flwos", "Flows")
    expect rae.get("/bids").text_at("items.0.title") == "On Flows"
    expect rae.get("/bids").text_at("items.0.bid") == "eager"
    expect conflicts_shown(uma) == ["declared"]
    expect chair.get("/assignments").text_at("assigned.0.title") == "On Flows"
    expect outcomes_shown(chair) == ["r s t"]
    expect chair.get("/assignments.csv").body.lines()[1]
      == `"1","On Flows","rae@eth.ch","sam@ox.ac.uk","tom@inria.fr",""`
  })
}

test "a correction leaves an unassigned paper's reason and old panel alone" {
  with_server(() => {
    trial = Trial()
    trial.give_to_rae_sam_and_tom(1)
    expect trial.sam.put("/papers/1/conflict", "").status() == 204
    expect trial.ann.patch("/papers/1", `{"title":"On Flows"}`).status() == 204
    expect outcomes_shown(trial.chair) == ["late_conflict"]
    expect old_panels_shown(trial.chair) == ["r s t"]

    _ = run_until_done(trial.chair, "/repairs")
    expect outcomes_shown(trial.chair) == ["r t u"]
    expect changes_shown(trial.chair, 1) == ["1: +u -s"]
  })
}

test "to anyone but its submitter and the chair, a paper to correct is as if it weren't there" {
  with_server(() => {
    trial = Trial()
    bo = sign_up("bo@cmu.edu")
    for body in [`{"title":"Mine"}`, `{}`, `{"title":" "}`] {
      missing = trial.ann.patch("/papers/2", body)
      expect missing.status() == 404 and trial.chair.patch("/papers/2", body).status() == 404
      for other in [bo, trial.rae] {
        refused = other.patch("/papers/1", body)
        expect refused.status() == 404 and refused.body == missing.body
      }

      expect anonymous().patch("/papers/1", body).status() == 401
    }

    expect trial.paper() == as_submitted
  })
}

test "a correction that's refused or empty changes nothing" {
  with_server(() => {
    trial = Trial()
    for (body, status) in [
      (`{"title":" ","abstract":"New"}`, 400),
      (`{"title":"New","authors":[]}`, 400),
      (`{"title":"New","abstract":"\u0000"}`, 400),
      (`{}`, 204),
      (`{"title":null}`, 204),
    ] {
      expect trial.ann.patch("/papers/1", body).status() == status
      expect trial.paper() == as_submitted
    }
  })
}

import json
import server/access_test { Customer }
import server/scenarios
import ./scenes { add_reviewer, log_in_chair, post_history, put_bid, sign_up, with_server }

with scenarios

const chairs_routes: List<Text> = [
  "/reviewers/*", "/history", "/runs/*", "/assignments", "/assignments.csv",
]

// An author, whom the chair and a reviewer serve.
fn set_up_author(name: Str) -> Customer {
  (chair, author) = (log_in_chair(), sign_up("{name}@{name}.edu"))
  reviewer = add_reviewer(chair, "reviewer@for-{name}.edu")
  for title in ["{name} on flows", "{name} on cuts"] {
    id = author.post("/papers", json.object().put("title", title).finish()).int_at("id")
    _ = put_bid(reviewer, id, "eager")
    _ = reviewer.put("/papers/{id}/conflict", "")
  }

  _ = author.get("/papers?after={author.get("/papers?limit=1").text_at("next")}")
  _ = post_history(chair, ["{name}@{name}.edu"])
  _ = chair.get("/runs/{chair.post("/runs", "").int_at("id")}")
  Customer {
    people: [author],
    staff: [chair, reviewer],
    staff_only: chairs_routes + ["/bids", "/papers/:id/bid", "/papers/:id/conflict"],
    refused: chairs_routes.map(route => (reviewer, route)),
  }
}

// This finds each route by itself, including any that are added later.
test "each route keeps authors apart, and keeps them and reviewers out of the chair's work" {
  set_time_limit(5m)
  access_test.run(with_server, set_up_author, [:untested("/signup"), :untested("/reset")])
}

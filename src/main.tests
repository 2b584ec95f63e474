import json
import server/access_test { Customer }
import server/scenarios { anonymous }
import server/two_worlds
import ./scenes {
  Workshop, add_reviewer, log_in_chair, post_history, put_bid, sign_up, with_server,
}

with scenarios

const chairs_routes: List<Text> = [
  "/reviewers/*", "/history", "/history/submissions", "/runs/*", "/repairs", "/assignments",
  "/assignments.csv",
]

// An author, whom the chair and a reviewer serve.
fn set_up_author(name: Str) -> Customer {
  (chair, author) = (log_in_chair(), sign_up("{name}@{name}.edu"))
  reviewer = add_reviewer(chair, "reviewer@for-{name}.edu")
  for title in ["{name} on flows", "{name} on cuts"] {
    id = author.post("/papers", json.object().put("title", title).finish()).int_at("id")
    _ = put_bid(reviewer, id, "eager")
    _ = reviewer.put("/papers/{id}/conflict", "")
  }

  _ = author.get("/papers?after={author.get("/papers?limit=1").text_at("next")}")
  _ = post_history(chair, ["{name}@{name}.edu"])
  _ = chair.get("/runs/{scenes.run_until_done(chair).int_at("id")}")
  _ = chair.get("/runs/{scenes.run_until_done(chair, "/repairs").int_at("id")}/changes")
  Customer {
    people: [author],
    staff: [chair, reviewer],
    staff_only: chairs_routes + ["/bids", "/papers/:id/bid", "/papers/:id/conflict"],
    refused: chairs_routes.map(route => (reviewer, route)),
  }
}

// This finds each route by itself, including any that are added later.
test "each route keeps authors apart, and keeps them and reviewers out of the chair's work" {
  set_time_limit(5m)
  access_test.run(with_server, set_up_author, [:untested("/signup"), :untested("/reset")])
}

// The worlds differ in whether paper 1 has reviewers, in how many papers reviewer a has, and in who
// shares paper 2 with them. Every route is tried, including any that are added later.
test "what an author or a reviewer is told is the same whatever the assignments are" {
  set_time_limit(5m)
  two_worlds.run(with_server, worlds => {
    workshop = Workshop(papers: 2, load_caps: [2, 2, 2, 2])
    reviewer = workshop.reviewers[0]
    expect put_bid(reviewer, 1, "eager").status() == 204
    expect reviewer.put("/papers/1/conflict", "").status() == 204
    expect reviewer.delete("/papers/1/conflict").status() == 204

    adjusted = worlds.secretly_either(
      owner: workshop.chair,
      outsiders: [workshop.author, reviewer, anonymous()],
      () => workshop.adjust([(1, "a b c"), (2, "a b c")]),
      () => workshop.adjust([(1, ""), (2, "a c d")]),
    )
    expect adjusted.status() == 204

    // The test can't make up this call by itself.
    for outsider in [workshop.author, reviewer, anonymous()] { _ = outsider.delete("/reviewers/2") }
  })
}

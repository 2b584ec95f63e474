import json
import tasks
import server/scenarios
import server/test_db
import ./scenes { Workshop, log_in_chair, old_panels_shown, post_reviewer, sign_up, with_server }

with scenarios

test "a listed reviewer is confirmed once they've signed up" {
  with_server(() => {
    chair = log_in_chair()
    expect post_reviewer(chair, "Rae@ETH.ch", 4).status() == 201
    expect chair.get("/reviewers").json_at("items")
      == `[{"id":1,"email":"rae@eth.ch","load_cap":4,"is_confirmed":false}]`

    _ = sign_up("rae@eth.ch")
    expect chair.get("/reviewers").json_at("items.0.is_confirmed") == "true"
    expect post_reviewer(chair, "rae@eth.ch", 4).status() == 409
  })
}

test "reviewers come a hundred at a time, in the order that they were listed" {
  with_server(() => {
    chair = scenes.three_eager_of_four().chair
    for i in 0..=96 {
      expect post_reviewer(chair, "r{i}@u{i}.edu", 2).status() == 201
    }

    first = chair.get("/reviewers")
    expect first.int_at("items.size") == 100 and first.text_at("items.0.email") == "rae@eth.ch"
    last = chair.get("/reviewers?after={first.text_at("next")}")
    expect last.json_at("items")
      == `[{"id":101,"email":"r96@u96.edu","load_cap":2,"is_confirmed":false}]`
    expect json.parse(last.body).at("next").opt_text() is none
  })
}

test "only the chair lists reviewers, changes their caps and removes them" {
  with_server(() => {
    (chair, rae) = (log_in_chair(), sign_up("rae@eth.ch"))
    expect post_reviewer(rae, "rae@eth.ch", 4).status() == 403
    path = "/reviewers/{post_reviewer(chair, "rae@eth.ch", 4).int_at("id")}"

    expect rae.patch(path, `{"load_cap":9}`).status() == 403
    expect chair.patch(path, `{"load_cap":-1}`).status() == 400
    expect chair.patch(path, `{"load_cap":0}`).status() == 204
    expect chair.get("/reviewers").int_at("items.0.load_cap") == 0

    expect rae.delete(path).status() == 403
    expect chair.delete(path).status() == 204
    expect chair.delete(path).status() == 404
  })
}

test "a dropout empties the reviewer's papers and no others, and leaves them listed with a cap of 0" {
  with_server(() => {
    workshop = Workshop(papers: 4, load_caps: [3, 3, 3, 3])
    chair = workshop.chair
    expect workshop.adjust([(1, "a b c"), (2, "a c d"), (3, "a b d")]).status() == 204
    expect workshop.reviewers[3].put("/papers/3/conflict", "").status() == 204
    expect workshop.adjust([(4, "b c d")]).status() == 204

    for _ in 0..2 {
      expect chair.post("/reviewers/1/dropout", "").status() == 204
      expect workshop.outcomes() == ["reviewer_left", "reviewer_left", "late_conflict", "b c d"]
      expect old_panels_shown(chair) == ["a b c", "a c d", "a b d"]
      expect chair.get("/reviewers").int_at("items.0.load_cap") == 0
      expect chair.get("/reviewers").int_at("items.1.load_cap") == 3
    }

    expect chair.patch("/reviewers/1", `{"load_cap":1}`).status() == 204
    expect workshop.adjust([(1, "a b c")]).status() == 204
  })
}

test "only the chair records a dropout, and only of someone who is listed" {
  with_server(() => {
    workshop = Workshop(papers: 0, load_caps: [1])
    for other in [workshop.author, workshop.reviewers[0]] {
      expect other.post("/reviewers/1/dropout", "").status() == 403
    }

    expect workshop.chair.post("/reviewers/2/dropout", "").status() == 404
    expect post_reviewer(workshop.chair, "b@b.edu", 1).status() == 201  // who never signs up
    expect workshop.chair.post("/reviewers/2/dropout", "").status() == 204
  })
}

test "dropouts, a conflict and an adjustment at once leave one whole old panel, and no assignment" {
  with_server(() => {
    workshop = Workshop(papers: 2, load_caps: [2, 2, 2])
    expect workshop.adjust([(1, "a b c")]).status() == 204
    statuses = tasks.map_index(4, i => match i {
      0 => workshop.adjust([(2, "a b c")]).status()
      1 => workshop.reviewers[2].put("/papers/1/conflict", "").status()
      else => workshop.chair.post("/reviewers/{i - 1}/dropout", "").status()
    })

    expect statuses is [204 | 409, 204, 204, 204]
    expect old_panels_shown(workshop.chair)
      == ["a b c", if statuses[0] == 204 { "a b c" } else { "" }]
    expect test_db.rows("select * from assignment").is_empty()
  })
}

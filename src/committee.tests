import server/scenarios
import ./scenes { log_in_chair, post_reviewer, sign_up, with_server }

with scenarios

test "a listed reviewer is confirmed once they've signed up" {
  with_server(() => {
    chair = log_in_chair()
    expect post_reviewer(chair, "Rae@ETH.ch", 4).status() == 201
    expect chair.get("/reviewers").json_at("items")
      == `[{"id":1,"email":"rae@eth.ch","load_cap":4,"is_confirmed":false}]`

    _ = sign_up("rae@eth.ch")
    expect chair.get("/reviewers").json_at("items.0.is_confirmed") == "true"
    expect post_reviewer(chair, "rae@eth.ch", 4).status() == 409
  })
}

test "only the chair lists reviewers, changes their caps and removes them" {
  with_server(() => {
    (chair, rae) = (log_in_chair(), sign_up("rae@eth.ch"))
    expect post_reviewer(rae, "rae@eth.ch", 4).status() == 403
    path = "/reviewers/{post_reviewer(chair, "rae@eth.ch", 4).int_at("id")}"

    expect rae.patch(path, `{"load_cap":9}`).status() == 403
    expect chair.patch(path, `{"load_cap":-1}`).status() == 400
    expect chair.patch(path, `{"load_cap":0}`).status() == 204
    expect chair.get("/reviewers").int_at("items.0.load_cap") == 0

    expect rae.delete(path).status() == 403
    expect chair.delete(path).status() == 204
    expect chair.delete(path).status() == 404
  })
}

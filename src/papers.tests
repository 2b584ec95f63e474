import server/scenarios { anonymous }
import ./scenes { log_in_chair, post_paper, sign_up, with_server }

with scenarios

test "a paper's authors are its submitter and its coauthors, each once and in lower case" {
  with_server(() => {
    ann = sign_up("ann@mit.edu")
    expect post_paper(ann, ["Bo@CMU.edu", "ANN@mit.edu", "bo@cmu.edu"]).status() == 201
    expect ann.get("/papers").json_at("items.0.authors") == `["ann@mit.edu","bo@cmu.edu"]`
  })
}

test "a paper needs an account, a title and valid addresses" {
  with_server(() => {
    ann = sign_up("ann@mit.edu")
    expect post_paper(anonymous()).status() == 401
    expect post_paper(ann, ["bo"]).status() == 400
    expect ann.post("/papers", `{"title":" "}`).status() == 400
    expect ann.get("/papers").int_at("items.size") == 0
  })
}

// Python's json module, for one, writes each letter that's outside ASCII as an escape.
test "a Russian paper that's within the quotas is taken, though its letters are escaped" {
  with_server(() => {
    (title, abstract) = (`\u0436`.repeat(500), `\u0436`.repeat(10_000))
    coauthors = List.filled_by(100, at => "\"first.last{at}@uni-place.edu\"").join(",")
    body = "\{\"title\":\"{title}\",\"abstract\":\"{abstract}\",\"coauthors\":[{coauthors}]}"
    expect sign_up("ann@mit.edu").post("/papers", body).status() == 201
  })
}

test "a paper is listed for its submitter and the chair, and only they can withdraw it" {
  with_server(() => {
    (ann, bo, chair) = (sign_up("ann@mit.edu"), sign_up("bo@cmu.edu"), log_in_chair())
    (first, second) = (post_paper(ann).int_at("id"), post_paper(ann).int_at("id"))
    expect chair.get("/papers").int_at("items.size") == 2
    expect bo.get("/papers").int_at("items.size") == 0

    expect bo.delete("/papers/{first}").status() == 404
    expect ann.delete("/papers/{first}").status() == 204
    expect chair.delete("/papers/{second}").status() == 204
    expect ann.get("/papers").int_at("items.size") == 0
  })
}

test "one account can't submit more than its quota" {
  with_server(() => {
    ann = sign_up("ann@mit.edu")
    for _ in 0..50 { expect post_paper(ann).status() == 201 }
    expect post_paper(ann).status() == 409
    expect post_paper(sign_up("bo@cmu.edu")).status() == 201
  })
}

test "a retry doesn't submit twice, even if a reply is lost" {
  with_server(() => {
    ann = sign_up("ann@mit.edu").with_header("idempotency-key", "k")
    _ = simulate(only: [:lost_reply], () => post_paper(ann))
    expect post_paper(ann).status() == 201
    expect ann.get("/papers").int_at("items.size") == 1
  })
}

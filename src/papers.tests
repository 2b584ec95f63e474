import json
import tasks
import server/scenarios { anonymous }
import ./scenes {
  Workshop, add_reviewer, conflicts_shown, log_in_chair, outcomes_shown, post_paper, put_bid,
  run_until_done, sign_up, with_server,
}

with scenarios

test "a paper's authors are its submitter and its coauthors, each once and in lower case" {
  with_server(() => {
    ann = sign_up("ann@mit.edu")
    expect post_paper(ann, ["Bo@CMU.edu", "ANN@mit.edu", "bo@cmu.edu"]).status() == 201
    expect ann.get("/papers").json_at("items.0.authors") == `["ann@mit.edu","bo@cmu.edu"]`
  })
}

test "a paper needs an account, a title and valid addresses" {
  with_server(() => {
    ann = sign_up("ann@mit.edu")
    expect post_paper(anonymous()).status() == 401
    expect post_paper(ann, ["bo"]).status() == 400
    expect ann.post("/papers", `{"title":" "}`).status() == 400
    expect ann.get("/papers").int_at("items.size") == 0
  })
}

// Python's json module, for one, writes each letter that's outside ASCII as an escape.
test "a Russian paper that's within the quotas is taken, though its letters are escaped" {
  with_server(() => {
    (title, abstract) = (`\u0436`.repeat(500), `\u0436`.repeat(10_000))
    coauthors = List.filled_by(100, at => "\"first.last{at}@uni-place.edu\"").join(",")
    body = "\{\"title\":\"{title}\",\"abstract\":\"{abstract}\",\"coauthors\":[{coauthors}]}"
    expect sign_up("ann@mit.edu").post("/papers", body).status() == 201
  })
}

// In JSON any character may be written as an escape, or as two if it's beyond U+FFFF.
fn escaped(text: Str) -> Text {
  var units = List<Int>()
  for letter in text.chars {
    beyond = Int(letter) - 0x10000
    units += if beyond < 0 {
      [Int(letter)]
    } else {
      [0xd800 + beyond / 1024, 0xdc00 + beyond % 1024]
    }
  }

  "\"" + units.map(unit => `\u` + unit.hex(4)).join("") + "\""
}

// Each coauthor's address has 254 characters, which is the most that one can.
fn long_paper(letter: Str, title: Size, abstract: Size, coauthors: Size) -> Draft {
  domain = "{"d".repeat(61)}.".repeat(3) + "edu"
  Draft {
    title: letter.repeat(title),
    abstract: letter.repeat(abstract),
    coauthors: List.filled_by(coauthors, at => "{at.zero_pad(64)}@{domain}"),
  }
}

data Draft is json.Json { title: Text, abstract: Text, coauthors: List<Text> }

fn Draft.body(self, is_escaped: Bool) -> Text {
  if not is_escaped { return json.encode(self) }
  coauthors = @coauthors.map(address => escaped(address)).join(",\n    ")
  "\{\n  \"title\": {escaped(@title)},\n  \"abstract\": {escaped(@abstract)},\n  \"coauthors\": [{coauthors}]\n}"
}

test "the quotas alone decide how large a paper may be, whatever its script or its JSON" {
  with_server(() => {
    ann = sign_up("ann@mit.edu")
    (letter, is_escaped) = (each("a", "\"", "ж", "漢", "𝛼"), each(false, true))
    largest = long_paper(letter, 500, 10_000, 100)
    expect ann.post("/papers", largest.body(is_escaped)).status() == 201

    stored = ann.get("/papers")
    expect stored.text_at("items.0.title") == largest.title
    expect stored.text_at("items.0.abstract") == largest.abstract
    expect stored.json_at("items.0.authors") == json.encode(["ann@mit.edu"] + largest.coauthors)

    for (title, abstract, coauthors) in [
      (501, 10_000, 100),
      (500, 10_001, 100),
      (500, 10_000, 101),
    ] {
      too_large = long_paper(letter, title, abstract, coauthors)
      expect ann.post("/papers", too_large.body(is_escaped)).status() == 400
    }
  })
}

test "a correction has a submission's limits, and is taken from an account that's at its quota" {
  with_server(() => {
    ann = sign_up("ann@mit.edu")
    for _ in 0..50 { expect post_paper(ann).status() == 201 }

    largest = long_paper("𝛼", 500, 10_000, 100)
    expect ann.patch("/papers/1", largest.body(is_escaped: true)).status() == 204
    for too_large in [
      long_paper("a", 501, 10_000, 100),
      long_paper("a", 500, 10_001, 100),
      long_paper("a", 500, 10_000, 101),
    ] {
      expect ann.patch("/papers/1", too_large.body(is_escaped: true)).status() == 400
    }

    stored = ann.get("/papers")
    expect stored.text_at("items.0.title") == largest.title
    expect stored.text_at("items.0.abstract") == largest.abstract
    expect stored.json_at("items.0.authors") == json.encode(["ann@mit.edu"] + largest.coauthors)
    expect stored.int_at("items.size") == 50 and stored.text_at("items.1.title") == "On Flows"
  })
}

test "a paper is listed for its submitter and the chair, and only they can withdraw it" {
  with_server(() => {
    (ann, bo, chair) = (sign_up("ann@mit.edu"), sign_up("bo@cmu.edu"), log_in_chair())
    (first, second) = (post_paper(ann).int_at("id"), post_paper(ann).int_at("id"))
    expect chair.get("/papers").int_at("items.size") == 2
    expect bo.get("/papers").int_at("items.size") == 0

    expect bo.delete("/papers/{first}").status() == 404
    expect ann.delete("/papers/{first}").status() == 204
    expect chair.delete("/papers/{second}").status() == 204
    expect ann.get("/papers").int_at("items.size") == 0
  })
}

test "one account can't submit more than its quota" {
  with_server(() => {
    ann = sign_up("ann@mit.edu")
    for _ in 0..50 { expect post_paper(ann).status() == 201 }
    expect post_paper(ann).status() == 409
    expect post_paper(sign_up("bo@cmu.edu")).status() == 201
  })
}

test "a retry doesn't submit twice, even if a reply is lost" {
  with_server(() => {
    ann = sign_up("ann@mit.edu").with_header("idempotency-key", "k")
    _ = simulate(only: [:lost_reply], () => post_paper(ann))
    expect post_paper(ann).status() == 201
    expect ann.get("/papers").int_at("items.size") == 1
  })
}

test "a declared conflict passes from a deleted paper to those that its submitter adds later" {
  with_server(() => {
    (chair, ann, bo) = (log_in_chair(), sign_up("ann@mit.edu"), sign_up("bo@cmu.edu"))
    (rae, sam) = (add_reviewer(chair, "rae@eth.ch"), add_reviewer(chair, "sam@ox.ac.uk"))
    tom = add_reviewer(chair, "tom@inria.fr")
    a = post_paper(ann).int_at("id")
    _ = post_paper(ann)
    expect rae.put("/papers/{a}/conflict", "").status() == 204
    expect put_bid(sam, a, "eager").status() == 204
    expect ann.delete("/papers/{a}").status() == 204
    scenarios.start([])

    c = post_paper(ann).int_at("id")
    _ = post_paper(bo, ["ann@mit.edu"])
    expect conflicts_shown(rae) == ["none", "declared", "none"]
    expect sam.get("/bids").json_at("items.1.bid") == "null"
    _ = run_until_done(chair)
    expect outcomes_shown(chair) == ["r s t", "too_few_reviewers", "r s t"]

    // Retracting one affects that paper alone, and one that was retracted doesn't pass on.
    expect rae.delete("/papers/{c}/conflict").status() == 204
    e = post_paper(ann).int_at("id")
    expect conflicts_shown(rae) == ["none", "none", "none", "declared"]
    expect tom.put("/papers/{e}/conflict", "").status() == 204
    expect tom.delete("/papers/{e}/conflict").status() == 204
    expect chair.delete("/papers/{e}").status() == 204

    _ = post_paper(ann)
    expect conflicts_shown(rae) == ["none", "none", "none", "declared"]
    expect conflicts_shown(tom) == ["none", "none", "none", "none"]
    _ = run_until_done(chair)
    expect outcomes_shown(chair) == ["r s t", "r s t", "r s t", "too_few_reviewers"]
  })
}

test "an author's replies are the same whether or not a conflict passes on" {
  with_server(() => {
    workshop = Workshop(papers: 1, load_caps: [1])
    if each(false, true) {
      expect workshop.reviewers[0].put("/papers/1/conflict", "").status() == 204
    }

    withdrawn = workshop.author.delete("/papers/1")
    submitted = post_paper(workshop.author)
    expect withdrawn.status() == 204 and submitted.status() == 201 and submitted.body == `{"id":2}`
    expect workshop.author.get("/papers").json_at("items")
      == `[{"id":2,"title":"On Flows","abstract":"","authors":["ann@mit.edu"],"coauthors_removed":0}]`
  })
}

test "a conflict that's declared as its paper is withdrawn passes on, unless it's refused" {
  with_server(() => {
    workshop = Workshop(papers: 1, load_caps: [1, 1, 1, 1])

    // A slow database spreads the calls out, so that each overlaps the withdrawal differently.
    scenarios.set_peer("sql", :slow(20ms))
    withdrawal_delay = 15ms * each(0..8)
    statuses = tasks.map_index(5, i => {
      scenarios.wait(if i == 4 { withdrawal_delay } else { 20ms * i })
      if i == 4 { return workshop.author.delete("/papers/1").status() }
      workshop.reviewers[i].put("/papers/1/conflict", "").status()
    })

    expect statuses[4] == 204 and post_paper(workshop.author).status() == 201
    for i, reviewer in workshop.reviewers {
      expect (statuses[i], conflicts_shown(reviewer)[0]) is (204, "declared") | (404, "none")
    }
  })
}

test "a conflict passes on while its reviewer is off the list, but not from a refused withdrawal" {
  with_server(() => {
    workshop = Workshop(papers: 1, load_caps: [1])
    reviewer = workshop.reviewers[0]
    expect reviewer.put("/papers/1/conflict", "").status() == 204
    expect reviewer.delete("/papers/1").status() == 404
    expect post_paper(workshop.author).status() == 201

    expect workshop.chair.delete("/reviewers/1").status() == 204
    expect workshop.author.delete("/papers/1").status() == 204
    expect post_paper(workshop.author).status() == 201
    expect scenes.post_reviewer(workshop.chair, "a@a.edu", 1).status() == 201
    expect conflicts_shown(reviewer) == ["none", "declared"]
  })
}

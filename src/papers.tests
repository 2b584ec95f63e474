import json
import server/scenarios { anonymous }
import ./scenes { log_in_chair, post_paper, sign_up, with_server }

with scenarios

test "a paper's authors are its submitter and its coauthors, each once and in lower case" {
  with_server(() => {
    ann = sign_up("ann@mit.edu")
    expect post_paper(ann, ["Bo@CMU.edu", "ANN@mit.edu", "bo@cmu.edu"]).status() == 201
    expect ann.get("/papers").json_at("items.0.authors") == `["ann@mit.edu","bo@cmu.edu"]`
  })
}

test "a paper needs an account, a title and valid addresses" {
  with_server(() => {
    ann = sign_up("ann@mit.edu")
    expect post_paper(anonymous()).status() == 401
    expect post_paper(ann, ["bo"]).status() == 400
    expect ann.post("/papers", `{"title":" "}`).status() == 400
    expect ann.get("/papers").int_at("items.size") == 0
  })
}

// Python's json module, for one, writes each letter that's outside ASCII as an escape.
test "a Russian paper that's within the quotas is taken, though its letters are escaped" {
  with_server(() => {
    (title, abstract) = (`\u0436`.repeat(500), `\u0436`.repeat(10_000))
    coauthors = List.filled_by(100, at => "\"first.last{at}@uni-place.edu\"").join(",")
    body = "\{\"title\":\"{title}\",\"abstract\":\"{abstract}\",\"coauthors\":[{coauthors}]}"
    expect sign_up("ann@mit.edu").post("/papers", body).status() == 201
  })
}

// In JSON any character may be written as an escape, or as two if it's beyond U+FFFF.
fn escaped(text: Str) -> Text {
  var units = List<Int>()
  for letter in text.chars {
    beyond = Int(letter) - 0x10000
    units += if beyond < 0 {
      [Int(letter)]
    } else {
      [0xd800 + beyond / 1024, 0xdc00 + beyond % 1024]
    }
  }

  "\"" + units.map(unit => `\u` + unit.hex(4)).join("") + "\""
}

// Each coauthor's address has 254 characters, which is the most that one can.
fn long_paper(letter: Str, title: Size, abstract: Size, coauthors: Size) -> Draft {
  domain = "{"d".repeat(61)}.".repeat(3) + "edu"
  Draft {
    title: letter.repeat(title),
    abstract: letter.repeat(abstract),
    coauthors: List.filled_by(coauthors, at => "{at.zero_pad(64)}@{domain}"),
  }
}

data Draft is json.Json { title: Text, abstract: Text, coauthors: List<Text> }

fn Draft.body(self, is_escaped: Bool) -> Text {
  if not is_escaped { return json.encode(self) }
  coauthors = @coauthors.map(address => escaped(address)).join(",\n    ")
  "\{\n  \"title\": {escaped(@title)},\n  \"abstract\": {escaped(@abstract)},\n  \"coauthors\": [{coauthors}]\n}"
}

test "the quotas alone decide how large a paper may be, whatever its script or its JSON" {
  with_server(() => {
    ann = sign_up("ann@mit.edu")
    (letter, is_escaped) = (each("a", "\"", "ж", "漢", "𝛼"), each(false, true))
    largest = long_paper(letter, 500, 10_000, 100)
    expect ann.post("/papers", largest.body(is_escaped)).status() == 201

    stored = ann.get("/papers")
    expect stored.text_at("items.0.title") == largest.title
    expect stored.text_at("items.0.abstract") == largest.abstract
    expect stored.json_at("items.0.authors") == json.encode(["ann@mit.edu"] + largest.coauthors)

    for (title, abstract, coauthors) in [
      (501, 10_000, 100),
      (500, 10_001, 100),
      (500, 10_000, 101),
    ] {
      too_large = long_paper(letter, title, abstract, coauthors)
      expect ann.post("/papers", too_large.body(is_escaped)).status() == 400
    }
  })
}

test "a paper is listed for its submitter and the chair, and only they can withdraw it" {
  with_server(() => {
    (ann, bo, chair) = (sign_up("ann@mit.edu"), sign_up("bo@cmu.edu"), log_in_chair())
    (first, second) = (post_paper(ann).int_at("id"), post_paper(ann).int_at("id"))
    expect chair.get("/papers").int_at("items.size") == 2
    expect bo.get("/papers").int_at("items.size") == 0

    expect bo.delete("/papers/{first}").status() == 404
    expect ann.delete("/papers/{first}").status() == 204
    expect chair.delete("/papers/{second}").status() == 204
    expect ann.get("/papers").int_at("items.size") == 0
  })
}

test "one account can't submit more than its quota" {
  with_server(() => {
    ann = sign_up("ann@mit.edu")
    for _ in 0..50 { expect post_paper(ann).status() == 201 }
    expect post_paper(ann).status() == 409
    expect post_paper(sign_up("bo@cmu.edu")).status() == 201
  })
}

test "a retry doesn't submit twice, even if a reply is lost" {
  with_server(() => {
    ann = sign_up("ann@mit.edu").with_header("idempotency-key", "k")
    _ = simulate(only: [:lost_reply], () => post_paper(ann))
    expect post_paper(ann).status() == 201
    expect ann.get("/papers").int_at("items.size") == 1
  })
}

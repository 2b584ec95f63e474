import server/scenarios
import ./scenes {
  add_reviewer, conflicts_shown, numbers_in, run_until_done, three_eager_of_four, log_in_chair,
  post_paper, post_reviewer, put_bid, sign_up, with_server,
}

with scenarios

test "only a listed reviewer reads the papers and bids" {
  with_server(() => {
    (chair, ann) = (log_in_chair(), sign_up("ann@mit.edu"))
    paper = post_paper(ann).int_at("id")
    rae = add_reviewer(chair, "rae@eth.ch")
    expect rae.get("/bids").text_at("items.0.title") == "On Flows"
    expect chair.delete("/reviewers/1").status() == 204

    for outsider in [ann, rae] {
      expect outsider.get("/bids").status() == 403
      expect put_bid(outsider, paper, "eager").status() == 403
      expect outsider.put("/papers/{paper}/conflict", "").status() == 403
    }
  })
}

test "a new bid replaces the last, and other reviewers don't see it" {
  with_server(() => {
    chair = log_in_chair()
    paper = post_paper(sign_up("ann@mit.edu")).int_at("id")
    (rae, sam) = (add_reviewer(chair, "rae@eth.ch"), add_reviewer(chair, "sam@ox.ac.uk"))
    for bid in ["eager", "willing", "unwilling"] {
      expect put_bid(rae, paper, bid).status() == 204
      expect rae.get("/bids").text_at("items.0.bid") == bid
    }

    expect sam.get("/bids").json_at("items.0.bid") == "null"
    expect put_bid(rae, paper, "keen").status() == 400
    expect put_bid(rae, paper + 1, "eager").status() == 404
  })
}

test "a reviewer sees the conflicts that were found, and can retract only those that they declared" {
  with_server(() => {
    (chair, ann) = (log_in_chair(), sign_up("ann@mit.edu"))
    (colleagues, strangers) =
      (post_paper(ann, ["bo@eth.ch"]).int_at("id"), post_paper(ann).int_at("id"))
    (rae, sam) = (add_reviewer(chair, "rae@eth.ch"), add_reviewer(chair, "sam@ox.ac.uk"))
    expect rae.get("/bids").text_at("items.0.conflict") == "same_domain"
    expect rae.delete("/papers/{colleagues}/conflict").status() == 404

    for _ in 0..2 {
      expect rae.put("/papers/{strangers}/conflict", "").status() == 204
    }

    expect sam.get("/bids").json_at("items.1.conflict") == "null"
    expect sam.delete("/papers/{strangers}/conflict").status() == 404
    expect rae.get("/bids").text_at("items.1.conflict") == "declared"

    expect rae.delete("/papers/{strangers}/conflict").status() == 204
    expect rae.get("/bids").json_at("items.1.conflict") == "null"
  })
}

test "a declared conflict outlasts being removed and listed again" {
  with_server(() => {
    chair = log_in_chair()
    paper = post_paper(sign_up("ann@mit.edu")).int_at("id")
    rae = add_reviewer(chair, "rae@eth.ch")
    expect rae.put("/papers/{paper}/conflict", "").status() == 204
    expect chair.delete("/reviewers/1").status() == 204
    expect post_reviewer(chair, "rae@eth.ch", 1).status() == 201
    expect rae.get("/bids").text_at("items.0.conflict") == "declared"
  })
}

test "bids outlast being removed and listed again, and count in a run" {
  with_server(() => {
    workshop = three_eager_of_four()
    (chair, rae) = (workshop.chair, workshop.reviewer("r"))
    expect chair.delete("/reviewers/1").status() == 204
    expect rae.get("/bids").status() == 403

    expect post_reviewer(chair, "rae@eth.ch", 2).status() == 201
    for at in 0..2 { expect rae.get("/bids").text_at("items.{at}.bid") == "eager" }
    expect numbers_in(run_until_done(chair)) == (2, 0, 12)
    expect workshop.outcomes() == ["r s t", "r s t"]
  })
}

test "a bid that's placed despite a conflict is saved, and counts once the conflict is retracted" {
  with_server(() => {
    workshop = three_eager_of_four()
    (chair, uma) = (workshop.chair, workshop.reviewer("u"))
    workshop.declare("u", 1)
    workshop.bid("u", "eager", [1])
    expect uma.get("/bids").text_at("items.0.bid") == "eager"
    expect conflicts_shown(uma) == ["declared", "none"]

    workshop.bid("r", "unwilling", [1])
    expect numbers_in(run_until_done(chair)) == (2, 0, 9)
    expect workshop.outcomes() == ["r s t", "r s t"]

    expect uma.delete("/papers/1/conflict").status() == 204
    expect numbers_in(run_until_done(chair, "/repairs")) == (2, 0, 9)
    expect workshop.outcomes() == ["r s t", "r s t"]
    expect numbers_in(run_until_done(chair)) == (2, 0, 12)
    expect workshop.outcomes() == ["s t u", "r s t"]
  })
}

test "a reviewer in any department of an author's institution has a conflict, however eager" {
  with_server(() => {
    chair = log_in_chair()
    coauthors: List<Text> = ["bo@eng.ox.ac.uk", "cy@mails.tsinghua.edu.cn"]
    expect post_paper(sign_up("ann@CS.MIT.edu"), coauthors).status() == 201
    for domain in ["mit.edu", "ee.mit.edu", "ox.ac.uk", "cs.ox.ac.uk", "tsinghua.edu.cn"] {
      colleague = add_reviewer(chair, "rae@{domain}")
      expect conflicts_shown(colleague) == ["same_domain"]
      expect put_bid(colleague, 1, "eager").status() == 204
    }

    for stranger in ["c@cam.ac.uk", "p@pku.edu.cn", "s@summit.edu"] {
      expect conflicts_shown(add_reviewer(chair, stranger)) == ["none"]
    }

    _ = run_until_done(chair)
    expect scenes.outcomes_shown(chair) == ["c p s"]
    expect scenes.patch_assignments(chair, [(1, "rae@ee.mit.edu p@pku.edu.cn s@summit.edu")])
        .status()
      == 409
  })
}

test "a webmail provider is no institution, but a university's mail server is part of one" {
  with_server(() => {
    chair = log_in_chair()
    expect post_paper(sign_up("ann@qq.com"), ["bo@in.tum.de", "cy@mail.utoronto.ca"]).status()
      == 201
    for domain in ["qq.com", "vip.qq.com", "lab.qq.com", "lmu.de"] {
      expect conflicts_shown(add_reviewer(chair, "rae@{domain}")) == ["none"]
    }

    for domain in ["tum.de", "mail.utoronto.ca", "cs.utoronto.ca"] {
      expect conflicts_shown(add_reviewer(chair, "rae@{domain}")) == ["same_domain"]
    }
  })
}

import json
import sql
import tasks
import server/scenarios { TestClient, anonymous, kill }
import ./database
import ./scenes {
  Workshop, changes_shown, conflicts_shown, log_in_chair, old_panels_shown, patch_coauthors,
  post_history, post_paper, put_bid, run_until_done, sign_up, with_server,
}

with scenarios

// Ann has submitted paper 1, with a typo in its title. Rae, Sam, Tom and Uma review.
fn workshop_with_a_typo() -> Workshop {
  workshop = Workshop(papers: 0, load_caps: [2, 2, 2, 2], emails: scenes.rae_to_wes)
  paper = `{"title":"On Flwos","abstract":"We study flows.","coauthors":["bo@cmu.edu"]}`
  expect workshop.author.post("/papers", paper).int_at("id") == 1
  workshop
}

const as_submitted: Str = `{"id":1,"title":"On Flwos","abstract":"We study flows.","authors":["ann@mit.edu","bo@cmu.edu"],"coauthors_removed":0}`

fn first_paper(workshop: Workshop) -> Text { workshop.author.get("/papers").json_at("items.0") }

test "a corrected paper keeps its id, bids, conflicts and reviewers, and shows everywhere" {
  with_server(() => {
    workshop = workshop_with_a_typo()
    (chair, ann) = (workshop.chair, workshop.author)
    (rae, uma) = (workshop.reviewer("r"), workshop.reviewer("u"))
    expect put_bid(rae, 1, "eager").status() == 204
    expect uma.put("/papers/1/conflict", "").status() == 204
    _ = run_until_done(chair)

    expect ann.patch("/papers/1", `{"title":"On Flows"}`).status() == 204
    kill()
    scenarios.start([])
    expect first_paper(workshop) == as_submitted.replace("Flwos", "Flows")
    expect rae.get("/bids").text_at("items.0.title") == "On Flows"
    expect rae.get("/bids").text_at("items.0.bid") == "eager"
    expect conflicts_shown(uma) == ["declared"]
    expect chair.get("/assignments").text_at("assigned.0.title") == "On Flows"
    expect workshop.outcomes() == ["r s t"]
    expect chair.get("/assignments.csv").body.lines()[1]
      == `"1","On Flows","rae@eth.ch","sam@ox.ac.uk","tom@inria.fr",""`

    coauthors: List<Text> = ["Cy@Yale.edu", "ann@mit.edu", "cy@yale.edu", "bo@cmu.edu"]
    expect patch_coauthors(ann, 1, coauthors).status() == 204
    expect ann.get("/papers").json_at("items.0.authors")
      == `["ann@mit.edu","cy@yale.edu","bo@cmu.edu"]`

    expect chair.patch("/papers/1", `{"abstract":"","coauthors":[]}`).status() == 204
    expect first_paper(workshop)
      == `{"id":1,"title":"On Flows","abstract":"","authors":["ann@mit.edu"],"coauthors_removed":2}`
    expect workshop.outcomes() == ["r s t"]
    expect rae.get("/bids").text_at("items.0.bid") == "eager"
    expect conflicts_shown(uma) == ["declared"]
  })
}

test "a correction leaves an unassigned paper's reason and old panel alone" {
  with_server(() => {
    workshop = workshop_with_a_typo()
    expect workshop.adjust([(1, "r s t")]).status() == 204
    workshop.declare("s", 1)
    expect workshop.author.patch("/papers/1", `{"title":"On Flows"}`).status() == 204
    expect workshop.outcomes() == ["late_conflict"]
    expect old_panels_shown(workshop.chair) == ["r s t"]

    _ = run_until_done(workshop.chair, "/repairs")
    expect workshop.outcomes() == ["r t u"]
    expect changes_shown(workshop.chair, 1) == ["1: +u -s"]
  })
}

test "to anyone but its submitter and the chair, a paper to correct is as if it weren't there" {
  with_server(() => {
    workshop = workshop_with_a_typo()
    bo = sign_up("bo@cmu.edu")
    for body in [`{"title":"Mine"}`, `{}`, `{"title":" "}`] {
      missing = workshop.author.patch("/papers/2", body)
      expect missing.status() == 404 and workshop.chair.patch("/papers/2", body).status() == 404
      for other in [bo, workshop.reviewer("r")] {
        refused = other.patch("/papers/1", body)
        expect refused.status() == 404 and refused.body == missing.body
      }

      expect anonymous().patch("/papers/1", body).status() == 401
    }

    expect first_paper(workshop) == as_submitted
  })
}

test "a correction that's refused or empty changes nothing" {
  with_server(() => {
    workshop = workshop_with_a_typo()
    expect workshop.adjust([(1, "r s t")]).status() == 204
    too_many = List.filled_by(101, at => "a{at}@yale.edu")
    expect patch_coauthors(workshop.author, 1, too_many).status() == 400
    for (body, status) in [
      (`{"title":"New","coauthors":["J. Doe"]}`, 400),
      (`{"title":" ","abstract":"New"}`, 400),
      (`{"title":"New","authors":[]}`, 400),
      (`{"abstract":"\u0000","coauthors":["di@eth.ch"]}`, 400),
      (`{}`, 204),
      (`{"title":null}`, 204),
      (`{"abstract":null,"coauthors":null}`, 204),
    ] {
      expect workshop.author.patch("/papers/1", body).status() == status
      expect first_paper(workshop) == as_submitted and workshop.outcomes() == ["r s t"]
    }
  })
}

test "taking a coauthor off ends their conflicts, and leaves the last run's outcome alone" {
  with_server(() => {
    workshop = workshop_with_a_typo()
    (chair, ann) = (workshop.chair, workshop.author)
    expect ann.delete("/papers/1").status() == 204
    expect post_paper(ann, ["di@eth.ch", "ed@ox.ac.uk"]).int_at("id") == 2
    expect put_bid(workshop.reviewer("u"), 2, "unwilling").status() == 204
    first = run_until_done(chair)
    expect (first.int_at("assigned"), first.int_at("unassigned")) == (0, 1)

    expect patch_coauthors(ann, 2, []).status() == 204
    expect workshop.outcomes() == ["too_few_reviewers"]
      and conflicts_shown(workshop.reviewer("r")) == ["none"]
    _ = run_until_done(chair, "/repairs")
    expect workshop.outcomes() == ["r s t"]
    expect chair.get("/runs/1").body == first.body
  })
}

test "a new coauthor who brings any kind of conflict takes that paper alone from its reviewers" {
  with_server(() => {
    workshop = workshop_with_a_typo()
    (chair, ann) = (workshop.chair, workshop.author)
    expect post_paper(ann).int_at("id") == 2
    for paper in 1..=2 { expect workshop.adjust([(paper, "r s t")]).status() == 204 }
    expect post_history(chair, ["sam@ox.ac.uk", "cy@yale.edu"]).status() == 204
    expect post_history(chair, ["cy@yale.edu", "ed@yale.edu"]).status() == 204

    // Uma isn't on the panel, and a coauthor's coauthor is no conflict.
    expect patch_coauthors(ann, 1, ["uma@kth.se", "ed@yale.edu"]).status() == 204
    expect workshop.outcomes() == ["r s t", "r s t"]

    coauthor: Text = each("Sam@ox.ac.uk", "di@cs.ox.ac.uk", "cy@yale.edu")
    expect patch_coauthors(each(ann, chair), 1, ["bo@cmu.edu", coauthor]).status() == 204
    expect workshop.outcomes() == ["late_conflict", "r s t"]
    expect patch_coauthors(ann, 1, ["di@eth.ch"]).status() == 204
    expect patch_coauthors(ann, 1, [coauthor]).status() == 204
    expect workshop.outcomes() == ["late_conflict", "r s t"]
    expect old_panels_shown(chair) == ["r s t"]

    _ = run_until_done(chair, "/repairs")
    expect changes_shown(chair, 1) == ["1: +u -s"]
  })
}

test "a correction changes nothing in the history, and takes on no deleted paper's conflict" {
  with_server(() => {
    workshop = workshop_with_a_typo()
    (chair, ann) = (workshop.chair, workshop.author)
    expect post_paper(ann).int_at("id") == 2
    workshop.declare("u", 2)
    expect ann.delete("/papers/2").status() == 204

    expect patch_coauthors(ann, 1, ["rae@eth.ch"]).status() == 204
    expect chair.post("/history/submissions", "").status() == 204
    expect patch_coauthors(ann, 1, ["sam@ox.ac.uk"]).status() == 204
    expect patch_coauthors(ann, 1, []).status() == 204
    expect ["r", "s", "u"].flat_map(name => conflicts_shown(workshop.reviewer(name)))
      == ["past_coauthor", "none", "none"]
  })
}

test "an author's replies are the same whether or not their correction takes a panel away" {
  with_server(() => {
    workshop = workshop_with_a_typo()
    if each(false, true) { expect workshop.adjust([(1, "r s t")]).status() == 204 }
    reply = patch_coauthors(workshop.author, 1, ["di@eth.ch"])
    expect reply.status() == 204 and reply.body == ""
    expect first_paper(workshop)
      == as_submitted.replace("bo@cmu.edu", "di@eth.ch").replace(":0", ":1")
  })
}

test "corrections of different fields that are sent at once are all kept, as is a bid" {
  with_server(() => {
    workshop = workshop_with_a_typo()
    scenarios.set_peer("sql", :slow(20ms))
    statuses = tasks.map_index(4, i => match i {
      0 => workshop.author.patch("/papers/1", `{"title":"On Flows"}`).status()
      1 => workshop.chair.patch("/papers/1", `{"abstract":""}`).status()
      2 => patch_coauthors(workshop.author, 1, []).status()
      else => put_bid(workshop.reviewer("r"), 1, "eager").status()
    })

    expect statuses == [204, 204, 204, 204]
    expect first_paper(workshop)
      == `{"id":1,"title":"On Flows","abstract":"","authors":["ann@mit.edu"],"coauthors_removed":1}`
    expect workshop.reviewer("r").get("/bids").text_at("items.0.bid") == "eager"
  })
}

test "a correction that's repeated under its idempotency key isn't made again" {
  with_server(() => {
    workshop = workshop_with_a_typo()
    keyed = workshop.author.with_header("idempotency-key", "the first correction")
    expect keyed.patch("/papers/1", `{"title":"On Cuts"}`).status() == 204
    expect workshop.author.patch("/papers/1", `{"title":"On Flwos"}`).status() == 204
    expect keyed.patch("/papers/1", `{"title":"On Cuts"}`).status() == 204
    expect keyed.patch("/papers/1", `{"title":"On Paths"}`).status() == 409
    expect first_paper(workshop) == as_submitted
  })
}

fn removed_counts(caller: TestClient) -> List<Int> {
  json.parse(caller.get("/papers").body)
    .at("items")
    .items()
    .map(paper => paper.at("coauthors_removed").int())
}

test "a paper counts each address that a correction takes off it, and no others" {
  with_server(() => {
    (chair, ann) = (log_in_chair(), sign_up("ann@mit.edu"))
    for id in 1..=2 { expect post_paper(ann).int_at("id") == id }

    for (caller, body, status, count) in [
      (ann, `{"coauthors":["bo@cmu.edu","cy@yale.edu"]}`, 204, 0),
      (ann, `{"coauthors":["Cy@Yale.edu","ann@mit.edu","bo@cmu.edu"]}`, 204, 0),
      (ann, `{"coauthors":["cy@yale.edu"]}`, 204, 1),
      (ann, `{"title":" ","coauthors":[]}`, 400, 1),
      (chair, `{"coauthors":[]}`, 204, 2),
      (ann, `{"coauthors":["bo@cmu.edu","cy@yale.edu"]}`, 204, 2),
      (ann, `{"coauthors_removed":0}`, 400, 2),
    ] {
      expect caller.patch("/papers/1", body).status() == status
      expect removed_counts(ann) == [count, 0]
    }

    kill()
    scenarios.start([])
    expect removed_counts(ann) == [2, 0] and removed_counts(chair) == [2, 0]
  })
}

test "an author who picks her panel by listing the other reviewers leaves a sign of it" {
  reviewers: Sql = """
    insert into st_member (id, name, login_name, stamp)
      select email, email, email, '' from generate_series(0, 39) i, concat('r', i, '@u', i, '.edu') email;
    insert into person select id, name from st_member;
    insert into reviewer (address, load_cap) select address, 50 from person
    """
  scenes.with_upgrade(database.Migrations.steps.size, [reviewers], () => {
    (chair, ann) = (log_in_chair(), sign_up("ann@mit.edu"))
    expect post_paper(ann, List.filled_by(37, at => "r{at + 3}@u{at + 3}.edu")).status() == 201
    _ = run_until_done(chair)

    expect patch_coauthors(ann, 1, []).status() == 204
    expect chair.get("/assignments").json_at("assigned.0.reviewers")
      == `["r0@u0.edu","r1@u1.edu","r2@u2.edu"]`
    expect removed_counts(chair) == [37]
  })
}

test "a paper that an older version stored has had no coauthors removed" {
  stored: Sql = """
    insert into st_member (id, name, login_name, stamp) values ('ann', 'ann@mit.edu', 'ann@mit.edu', '');
    insert into person select id, name from st_member;
    insert into paper (submitter_id, title, abstract, authors)
      values ('ann', 'On Flows', '', array['ann@mit.edu', 'bo@cmu.edu'])
    """
  before_counting = 33
  scenes.with_upgrade(before_counting, [stored], () => {
    chair = log_in_chair()
    expect removed_counts(chair) == [0]
    expect patch_coauthors(chair, 1, []).status() == 204
    expect removed_counts(chair) == [1]
  })
}

import csv
import tasks
import server/scenarios
import ./scenes { Workshop, post_reviewer, with_server }

with scenarios

test "the chair gives a paper three reviewers, and can take them away" {
  with_server(() => {
    workshop = Workshop(papers: 2, load_caps: [1, 1, 1])
    expect workshop.outcomes() == ["awaiting_run", "awaiting_run"]
    expect workshop.adjust([(2, "c a b")]).status() == 204
    expect workshop.outcomes() == ["awaiting_run", "a b c"]
    expect workshop.adjust([(2, "")]).status() == 204
    expect workshop.outcomes() == ["awaiting_run", "cleared_by_chair"]

    for other in [workshop.author, workshop.reviewers[0]] {
      expect other.get("/assignments").status() == 403
      expect other.patch("/assignments", `{"papers":[]}`).status() == 403
    }
  })
}

test "a change that breaks a rule is refused whole, with the reason" {
  with_server(() => {
    workshop = Workshop(papers: 2, load_caps: [1, 2, 2, 2, 2])
    expect workshop.reviewers[4].put("/papers/2/conflict", "").status() == 204
    expect post_reviewer(workshop.chair, "f@f.edu", 2).status() == 201  // who never signs up

    for (panel, status, says) in [
      ("b c", 400, "not_three_different"),
      ("b c b", 400, "not_three_different"),
      ("b c f", 409, "Reviewer 3 of paper 2 isn't listed, or hasn't confirmed"),
      ("b e c", 409, "Reviewer 2 of paper 2 has a conflict with it: declared"),
      ("a b c", 409, "Reviewer 1 of paper 2 would be over their load cap"),
    ] {
      reply = workshop.adjust([(1, "a b c"), (2, panel)])
      expect reply.status() == status and reply.contains(says)
    }

    expect workshop.adjust([(1, "a b c"), (1, "b c d")]).status() == 400
    expect workshop.adjust([(1, "a b c"), (3, "b c d")]).status() == 404
    expect workshop.outcomes() == ["awaiting_run", "awaiting_run"]
  })
}

test "reviewers who are at their caps can swap papers" {
  with_server(() => {
    workshop = Workshop(papers: 2, load_caps: [1, 1, 2, 2])
    expect workshop.adjust([(1, "a c d"), (2, "b c d")]).status() == 204
    expect workshop.adjust([(1, "b c d"), (2, "a c d")]).status() == 204
    expect workshop.outcomes() == ["b c d", "a c d"]
  })
}

test "a reviewer can't be removed, or have their cap lowered, past the papers that they have" {
  with_server(() => {
    workshop = Workshop(papers: 2, load_caps: [3, 3, 3])
    chair = workshop.chair
    expect workshop.adjust([(1, "a b c"), (2, "a b c")]).status() == 204
    expect chair.patch("/reviewers/1", `{"load_cap":2}`).status() == 204
    expect chair.patch("/reviewers/1", `{"load_cap":1}`).status() == 409
    expect chair.delete("/reviewers/1").status() == 409

    expect workshop.author.delete("/papers/1").status() == 204
    expect chair.patch("/reviewers/1", `{"load_cap":1}`).status() == 204
    expect workshop.outcomes() == ["a b c"]
  })
}

test "of several changes at once that each need a reviewer's last place, one is made" {
  with_server(() => {
    workshop = Workshop(papers: 2, load_caps: [1, 2, 2])
    statuses = tasks.map_index(3, i => {
      if i == 0 {
        return workshop.chair.patch("/reviewers/1", `{"load_cap":0}`).status()
      }

      workshop.adjust([(i, "a b c")]).status()
    })

    expect statuses.sorted() == [204, 409, 409]
  })
}

data SheetRow is csv.Csv {
  paper_id: Int,
  title: Text,
  reviewer_1: Text?,
  reviewer_2: Text?,
  reviewer_3: Text?,
  why_unassigned: Text?,
}

test "the chair's download has every paper, and no title in it runs as a formula" {
  with_server(() => {
    workshop = Workshop(papers: 1, load_caps: [1, 1, 1])
    expect workshop.author.post("/papers", `{"title":"=1+1 \"Über\""}`).status() == 201
    expect workshop.adjust([(1, "a b c")]).status() == 204
    expect workshop.reviewers[0].get("/assignments.csv").status() == 403

    reply = workshop.chair.get("/assignments.csv")
    expect reply.header("content-disposition").contains("assignments.csv")
    expect csv.decode<SheetRow>(reply.body, ',') == [
      SheetRow {
        paper_id: 1,
        title: "On Flows",
        reviewer_1: "a@a.edu",
        reviewer_2: "b@b.edu",
        reviewer_3: "c@c.edu",
        why_unassigned: none,
      },
      SheetRow {
        paper_id: 2,
        title: `'=1+1 "Über"`,
        reviewer_1: none,
        reviewer_2: none,
        reviewer_3: none,
        why_unassigned: "No run has included this paper yet.",
      },
    ]
  })
}

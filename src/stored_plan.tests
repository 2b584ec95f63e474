import error
import sql
import tasks
import server/db
import server/scenarios
import server/test_db
import ./scenes { Workshop, add_reviewer, post_history, post_paper, post_reviewer, with_server }

with scenarios

test "a conflict that's declared or imported later takes the paper from its reviewers for good" {
  with_server(() => {
    workshop = Workshop(papers: 3, load_caps: [3, 3, 3, 3])
    expect workshop.adjust([(1, "a b c"), (2, "a b c"), (3, "b c d")]).status() == 204

    expect workshop.reviewers[0].put("/papers/3/conflict", "").status() == 204
    expect workshop.reviewers[0].put("/papers/1/conflict", "").status() == 204
    expect workshop.reviewers[0].delete("/papers/1/conflict").status() == 204
    expect workshop.outcomes() == ["late_conflict", "a b c", "b c d"]

    expect post_history(workshop.chair, ["d@d.edu", "ann@mit.edu"]).status() == 204
    expect workshop.chair.delete("/history").status() == 204
    expect workshop.outcomes() == ["late_conflict", "a b c", "late_conflict"]
  })
}

test "conflicts that arrive as the chair assigns papers leave no such assignment stored" {
  with_server(() => {
    workshop = Workshop(papers: 2, load_caps: [2, 2, 2, 2])
    statuses = tasks.map_index(4, i => match i {
      0 => workshop.reviewers[0].put("/papers/1/conflict", "").status()
      1 => post_history(workshop.chair, ["d@d.edu", "ann@mit.edu"]).status()
      2 => workshop.adjust([(1, "a b c")]).status()
      else => workshop.adjust([(2, "b c d")]).status()
    })

    expect statuses[..2] == [204, 204] and statuses[2..].all(status => status is 204 | 409)
    expect test_db.rows("select * from assignment").is_empty()
  })
}

test "the database itself refuses a short panel, an overload and a declared conflict" {
  with_server(() => {
    workshop = Workshop(papers: 1, load_caps: [1, 1, 1, 0, 1])
    expect workshop.reviewers[4].put("/papers/1/conflict", "").status() == 204
    expect workshop.adjust([(1, "a b c")]).status() == 204

    with db.Pool = db.new_pool(), db.Db = test_db.of_scene() {
      expect db.execute("delete from assignment where reviewer = 'a@a.edu'") fails _
      expect db.execute(
        "update assignment set reviewer = 'd@d.edu' where reviewer = 'a@a.edu'"
      ) fails _
      expect db.execute(
        "update assignment set reviewer = 'e@e.edu' where reviewer = 'a@a.edu'"
      ) fails _
      expect db.execute("update assignment set reviewer = 'a@a.edu' where reviewer = 'a@a.edu'")
        == 1
    }

    expect workshop.outcomes() == ["a b c"]
  })
}

// Sends statements in one transaction, as a route that forgot the plan would, and returns whether
// the database refuses them under this rule.
fn breaks(rule: Str, statements: [sql.Statement]) -> Bool {
  with db.Pool = db.new_pool(), db.Db = test_db.of_scene() {
    db.transaction_no_retry(tx => {
      for statement in statements { _ = tx.execute_and_count(statement) }
    }) catch e {
      expect e.status == 500
      return "{e.detail()}".contains(rule)
    }
  }

  false
}

test "the database itself refuses each kind of found conflict, whichever side of it comes last" {
  with_server(() => {
    workshop = Workshop(papers: 0, load_caps: [1, 1, 1, 1, 1])
    expect post_paper(workshop.author, ["bo@d.edu", "cy@gmail.com"]).status() == 201
    expect post_history(workshop.chair, ["e@e.edu", "bo@d.edu"]).status() == 204
    expect post_history(workshop.chair, ["a@a.edu", "di@ucl.ac.uk"]).status() == 204
    _ = add_reviewer(workshop.chair, "cy@gmail.com")
    _ = add_reviewer(workshop.chair, "rae@gmail.com")
    expect workshop.adjust([(1, "a b c")]).status() == 204

    for (rule, reviewer) in [
      ("no_author_or_colleague", "cy@gmail.com"),
      ("no_author_or_colleague", "d@d.edu"),
      ("no_past_coauthor", "e@e.edu"),
    ] {
      expect breaks(rule, [
        "update assignment set reviewer = {reviewer} where reviewer = 'a@a.edu'",
      ])
      expect breaks(rule, [
        "delete from assignment where reviewer = 'a@a.edu'",
        "insert into assignment values (1, {reviewer})",
      ])
    }

    for (rule, author) in [
      ("no_author_or_colleague", "b@b.edu"),
      ("no_author_or_colleague", "al@a.edu"),
      ("no_past_coauthor", "di@ucl.ac.uk"),
    ] {
      expect breaks(rule, ["update paper set authors = authors || {author}::text"])
    }

    expect breaks("no_past_coauthor", [
      "insert into past_author values ('new', 'b@b.edu')",
      "insert into past_author values ('new', 'bo@d.edu')",
    ])
    expect breaks("no_past_coauthor", [
      "update past_author set address = 'ann@mit.edu' where address = 'di@ucl.ac.uk'",
    ])
    expect workshop.outcomes() == ["a b c"]

    // A shared webmail domain is no conflict, and nor is a coauthor's coauthor.
    expect post_history(workshop.chair, ["di@ucl.ac.uk", "ann@mit.edu"]).status() == 204
    expect workshop.chair.patch(
      "/assignments",
      `{"papers":[{"paper_id":1,"reviewers":["a@a.edu","b@b.edu","rae@gmail.com"]}]}`,
    ).status() == 204
    expect workshop.outcomes() == ["a b r"]
  })
}

test "the database itself refuses a reviewer who hasn't confirmed their address" {
  with_server(() => {
    workshop = Workshop(papers: 1, load_caps: [1, 1, 1])
    expect post_reviewer(workshop.chair, "d@d.edu", 1).status() == 201
    expect workshop.adjust([(1, "a b c")]).status() == 204

    with db.Pool = db.new_pool(), db.Db = test_db.of_scene() {
      expect db.execute(
        "update assignment set reviewer = 'd@d.edu' where reviewer = 'a@a.edu'"
      ) fails error.Error { cause: :foreign_key("reviewer_is_confirmed"), .. }
    }
  })
}

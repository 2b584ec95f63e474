import tasks
import server/db
import server/scenarios
import server/test_db
import ./scenes { Workshop, post_history, with_server }

with scenarios

test "a conflict that's declared or imported later takes the paper from its reviewers for good" {
  with_server(() => {
    workshop = Workshop(papers: 3, load_caps: [3, 3, 3, 3])
    expect workshop.adjust([(1, "a b c"), (2, "a b c"), (3, "b c d")]).status() == 204

    expect workshop.reviewers[0].put("/papers/3/conflict", "").status() == 204
    expect workshop.reviewers[0].put("/papers/1/conflict", "").status() == 204
    expect workshop.reviewers[0].delete("/papers/1/conflict").status() == 204
    expect workshop.outcomes() == ["late_conflict", "a b c", "b c d"]

    expect post_history(workshop.chair, ["d@d.edu", "ann@mit.edu"]).status() == 204
    expect workshop.chair.delete("/history").status() == 204
    expect workshop.outcomes() == ["late_conflict", "a b c", "late_conflict"]
  })
}

test "conflicts that arrive as the chair assigns papers leave no such assignment stored" {
  with_server(() => {
    workshop = Workshop(papers: 2, load_caps: [2, 2, 2, 2])
    statuses = tasks.map_index(4, i => match i {
      0 => workshop.reviewers[0].put("/papers/1/conflict", "").status()
      1 => post_history(workshop.chair, ["d@d.edu", "ann@mit.edu"]).status()
      2 => workshop.adjust([(1, "a b c")]).status()
      else => workshop.adjust([(2, "b c d")]).status()
    })

    expect statuses[..2] == [204, 204] and statuses[2..].all(status => status is 204 | 409)
    expect test_db.rows("select * from assignment").is_empty()
  })
}

test "the database itself refuses a short panel, an overload and a declared conflict" {
  with_server(() => {
    workshop = Workshop(papers: 1, load_caps: [1, 1, 1, 0, 1])
    expect workshop.reviewers[4].put("/papers/1/conflict", "").status() == 204
    expect workshop.adjust([(1, "a b c")]).status() == 204

    with db.Pool = db.new_pool(), db.Db = test_db.of_scene() {
      expect db.execute("delete from assignment where reviewer = 'a@a.edu'") fails _
      expect db.execute(
        "update assignment set reviewer = 'd@d.edu' where reviewer = 'a@a.edu'"
      ) fails _
      expect db.execute(
        "update assignment set reviewer = 'e@e.edu' where reviewer = 'a@a.edu'"
      ) fails _
      expect db.execute("update assignment set reviewer = 'a@a.edu' where reviewer = 'a@a.edu'")
        == 1
    }

    expect workshop.outcomes() == ["a b c"]
  })
}

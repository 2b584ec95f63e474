import error
import sql
import tasks
import server/db
import server/scenarios
import server/test_db
import ./addresses { address }
import ./conflicts
import ./scenes {
  Workshop, add_reviewer, old_panels_shown, patch_coauthors, post_history, post_paper,
  post_reviewer, with_server,
}

with scenarios

test "a conflict that's declared or imported later takes the paper from its reviewers for good" {
  with_server(() => {
    workshop = Workshop(papers: 3, load_caps: [3, 3, 3, 3])
    expect workshop.adjust([(1, "a b c"), (2, "a b c"), (3, "b c d")]).status() == 204

    expect workshop.reviewers[0].put("/papers/3/conflict", "").status() == 204
    expect workshop.reviewers[0].put("/papers/1/conflict", "").status() == 204
    expect workshop.reviewers[0].delete("/papers/1/conflict").status() == 204
    expect workshop.outcomes() == ["late_conflict", "a b c", "b c d"]

    expect post_history(workshop.chair, ["d@d.edu", "ann@mit.edu"]).status() == 204
    expect workshop.chair.delete("/history").status() == 204
    expect workshop.outcomes() == ["late_conflict", "a b c", "late_conflict"]
  })
}

test "a late conflict leaves an old panel, which is no load and outlasts its members' removal" {
  with_server(() => {
    workshop = Workshop(papers: 3, load_caps: [1, 2, 2, 1])
    expect workshop.adjust([(1, "c a b"), (2, "d c b")]).status() == 204
    expect workshop.reviewers[0].put("/papers/1/conflict", "").status() == 204
    expect post_history(workshop.chair, ["d@d.edu", "ann@mit.edu"]).status() == 204
    expect old_panels_shown(workshop.chair) == ["a b c", "b c d", ""]

    expect workshop.reviewers[1].put("/papers/1/conflict", "").status() == 204
    expect workshop.chair.patch("/reviewers/2", `{"load_cap":1}`).status() == 204
    expect workshop.adjust([(3, "a b c")]).status() == 204
    expect workshop.chair.delete("/reviewers/4").status() == 204
    expect old_panels_shown(workshop.chair) == ["a b c", "b c d"]
  })
}

test "an old panel is forgotten when the chair adjusts its paper, or a fresh run includes it" {
  with_server(() => {
    workshop = Workshop(papers: 2, load_caps: [2, 2, 2])
    expect workshop.adjust([(1, "a b c"), (2, "a b c")]).status() == 204
    expect post_history(workshop.chair, ["a@a.edu", "ann@mit.edu"]).status() == 204

    expect workshop.adjust([(1, ""), (2, "a b c")]).status() == 409
    expect old_panels_shown(workshop.chair) == ["a b c", "a b c"]
    expect workshop.adjust([(1, "")]).status() == 204
    expect old_panels_shown(workshop.chair) == ["", "a b c"]
    expect scenes.run_until_done(workshop.chair).int_at("unassigned") == 2
    expect old_panels_shown(workshop.chair) == ["", ""]
  })
}

test "conflicts that arrive as the chair assigns papers leave no such assignment stored" {
  with_server(() => {
    workshop = Workshop(papers: 2, load_caps: [2, 2, 2, 2])
    statuses = tasks.map_index(4, i => match i {
      0 => workshop.reviewers[0].put("/papers/1/conflict", "").status()
      1 => post_history(workshop.chair, ["d@d.edu", "ann@mit.edu"]).status()
      2 => workshop.adjust([(1, "a b c")]).status()
      else => workshop.adjust([(2, "b c d")]).status()
    })

    expect statuses[..2] == [204, 204] and statuses[2..].all(status => status is 204 | 409)
    expect test_db.rows("select * from assignment").is_empty()
  })
}

test "submissions that join the history as the chair assigns papers leave no conflict stored" {
  with_server(() => {
    workshop = Workshop(papers: 1, load_caps: [1, 1, 1])
    expect post_paper(workshop.author, ["a@a.edu"]).status() == 201
    statuses = tasks.map_index(3, i => {
      if i == 1 { return workshop.adjust([(1, "a b c")]).status() }
      workshop.chair.post("/history/submissions", "").status()
    })

    expect statuses is [204, 204 | 409, 204]
    expect test_db.rows("select * from assignment").is_empty()
  })
}

test "new coauthors that arrive as the chair assigns or imports leave no conflict stored" {
  with_server(() => {
    workshop = Workshop(papers: 2, load_caps: [2, 2, 2])
    expect workshop.adjust([(2, "a b c")]).status() == 204

    // A slow database spreads the calls out, so that they overlap differently each time.
    scenarios.set_peer("sql", :slow(20ms))
    delay = 60ms * each(0..8)
    statuses = tasks.map_index(4, i => {
      scenarios.wait(if i < 2 { delay } else { 100ms })
      match i {
        0 => patch_coauthors(workshop.author, 1, ["bo@a.edu"]).status()
        1 => patch_coauthors(workshop.author, 2, ["cy@yale.edu"]).status()
        2 => post_history(workshop.chair, ["b@b.edu", "cy@yale.edu"]).status()
        else => workshop.adjust([(1, "a b c")]).status()
      }
    })

    expect statuses is [204, 204, 204, 204 | 409]
    expect test_db.rows("select * from assignment").is_empty()
  })
}

test "the database itself refuses a short panel, an overload and a declared conflict" {
  with_server(() => {
    workshop = Workshop(papers: 1, load_caps: [1, 1, 1, 0, 1])
    expect workshop.reviewers[4].put("/papers/1/conflict", "").status() == 204
    expect workshop.adjust([(1, "a b c")]).status() == 204

    with db.Pool = db.new_pool(), db.Db = test_db.of_scene() {
      expect db.execute("delete from assignment where reviewer = 'a@a.edu'") fails _
      expect db.execute(
        "update assignment set reviewer = 'd@d.edu' where reviewer = 'a@a.edu'"
      ) fails _
      expect db.execute(
        "update assignment set reviewer = 'e@e.edu' where reviewer = 'a@a.edu'"
      ) fails _
      expect db.execute("update assignment set reviewer = 'a@a.edu' where reviewer = 'a@a.edu'")
        == 1
    }

    expect workshop.outcomes() == ["a b c"]
  })
}

// Sends statements in one transaction, as a route that forgot the plan would, and returns whether
// the database refuses them under this rule.
fn breaks(rule: Str, statements: [sql.Statement]) -> Bool {
  with db.Pool = db.new_pool(), db.Db = test_db.of_scene() {
    db.transaction_no_retry(tx => {
      for statement in statements { _ = tx.execute_and_count(statement) }
    }) catch e {
      expect e.status == 500
      return "{e.detail()}".contains(rule)
    }
  }

  false
}

test "the database itself refuses a short old panel, or one beside a panel that stands" {
  with_server(() => {
    workshop = Workshop(papers: 2, load_caps: [1, 1, 1])
    expect workshop.adjust([(1, "a b c")]).status() == 204

    rule = "whole_old_panel_only_if_unassigned"
    expect breaks(rule, ["insert into old_seat select 1, reviewer from assignment"])
    expect breaks(rule, ["insert into old_seat values (2, 'a@a.edu')"])
    expect not breaks(rule, ["insert into old_seat select 2, reviewer from assignment"])
  })
}

test "the database itself refuses each kind of found conflict, whichever side of it comes last" {
  with_server(() => {
    workshop = Workshop(papers: 0, load_caps: [1, 1, 1, 1, 1])
    expect post_paper(workshop.author, ["bo@d.edu", "cy@gmail.com"]).status() == 201
    expect post_history(workshop.chair, ["e@e.edu", "bo@d.edu"]).status() == 204
    expect post_history(workshop.chair, ["a@a.edu", "di@ucl.ac.uk"]).status() == 204
    _ = add_reviewer(workshop.chair, "cy@gmail.com")
    _ = add_reviewer(workshop.chair, "rae@gmail.com")
    expect workshop.adjust([(1, "a b c")]).status() == 204

    for (rule, reviewer) in [
      ("no_author_or_colleague", "cy@gmail.com"),
      ("no_author_or_colleague", "d@d.edu"),
      ("no_past_coauthor", "e@e.edu"),
    ] {
      expect breaks(rule, [
        "update assignment set reviewer = {reviewer} where reviewer = 'a@a.edu'",
      ])
      expect breaks(rule, [
        "delete from assignment where reviewer = 'a@a.edu'",
        "insert into assignment values (1, {reviewer})",
      ])
    }

    for (rule, author) in [
      ("no_author_or_colleague", "b@b.edu"),
      ("no_author_or_colleague", "al@a.edu"),
      ("no_same_institution", "al@cs.a.edu"),
      ("no_past_coauthor", "di@ucl.ac.uk"),
    ] {
      expect breaks(rule, ["update paper set authors = authors || {author}::text"])
    }

    expect breaks("no_past_coauthor", [
      "update paper set authors = authors || 'flo@yale.edu'::text",
      "insert into past_author values ('new', 'b@b.edu'), ('new', 'flo@yale.edu')",
    ])
    expect breaks("no_past_coauthor", [
      "insert into past_author values ('new', 'b@b.edu')",
      "insert into past_author values ('new', 'bo@d.edu')",
    ])
    expect breaks("no_past_coauthor", [
      "update past_author set address = 'ann@mit.edu' where address = 'di@ucl.ac.uk'",
    ])
    expect workshop.outcomes() == ["a b c"]

    // A shared webmail domain is no conflict, and nor is a coauthor's coauthor.
    expect post_history(workshop.chair, ["di@ucl.ac.uk", "ann@mit.edu"]).status() == 204
    expect workshop.adjust([(1, "a b rae@gmail.com")]).status() == 204
    expect workshop.outcomes() == ["a b r"]
  })
}

// How many migrations there were while only whole domains were compared.
const before_institutions = 23

// Stores each paper in the table `given`, with its authors and its panel. A reviewer's cap is at
// least 5, and a paper's title is the address of its first reviewer.
const store_given: Sql = """
  insert into st_member (id, name, login_name, stamp)
    select distinct address, address, address, '' from given, unnest(authors || panel) address;
  insert into person select id, name from st_member;
  insert into reviewer (address, load_cap)
    select address, greatest(count(*), 5) from given, unnest(panel) address group by 1 order by 1;
  with seats as (insert into assignment select id, unnest(panel) from given)
  insert into paper (id, submitter_id, title, abstract, authors, unassigned_reason)
    select id, authors[1], panel[1], '', authors, null from given;
  drop table given
  """

test "an old panel with someone from an author's institution is released, and other panels stay" {
  given: Sql = """
    create table given (id, authors, panel) as values
      (1, array['ann@mit.edu'], array['rae@cs.mit.edu', 'sam@ox.ac.uk', 'tom@inria.fr']),
      (2, array['bo@cmu.edu'], array['rae@cs.mit.edu', 'sam@ox.ac.uk', 'tom@inria.fr'])
    """
  scenes.with_upgrade(before_institutions, [given, store_given], () => {
    chair = scenes.log_in_chair()
    expect scenes.outcomes_shown(chair) == ["late_conflict", "r s t"]
    expect chair.patch("/reviewers/1", `{"load_cap":1}`).status() == 204
  })
}

test "the upgrade releases, and the database then refuses, just the colleagues that the code finds" {
  given: Sql = """
    create table given (id, authors, panel) as
      with domains (domain) as (
        select unnest(string_to_array('mit.edu cs.mit.edu a.ee.mit.edu summit.edu mit.com ac.uk '
          || 'cs.ox.ac.uk tum.de in.tum.de a.ac.com b.ac.com a.co.12 b.co.12 a.mac.uk b.mac.uk '
          || 'qq.com vip.qq.com lab.qq.com x.qq.com yahoo.co.uk cs.yahoo.co.uk', ' '))
        union select name || '.' || sector || '.uk' from unnest(array['ox', 'cam']) name,
          unnest(string_to_array('ac co com edu go gov ne net or org re res', ' ')) sector)
      select row_number() over (order by one.domain, other.domain),
        array['bo@gmail.com', 'ann@' || one.domain],
        array['rae@' || other.domain, 'a@a.org', 'b@b.org']
      from domains one, domains other where one.domain <> other.domain
    """
  scenes.with_upgrade(before_institutions, [given, store_given], () => {
    var released = 0
    for row in test_db.rows(
      "select id, title, authors[2], unassigned_reason from paper order by id"
    ) {
      [some(id), some(rae), some(ann), reason] = row else panic("only the reason may be null")
      reviewer = Reviewer { address: address(rae), load_cap: 1 }
      if conflicts.find(reviewer, Paper { id: 0, title: "", authors: [address(ann)] }) is none {
        expect reason is none
        continue
      }

      released += 1
      expect reason == "late_conflict"
      expect breaks("no_same_institution", [
        "update paper set unassigned_reason = null where id = {id}::int8",
        "insert into assignment select {id}::int8, unnest(array[{rae}, 'a@a.org', 'b@b.org'])",
      ])
    }

    // Six are at mit.edu, and two each at ox.ac.uk, tum.de, ac.com, co.12, mac.uk and qq.com.
    expect released == 18
  })
}

test "the database itself refuses a reviewer who hasn't confirmed their address" {
  with_server(() => {
    workshop = Workshop(papers: 1, load_caps: [1, 1, 1])
    expect post_reviewer(workshop.chair, "d@d.edu", 1).status() == 201
    expect workshop.adjust([(1, "a b c")]).status() == 204

    with db.Pool = db.new_pool(), db.Db = test_db.of_scene() {
      expect db.execute(
        "update assignment set reviewer = 'd@d.edu' where reviewer = 'a@a.edu'"
      ) fails error.Error { cause: :foreign_key("reviewer_is_confirmed"), .. }
    }
  })
}

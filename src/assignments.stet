// The routes by which the chair reads the assignments, downloads them and adjusts them by hand.
import csv
import error
import json { Json }
import server/db { Tx }
import server/http { Staff }
import server/sheets
import server/verbs { Verbs }
import ./addresses { Address }
import ./plan { Entry, Plan, Reason, Refusal }
import ./stored_plan
import ./runs

pub fn add_routes(edit router: http.Router<Text>) {
  router.with(http.Options { ..stored_plan.route_options, max_body: 2 << 20 }, group => {
    group.query("GET /assignments", show)
    group.query("GET /assignments.csv", download)
    group.change("PATCH /assignments", adjust)
  })
}

data Assigned { paper_id: Int, title: Text, reviewers: List<Address> }

data Unassigned {
  paper_id: Int,
  title: Text,
  reason: Reason,
  explanation: Text,
  old_panel: List<Address>,
}

data Table is Json { assigned: List<Assigned>, unassigned: List<Unassigned> }

fn show(_: Staff<Text>, edit tx: Tx) -> Table {
  claim if succeeds {
    any stored_plan.load(_) returned current { result.shows(current.entries) }
  }

  Table(stored_plan.load(edit tx).entries)
}

fn Table.new(entries: [Entry]) -> Table {
  claim result.shows(entries)

  var shown = Table { assigned: [], unassigned: [] }
  for entry in entries {
    (paper_id, title) = (entry.paper.id, entry.paper.title)
    match entry.outcome {
      :assigned(reviewers) => shown.assigned.push(Assigned { paper_id, title, reviewers })
      :unassigned(reason, old_panel) => {
        shown.unassigned.push(Unassigned {
          paper_id,
          title,
          reason,
          explanation: reason.explanation,
          old_panel: addresses.sorted(old_panel),
        })
      }
    }
  }

  shown
}

// Each paper has a row with its reviewers, or its reason and old panel, and there are no other
// rows.
spec fn Table.shows(self, entries: [Entry]) -> Bool {
  @assigned.size + @unassigned.size == entries.size and every entry in entries {
    match entry.outcome {
      :assigned(panel) => any row in @assigned {
        row.paper_id == entry.paper.id and row.title == entry.paper.title and row.reviewers == panel
      }
      :unassigned(reason, old_panel) => any row in @unassigned {
        row.paper_id == entry.paper.id
          and row.title == entry.paper.title
          and row.reason == reason
          and row.explanation == reason.explanation
          and is_permutation(row.old_panel, old_panel)
      }
    }
  }
}

fn download(_: Staff<Text>, edit tx: Tx) -> http.Response {
  // The sheet is given a header and each paper's row, and nothing else.
  claim if succeeds {
    any stored_plan.load(_) returned current {
      csv.Writer.write_row.calls.size == 1 + current.entries.size
        and every entry in current.entries { has_written(entry) }
    }
  }

  var sheet = csv.Writer.for_people(',', [:general, :words, :words, :words, :words, :words])
  sheet.write_row(["paper_id", "title", "reviewer_1", "reviewer_2", "reviewer_3", "why_unassigned"])
  entries = stored_plan.load(edit tx).entries
  for at, entry in entries {
    invariant csv.Writer.write_row.calls.size == 1 + at
    invariant every done in entries[..at] { has_written(done) }

    sheet.write_row(row_for(entry))
  }

  sheets.download("assignments.csv", sheet)
}

spec fn has_written(entry: Entry) -> Bool {
  any csv.Writer.write_row(_, cells) returned _ { is_row_for(cells, entry) }
}

fn row_for(entry: Entry) -> List<Text> {
  start: List<Text> = ["{entry.paper.id}", entry.paper.title]
  match entry.outcome {
    :assigned(reviewers) => start + reviewers.map(reviewer => reviewer.lowercase) + [""]
    :unassigned(reason, _) => start + ["", "", "", reason.explanation]
  }
}

spec fn is_row_for(cells: [Text], entry: Entry) -> Bool {
  cells.size == 6
    and cells[0].bytes == signed_decimal(entry.paper.id)
    and cells[1] == entry.paper.title
    and match entry.outcome {
      :assigned(panel) => {
        panel.size == 3
          and cells[5] == ""
          and every i in 0..3 { cells[2 + i] == panel[i].lowercase }
      }
      :unassigned(reason, _) => cells[5] == reason.explanation
        and every i in 2..5 { cells[i] == "" }
    }
}

// With no reviewers, the paper is left unassigned.
data Adjustment { paper_id: Int, reviewers: List<Address> }
data Adjustments is Json { papers: List<Adjustment> }

fn adjust(chair: Staff<Text>, edit tx: Tx, wanted: Adjustments) {
  runs.check_none_is_running(edit tx, chair)  // which would overwrite the change
  if Set.of(wanted.papers.map(paper => paper.paper_id)).size != wanted.papers.size {
    fail error.bad_request("A paper is listed twice.", code: "repeated_paper")
  }

  stored_plan.update(edit tx, current => {
    // All are cleared first, so that reviewers who are at their caps can swap papers.
    for paper in wanted.papers {
      current.unassign(position(current, paper), :cleared_by_chair)
    }

    for paper in wanted.papers {
      if paper.reviewers.is_empty() { continue }
      at = position(current, paper)
      current.assign(at, paper.reviewers) catch refusal { fail explain(refusal, paper) }
    }
  })
}

fn position(current: Plan, paper: Adjustment) -> Size {
  current.position_of(paper.paper_id) else fail error.new(404, "There's no paper {paper.paper_id}.")
}

// A message is logged, so it names a reviewer by their place in the request and not by address.
fn explain(refusal: Refusal, paper: Adjustment) -> error.Error {
  id = paper.paper_id
  match refusal {
    :already_assigned => panic("each paper was cleared, and is listed once")
    :not_three_different => {
      error.bad_request(
        "Paper {id} needs three different reviewers, or none.",
        code: "not_three_different",
      )
    }
    :not_a_reviewer(who) => error.conflict(
      "Reviewer {paper.place_of(who)} of paper {id} isn't listed, or hasn't confirmed their address.",
      code: "not_a_reviewer",
    )
    :conflict(who, kind) => error.conflict(
      "Reviewer {paper.place_of(who)} of paper {id} has a conflict with it: {kind}.",
      code: "conflict_of_interest",
    )
    :at_load_cap(who) => error.conflict(
      "Reviewer {paper.place_of(who)} of paper {id} would be over their load cap.",
      code: "over_load_cap",
    )
  }
}

fn Adjustment.place_of(self, reviewer: Address) -> Int {
  (@reviewers.find(reviewer) else panic("a refusal names one of the panel")) + 1
}

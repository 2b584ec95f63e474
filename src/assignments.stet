// The routes by which the chair reads the assignments, downloads them and adjusts them by hand.
import csv
import error
import json { Json }
import server/db { Tx }
import server/http { Staff }
import server/sheets
import server/verbs { Verbs }
import ./addresses { Address }
import ./plan { Plan, Reason, Refusal }
import ./stored_plan
import ./runs

pub fn add_routes(edit router: http.Router<Text>) {
  router.with(http.Options { ..stored_plan.route_options, max_body: 2 << 20 }, group => {
    group.query("GET /assignments", show)
    group.query("GET /assignments.csv", download)
    group.change("PATCH /assignments", adjust)
  })
}

data Assigned { paper_id: Int, title: Text, reviewers: List<Address> }
data Unassigned { paper_id: Int, title: Text, reason: Reason, explanation: Text }
data Table is Json { assigned: List<Assigned>, unassigned: List<Unassigned> }

fn show(_: Staff<Text>, edit tx: Tx) -> Table {
  var shown = Table { assigned: [], unassigned: [] }
  for entry in stored_plan.load(edit tx).entries {
    (paper_id, title) = (entry.paper.id, entry.paper.title)
    match entry.outcome {
      :assigned(reviewers) => shown.assigned.push(Assigned { paper_id, title, reviewers })
      :unassigned(reason) => {
        shown.unassigned.push(Unassigned {
          paper_id,
          title,
          reason,
          explanation: reason.explanation,
        })
      }
    }
  }

  shown
}

fn download(_: Staff<Text>, edit tx: Tx) -> http.Response {
  var sheet = csv.Writer.for_people(',', [:general, :words, :words, :words, :words, :words])
  sheet.write_row(["paper_id", "title", "reviewer_1", "reviewer_2", "reviewer_3", "why_unassigned"])
  for entry in stored_plan.load(edit tx).entries {
    sheet.write_cell("{entry.paper.id}")
    sheet.write_cell(entry.paper.title)
    match entry.outcome {
      :assigned(reviewers) => {
        for reviewer in reviewers { sheet.write_cell(reviewer.lowercase) }
        sheet.write_cell("")
      }
      :unassigned(reason) => {
        for _ in 0..plan.panel_size { sheet.write_cell("") }
        sheet.write_cell(reason.explanation)
      }
    }

    sheet.end_row()
  }

  sheets.download("assignments.csv", sheet)
}

// With no reviewers, the paper is left unassigned.
data Adjustment { paper_id: Int, reviewers: List<Address> }
data Adjustments is Json { papers: List<Adjustment> }

fn adjust(chair: Staff<Text>, edit tx: Tx, wanted: Adjustments) {
  runs.check_none_is_running(edit tx, chair)  // which would overwrite the change
  if Set.of(wanted.papers.map(paper => paper.paper_id)).size != wanted.papers.size {
    fail error.bad_request("A paper is listed twice.", code: "repeated_paper")
  }

  stored_plan.update(edit tx, current => {
    // All are cleared first, so that reviewers who are at their caps can swap papers.
    for paper in wanted.papers {
      current.unassign(position(current, paper), :cleared_by_chair)
    }

    for paper in wanted.papers {
      if paper.reviewers.is_empty() { continue }
      at = position(current, paper)
      current.assign(at, paper.reviewers) catch refusal { fail explain(refusal, paper) }
    }
  })
}

fn position(current: Plan, paper: Adjustment) -> Size {
  current.position_of(paper.paper_id) else fail error.new(404, "There's no paper {paper.paper_id}.")
}

// A message is logged, so it names a reviewer by their place in the request and not by address.
fn explain(refusal: Refusal, paper: Adjustment) -> error.Error {
  id = paper.paper_id
  match refusal {
    :already_assigned => panic("each paper was cleared, and is listed once")
    :not_three_different => {
      error.bad_request(
        "Paper {id} needs three different reviewers, or none.",
        code: "not_three_different",
      )
    }
    :not_a_reviewer(who) => error.conflict(
      "Reviewer {paper.place_of(who)} of paper {id} isn't listed, or hasn't confirmed their address.",
      code: "not_a_reviewer",
    )
    :conflict(who, kind) => error.conflict(
      "Reviewer {paper.place_of(who)} of paper {id} has a conflict with it: {kind}.",
      code: "conflict_of_interest",
    )
    :at_load_cap(who) => error.conflict(
      "Reviewer {paper.place_of(who)} of paper {id} would be over their load cap.",
      code: "over_load_cap",
    )
  }
}

fn Adjustment.place_of(self, reviewer: Address) -> Int {
  (@reviewers.find(reviewer) else panic("a refusal names one of the panel")) + 1
}

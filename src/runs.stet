// The routes by which the chair starts a run and reads how it went. A run assigns all of the papers
// afresh, or repairs the table. It waits in run_queue.stet, and run_job.stet does its work.
import error
import json { Json }
import sql { Row }
import server/db { Page, Tx }
import server/http { Accepted, Staff }
import server/owned
import server/row
import server/verbs { Verbs }
import ./access
import ./repair { Change }
import ./run_queue

pub fn add_routes(edit router: http.Router<Text>) {
  router.change("POST /runs", start_fresh)
  router.change("POST /repairs", start_repair)
  router.read("GET /runs", list)
  router.read("GET /runs/:id", show)
  router.query("GET /runs/:id/changes", show_changes)
}

pub type Kind = fresh | repair
Kind is Json
pub Kind is Row

pub type Status = running | done | failed
Status is Json
pub Status is Row

// The last four fields are set once it's done. Later changes to the assignments don't alter them.
data Run is Json, Row {
  id: Int,
  kind: Kind,
  status: Status,
  started_at: Moment,
  ended_at: Moment?,
  assigned: Int?,
  unassigned: Int?,
  total_bid: Int?,
  is_best: Bool?,
}

fn start_fresh(chair: Staff<Text>, edit tx: Tx) -> Accepted<Run> { start(edit tx, chair, :fresh) }

fn start_repair(chair: Staff<Text>, edit tx: Tx) -> Accepted<Run> { start(edit tx, chair, :repair) }

fn start(edit tx: Tx, chair: Staff<Text>, kind: Kind) -> Accepted<Run> {
  check_none_is_running(edit tx, chair)
  run = row.required(
    tx.execute_one<Run>(
      "insert into {access.runs_for_chair(chair)} (kind, status) values ({kind}, 'running') returning *"
    )
  )
  run_queue.add(edit tx, run.id)
  Accepted(run)
}

pub fn check_none_is_running(edit tx: Tx, chair: Staff<Text>) {
  if tx.one<Int>("select id from {access.runs_for_chair(chair)} where status = 'running'")
      is some(id) {
    fail error.conflict("Wait for run {id} to end.", code: "run_under_way")
  }
}

fn list(chair: Staff<Text>, paging: owned.Wanted<100>) -> Page<Run> {
  db.page<Run>(access.runs_for_chair(chair), "id desc", paging.page())
}

fn show(chair: Staff<Text>, id: Int) -> Run {
  error.found(db.find<Run>(access.runs_for_chair(chair), id))
}

data Changes is Json { papers: List<Change> }

fn show_changes(chair: Staff<Text>, edit tx: Tx, id: Int) -> Changes {
  run = error.found(tx.find<Run>(access.runs_for_chair(chair), id))
  if run.kind != :repair or run.status != :done {
    fail error.new(404, "Only a repair that's done has changes.")
  }

  Changes {
    papers: tx.all<Change>("""
      select paper_id, added, dropped from {access.changes_for_chair(chair)}
      where run_id = {id} order by paper_id
      """),
  }
}

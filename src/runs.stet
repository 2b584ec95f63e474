// A run assigns all of the papers afresh, in the background. These are its routes and its job.
import cores
import error
import json { Json }
import sql { Row }
import tasks
import server/db { Page, Tx }
import server/http { Accepted, Staff }
import server/jobs
import server/jobs_sql
import server/owned
import server/row
import server/verbs { Verbs }
import ./access
import ./addresses { Address }
import ./bids { Bid, BidsByReviewer }
import ./proposal { Proposal }
import ./stored_plan

pub fn add_routes(edit router: http.Router<Text>) {
  router.change("POST /runs", start)
  router.read("GET /runs", list)
  router.read("GET /runs/:id", show)
  router.background(work)
}

type Status = running | done | failed
Status is Json
Status is Row

// The last four fields are set once it's done. Later changes to the assignments don't alter them.
data Run is Json, Row {
  id: Int,
  status: Status,
  started_at: Moment,
  ended_at: Moment?,
  assigned: Int?,
  unassigned: Int?,
  total_bid: Int?,
  is_best: Bool?,
}

// Each job holds a run's id.
type RunQueue {}
RunQueue is jobs_sql.Queue<Text> { name = "runs" }

fn start(chair: Staff<Text>, edit tx: Tx) -> Accepted<Run> {
  check_none_is_running(edit tx, chair)
  run = row.required(
    tx.execute_one<Run>(
      "insert into {access.runs_for_chair(chair)} (status) values ('running') returning *"
    )
  )
  RunQueue {}.add(edit tx, "workshop", "{run.id}")
  Accepted(run)
}

pub fn check_none_is_running(edit tx: Tx, chair: Staff<Text>) {
  if tx.one<Int>("select id from {access.runs_for_chair(chair)} where status = 'running'")
      is some(id) {
    fail error.conflict("Wait for run {id} to end.", code: "run_under_way")
  }
}

fn list(chair: Staff<Text>, paging: owned.Wanted<100>) -> Page<Run> {
  db.page<Run>(access.runs_for_chair(chair), "id desc", paging.page())
}

fn show(chair: Staff<Text>, id: Int) -> Run {
  error.found(db.find<Run>(access.runs_for_chair(chair), id))
}

const job_options: jobs.Options = jobs.Options {
  waits: [1s, 2s, 5s, 15s],
  give_up: :after_tries(8),
  try_timeout: 15m,
  limits: tasks.Limits { cpu: :total(10m) },
}

// The queue itself never gives up, so that a run that's out of tries is recorded as failed.
fn work() {
  RunQueue {}.run(
    :exact,
    (_: Text, job: jobs.Job<Text>) => jobs_sql.unless_given_up(job, job_options, solve),
    finish,
    jobs.Options { ..job_options, give_up: :not_ever },
  )
}

fn solve() -> Proposal {
  // The answer is the one for the stored workshop and the stored bids.
  claim before proposal.propose(current, placed) {
    (any stored_plan.load(_) returned loaded { identical(loaded, current) })
      and any load_bids(_) returned loaded { identical(loaded, placed) }
  }

  claim if succeeds {
    any proposal.propose(_, _) returned proposed { identical(proposed, result) }
  }

  (current, placed) = db.snapshot(tx => (stored_plan.load(edit tx), load_bids(edit tx)))
  cores.compute(() => {
    proposal.propose(current, placed) catch _ { fail error.other("the solver's answer was wrong") }
  }) else fail error.unavailable("the run was interrupted")
}

data SameBids is Row { reviewer: Address, level: Bid, paper_ids: List<Int> }

fn load_bids(edit tx: Tx) -> BidsByReviewer {
  claim if succeeds {
    any Tx.all<SameBids>(_, _) returned groups { has_just(result, groups) }
  }

  by_reviewer(tx.all<SameBids>("""
    select reviewer, level, array_agg(paper_id) as paper_ids from {access.all_bids()}
    group by reviewer, level
    """))
}

fn by_reviewer(groups: [SameBids]) -> BidsByReviewer {
  claim has_just(result, groups)

  var placed = BidsByReviewer()
  for at, group in groups {
    invariant has_just(placed, groups[..at])

    add_bids(edit placed.get_or_insert(group.reviewer, Map()), group)
  }

  placed
}

fn add_bids(edit theirs: Map<Int, Bid>, group: SameBids) {
  claim every id: Int {
    theirs.get(id) == if group.paper_ids.has(id) { some(group.level) } else { (old theirs).get(id) }
  }

  for paper_id in group.paper_ids { theirs[paper_id] = group.level }
}

// No bid is lost, added or altered.
spec fn has_just(placed: BidsByReviewer, groups: [SameBids]) -> Bool {
  (every group in groups {
    every id in group.paper_ids {
      placed.get(group.reviewer) is some(theirs) and theirs.has(id)
    }
  })
    and every reviewer, theirs in placed {
      every id, bid in theirs {
        any group in groups {
          group.reviewer == reviewer and group.level == bid and group.paper_ids.has(id)
        }
      }
    }
}

// If this fails, nothing is saved, and the next try solves the workshop as it is then.
fn finish(_: Text, edit tx: Tx, run_id: Text, outcome: jobs_sql.Outcome<Proposal>) {
  // What's saved is what was proposed, and a run that gave up saves no plan.
  claim before stored_plan.save(_, _, saved) {
    outcome is :answered(proposed) and proposed.is_kept_by(saved)
  }

  claim if succeeds and outcome is :answered(_) { stored_plan.save returned _ }

  runs = access.runs_for_job()
  :answered(proposed) = outcome else {
    tx.must_change(
      "update {runs} set status = 'failed', ended_at = now() where id = {run_id}::int8"
    )
    return
  }

  stored_plan.update(edit tx, current => {
    proposed.apply_to(edit current) catch _ {
      fail error.unavailable("a conflict, a cap or a reviewer changed during the run")
    }
  })

  assigned = proposed.plan.entries.count(entry => entry.outcome is :assigned(_))
  tx.must_change("""
    update {runs} set status = 'done', ended_at = now(),
      assigned = {assigned}, unassigned = {proposed.plan.entries.size - assigned},
      total_bid = {proposed.total_bid}, is_best = {proposed.is_best}
    where id = {run_id}::int8
    """)
}

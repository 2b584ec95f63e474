// A run assigns all of the papers afresh, or repairs the table, in the background. These are its
// routes and its job.
import cores
import error
import json { Json }
import sql { Row }
import tasks
import server/db { Page, Tx }
import server/http { Accepted, Staff }
import server/jobs
import server/jobs_sql
import server/owned
import server/row
import server/verbs { Verbs }
import ./access
import ./addresses { Address }
import ./bids { Bid, BidsByReviewer }
import ./plan { Plan }
import ./proposal { Proposal }
import ./repair { Change, Repair }
import ./stored_plan

pub fn add_routes(edit router: http.Router<Text>) {
  router.change("POST /runs", start_fresh)
  router.change("POST /repairs", start_repair)
  router.read("GET /runs", list)
  router.read("GET /runs/:id", show)
  router.query("GET /runs/:id/changes", show_changes)
  router.background(work)
}

type Kind = fresh | repair
Kind is Json
Kind is Row

type Status = running | done | failed
Status is Json
Status is Row

// The last four fields are set once it's done. Later changes to the assignments don't alter them.
data Run is Json, Row {
  id: Int,
  kind: Kind,
  status: Status,
  started_at: Moment,
  ended_at: Moment?,
  assigned: Int?,
  unassigned: Int?,
  total_bid: Int?,
  is_best: Bool?,
}

// Each job holds a run's id.
type RunQueue {}
RunQueue is jobs_sql.Queue<Text> { name = "runs" }

fn start_fresh(chair: Staff<Text>, edit tx: Tx) -> Accepted<Run> { start(edit tx, chair, :fresh) }

fn start_repair(chair: Staff<Text>, edit tx: Tx) -> Accepted<Run> { start(edit tx, chair, :repair) }

fn start(edit tx: Tx, chair: Staff<Text>, kind: Kind) -> Accepted<Run> {
  check_none_is_running(edit tx, chair)
  run = row.required(
    tx.execute_one<Run>(
      "insert into {access.runs_for_chair(chair)} (kind, status) values ({kind}, 'running') returning *"
    )
  )
  RunQueue {}.add(edit tx, "workshop", "{run.id}")
  Accepted(run)
}

pub fn check_none_is_running(edit tx: Tx, chair: Staff<Text>) {
  if tx.one<Int>("select id from {access.runs_for_chair(chair)} where status = 'running'")
      is some(id) {
    fail error.conflict("Wait for run {id} to end.", code: "run_under_way")
  }
}

fn list(chair: Staff<Text>, paging: owned.Wanted<100>) -> Page<Run> {
  db.page<Run>(access.runs_for_chair(chair), "id desc", paging.page())
}

fn show(chair: Staff<Text>, id: Int) -> Run {
  error.found(db.find<Run>(access.runs_for_chair(chair), id))
}

data Changes is Json { papers: List<Change> }

fn show_changes(chair: Staff<Text>, edit tx: Tx, id: Int) -> Changes {
  run = error.found(tx.find<Run>(access.runs_for_chair(chair), id))
  if run.kind != :repair or run.status != :done {
    fail error.new(404, "Only a repair that's done has changes.")
  }

  Changes {
    papers: tx.all<Change>("""
      select paper_id, added, dropped from {access.changes_for_chair(chair)}
      where run_id = {id} order by paper_id
      """),
  }
}

const max_try_time = 15m

// For the routes of authors and reviewers, which may have to wait while a run saves its answer.
pub const waiting_options: http.Options = http.Options { time_limit: max_try_time }

const job_options: jobs.Options = jobs.Options {
  waits: [1s, 2s, 5s, 15s],
  give_up: :after_tries(8),
  try_timeout: max_try_time,
  limits: tasks.Limits { cpu: :total(10m) },
}

// The queue itself never gives up, so that a run that's out of tries is recorded as failed.
fn work() {
  RunQueue {}.run(
    :exact,
    (_: Text, job: jobs.Job<Text>) => jobs_sql.unless_given_up(
      job,
      job_options,
      () => try_run(job.value),
    ),
    record_if_failed,
    jobs.Options { ..job_options, give_up: :not_ever },
  )
}

// If this fails, nothing is saved, and the next try solves the workshop as it is then.
fn try_run(run_id: Text) {
  claim before finish(_, id, answer) {
    id == run_id
      and any solve(asked) returned solved { asked == run_id and identical(solved, answer) }
  }

  answer = solve(run_id)
  stored_plan.exclusively(tx => {
    // A try can be repeated after it has saved its answer, as when the server then crashes.
    runs = access.runs_for_job()
    status =
      tx.execute_one<Status>("select status from {runs} where id = {run_id}::int8 for update")
    if status == some(:running) { finish(edit tx, run_id, answer) }
  })
}

fn record_if_failed(_: Text, edit tx: Tx, run_id: Text, outcome: jobs_sql.Outcome<()>) {
  // A run that gave up saves no plan.
  claim stored_plan.save never called

  if outcome is :answered(_) { return }
  tx.execute("""
    update {access.runs_for_job()} set status = 'failed', ended_at = now()
    where id = {run_id}::int8 and status = 'running'
    """)
}

type Answer = fresh(Proposal) | repair(Repair)

fn Answer.new(kind: Kind, current: Plan, placed: BidsByReviewer) -> Answer {
  claim if succeeds {
    match result {
      :fresh(made) => kind == :fresh and any proposal.propose(given, bid) returned proposed {
        identical((given, bid, proposed), (current, placed, made))
      }
      :repair(made) => kind == :repair
        and any Repair.new(given, bid) returned proposed {
          identical((given, bid, proposed), (current, placed, made))
        }
    }
  }

  match kind {
    :fresh => :fresh(proposal.propose(current, placed))
    :repair => :repair(Repair(current, placed))
  }
}

fn Answer.proposed(self) -> read Proposal {
  match self {
    :fresh(proposed) => proposed
    :repair(repaired) => repaired.proposed
  }
}

// Returns the changes to record, of which a fresh run has none.
fn Answer.apply_to(self, edit current: Plan) -> List<Change> {
  match self {
    :fresh(proposed) => {
      proposed.apply_to(edit current)
      []
    }
    :repair(repaired) => repaired.apply_to(edit current)
  }
}

spec fn Answer.is_kept_by(self, saved: Plan) -> Bool {
  match self {
    :fresh(proposed) => proposed.is_kept_by(saved, Set())
    :repair(repaired) => repaired.proposed.is_kept_by(saved, repaired.standing)
  }
}

fn solve(run_id: Text) -> Answer {
  // The answer is the one for the run's kind, the stored workshop and the stored bids.
  claim before Answer.new(kind, current, placed) {
    (any load_kind(_, id) returned loaded { id == run_id and loaded == kind })
      and (any stored_plan.load(_) returned loaded { identical(loaded, current) })
      and any load_bids(_) returned loaded { identical(loaded, placed) }
  }

  claim if succeeds {
    any Answer.new(_, _, _) returned answer { identical(answer, result) }
  }

  (kind, current, placed) =
    db.snapshot(tx => (load_kind(edit tx, run_id), stored_plan.load(edit tx), load_bids(edit tx)))
  cores.compute(() => {
    Answer(kind, current, placed) catch _ { fail error.other("the solver's answer was wrong") }
  }) else fail error.unavailable("the run was interrupted")
}

fn load_kind(edit tx: Tx, run_id: Text) -> Kind {
  row.required(tx.one<Kind>("select kind from {access.runs_for_job()} where id = {run_id}::int8"))
}

data SameBids is Row { reviewer: Address, level: Bid, paper_ids: List<Int> }

fn load_bids(edit tx: Tx) -> BidsByReviewer {
  claim if succeeds {
    any Tx.all<SameBids>(_, _) returned groups { has_just(result, groups) }
  }

  by_reviewer(tx.all<SameBids>("""
    select reviewer, level, array_agg(paper_id) as paper_ids from {access.all_bids()}
    group by reviewer, level
    """))
}

fn by_reviewer(groups: [SameBids]) -> BidsByReviewer {
  claim has_just(result, groups)

  var placed = BidsByReviewer()
  for at, group in groups {
    invariant has_just(placed, groups[..at])

    add_bids(edit placed.get_or_insert(group.reviewer, Map()), group)
  }

  placed
}

fn add_bids(edit theirs: Map<Int, Bid>, group: SameBids) {
  claim every id: Int {
    theirs.get(id) == if group.paper_ids.has(id) { some(group.level) } else { (old theirs).get(id) }
  }

  for paper_id in group.paper_ids { theirs[paper_id] = group.level }
}

// No bid is lost, added or altered.
spec fn has_just(placed: BidsByReviewer, groups: [SameBids]) -> Bool {
  (every group in groups {
    every id in group.paper_ids {
      placed.get(group.reviewer) is some(theirs) and theirs.has(id)
    }
  })
    and every reviewer, theirs in placed {
      every id, bid in theirs {
        any group in groups {
          group.reviewer == reviewer and group.level == bid and group.paper_ids.has(id)
        }
      }
    }
}

data StoredChange is Row { run_id: Int, change: Change }

fn finish(edit tx: Tx, run_id: Text, answer: Answer) {
  // What's saved is what was proposed.
  claim before stored_plan.save(_, _, saved) { answer.is_kept_by(saved) }

  // A repair keeps each panel that stands as it's saved, and not just those that it began with.
  claim before stored_plan.save(_, _, saved) {
    if answer is :repair(repaired) {
      any stored_plan.restore(_, _) returned loaded { repaired.keeps_panels(loaded, saved) }
    }
  }

  claim if succeeds { stored_plan.save returned _ }

  changes = stored_plan.update(edit tx, current => {
    answer.apply_to(edit current) catch _ {
      fail error.unavailable("the chair's changes spoiled the run's answer")
    }
  })

  id = run_id.to_int() else panic("a job holds a run's id")
  _ = tx.insert_all(
    access.changes_for_job(),
    changes.map(change => StoredChange { run_id: id, change }),
  )

  proposed = answer.proposed()
  assigned = proposed.plan.entries.count(entry => entry.outcome is :assigned(_))
  tx.must_change("""
    update {access.runs_for_job()} set status = 'done', ended_at = now(),
      assigned = {assigned}, unassigned = {proposed.plan.entries.size - assigned},
      total_bid = {proposed.total_bid}, is_best = {proposed.is_best}
    where id = {run_id}::int8
    """)
}

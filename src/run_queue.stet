// Has each run tried in the background, until it's done or out of tries.
import tasks
import server/db { Tx }
import server/jobs
import server/jobs_sql
import ./access
import ./run_job
import ./stored_plan

// Each job holds a run's id.
type RunQueue {}
RunQueue is jobs_sql.Queue<Text> { name = "runs" }

pub fn add(edit tx: Tx, run_id: Int) { RunQueue {}.add(edit tx, "workshop", "{run_id}") }

pub const max_try_time = 15m

const job_options: jobs.Options = jobs.Options {
  waits: [1s, 2s, 5s, 15s],
  give_up: :after_tries(8),
  try_timeout: max_try_time,
  limits: tasks.Limits { cpu: :total(10m) },
}

// The queue itself never gives up, so that a run that's out of tries is recorded as failed.
pub fn work() {
  RunQueue {}.run(
    :exact,
    (_: Text, job: jobs.Job<Text>) => jobs_sql.unless_given_up(
      job,
      job_options,
      () => run_job.try_run(job.value),
    ),
    record_if_failed,
    jobs.Options { ..job_options, give_up: :not_ever },
  )
}

fn record_if_failed(_: Text, edit tx: Tx, run_id: Text, outcome: jobs_sql.Outcome<()>) {
  // A run that gave up saves no plan.
  claim stored_plan.save never called

  if outcome is :answered(_) { return }
  tx.execute("""
    update {access.runs_for_job()} set status = 'failed', ended_at = now()
    where id = {run_id}::int8 and status = 'running'
    """)
}

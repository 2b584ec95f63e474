// One try at a run, from its start to the saved table. `solve` works out an answer from a snapshot,
// while the workshop goes on changing. `finish` then applies it to the workshop as it is by then.
import cores
import error
import sql { Row }
import server/db { Tx }
import server/row
import ./access
import ./answers { Answer, Misfit }
import ./repair { Change }
import ./runs { Kind, Status }
import ./stored_bids
import ./stored_plan

// If this fails, nothing is saved, and the next try solves the workshop as it is then.
pub fn try_run(run_id: Text) {
  claim before finish(_, id, answer) {
    id == run_id
      and any solve(asked) returned solved { asked == run_id and identical(solved, answer) }
  }

  answer = solve(run_id)
  stored_plan.exclusively(tx => {
    // A try can be repeated after it has saved its answer, as when the server then crashes.
    runs = access.runs_for_job()
    status =
      tx.execute_one<Status>("select status from {runs} where id = {run_id}::int8 for update")
    if status == some(:running) { finish(edit tx, run_id, answer) }
  })
}

fn solve(run_id: Text) -> Answer {
  // The answer is the one for the run's kind, the stored workshop and the stored bids.
  claim before Answer.new(kind, current, placed) {
    (any load_kind(_, id) returned loaded { id == run_id and loaded == kind })
      and (any stored_plan.load(_) returned loaded { identical(loaded, current) })
      and any stored_bids.load(_) returned loaded { identical(loaded, placed) }
  }

  claim if succeeds {
    any Answer.new(_, _, _) returned answer { identical(answer, result) }
  }

  (kind, current, placed) = db.snapshot(
    tx => (load_kind(edit tx, run_id), stored_plan.load(edit tx), stored_bids.load(edit tx))
  )
  cores.compute(() => {
    Answer(kind, current, placed) catch _ { fail error.other("the solver's answer was wrong") }
  }) else fail error.unavailable("the run was interrupted")
}

fn load_kind(edit tx: Tx, run_id: Text) -> Kind {
  row.required(tx.one<Kind>("select kind from {access.runs_for_job()} where id = {run_id}::int8"))
}

data StoredChange is Row { run_id: Int, change: Change }

fn finish(edit tx: Tx, run_id: Text, answer: Answer) {
  // What's saved is what was proposed.
  claim before stored_plan.save(_, _, saved) { answer.is_kept_by(saved) }

  // A repair keeps each panel that stands as it's saved, and not just those that it began with.
  claim before stored_plan.save(_, _, saved) {
    if answer is :repair(_) {
      any stored_plan.restore(_, _) returned loaded { answer.fills_only_holes(loaded, saved) }
    }
  }

  claim if succeeds { stored_plan.save returned _ }

  changes = stored_plan.update(edit tx, current => {
    answer.apply_to(edit current) catch misfit { fail spoiled_by(misfit) }
  })

  id = run_id.to_int() else panic("a job holds a run's id")
  _ = tx.insert_all(
    access.changes_for_job(),
    changes.map(change => StoredChange { run_id: id, change }),
  )

  proposed = answer.proposed()
  assigned = proposed.plan.entries.count(entry => entry.outcome is :assigned(_))
  tx.must_change("""
    update {access.runs_for_job()} set status = 'done', ended_at = now(),
      assigned = {assigned}, unassigned = {proposed.plan.entries.size - assigned},
      total_bid = {proposed.total_bid}, is_best = {proposed.is_best}
    where id = {run_id}::int8
    """)
}

// The queue logs this, and tries the run again. A refusal has an address, which is left out.
fn spoiled_by(misfit: Misfit) -> error.Error {
  match misfit {
    :panels_changed => error.unavailable("the chair changed the panels as the repair began")
    :over_load_cap => error.unavailable("a lower cap or a removal spoiled the run's answer")
    :refused(_) => error.unavailable("the plan refused the run's answer")
  }
}

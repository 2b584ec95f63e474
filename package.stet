stet 55 sha384:26ddffcae810c9e652173bd82c143449b901fbec22662ef3d37be99e9c436ea6b13803723d2f2c6d0cbd96cded67af8a

// All that this program may access.
limits src/main.stet
  may listen on ($HOST or 127.0.0.1):($PORT or 8080)
  may connect to $DATABASE_URL, $SMTP

  // One file says which rows a statement can reach.
  only src/access may use server/tables
  only src/history may use src/access.history
  only src/stored_plan may use src/access.all_papers
  only src/stored_plan may use src/access.confirmed_reviewers, src/access.all_declarations
  only src/committee, src/stored_plan may use src/access.assignments
  only src/stored_plan may use src/access.assignments_to_save, src/access.papers_to_save, src/access.plan_turn
  only src/stored_bids may use src/access.all_bids
  only src/run_job, src/run_queue may use src/access.runs_for_job
  only src/run_job may use src/access.changes_for_job

  // Only the chair's routes start a run, and only the run reads everyone's bids.
  only src/runs may use src/run_queue.add
  only src/main may use src/run_queue.work
  only src/run_queue may use src/run_job.try_run
  only src/run_job may use src/stored_bids.load

  // Only the chair's routes and the run see who reviews a paper, or who did.
  only src/stored_plan may use src/access.is_assigned, src/access.old_seats
  only src/assignments, src/run_job may use src/stored_plan.load, src/stored_plan.update
  only src/run_job may use src/stored_plan.exclusively
  only src/history may use src/stored_plan.release_after_import
  only src/committee may use src/stored_plan.release_after_dropout
  only src/papers may use src/stored_plan.release_after_correction

  nobody may use db.unchecked

// An HTTP service that assigns reviewers to a workshop's papers. NOTES.md lists its rules, and
// README.md its routes and settings.

import backoff
import cores
import settings
import system
import server/config
import server/db { Db }
import server/http
import server/members_sql
import server/session
import server/session_sql
import ./accounts
import ./database
import ./mailer { Mailer }
import ./papers
import ./committee
import ./bidding
import ./history
import ./assignments
import ./runs
import ./run_queue

fn add_routes(edit router: http.Router<Text>, sender: Mailer) {
  from sender

  router.background(() => sender.send_sign_up_codes())
  router.background(() => sender.send_reset_codes())
  router.background(run_queue.work)
  accounts.add_routes(edit router)

  // Authors' and reviewers' changes may have to wait while a run saves its answer.
  router.with(http.Options { time_limit: run_queue.max_try_time }, group => {
    papers.add_routes(edit group)
    bidding.add_routes(edit group)
  })

  committee.add_routes(edit router)
  history.add_routes(edit router)
  assignments.add_routes(edit router)
  runs.add_routes(edit router)
  router.health("/healthz", () => true)
}

fn main() {
  system.private_file_modes()
  host = settings.host("HOST") else "127.0.0.1"
  port = settings.port("PORT") else 8080
  http_config = http.Config { max_body: 65_536, staff_role: accounts.chair_role }

  // Check the settings first, since a migration can't be undone.
  http_config.validate(host)
  _ = Mailer.from_settings()

  // Transactions behave as if they ran one at a time, across all copies of the server. So what a
  // handler has checked is still true when it commits. The exception is the one that saves a run's
  // answer, which isn't serializable. It has every other change to the plan wait for it instead, in
  // `stored_plan.exclusively`.
  var opened = db.open_from_settings(db.all_serializable())
  opened.migrate<database.Migrations>()

  // This is safe to repeat. As a migration does, it outlasts a lost connection.
  with Db = opened {
    backoff.retry(accounts.add_chair_from_settings, e => e.status == 503, max_attempts: 10)
  }

  cores.each(config.core_count(port), _ => {
    sender = Mailer.from_settings()
    with Db = opened, session.Sessions = session_sql.in_db() {
      http.serve(
        host,
        port,
        http_config,
        request => members_sql.identify_caller(request, database.accounts),
        http.json_errors,
        (edit router: http.Router<Text>) => add_routes(edit router, sender),
      )
    }
  })
}

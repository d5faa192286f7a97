// The routes by which the admin withdraws a run and restores it. Like an upload, each can safely be
// sent again, so neither needs an idempotency key.
import error
import json { Json }
import server/http { Staff }
import server/verbs { Verbs }
import ./access { sessions_and_keys }
import ./comparison_job
import ./state { database, Reason, RunId }
import ./track_job
import ./withdrawals

pub fn add_routes(edit router: http.Router<Text>) {
  // This lets keys get as far as the check for the admin, so that they're refused with 403.
  router.with(http.Options { caller_kinds: sessions_and_keys }, group => {
    group.write("POST /runs/:run_id/withdrawal", withdraw)
    group.write("DELETE /runs/:run_id/withdrawal", restore)
  })
}

data Withdrawal is Json { reason: Reason }

fn withdraw(admin: Staff<Text>, run_id: RunId, body: Withdrawal) {
  due_ids = database.change(admin, (state, tx) => {
    error.found(withdrawals.withdraw(edit state, run_id, body.reason, tx.now))
  })

  start_background(run_id, due_ids)
}

fn restore(admin: Staff<Text>, run_id: RunId) {
  due_ids = database.change(admin, (state, tx) => {
    error.found(withdrawals.restore(edit state, run_id, tx.now))
  })

  start_background(run_id, due_ids)
}

fn start_background(run_id: RunId, due_ids: [RunId]) {
  for id in due_ids { comparison_job.enqueue(id) }
  run = database.state().runs.get(run_id) else panic("no run is ever removed")
  track_job.enqueue(run.machine_class)
}

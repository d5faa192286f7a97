// A running server with its admin and keys, for the scenes that read a class's list of regressions.
import json
import server/scenarios { Reply, TestClient, wait }
import ./lab { Form, log_in, new_key, send }
import ./listing
import ./main

pub data Lab { admin: TestClient, machine: TestClient, viewer: TestClient }

pub fn with_lab(scene: fn(Lab)) {
  scenarios.run(main.main, settings: lab.admin_settings, () => {
    admin = log_in()
    scene(Lab { admin, machine: new_key(admin, "machine"), viewer: new_key(admin, "dashboard") })
  })
}

pub const list_path = "/classes/arm/regressions"

pub fn Lab.upload(self, form: Form) { expect send(@machine, form).text_at("outcome") == "stored" }

// Uploads runs r1, r2 and so on, which have these rows.
pub fn Lab.upload_runs(self, runs: [Str]) {
  for i, rows in runs { @upload(Form { run_id: "r{i + 1}", rows }) }
}

pub fn entries_of(reply: Reply) -> List<Text> {
  json.decode<List<listing.RegressionView>>(reply.json_at("regressions")).map(it => {
    time = "{it.time_ns.text().without_trailing_zeros()} in {it.run_id}"
    reference = "{it.reference_ns.text().without_trailing_zeros()} in {it.reference_run_id}"
    "{it.benchmark} since {it.since_run_id}: {time}, from {reference}"
  })
}

// Returns the list once the background has had time for it.
pub fn Lab.list(self) -> List<Text> {
  wait(1s)
  entries_of(@viewer.get(list_path))
}

pub fn is_refused(reply: Reply, code: Str) -> Bool {
  reply.status() == 409 and reply.text_at("error") == code
}

// What the scenes share. A scene runs the real server on a simulated network, disk and clock, and
// plays the lab's admin, machines and dashboard.
import json
import multipart
import server/scenarios { Reply, TestClient, anonymous, as_user, wait }
import ./main
import ./regression_list

pub const admin_settings: [Str] = ["ADMIN_NAME=admin", "ADMIN_PASSWORD=a long password"]

pub data Lab { admin: TestClient, machine: TestClient, viewer: TestClient }

// Logs in to the running server, and makes a key for a machine and one for the dashboard.
pub fn Lab.set_up() -> Lab {
  admin = log_in()
  Lab { admin, machine: new_key(admin, "machine"), viewer: new_key(admin, "dashboard") }
}

// The same, with the admin as the viewer. A simulation tries more faults if its set-up is shorter.
pub fn Lab.without_dashboard() -> Lab {
  admin = log_in()
  Lab { admin, machine: new_key(admin, "machine"), viewer: admin }
}

// Runs a scene on a new server, where nobody has logged in yet.
pub fn with_server(scene: fn()) { scenarios.run(main.main, settings: admin_settings, scene) }

pub fn with_lab(scene: fn(Lab)) { with_server(() => scene(Lab.set_up())) }

pub fn log_in(name: Str = "admin", password: Str = "a long password") -> TestClient {
  as_user(name).with_login(try_login(name, password))
}

pub fn try_login(name: Str, password: Str) -> Reply {
  form = "name={name.percent_encode()}&password={password.percent_encode()}"
  anonymous().post("/login", form, :form)
}

// Has the admin make a key for "machine" or "dashboard", and returns a client that sends it.
pub fn new_key(admin: TestClient, use: Str) -> TestClient {
  holder_of(admin.post("/keys/{use}", `{"label":"test"}`), use)
}

pub fn holder_of(created: Reply, name: Str) -> TestClient {
  as_user(name).with_header("authorization", "Bearer {created.text_at("key")}")
}

// An upload's form. Its fields are text, so that a test can send bad ones.
pub data Form {
  run_id: Text = "r1",
  machine_class: Text = "arm",
  shard: Text = "1",
  shard_count: Text = "1",
  attempt: Text = "1",
  rows: Text = "sort,100\n",
}

// Returns a row for each of the benchmarks with these numbers.
pub fn numbered_rows(from: Int, to: Int, time: Int) -> Text {
  var rows = ""
  for i in from..to { rows.add("b{i},{time}\n") }
  rows
}

// Sends the form with a whole file of its rows, whose last needn't be given its line break.
pub fn send(client: TestClient, form: Form) -> Reply {
  file = "benchmark,nanoseconds\n{form.rows}"
  send_file(client, form, "{file.trim_suffix("\n")}\n")
}

// Sends the form with exactly this file, in place of its rows.
pub fn send_file(client: TestClient, form: Form, file: Str) -> Reply {
  send_parts(client, [
    :field("run_id", form.run_id),
    :field("machine_class", form.machine_class),
    :field("shard", form.shard),
    :field("shard_count", form.shard_count),
    :file("results", "results.csv", "text/csv", file),
    :field("attempt", form.attempt),
  ])
}

pub fn send_parts(client: TestClient, parts: [multipart.Part]) -> Reply {
  form = multipart.encode(parts) catch _ { panic("the test's form can be encoded") }
  client.with_header("content-type", form.content_type)
    .call_with_bytes("POST", "/shards", form.body)
}

// Accepts regressions, each of which is a benchmark, a run's id and a time.
pub fn accept(
  client: TestClient,
  entries: [(Text, Text, Text)],
  reason: Str = "meant",
  class: Str = "arm",
) -> Reply {
  objects = entries.map(((benchmark, run_id, time)) => {
    "\{\"benchmark\":{json.quote(benchmark)},\"run_id\":\"{run_id}\",\"time_ns\":{time}}"
  })

  body = "\{\"reason\":{json.quote(reason)},\"regressions\":[{objects.join(",")}]}"
  client.post("/classes/{class}/acceptances", body)
}

pub fn withdraw(client: TestClient, run_id: Str, reason: Str = "hot") -> Reply {
  client.post("/runs/{run_id}/withdrawal", json.object().put("reason", reason).finish())
}

pub fn restore(client: TestClient, run_id: Str) -> Reply {
  client.delete("/runs/{run_id}/withdrawal")
}

pub const list_path = "/classes/arm/regressions"
pub const acceptances_path = "/classes/arm/acceptances"

pub fn Lab.upload(self, form: Form) { expect send(@machine, form).text_at("outcome") == "stored" }

// Uploads runs r1, r2 and so on, which have these rows.
pub fn Lab.upload_runs(self, runs: [Str]) {
  for i, rows in runs { @upload(Form { run_id: "r{i + 1}", rows }) }
}

// Accepts the regressions once the list is ready, and returns the acceptance's id.
pub fn Lab.accept(self, entries: [(Text, Text, Text)], class: Str = "arm") -> Text {
  wait(1s)
  reply = accept(@admin, entries, class: class)
  expect reply.status() == 201
  reply.text_at("id")
}

pub fn Lab.undo(self, id: Str) -> Int { @admin.delete("{acceptances_path}/{id}").status() }

pub fn Lab.withdraw(self, run_id: Str, reason: Str = "hot") {
  expect withdraw(@admin, run_id, reason).status() == 204
}

pub fn Lab.restore(self, run_id: Str) { expect restore(@admin, run_id).status() == 204 }

pub fn entries_of(reply: Reply) -> List<Text> {
  json.decode<List<regression_list.RegressionView>>(reply.json_at("regressions")).map(it => {
    time = "{it.time_ns.text().without_trailing_zeros()} in {it.run_id}"
    reference = "{it.reference_ns.text().without_trailing_zeros()} in {it.reference_run_id}"
    "{it.benchmark} since {it.since_run_id}: {time}, from {reference}"
  })
}

// Returns the list once the background has had time for it.
pub fn Lab.list(self) -> List<Text> {
  wait(1s)
  entries_of(@viewer.get(list_path))
}

pub fn is_refused(reply: Reply, code: Str) -> Bool {
  reply.status() == 409 and reply.text_at("error") == code
}

pub fn is_bad_field(reply: Reply, field: Str) -> Bool {
  reply.status() == 400 and reply.text_at("field") == field
}

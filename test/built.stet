// What the scripts use to start the built server and call it.
import error
import exec
import json { Json }
import multipart
import settings
import tasks
import web

data Token is Json { token: Text }
data Key is Json { key: Text }
pub data Comparison is Json { flagged_count: Int }
pub data Run is Json { status: Text, comparison: Comparison? }
pub data Regression is Json { benchmark: Text, since_run_id: Text, reference_run_id: Text }
pub data Regressions is Json { run_id: Text, regressions: List<Regression> }

pub const max_benchmarks = 50_000
pub const header = "benchmark,nanoseconds\n"

// Starts the server with the memory that README.md asks for, and waits until it says that it's
// ready.
pub fn start() -> exec.Child {
  program = settings.program("PROGRAM") else panic("PROGRAM isn't set")
  options = exec.Start {
    output: :pipe,
    error: :inherit,
    settings: [
      exec.EnvVar { name: "ADMIN_NAME", value: "admin" },
      exec.EnvVar { name: "ADMIN_PASSWORD", value: "a long password" },
      exec.EnvVar { name: "STET_MEMORY", value: "768M" },
    ],
    overrides: exec.any_environment(),
  }

  :started(server) = exec.start(program, options) else panic("the server didn't start")
  if Exec.stream(server, :output)?.next() is none { panic("the server didn't start") }
  server
}

// Returns a row for each of these benchmarks, with the longest name allowed.
pub fn rows(from: Int, to: Int, time: Int) -> Text {
  var text = ""
  for i in from..to { text.add("{i.zero_pad(256)},{time}\n") }
  text
}

pub fn upload(
  machine: web.Client,
  run_id: Str,
  shard: Int,
  count: Int,
  attempt: Int,
  file: Str,
  class: Str = "arm",
) {
  form = multipart.encode([
    :field("run_id", run_id),
    :field("machine_class", class),
    :field("shard", "{shard}"),
    :field("shard_count", "{count}"),
    :field("attempt", "{attempt}"),
    :file("results", "results.csv", "text/csv", file),
  ])

  body = web.Body.bytes(form.content_type, form.body)
  _ = machine.request("/shards", web.Request { method: "POST", body, timeout: 2m })
}

// The reason is JSON, so that a script can choose how it's escaped.
pub fn withdraw(admin: web.Client, run_id: Str, reason_json: Str = `"hot"`) {
  body = web.Body.bytes("application/json", "\{\"reason\":{reason_json}}")
  _ = admin.request("/runs/{run_id}/withdrawal", web.Request { method: "POST", body })
}

pub fn restore(admin: web.Client, run_id: Str) {
  _ = admin.request("/runs/{run_id}/withdrawal", web.Request { method: "DELETE" })
}

pub fn get<T: Json + Owned>(admin: web.Client, path: Url) -> T {
  json.decode<T>(admin.request(path, web.Request { max_body: 64 << 20, timeout: 2m }).body)
}

pub fn flagged_count(admin: web.Client, run_id: Str) -> Int {
  for _ in 0..3_000 {
    if get<Run>(admin, "/runs/{run_id}").comparison is some(done) { return done.flagged_count }
    _ = tasks.sleep(100ms)
  }

  panic("the run wasn't compared")
}

// Waits until the class's list is up to date.
pub fn list_of(admin: web.Client, class: Str) -> Regressions {
  for _ in 0..30_000 {
    return get<Regressions>(admin, "/classes/{class}/regressions") catch error.Error(e) {
      if e.code != "409" { fail e }
      _ = tasks.sleep(10ms)
      continue
    }
  }

  panic("the list wasn't brought up to date")
}

// Returns clients for the admin and for a machine.
pub fn sign_in() -> (web.Client, web.Client) {
  url = settings.url("URL") else panic("URL isn't set")
  var admin = web.Client { site: web.site(url) }, machine = copy admin
  token = admin.post_json<Token>("/login", `{"name":"admin","password":"a long password"}`).token
  admin.auth = web.bearer_from_secret(copy token, url)
  key = admin.post_json<Key>("/keys/machine", `{"label":"test"}`).key
  machine.auth = web.bearer_from_secret(copy key, url)
  (admin, machine)
}

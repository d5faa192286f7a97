// Sends the built server the largest uploads and runs that it allows, over real sockets, and checks
// that what it stored survives a kill.
import exec
import json { Json }
import settings
import tasks
import unix
import web
import ./built {
  Run, Regressions, flagged_count, get, header, list_of, max_benchmarks, restore, rows, sign_in,
  start, upload, withdraw,
}

data Verdict is Json { benchmark: Text }
data Verdicts is Json { verdicts: List<Verdict> }
data Time is Json {}
data Shard is Json { results: Map<Text, Time> }
data Acceptance is Json { id: Text }
data Acceptances is Json { acceptances: List<Acceptance> }

const max_shards = 1_000
const max_file_bytes = (32 << 20) - 1_000  // The rest of the form needs a little room.

// Returns the text as JSON, with each character in the longest way that it can be written.
fn escaped(text: Str) -> Text {
  "\"{text.bytes.map(byte => "\\u{Int(byte).hex(4)}").join("")}\""
}

// Every benchmark of the largest run opens, under the longest names, and the most are accepted.
fn accept_the_most(admin: web.Client, machine: web.Client) {
  (class, first, second) = ("c".repeat(128), "1".repeat(128), "2".repeat(128))
  upload(machine, first, 1, 1, 1, header + rows(0, max_benchmarks, 100), class)
  upload(machine, second, 1, 1, 1, header + rows(0, max_benchmarks, 200), class)
  open = list_of(admin, class).regressions
  if open.size != max_benchmarks { panic("every benchmark is open") }

  entry = `{"benchmark":NAME,"run_id":RUN,"time_ns":200.000}`.replace("RUN", escaped(second))
  entries = open[..1_000].map(it => entry.replace("NAME", escaped(it.benchmark)))
  body = `{"reason":WHY,"regressions":[ALL]}`.replace("WHY", escaped("r".repeat(500)))
  path: Url = "/classes/{class}/acceptances"
  id = admin.post_json<Acceptance>(path, body.replace("ALL", entries.join(","))).id
  if list_of(admin, class).regressions.size != max_benchmarks - 1_000 { panic("1,000 are closed") }
  if get<Acceptances>(admin, path).acceptances.size != 1 { panic("the acceptance is listed") }

  _ = admin.request("/classes/{class}/acceptances/{id}", web.Request { method: "DELETE" })
  if list_of(admin, class).regressions.size != max_benchmarks { panic("it was undone") }
}

// Withdraws the largest run, for the longest reason, and restores it. Run "split" comes before it,
// with the same times as run "slower", which comes after.
fn withdraw_the_largest(admin: web.Client) {
  withdraw(admin, "full", escaped("r".repeat(500)))
  if get<Run>(admin, "/runs/full").status != "withdrawn" { panic("it's withdrawn") }
  if flagged_count(admin, "slower") != 0 { panic("a withdrawn run is no baseline") }
  if list_of(admin, "arm").run_id != "slower" { panic("the list is of the latest run") }

  restore(admin, "full")
  if flagged_count(admin, "slower") != max_benchmarks { panic("it's the baseline again") }
  if list_of(admin, "arm").run_id != "slower" { panic("the list is of the latest run") }
}

// Uploads a night of 5,000 benchmarks, one of which takes this long, and logs when the list has it.
fn upload_night(
  admin: web.Client,
  machine: web.Client,
  night: Int,
  attempt: Int,
  time: Int,
) -> Regressions {
  file = header + rows(0, 1, time) + rows(1, 5_000, 100 + night % 2)
  began = Clock.monotonic()
  upload(machine, "night-{night}", 1, 1, attempt, file, class: "nightly")
  list = list_of(admin, "nightly")
  if night is 1 | 2 | 365 {
    Log.line("attempt {attempt} of night {night} was listed after {Clock.monotonic() - began}")
  }

  list
}

// slow/largest.sh has a year of nights, and README.md gives the times that it logs.
fn retry_the_first_night(admin: web.Client, machine: web.Client) {
  count = settings.int("NIGHTS", 4, 365) else 30
  for night in 1..=count {
    list = upload_night(admin, machine, night, 1, if night == 1 { 200 } else { 100 })
    if list.run_id != "night-{night}" or not list.regressions.is_empty() { panic("nothing slowed") }
  }

  [open] = upload_night(admin, machine, 1, 2, 50).regressions else panic("one benchmark slowed")
  if open.since_run_id != "night-2" { panic("it has been slow since the second night") }
}

fn withdraw_the_first_night(admin: web.Client) {
  began = Clock.monotonic()
  withdraw(admin, "night-1")
  if not list_of(admin, "nightly").regressions.is_empty() { panic("nothing has slowed since") }
  Log.line("the withdrawal of night 1 was listed after {Clock.monotonic() - began}")
}

fn main() {
  var server = start()
  (admin, machine) = sign_in()

  // The most rows that an upload can have.
  upload(machine, "rows", 1, 1, 1, header + "a,1\n".repeat((max_file_bytes - header.size) / 4))

  // The most benchmarks, in one shard and then in the most shards, which arrive 50 at a time.
  upload(machine, "whole", 1, 1, 1, header + rows(0, max_benchmarks, 100))
  per_shard = max_benchmarks / max_shards
  tasks.each_index(max_shards, max_tasks: 50, i => {
    file = header + rows(i * per_shard, (i + 1) * per_shard, 200)
    upload(machine, "split", i + 1, max_shards, 1, file)
  })

  _ = exec.stop(server, :kill, 0s)
  server = start()
  if flagged_count(admin, "split") != max_benchmarks { panic("every benchmark slowed") }
  if get<Shard>(admin, "/runs/whole/shards/1").results.size != max_benchmarks {
    panic("the shard isn't whole")
  }

  // This retry shares no benchmark with the next run, which gives that the most verdicts.
  upload(machine, "whole", 1, 1, 2, header + rows(max_benchmarks, 2 * max_benchmarks, 100))
  if flagged_count(admin, "split") != 0 { panic("the retry didn't change the verdicts") }
  if get<Verdicts>(admin, "/runs/split/verdicts").verdicts.size != 2 * max_benchmarks {
    panic("some verdicts are missing")
  }

  // Each of these shards lists the most benchmarks. slow/largest.sh has the most shards do so.
  count = settings.int("FULL_SHARDS", 1, max_shards) else 10
  for (run_id, time) in [("full", 100), ("slower", 200)] {
    file = header + rows(0, max_benchmarks, time)
    for shard in 1..=count { upload(machine, run_id, shard, count, 1, file) }
  }

  if flagged_count(admin, "slower") != max_benchmarks { panic("every benchmark slowed") }

  if list_of(admin, "arm").run_id != "slower" { panic("the list is of the latest run") }

  withdraw_the_largest(admin)
  accept_the_most(admin, machine)
  retry_the_first_night(admin, machine)
  withdraw_the_first_night(admin)

  // On Windows, :term is a kill.
  stopped = exec.stop(server, :term, 10s)
  if stopped is not :exited(0) and Process.system() is not :windows {
    panic("the server didn't stop cleanly")
  }
}

// Times the list after changes to the last of a year of nights, and after a retry of the first run
// of a large suite. README.md gives some of the times that it logs.
import error
import exec
import tasks
import web
import ../test/built {
  flagged_count, header, list_of, max_benchmarks, restore, rows, sign_in, start, upload, withdraw,
}

fn named_rows(prefix: Str, count: Int) -> Text {
  var text = ""
  for i in 0..count { text.add("{prefix}{i},100\n") }
  text
}

// Returns the time from the start of a change until the list is read, which has to be empty.
fn time_to_list(
  admin: web.Client,
  class: Str,
  run_id: Str,
  change: fn() fails error.Error,
) -> Duration {
  _ = tasks.sleep(2s)  // so that earlier comparisons are done
  began = Clock.monotonic()
  change()
  list = list_of(admin, class)
  if list.run_id != run_id or not list.regressions.is_empty() { panic("nothing slowed") }
  Clock.monotonic() - began
}

const shard_count = 100

// Retries a shard of the night twice, and then withdraws and restores it. It returns the longest
// wait.
fn change_night(admin: web.Client, machine: web.Client, night: Int, file: Str) -> Duration {
  _ = list_of(admin, "arm")
  (id, previous_id) = ("r{night}", "r{night - 1}")
  waits = [
    time_to_list(admin, "arm", id, () => upload(machine, id, 1, shard_count, 2, file)),
    time_to_list(admin, "arm", id, () => upload(machine, id, 1, shard_count, 3, file)),
    time_to_list(admin, "arm", previous_id, () => withdraw(admin, id)),
    time_to_list(admin, "arm", id, () => restore(admin, id)),
  ]

  Log.line(
    "night {night}: retries {waits[0]} and {waits[1]}, withdrawal {waits[2]}, restoring {waits[3]}"
  )
  waits.max() else panic("there are four")
}

fn change_last_nights(admin: web.Client, machine: web.Client) {
  file = header + named_rows("b", 10_000)
  var after_a_month = 0s
  for night in 1..=365 {
    tasks.each_index(shard_count, max_tasks: 4, i => {
      upload(machine, "r{night}", i + 1, shard_count, 1, file)
    })

    if night == 30 { after_a_month = change_night(admin, machine, night, file) }
  }

  if change_night(admin, machine, 365, file) > after_a_month * 3 { panic("the wait has grown") }
}

// Each of 100 runs has 35,000 fixed benchmarks, and one of two sets that alternate.
fn retry_first_run(admin: web.Client, machine: web.Client, set_size: Int) -> Duration {
  class = "sets-of-{set_size}"
  fixed = header + named_rows("core", 35_000)
  files = [fixed + named_rows("even", set_size), fixed + named_rows("odd", set_size)]
  for run in 1..=100 {
    upload(machine, "{class}-{run}", 1, 1, 1, files[run % 2], class)
  }

  _ = list_of(admin, class)
  _ = flagged_count(admin, "{class}-100")

  wait = time_to_list(admin, class, "{class}-100", () => {
    upload(machine, "{class}-1", 1, 1, 2, files[1], class)
  })

  Log.line("sets of {set_size}: a retry of the first run {wait}")
  wait
}

// The class has the most benchmarks that are all held in memory, with the longest names. Each retry
// swaps all of its run's benchmarks for the others.
fn retry_the_largest(admin: web.Client, machine: web.Client) {
  files = [0, max_benchmarks].map(from => header + rows(from, from + max_benchmarks, 100))
  for run in 1..=10 {
    upload(machine, "large-{run}", 1, 1, 1, files[run % 2], class: "large")
  }

  _ = list_of(admin, "large")

  for run in [1, 10] {
    wait = time_to_list(admin, "large", "large-10", () => {
      upload(machine, "large-{run}", 1, 1, 2, files[1 - run % 2], class: "large")
    })

    Log.line("the largest runs: a retry of run {run} of 10 {wait}")
  }
}

fn main() {
  server = start()
  (admin, machine) = sign_in()
  smaller = retry_first_run(admin, machine, 12_500)
  if retry_first_run(admin, machine, 13_000) > smaller * 2 { panic("the wait has jumped") }
  retry_the_largest(admin, machine)
  change_last_nights(admin, machine)
  _ = exec.stop(server, :kill, 0s)
}

// Sends the built server more of the largest shards at once than its memory holds.
import error
import exec
import tasks
import web
import ./built { flagged_count, header, max_benchmarks, rows, sign_in, start, upload }

const shard_count = 40

// Returns false if the machine is told to try again.
fn is_stored(machine: web.Client, run_id: Str, shard: Int, file: Str) -> Bool {
  upload(machine, run_id, shard, shard_count, 1, file) catch error.Error(e) {
    if not e.code.starts_with("5") { fail e }
    return false
  }

  true
}

fn main() {
  server = start()
  (admin, machine) = sign_in()
  file = header + rows(0, max_benchmarks, 100)
  for run_id in ["r1", "r2"] {
    stored = tasks.map_index(shard_count, i => is_stored(machine, run_id, i + 1, file))
    for i, is_done in stored {
      if not is_done { upload(machine, run_id, i + 1, shard_count, 1, file) }
    }

    if flagged_count(admin, run_id) != 0 { panic("nothing slowed") }
  }

  _ = exec.stop(server, :kill, 0s)
}

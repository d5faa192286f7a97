// These run the real server, but with portions so small that three benchmarks take several turns
// and batches. They run many times, with a crash, a power loss, a full disk or a failed sync at
// each write.
import server/scenarios { wait }
import ./lab { Form, Lab, list_path, numbered_rows, send }
import ./main as server

with scenarios

fn main() { server.serve(Portions { tracks: 1, batch: 2 }) }

// Starts the scene once the list has runs r1 and r2, in which three benchmarks took these times.
fn after_two_runs(first_time: Int, second_time: Int, scene: fn(Lab)) {
  scenarios.run(main, settings: lab.admin_settings, () => {
    it = Lab.without_dashboard()
    it.upload_runs([numbered_rows(0, 3, first_time), numbered_rows(0, 3, second_time)])
    wait(1s)
    scene(it)
  })
}

test "whatever fails, the list catches up with a new run or a retry, and counts each run once" {
  set_time_limit(5m)
  late = each(Form { run_id: "r3" }, Form { run_id: "r2", attempt: "2" })
  after_two_runs(100, 50, it => {
    form = Form { ..late, rows: numbered_rows(0, 3, 51) }
    simulate(() => {
      _ = send(it.machine, form)
      wait(1s)
    })

    wait(2m)
    expect it.admin.get(list_path).json_at("regressions") == "[]"

    // The third faster run in a row sets the reference. If one counted twice, an earlier run would.
    for next in [
      form,
      Form { run_id: "r3", rows: numbered_rows(0, 3, 51) },
      Form { run_id: "r4", rows: numbered_rows(0, 3, 52) },
      Form { run_id: "r5", rows: numbered_rows(0, 3, 80) },
    ] {
      expect send(it.machine, next).status() == 200
    }

    wait(1s)
    list = it.admin.get(list_path)
    expect list.int_at("regressions.size") == 3
    for i in 0..3 {
      expect list.text_at("regressions.{i}.reference_run_id") == "r4"
    }
  })
}

test "whatever fails, the tracks go back for a retry or a withdrawal of the last run" {
  set_time_limit(5m)
  is_withdrawal = each(false, true)
  after_two_runs(100, 130, it => {
    retry = Form { run_id: "r2", attempt: "2", rows: "b1,100" }
    simulate(() => {
      _ = if is_withdrawal { lab.withdraw(it.admin, "r2") } else { send(it.machine, retry) }
      wait(1s)
    })

    wait(2m)
    is_changed = it.admin.get("/runs/r2").text_at("status") == "withdrawn"
      or it.admin.get("/runs/r2/shards/1").int_at("attempt") == 2
    list = it.admin.get(list_path)
    expect list.int_at("regressions.size") == if is_changed { 0 } else { 3 }
    expect list.text_at("run_id") == if is_changed and is_withdrawal { "r1" } else { "r2" }
  })
}

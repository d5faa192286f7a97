// These run the real server, but with limits so tight that a few small uploads keep it busy.
import sim
import tasks
import server/scenarios { start, wait }
import ./lab { Form, Lab, numbered_rows, send, with_lab }
import ./main as server
import ./track_updates { Portions }

with scenarios

type Shortage = memory | cpu | slots

fn main() {
  limits = match Shortage.from_name(Env.get("SHORT_OF") else "") {
    some(:memory) => http.Config { memory: 1 << 20 }
    some(:cpu) => http.Config { cpu: 1ms }
    some(:slots) => http.Config { max_long_running: 4 }
    none => http.Config {}
  }

  server.serve(Portions {}, limits)
}

const shard_count = 16

// The shards grow, so that some fit, some are stopped as they're read, and some as they're saved.
fn shard(number: Int) -> Form {
  rows = numbered_rows(0, number * number * 40, 100)
  Form { shard: "{number}", shard_count: "{shard_count}", rows }
}

test "a good upload is stored or gets a 5xx, whatever the server is short of" {
  set_time_limit(5m)
  sim.allow_panics(shard_count)  // That's how a request that goes over a limit is stopped.
  shortage = each(Shortage.all)
  scenarios.run(main, settings: lab.admin_settings, () => {
    it = Lab.set_up()
    start(["SHORT_OF={shortage.name}"])
    slow = it.machine.with_slow_body(40s).with_timeout(5m)
    statuses = tasks.map_index(shard_count, i => send(slow, shard(i + 1)).status())
    expect statuses.all(status => status == 200 or status >= 500)
    expect statuses.any(status => status >= 500)

    start(["SHORT_OF=nothing"])
    for i, status in statuses {
      if status != 200 { expect send(it.machine, shard(i + 1)).status() == 200 }
    }

    wait(1s)
    expect it.admin.get("/runs/r1").text_at("status") == "compared"
  })
}

test "an upload that falls silent for a minute, or is too large, still gets a 4xx" {
  set_time_limit(5m)
  with_lab(it => {
    expect send(it.machine.with_slow_body(5h).with_timeout(6h), Form {}).status() == 408
    expect send(it.machine, Form { rows: "a,1\n".repeat(8 << 20) }).status() == 413
  })
}

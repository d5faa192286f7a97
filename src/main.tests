// These tests run the real server on a simulated network, disk and clock.
import server/scenarios { TestClient, power_loss, run_command, set_disk_fault, start, wait }
import ./lab { Form, log_in, new_key, send }

with scenarios

fn with_server(scene: fn()) { scenarios.run(main, settings: lab.admin_settings, scene) }

test "the dashboard sees which shards are missing, and each shard's highest attempt" {
  with_server(() => {
    admin = log_in()
    (machine, viewer) = (new_key(admin, "machine"), new_key(admin, "dashboard"))
    _ = send(machine, Form { shard: "2", shard_count: "3", attempt: "2", rows: "a,12\na,10.5" })
    _ = send(machine, Form { shard: "2", shard_count: "3", attempt: "1", rows: "b,1" })

    expect viewer.get("/runs/r1").json_at("missing_shards") == "[1,3]"
    expect viewer.get("/runs/r1/shards/2").body
      == `{"attempt":2,"results":{"a":{"time_ns":10.500,"spread_ns":1.500}}}`
    expect viewer.get("/runs/r1/shards/1").status() == 404
    expect viewer.get("/runs/r2").status() == 404
  })
}

test "runs are listed newest first, in pages, for one class or for all" {
  with_server(() => {
    admin = log_in()
    machine = new_key(admin, "machine")
    for (run_id, machine_class) in [("b", "arm"), ("c", "arm64"), ("a", "arm")] {
      _ = send(machine, Form { run_id, machine_class })
    }

    first = admin.get("/runs?limit=2")
    expect first.text_at("runs.0.run_id") == "a" and first.text_at("runs.1.run_id") == "c"
    second = admin.get("/runs?limit=2&from={first.text_at("next")}")
    expect second.text_at("runs.0.run_id") == "b" and second.json_at("next") == "null"

    arm = admin.get("/runs?machine_class=arm")
    expect arm.int_at("runs.size") == 2 and arm.text_at("runs.1.run_id") == "b"
  })
}

test "a run is compared in the background as soon as its last shard arrives" {
  with_server(() => {
    admin = log_in()
    machine = new_key(admin, "machine")
    _ = send(machine, Form { run_id: "a" })
    _ = send(machine, Form { run_id: "b", shard_count: "2", rows: "sort,103" })
    wait(1m)
    expect admin.get("/runs/a").json_at("comparison.baseline_run_id") == "null"
    expect admin.get("/runs/b").text_at("status") == "incomplete"

    _ = send(machine, Form { run_id: "b", shard: "2", shard_count: "2", rows: "" })
    wait(1s)
    run = admin.get("/runs/b")
    expect run.text_at("status") == "compared" and run.text_at("comparison.baseline_run_id") == "a"
    expect run.int_at("comparison.flagged_count") == 1
  })
}

test "the lab's floor is a setting" {
  scenarios.run(main, settings: lab.admin_settings + ["FLOOR_PERCENT=7.5"], () => {
    admin = log_in()
    machine = new_key(admin, "machine")
    _ = send(machine, Form { run_id: "a", rows: "sort,100\nhash,100" })
    _ = send(machine, Form { run_id: "b", rows: "sort,107.5\nhash,107.6" })
    wait(1s)
    run = admin.get("/runs/b")
    expect run.int_at("comparison.flagged_count") == 1
    expect run.json_at("comparison.floor_percent") == "7.50"
  })
}

// Returns a run's floor and its first verdict, as in "2.00 passed".
fn floor_and_verdict(viewer: TestClient, run_id: Str) -> Text {
  reply = viewer.get("/runs/{run_id}/verdicts")
  "{reply.json_at("comparison.floor_percent")} {reply.text_at("verdicts.0.verdict")}"
}

test "a new floor applies to the comparisons that are made after the restart" {
  with_server(() => {
    admin = log_in()
    machine = new_key(admin, "machine")
    _ = send(machine, Form { run_id: "a", rows: "sort,100" })
    _ = send(machine, Form { run_id: "b", rows: "sort,105" })
    wait(1s)

    start(["FLOOR_PERCENT=10"])
    _ = send(machine, Form { run_id: "c", rows: "sort,110" })
    wait(1m)
    expect floor_and_verdict(admin, "b") == "2.00 flagged"
    expect floor_and_verdict(admin, "c") == "10.00 passed"

    _ = send(machine, Form { run_id: "a", attempt: "2", rows: "sort,100" })
    wait(1s)
    expect floor_and_verdict(admin, "b") == "10.00 passed"
  })
}

test "a comparison that was still due at the restart gets the new floor" {
  with_server(() => {
    admin = log_in()
    machine = new_key(admin, "machine")
    _ = send(machine, Form { run_id: "a", rows: "sort,100" })
    wait(1s)

    set_disk_fault(:slow(5s))
    expect send(machine, Form { run_id: "b", rows: "sort,105" }).status() == 200
    expect admin.get("/runs/b").text_at("status") == "comparing"
    power_loss()
    set_disk_fault(:ok)

    start(["FLOOR_PERCENT=10"])
    wait(1s)
    expect floor_and_verdict(admin, "b") == "10.00 passed"
  })
}

test "the server doesn't start with a bad floor" {
  setting = "FLOOR_PERCENT={each("-1", "101", "2%")}"
  scenarios.run(main, autostart: false, settings: [setting], () => {
    expect run_command("").exit_code == 2
  })
}

// This runs many times, with a crash, a power loss, a full disk or a failed sync at each write.
test "whatever fails, an acknowledged shard is kept and each complete run gets compared" {
  with_server(() => {
    admin = log_in()
    machine = new_key(admin, "machine")
    _ = send(machine, Form { run_id: "a", rows: "sort,200" })
    _ = send(machine, Form { run_id: "b", rows: "sort,200" })
    wait(1s)

    reply = simulate(() => {
      sent = send(machine, Form { run_id: "a", attempt: "2", rows: "sort,100" })
      wait(1s)
      sent
    })

    wait(2m)
    is_stored = admin.get("/runs/a/shards/1").int_at("attempt") == 2
    if reply.end is :status(200) { expect is_stored }
    expect admin.get("/runs/a").text_at("status") == "compared"
    expect admin.get("/runs/b").int_at("comparison.flagged_count") == if is_stored { 1 } else { 0 }
  })
}

test "the dashboard reads each benchmark's verdict, or just the flagged ones" {
  with_server(() => {
    admin = log_in()
    (machine, viewer) = (new_key(admin, "machine"), new_key(admin, "dashboard"))
    _ = send(machine, Form { run_id: "a", rows: "sort,100\nsort,104\nhash,50\ngone,1" })
    _ = send(machine, Form { run_id: "b", shard_count: "2", rows: "sort,120\nsort,121" })
    early = viewer.get("/runs/b/verdicts")
    expect early.status() == 409 and early.text_at("error") == "incomplete"
    expect viewer.get("/runs/c/verdicts").status() == 404

    _ = send(machine, Form { run_id: "b", shard: "2", shard_count: "2", rows: "new,7\nhash,49" })
    wait(1s)
    all = viewer.get("/runs/b/verdicts")
    expect all.text_at("comparison.baseline_run_id") == "a" and all.int_at("verdicts.size") == 4
    expect all.json_at("verdicts.0")
      == `{"benchmark":"gone","verdict":"removed","baseline":{"time_ns":1.000,"spread_ns":0.000}}`
    expect all.text_at("verdicts.1.verdict") == "passed"
    expect all.json_at("verdicts.1.slowdown_ns") == "-1.000"
    expect all.json_at("verdicts.2")
      == `{"benchmark":"new","verdict":"added","run":{"time_ns":7.000,"spread_ns":0.000}}`

    expect viewer.get("/runs/b/verdicts?only_flagged=true").json_at("verdicts")
      == `[{"benchmark":"sort","verdict":"flagged","run":{"time_ns":120.000,"spread_ns":1.000},`
        + `"baseline":{"time_ns":100.000,"spread_ns":4.000},`
        + `"slowdown_ns":20.000,"noise_band_ns":4.000}]`
  })
}

test "while a retry is being compared, the dashboard doesn't get the old verdicts" {
  with_server(() => {
    admin = log_in()
    machine = new_key(admin, "machine")
    _ = send(machine, Form { run_id: "a", rows: "sort,100" })
    _ = send(machine, Form { run_id: "b", rows: "sort,100" })
    wait(1s)
    expect admin.get("/runs/b/verdicts").text_at("verdicts.0.verdict") == "passed"

    set_disk_fault(:slow(5s))
    expect send(machine, Form { run_id: "b", attempt: "2", rows: "sort,200" }).status() == 200
    expect admin.get("/runs/b").text_at("status") == "comparing"
    expect admin.get("/runs/b/verdicts").text_at("error") == "comparing"

    set_disk_fault(:ok)
    wait(1m)
    expect admin.get("/runs/b/verdicts").text_at("verdicts.0.verdict") == "flagged"
  })
}

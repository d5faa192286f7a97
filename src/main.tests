// The floor that the server is started with.
import server/scenarios { TestClient, power_loss, run_command, set_disk_fault, start, wait }
import ./lab { Form, Lab, send, with_lab }

with scenarios

test "the lab's floor is a setting" {
  scenarios.run(main, settings: lab.admin_settings + ["FLOOR_PERCENT=7.5"], () => {
    it = Lab.set_up()
    it.upload(Form { run_id: "a", rows: "sort,100\nhash,100" })
    it.upload(Form { run_id: "b", rows: "sort,107.5\nhash,107.6" })
    wait(1s)
    run = it.admin.get("/runs/b")
    expect run.int_at("comparison.flagged_count") == 1
    expect run.json_at("comparison.floor_percent") == "7.50"
  })
}

// Returns a run's floor and its first verdict, as in "2.00 passed".
fn floor_and_verdict(viewer: TestClient, run_id: Str) -> Text {
  reply = viewer.get("/runs/{run_id}/verdicts")
  "{reply.json_at("comparison.floor_percent")} {reply.text_at("verdicts.0.verdict")}"
}

test "a new floor applies to the comparisons that are made after the restart" {
  with_lab(it => {
    it.upload(Form { run_id: "a", rows: "sort,100" })
    it.upload(Form { run_id: "b", rows: "sort,105" })
    wait(1s)

    start(["FLOOR_PERCENT=10"])
    it.upload(Form { run_id: "c", rows: "sort,110" })
    wait(1m)
    expect floor_and_verdict(it.admin, "b") == "2.00 flagged"
    expect floor_and_verdict(it.admin, "c") == "10.00 passed"

    it.upload(Form { run_id: "a", attempt: "2", rows: "sort,100" })
    wait(1s)
    expect floor_and_verdict(it.admin, "b") == "10.00 passed"
  })
}

test "a comparison that was still due at the restart gets the new floor" {
  with_lab(it => {
    it.upload(Form { run_id: "a", rows: "sort,100" })
    wait(1s)

    set_disk_fault(:slow(5s))
    expect send(it.machine, Form { run_id: "b", rows: "sort,105" }).status() == 200
    expect it.admin.get("/runs/b").text_at("status") == "comparing"
    power_loss()
    set_disk_fault(:ok)

    start(["FLOOR_PERCENT=10"])
    wait(1s)
    expect floor_and_verdict(it.admin, "b") == "10.00 passed"
  })
}

test "the server doesn't start with a bad floor" {
  setting = "FLOOR_PERCENT={each("-1", "101", "2%")}"
  scenarios.run(main, autostart: false, settings: [setting], () => {
    expect run_command("").exit_code == 2
  })
}

// The list of open regressions. These run the real server, as src/main.tests does.
import json
import server/scenarios { Reply, TestClient, set_disk_fault, start, wait }
import ./lab { Form, log_in, new_key, numbered_rows, send }
import ./main

with scenarios

data Lab { admin: TestClient, machine: TestClient, viewer: TestClient }

fn with_lab(scene: fn(Lab)) {
  scenarios.run(main.main, settings: lab.admin_settings, () => {
    admin = log_in()
    scene(Lab { admin, machine: new_key(admin, "machine"), viewer: new_key(admin, "dashboard") })
  })
}

const list_path = "/classes/arm/regressions"

fn Lab.upload(self, form: Form) { expect send(@machine, form).text_at("outcome") == "stored" }

// Uploads runs r1, r2 and so on, which have these rows.
fn Lab.upload_runs(self, runs: [Str]) {
  for i, rows in runs { @upload(Form { run_id: "r{i + 1}", rows }) }
}

fn entries_of(reply: Reply) -> List<Text> {
  json.decode<List<RegressionView>>(reply.json_at("regressions")).map(it => {
    time = "{it.time_ns.text().without_trailing_zeros()} in {it.run_id}"
    reference = "{it.reference_ns.text().without_trailing_zeros()} in {it.reference_run_id}"
    "{it.benchmark} since {it.since_run_id}: {time}, from {reference}"
  })
}

// Returns the list once the background has had time for it.
fn Lab.list(self) -> List<Text> {
  wait(1s)
  entries_of(@viewer.get(list_path))
}

fn is_refused(reply: Reply, code: Str) -> Bool {
  reply.status() == 409 and reply.text_at("error") == code
}

test "a regression stays on the list after its verdict has passed, until it's fixed" {
  with_lab(it => {
    it.upload_runs(["sort,100", "sort,130", "sort,130"])
    wait(1s)
    expect it.viewer.get("/runs/r3/verdicts").text_at("verdicts.0.verdict") == "passed"
    expect it.viewer.get(list_path).body
      == `{"run_id":"r3","floor_percent":2.00,"regressions":[{"benchmark":"sort",`
        + `"since_run_id":"r2","run_id":"r3","time_ns":130.000,`
        + `"reference_run_id":"r1","reference_ns":100.000}]}`

    it.upload(Form { run_id: "r4", rows: "hash,1" })
    expect it.list() == ["sort since r2: 130 in r3, from 100 in r1"]
    expect it.admin.get(list_path).text_at("run_id") == "r4"
    it.upload(Form { run_id: "r5", rows: "sort,125\nsort,190" })
    expect it.list() == ["sort since r2: 125 in r5, from 100 in r1"]
    it.upload(Form { run_id: "r6", rows: "sort,102" })
    expect it.list().is_empty()
    it.upload(Form { run_id: "r7", rows: "sort,102.001" })
    expect it.list() == ["sort since r7: 102.001 in r7, from 100 in r1"]
  })
}

test "a creep is listed, and the worst regressions come first" {
  with_lab(it => {
    steady = "e,100\nc,100\nb,100\nd,1000\nz,0"
    last = "a,103\nc,150\nb,150\nd,1200\nz,1\ne,110\ne,120"
    it.upload_runs(["a,100\n{steady}", "a,101\n{steady}", "a,102\n{steady}", last])
    expect it.list() == [
      "z since r4: 1 in r4, from 0 in r1",
      "b since r4: 150 in r4, from 100 in r1",
      "c since r4: 150 in r4, from 100 in r1",
      "d since r4: 1200 in r4, from 1000 in r1",
      "a since r4: 103 in r4, from 100 in r1",
    ]

    for run in 2..=4 {
      expect it.viewer.get("/runs/r{run}/verdicts").text_at("verdicts.0.verdict") == "passed"
    }
  })
}

test "references of 0 are ordered by name, and ratios that barely differ aren't a tie" {
  with_lab(it => {
    it.upload_runs([
      "z,0\ny,0\na,43200000000000\nb,43199999999999.999\nc,0.001",
      "z,9\ny,1\na,86400000000000\nb,86400000000000\nc,86400000000000",
    ])

    expect it.list().map(entry => copy entry[..1]) == ["y", "z", "c", "b", "a"]
  })
}

test "three faster runs in a row set a new reference, and two don't" {
  with_lab(it => {
    it.upload_runs(["x,100\ny,100", "x,50\ny,50", "x,52\ny,50", "x,51\ny,100", "x,80\ny,80"])
    expect it.list() == ["x since r5: 80 in r5, from 52 in r3"]
  })
}

test "a late run or a retry changes the list, and the old one isn't shown meanwhile" {
  with_lab(it => {
    it.upload(Form { run_id: "r1" })
    it.upload(Form { run_id: "r2", shard_count: "2", rows: "sort,130" })
    it.upload(Form { run_id: "r3", rows: "sort,130" })
    expect it.list() == ["sort since r3: 130 in r3, from 100 in r1"]

    changes: List<(Form, List<Text>)> = [
      (
        Form { run_id: "r2", shard: "2", shard_count: "2", rows: "" },
        ["sort since r2: 130 in r3, from 100 in r1"],
      ),
      (Form { run_id: "r1", attempt: "2", rows: "sort,129" }, []),
      (Form { run_id: "r4", rows: "sort,140" }, ["sort since r4: 140 in r4, from 129 in r1"]),
    ]

    for (form, expected) in changes {
      set_disk_fault(:slow(1s))
      it.upload(form)
      expect is_refused(it.viewer.get(list_path), "comparing")
      set_disk_fault(:ok)
      wait(5s)
      expect it.list() == expected
    }
  })
}

test "a run that's over the limit is left out, and a new floor applies to the whole history" {
  set_time_limit(5m)
  with_lab(it => {
    it.upload(Form { run_id: "r1", rows: "b1,100" })
    half = Form { run_id: "r2", shard_count: "2", rows: numbered_rows(1, 25_001, 500) }
    it.upload(half)
    it.upload(Form { ..half, shard: "2", rows: numbered_rows(25_001, 50_002, 500) })
    expect it.list().is_empty() and it.viewer.get(list_path).text_at("run_id") == "r1"

    it.upload(Form { run_id: "r3", rows: "b1,110" })
    expect it.list() == ["b1 since r3: 110 in r3, from 100 in r1"]
    expect it.viewer.get("/runs/r3").text_at("status") == "over_limit"

    start(["FLOOR_PERCENT=10"])
    expect it.list().is_empty() and it.viewer.get(list_path).json_at("floor_percent") == "10.00"
  })
}

test "a class with no run that counts has no list" {
  set_time_limit(5m)
  with_lab(it => {
    it.upload(Form { run_id: "other", machine_class: "arm64" })
    expect it.viewer.get(list_path).status() == 404
    half = Form { shard_count: "2", rows: numbered_rows(0, 50_000, 100) }
    it.upload(half)
    expect it.viewer.get(list_path).status() == 404

    it.upload(Form { ..half, shard: "2", rows: "one too many,1" })
    wait(1s)
    expect it.viewer.get(list_path).status() == 404
  })
}

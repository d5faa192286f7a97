// Withdrawing and restoring runs.
import tasks
import server/scenarios { anonymous, kill, set_disk_fault, start, wait }
import ./lab { Form, Lab, acceptances_path, is_refused, list_path, numbered_rows, send, with_lab }

with scenarios

// Returns the run's reason, or none if it has no such field. The list of runs has to show the same.
fn Lab.reason_of(self, run_id: Str) -> Text? {
  wait(1s)
  run = @viewer.get("/runs/{run_id}")
  expect run.status() == 200 and @viewer.get("/runs").body.contains(run.body)
  is_withdrawn = run.text_at("status") == "withdrawn"
  expect run.contains("withdrawal_reason") == is_withdrawn
  if not is_withdrawn { return none }

  expect not run.contains("comparison")
  expect is_refused(@viewer.get("/runs/{run_id}/verdicts"), "withdrawn")
  run.text_at("withdrawal_reason")
}

// Returns the run's first verdict and its baseline, as in `sort passed against "r1"`.
fn Lab.verdict(self, run_id: Str) -> Text {
  wait(1s)
  reply = @viewer.get("/runs/{run_id}/verdicts")
  baseline = reply.json_at("comparison.baseline_run_id")
  "{reply.text_at("verdicts.0.benchmark")} {reply.text_at("verdicts.0.verdict")} against {baseline}"
}

fn Lab.has_empty_list_at(self, run_id: Str) -> Bool {
  @list().is_empty() and @viewer.get(list_path).text_at("run_id") == run_id
}

test "a withdrawn run keeps its place and its shard, but has no verdicts and is no baseline" {
  with_lab(it => {
    it.upload_runs(["sort,100", "sort,70"])
    wait(each(0s, 1s))
    it.withdraw("r2", "wrong machine")
    expect it.reason_of("r2") == "wrong machine" and it.reason_of("r1") is none
    expect it.viewer.get("/runs/r2/shards/1").json_at("results.sort.time_ns") == "70.000"

    it.upload(Form { run_id: "r3", rows: "sort,101" })
    expect it.verdict("r3") == `sort passed against "r1"`
    listed = it.viewer.get("/runs{each("", "?machine_class=arm")}")
    expect [0, 1, 2].map(i => listed.text_at("runs.{i}.run_id")) == ["r3", "r2", "r1"]
  })
}

test "a class whose first run is withdrawn starts from its next" {
  with_lab(it => {
    it.upload_runs(["sort,70"])
    it.withdraw("r1")
    wait(1s)
    expect it.viewer.get(list_path).status() == 404

    it.upload(Form { run_id: "r2", rows: "sort,100" })
    expect it.verdict("r2") == "sort added against null" and it.has_empty_list_at("r2")
  })
}

test "a withdrawn run's regression leaves the list, until the run is restored" {
  with_lab(it => {
    it.upload_runs(["sort,100", "sort,130"])
    open = it.list()
    started_at = it.viewer.get("/runs/r2").text_at("started_at")
    it.withdraw("r2")
    expect it.has_empty_list_at("r1")

    it.restore("r2")
    expect it.reason_of("r2") is none and it.verdict("r2") == `sort flagged against "r1"`
    expect it.list() == open and open == ["sort since r2: 130 in r2, from 100 in r1"]
    expect it.viewer.get("/runs/r2").text_at("started_at") == started_at
    expect lab.restore(it.admin, "r2").status() == 404
  })
}

test "uploads to a withdrawn run are stored as before, and neither they nor a kill bring it back" {
  with_lab(it => {
    it.upload_runs(["sort,100"])
    first = Form { run_id: "r2", shard_count: "2", rows: "sort,130" }
    it.upload(first)
    it.withdraw("r2")
    expect it.reason_of("r2") == "hot"
      and it.viewer.get("/runs/r2").json_at("missing_shards") == "[2]"

    expect send(it.machine, Form { ..first, shard: "2", rows: "" }).body
      == `{"outcome":"stored","is_run_complete":true}`
    expect it.has_empty_list_at("r1")
    it.upload(Form { ..first, attempt: "2", rows: "sort,150" })
    expect send(it.machine, first).text_at("outcome") == "superseded"

    kill()
    start([])
    expect it.reason_of("r2") == "hot"
    it.restore("r2")
    expect it.verdict("r2") == `sort flagged against "r1"`
    reply = it.viewer.get("/runs/r2/verdicts")
    expect reply.json_at("verdicts.0.run.time_ns") == "150.000"
    expect reply.json_at("verdicts.0.baseline.time_ns") == "100.000"
  })
}

test "a withdrawn run is no baseline even if it's over the limit" {
  set_time_limit(5m)
  with_lab(it => {
    it.upload_runs(["b1,100"])
    half = Form { run_id: "r2", shard_count: "2", rows: numbered_rows(1, 25_001, 100) }
    it.upload(half)
    it.upload(Form { ..half, shard: "2", rows: numbered_rows(25_001, 50_002, 100) })
    wait(1s)
    expect it.viewer.get("/runs/r2").text_at("status") == "over_limit"
    it.withdraw("r2")
    expect it.reason_of("r2") == "hot"

    it.upload(Form { run_id: "r3", rows: "b1,110" })
    expect it.verdict("r3") == `b1 flagged against "r1"`

    it.restore("r2")
    wait(1s)
    for id in ["r2", "r3"] {
      expect it.viewer.get("/runs/{id}").text_at("status") == "over_limit"
    }

    it.withdraw("r2")
    expect it.verdict("r3") == `b1 flagged against "r1"`
  })
}

test "only the admin withdraws or restores, and only a run that's known" {
  with_lab(it => {
    it.upload_runs(["sort,100", "sort,100"])
    it.withdraw("r2")
    for (client, status) in [(anonymous(), 401), (it.machine, 403), (it.viewer, 403)] {
      for id in ["r1", "r2", "r3"] {
        expect lab.withdraw(client, id, "mine").status() == status
        expect lab.restore(client, id).status() == status
      }
    }

    for id in ["r3", "R1", "r".repeat(129)] {
      expect lab.withdraw(it.admin, id).status() == 404
        and lab.restore(it.admin, id).status() == 404
    }

    expect it.reason_of("r1") is none and it.reason_of("r2") == "hot"
  })
}

test "a withdrawal needs a reason of 1 to 500 bytes and nothing else, and a second replaces it" {
  with_lab(it => {
    it.upload_runs(["sort,100", "sort,100"])
    longest = "é".repeat(250)
    it.withdraw("r2", longest)
    for id in ["r1", "r2"] {
      for reason in ["", "{longest}!"] { expect lab.withdraw(it.admin, id, reason).status() == 400 }
      for body in [
        `{}`,
        `{"reason":null}`,
        `{"reason":5}`,
        `{"reason":"hot","by":"me"}`,
        `["hot"]`,
        `"hot"`,
        `null`,
        "",
      ] {
        expect it.admin.post("/runs/{id}/withdrawal", body).status() == 400
      }
    }

    expect it.reason_of("r1") is none and it.reason_of("r2") == longest
    for reason in ["hot", "fan broke"] { it.withdraw("r1", reason) }
    expect it.reason_of("r1") == "fan broke"
    it.restore("r1")
    expect it.reason_of("r1") is none and it.verdict("r1") == "sort added against null"
  })
}

test "a withdrawal's body may have 64 KiB, and is checked before its run is looked for" {
  with_lab(it => {
    body = `{"reason":"hot"}`
    expect it.admin.post("/runs/r2/withdrawal", `{}`).status() == 400
    expect it.admin.post("/runs/r2/withdrawal", body).status() == 404

    it.upload_runs(["sort,100", "sort,130"])
    expect it.admin.post("/runs/r2/withdrawal", body.pad_end(65_537)).status() == 413
    expect it.admin.post("/runs/r2/withdrawal", body.pad_end(65_536)).status() == 204
  })
}

test "a time that was accepted from a withdrawn run hides nothing, until the run is restored" {
  with_lab(it => {
    it.upload_runs(["sort,100", "sort,130", "sort,300"])
    id = it.accept([("sort", "r3", "300")])
    accepted = it.viewer.get(acceptances_path)
    expect accepted.text_at("acceptances.0.id") == id

    it.withdraw("r3")
    expect it.list() == ["sort since r2: 130 in r2, from 100 in r1"]
    expect it.viewer.get(list_path).text_at("run_id") == "r2"
    it.upload(Form { run_id: "r4", rows: "sort,250" })
    expect it.list() == ["sort since r2: 250 in r4, from 100 in r1"]
    expect it.viewer.get(acceptances_path).body == accepted.body

    it.restore("r3")
    expect it.has_empty_list_at("r4")
    expect it.viewer.get(acceptances_path).body == accepted.body
  })
}

test "the rest of an acceptance counts while one of its runs is withdrawn, and it can be undone" {
  with_lab(it => {
    it.upload_runs(["a,100\nb,100", "a,130\nb,130", "a,130"])
    id = it.accept([("a", "r3", "130"), ("b", "r2", "130")])
    it.withdraw("r3")
    a = "a since r2: 130 in r2, from 100 in r1"
    expect it.list() == [a]
    kill()
    start([])
    expect it.list() == [a]

    expect it.undo(id) == 204
    it.restore("r3")
    expect it.list()
      == ["a since r2: 130 in r3, from 100 in r1", "b since r2: 130 in r2, from 100 in r1"]
  })
}

test "an acceptance stands if another run is withdrawn, and still excuses only what the admin saw" {
  with_lab(it => {
    it.upload_runs(["sort,100", "sort,130"])
    _ = it.accept([("sort", "r2", "130")])
    it.upload(Form { run_id: "r3", rows: "sort,130" })
    it.withdraw(each("r1", "r3"))
    it.upload(Form { run_id: "r4", rows: "sort,150" })
    expect it.list() == ["sort since r4: 150 in r4, from 130 in r2"]
  })
}

test "a run that's retried or withdrawn takes back the reference that it set" {
  with_lab(it => {
    for i, time in [100, 90, 90, 90] {
      it.upload(Form { run_id: "r{i + 1}", rows: "sort,{time}" })
      expect it.list().is_empty()
    }

    it.upload(Form { run_id: "r4", attempt: "2", rows: "sort,100" })
    expect it.list().is_empty()
    if each(false, true) {
      kill()
      start([])
    }

    it.upload(Form { run_id: "r4", attempt: "3", rows: "sort,130" })
    expect it.list() == ["sort since r4: 130 in r4, from 100 in r1"]
    it.upload(Form { run_id: "r4", attempt: "4", rows: "sort,90" })
    expect it.list().is_empty()
    it.upload(Form { run_id: "r5", rows: "sort,100" })
    expect it.list() == ["sort since r5: 100 in r5, from 90 in r2"]

    it.withdraw("r5")
    expect it.has_empty_list_at("r4")
    it.withdraw("r4")
    expect it.has_empty_list_at("r3")
    it.restore("r5")
    expect it.has_empty_list_at("r5")
  })
}

// Run r2 is the bad one. While it counts, r3's "sort" is flagged, and "hash" is open.
fn Lab.upload_with_bad_run(self) {
  @upload_runs(["sort,100\nhash,100", "sort,70\nhash,130", "sort,100"])
  wait(1s)
}

fn Lab.expect_to_count_r2(self, counts: Bool) {
  expect @verdict("r3")
    == if counts { `hash removed against "r2"` } else { `hash removed against "r1"` }
  expect @viewer.get("/runs/r3").int_at("comparison.flagged_count") == if counts { 1 } else { 0 }
  expect @list().size == if counts { 1 } else { 0 }
  if counts { expect @verdict("r2") == `hash flagged against "r1"` }
}

test "the old verdicts and list aren't shown while a withdrawal or a restoring is worked through" {
  with_lab(it => {
    it.upload_with_bad_run()
    for is_restoring in [false, true] {
      set_disk_fault(:slow(1s))
      if is_restoring { it.restore("r2") } else { it.withdraw("r2") }
      for path in ["/runs/r3/verdicts", list_path] {
        expect is_refused(it.viewer.get(path), "comparing")
      }

      set_disk_fault(:ok)
      wait(5s)
      it.expect_to_count_r2(is_restoring)
    }
  })
}

test "a new floor applies only to the comparisons that a withdrawal or a restoring changes" {
  with_lab(it => {
    it.upload_runs(["sort,100", "sort,100", "sort,105"])
    it.withdraw("r2")
    it.upload(Form { run_id: "partial", shard_count: "2" })
    it.upload(Form { run_id: "r4", rows: "sort,110" })
    wait(1s)

    start(["FLOOR_PERCENT=10"])
    it.withdraw("r2", "fan broke")
    it.upload(Form { run_id: "r2", attempt: "2" })
    it.withdraw("partial")
    it.restore("partial")
    expect it.verdict("r3") == `sort flagged against "r1"`

    it.restore("r2")
    expect it.verdict("r3") == `sort passed against "r2"`
    expect it.verdict("r4") == `sort flagged against "r3"`
  })
}

// This runs many times, with a crash, a power loss, a full disk or a failed sync at each write.
test "whatever fails, an acknowledged withdrawal or restoring is kept, and so are the shards" {
  set_time_limit(5m)
  is_restoring = each(false, true)
  with_lab(it => {
    it.upload_with_bad_run()
    shard = it.viewer.get("/runs/r2/shards/1").body
    if is_restoring {
      it.withdraw("r2")
      wait(1s)
    }

    reply = simulate(() => {
      sent = if is_restoring { lab.restore(it.admin, "r2") } else { lab.withdraw(it.admin, "r2") }
      wait(1s)
      sent
    })

    wait(2m)
    counts = it.reason_of("r2") is none
    if reply.end is :status(204) { expect counts == is_restoring }
    it.expect_to_count_r2(counts)
    expect it.viewer.get("/runs/r2/shards/1").body == shard
  })
}

// `simulate` runs this many times, with the server's tasks in a different order each time.
test "a withdrawal, restorings and retries that arrive at once end as if they'd come one by one" {
  with_lab(it => {
    it.upload_with_bad_run()
    (_, first, second, _, _) = simulate(
      only: [],
      () => tasks.all(
        () => it.withdraw("r2"),
        () => lab.restore(it.admin, "r2").status(),
        () => lab.restore(it.admin, "r2").status(),
        () => it.upload(Form { run_id: "r2", attempt: "2", rows: "sort,60\nhash,140" }),
        () => it.upload(Form { run_id: "r3", attempt: "2", rows: "sort,101" }),
      ),
    )

    is_restored = it.reason_of("r2") is none
    expect [first, second].sorted() == if is_restored { [204, 404] } else { [404, 404] }
    it.expect_to_count_r2(is_restored)
    expect it.viewer.get("/runs/r2/shards/1").int_at("attempt") == 2
  })
}

// Open regressions and acceptances.
import tasks
import server/scenarios { anonymous, kill, move_clock, set_disk_fault, start, wait }
import ./lab {
  Form, Lab, acceptances_path, entries_of, is_refused, list_path, numbered_rows, with_lab,
}

with scenarios

test "a regression stays on the list after its verdict has passed, until it's fixed" {
  with_lab(it => {
    it.upload_runs(["sort,100", "sort,130", "sort,130"])
    wait(1s)
    expect it.viewer.get("/runs/r3/verdicts").text_at("verdicts.0.verdict") == "passed"
    expect it.viewer.get(list_path).body
      == `{"run_id":"r3","floor_percent":2.00,"regressions":[{"benchmark":"sort",`
        + `"since_run_id":"r2","run_id":"r3","time_ns":130.000,`
        + `"reference_run_id":"r1","reference_ns":100.000}]}`

    it.upload(Form { run_id: "r4", rows: "hash,1" })
    expect it.list() == ["sort since r2: 130 in r3, from 100 in r1"]
    expect it.admin.get(list_path).text_at("run_id") == "r4"
    it.upload(Form { run_id: "r5", rows: "sort,125\nsort,190" })
    expect it.list() == ["sort since r2: 125 in r5, from 100 in r1"]
    it.upload(Form { run_id: "r6", rows: "sort,102" })
    expect it.list().is_empty()
    it.upload(Form { run_id: "r7", rows: "sort,102.001" })
    expect it.list() == ["sort since r7: 102.001 in r7, from 100 in r1"]
  })
}

test "a creep is listed, and the worst regressions come first" {
  with_lab(it => {
    steady = "e,100\nc,100\nb,100\nd,1000\nz,0"
    last = "a,103\nc,150\nb,150\nd,1200\nz,1\ne,110\ne,120"
    it.upload_runs(["a,100\n{steady}", "a,101\n{steady}", "a,102\n{steady}", last])
    expect it.list() == [
      "z since r4: 1 in r4, from 0 in r1",
      "b since r4: 150 in r4, from 100 in r1",
      "c since r4: 150 in r4, from 100 in r1",
      "d since r4: 1200 in r4, from 1000 in r1",
      "a since r4: 103 in r4, from 100 in r1",
    ]

    for run in 2..=4 {
      expect it.viewer.get("/runs/r{run}/verdicts").text_at("verdicts.0.verdict") == "passed"
    }
  })
}

test "references of 0 are ordered by name, and ratios that barely differ aren't a tie" {
  with_lab(it => {
    it.upload_runs([
      "z,0\ny,0\na,43200000000000\nb,43199999999999.999\nc,0.001",
      "z,9\ny,1\na,86400000000000\nb,86400000000000\nc,86400000000000",
    ])

    expect it.list().map(entry => copy entry[..1]) == ["y", "z", "c", "b", "a"]
  })
}

test "three faster runs in a row set a new reference, and two don't" {
  with_lab(it => {
    it.upload_runs(["x,100\ny,100", "x,50\ny,50", "x,52\ny,50", "x,51\ny,100", "x,80\ny,80"])
    expect it.list() == ["x since r5: 80 in r5, from 52 in r3"]
  })
}

test "a late run or a retry changes the list, and the old one isn't shown meanwhile" {
  with_lab(it => {
    it.upload(Form { run_id: "r1" })
    it.upload(Form { run_id: "r2", shard_count: "2", rows: "sort,130" })
    it.upload(Form { run_id: "r3", rows: "sort,130" })
    expect it.list() == ["sort since r3: 130 in r3, from 100 in r1"]

    changes: List<(Form, List<Text>)> = [
      (
        Form { run_id: "r2", shard: "2", shard_count: "2", rows: "" },
        ["sort since r2: 130 in r3, from 100 in r1"],
      ),
      (Form { run_id: "r1", attempt: "2", rows: "sort,129" }, []),
      (Form { run_id: "r4", rows: "sort,140" }, ["sort since r4: 140 in r4, from 129 in r1"]),
    ]

    for (form, expected) in changes {
      set_disk_fault(:slow(1s))
      it.upload(form)
      expect is_refused(it.viewer.get(list_path), "comparing")
      set_disk_fault(:ok)
      wait(5s)
      expect it.list() == expected
    }
  })
}

test "a run that's over the limit is left out, and a new floor applies to the whole history" {
  set_time_limit(5m)
  with_lab(it => {
    it.upload(Form { run_id: "r1", rows: "b1,100" })
    half = Form { run_id: "r2", shard_count: "2", rows: numbered_rows(1, 25_001, 500) }
    it.upload(half)
    it.upload(Form { ..half, shard: "2", rows: numbered_rows(25_001, 50_002, 500) })
    expect it.list().is_empty() and it.viewer.get(list_path).text_at("run_id") == "r1"

    it.upload(Form { run_id: "r3", rows: "b1,110" })
    expect it.list() == ["b1 since r3: 110 in r3, from 100 in r1"]
    expect it.viewer.get("/runs/r3").text_at("status") == "over_limit"

    start(["FLOOR_PERCENT=10"])
    expect it.list().is_empty() and it.viewer.get(list_path).json_at("floor_percent") == "10.00"
  })
}

test "a class with no run that counts has no list" {
  set_time_limit(5m)
  with_lab(it => {
    it.upload(Form { run_id: "other", machine_class: "arm64" })
    expect it.viewer.get(list_path).status() == 404
    half = Form { shard_count: "2", rows: numbered_rows(0, 50_000, 100) }
    it.upload(half)
    expect it.viewer.get(list_path).status() == 404

    it.upload(Form { ..half, shard: "2", rows: "one too many,1" })
    wait(1s)
    expect it.viewer.get(list_path).status() == 404
  })
}

test "a class that's unknown has no list, and no acceptances" {
  with_lab(it => {
    expect it.viewer.get(list_path).status() == 404
    listed = it.viewer.get(acceptances_path)
    expect listed.status() == 200 and listed.body == `{"acceptances":[]}`
  })
}

test "an acceptance closes just what it names, until that slows again or it's undone" {
  with_lab(it => {
    it.upload_runs(["a,100\nb,100", "a,130\nb,130"])
    b = "b since r2: 130 in r2, from 100 in r1"
    wait(1s)
    verdicts_before = it.viewer.get("/runs/r2/verdicts")
    expect verdicts_before.int_at("comparison.flagged_count") == 2
    for wrong in [("b", "r2", "129"), ("b", "r1", "130"), ("b", "r9", "130"), ("c", "r2", "130")] {
      expect is_refused(lab.accept(it.admin, [("a", "r2", "130"), wrong]), "not_open")
    }

    expect it.list() == ["a since r2: 130 in r2, from 100 in r1", b]
    expect it.viewer.get(acceptances_path).body == `{"acceptances":[]}`

    id = it.accept([("a", "r2", "130")])
    expect it.list() == [b] and it.viewer.get("/runs/r2/verdicts").body == verdicts_before.body
    expect is_refused(lab.accept(it.admin, [("a", "r2", "130")]), "not_open")

    it.upload(Form { run_id: "r3", rows: "a,140" })
    expect it.list() == [b, "a since r3: 140 in r3, from 130 in r2"]

    expect it.admin.delete("/classes/arm64/acceptances/{id}").status() == 404
    expect it.undo(id) == 204
    expect it.list() == ["a since r2: 140 in r3, from 100 in r1", b]
    expect it.viewer.get("/runs/r2/verdicts").body == verdicts_before.body
    expect it.undo(id) == 404 and it.undo("x".repeat(4_000)) == 404
  })
}

test "an acceptance excuses only the time that the admin saw, and outlasts a kill" {
  with_lab(it => {
    it.upload_runs(["sort,100", "sort,130"])
    id = it.accept([("sort", "r2", "130")])
    it.upload(Form { run_id: "r2", attempt: "2", rows: "sort,200" })
    expect it.list() == ["sort since r2: 200 in r2, from 130 in r2"]
    it.upload(Form { run_id: "r2", attempt: "3", rows: "sort,132" })
    expect it.list().is_empty()

    kill()
    start([])
    expect it.list().is_empty()
    listed = it.viewer.get(acceptances_path)
    expect listed.int_at("acceptances.size") == 1 and listed.text_at("acceptances.0.id") == id
    expect listed.text_at("acceptances.0.reason") == "meant"
    expect listed.text_at("acceptances.0.accepted_at").starts_with("2027-03-01T09:0")
    expect listed.json_at("acceptances.0.regressions")
      == `[{"benchmark":"sort","run_id":"r2","time_ns":130.000}]`
  })
}

test "of two acceptances at one run the later wins, even if the clock went back" {
  with_lab(it => {
    it.upload_runs(["sort,100", "sort,130"])
    first = it.accept([("sort", "r2", "130")])
    it.upload(Form { run_id: "r2", attempt: "2", rows: "sort,200" })
    move_clock(-1h)
    second = it.accept([("sort", "r2", "200")])
    listed = it.admin.get(acceptances_path)
    expect [0, 1].map(i => listed.text_at("acceptances.{i}.id")) == [second, first]

    it.upload(Form { run_id: "r2", attempt: "3", rows: "sort,300" })
    expect it.list() == ["sort since r2: 300 in r2, from 200 in r2"]
    expect it.undo(second) == 204 and it.list() == ["sort since r2: 300 in r2, from 130 in r2"]
  })
}

test "an acceptance stands if a retry drops the benchmark or goes over the limit" {
  set_time_limit(5m)
  rows = each("", numbered_rows(0, 50_000, 500))
  with_lab(it => {
    it.upload(Form { run_id: "r1", rows: "b1,100" })
    second = Form { run_id: "r2", shard_count: "2", rows: "b1,130" }
    it.upload(second)
    it.upload(Form { ..second, shard: "2", rows: "other,1" })
    _ = it.accept([("b1", "r2", "130")])

    it.upload(Form { ..second, attempt: "2", rows })
    it.upload(Form { run_id: "r3", rows: "b1,140" })
    expect it.list() == ["b1 since r3: 140 in r3, from 130 in r2"]
    it.upload(Form { run_id: "r1", attempt: "2", rows: "" })
    expect it.list() == ["b1 since r3: 140 in r3, from 130 in r2"]
  })
}

test "nothing is accepted while the list is out of date, or if the class has none" {
  with_lab(it => {
    expect is_refused(lab.accept(it.admin, [("sort", "r2", "130")]), "not_open")
    it.upload_runs(["sort,100", "sort,130"])
    wait(1s)
    set_disk_fault(:slow(1s))
    it.upload(Form { run_id: "r1", attempt: "2" })
    expect is_refused(lab.accept(it.admin, [("sort", "r2", "130")]), "comparing")
    expect it.viewer.get(acceptances_path).int_at("acceptances.size") == 0
  })
}

test "only the admin accepts or undoes, and a machine can't read" {
  with_lab(it => {
    it.upload_runs(["sort,100", "sort,130"])
    id = it.accept([("sort", "r2", "130")])
    for (client, status) in [(anonymous(), 401), (it.machine, 403), (it.viewer, 403)] {
      expect lab.accept(client, [("sort", "r2", "130")]).status() == status
      expect client.delete("{acceptances_path}/{id}").status() == status
    }

    for path in [list_path, acceptances_path] {
      expect anonymous().get(path).status() == 401 and it.machine.get(path).status() == 403
      expect it.viewer.get(path).status() == 200 and it.admin.get(path).status() == 200
    }
  })
}

test "an acceptance needs a reason and 1 to 1,000 different benchmarks, and nothing else" {
  with_lab(it => {
    it.upload_runs([numbered_rows(0, 1_001, 100), numbered_rows(0, 1_001, 130)])
    wait(1s)
    all = List.filled_by(1_001, i => ("b{i}", copy "r2", copy "130"))
    for reason in ["", "{"é".repeat(250)}!"] {
      expect lab.accept(it.admin, all[..1], reason).status() == 400
    }

    for entries in [all[..0], all[..1] + all[..1], all[..]] {
      expect lab.accept(it.admin, entries).status() == 400
    }

    good = `{"reason":"meant","regressions":[{"benchmark":"b0","run_id":"r2","time_ns":130}]}`
    mistakes = [
      ("130", "-1"),
      ("130", "130.0001"),
      ("130", "null"),
      ("130", `"130"`),
      ("130", `130,"reference_ns":100`),
      (`,"time_ns":130`, ""),
      ("b0", ""),
      ("r2", "r/2"),
      (`"reason":"meant",`, ""),
      ("]}", "]"),
      (good, ""),
    ]

    for (right, wrong) in mistakes {
      expect it.admin.post(acceptances_path, good.replace(right, wrong)).status() == 400
    }

    expect it.admin.post(acceptances_path, "reason=meant", :form).status() == 400
    expect lab.accept(it.admin, all[..1_000], "é".repeat(250)).status() == 201
    expect it.list() == ["b1000 since r2: 130 in r2, from 100 in r1"]
  })
}

test "an acceptance's body may have 4 MiB" {
  with_lab(it => {
    it.upload_runs(["sort,100", "sort,130"])
    wait(1s)
    body = `{"reason":"meant","regressions":[{"benchmark":"sort","run_id":"r2","time_ns":130}]}`
    expect it.admin.post(acceptances_path, body.pad_end(4_194_305)).status() == 413
    expect it.admin.post(acceptances_path, body.pad_end(4_194_304)).status() == 201
  })
}

// These run many times, with a crash, a power loss, a full disk or a failed sync at each write.
test "whatever fails, an acknowledged acceptance is kept, and the list agrees with what's stored" {
  set_time_limit(5m)
  with_lab(it => {
    it.upload_runs(["a,100\nb,100", "a,130\nb,130"])
    wait(1s)
    reply = simulate(() => lab.accept(it.admin, [("a", "r2", "130"), ("b", "r2", "130")]))

    wait(2m)
    is_stored = it.viewer.get(acceptances_path).int_at("acceptances.size") == 1
    if reply.end is :status(201) { expect is_stored }
    expect it.list().size == if is_stored { 0 } else { 2 }
  })
}

test "whatever fails, an acknowledged undoing is kept, and the list agrees with what's stored" {
  set_time_limit(5m)
  with_lab(it => {
    it.upload_runs(["sort,100", "sort,130"])
    id = it.accept([("sort", "r2", "130")])
    reply = simulate(() => {
      undone = it.admin.delete("{acceptances_path}/{id}")
      wait(1s)
      undone
    })

    early = it.viewer.get(list_path)
    wait(2m)
    is_undone = it.viewer.get(acceptances_path).int_at("acceptances.size") == 0
    if reply.end is :status(204) { expect is_undone }
    expect it.list().size == if is_undone { 1 } else { 0 }
    expect is_refused(early, "comparing") or entries_of(early) == it.list()
  })
}

// `simulate` runs this many times, with the server's tasks in a different order each time.
test "acceptances, an undoing and a retry that arrive at once excuse only what the admin saw" {
  with_lab(it => {
    it.upload_runs(["a,100\nb,100", "a,130\nb,130"])
    id = it.accept([("b", "r2", "130")])
    (first, second, _, undone) = simulate(
      only: [],
      () => tasks.all(
        () => lab.accept(it.admin, [("a", "r2", "130")]),
        () => lab.accept(it.admin, [("a", "r2", "130")]),
        () => it.upload(Form { run_id: "r2", attempt: "2", rows: "a,200\nb,130" }),
        () => it.undo(id),
      ),
    )

    accepted = [first, second].count(reply => reply.status() == 201)
    expect accepted <= 1 and accepted + [first, second].count(reply => reply.status() == 409) == 2
    expect undone == 204 and it.viewer.get(acceptances_path).int_at("acceptances.size") == accepted
    reference = if accepted == 1 { "130 in r2" } else { "100 in r1" }
    expect it.list()
      == ["a since r2: 200 in r2, from {reference}", "b since r2: 130 in r2, from 100 in r1"]
  })
}

test "a start brings every class's list up to date, with no upload" {
  classes = ["arm", "arm.", "arm64", "x86"]
  with_lab(it => {
    for machine_class in classes {
      it.upload(Form { run_id: "{machine_class}-1", machine_class })
      it.upload(Form { run_id: "{machine_class}-2", machine_class, rows: "sort,101" })
    }

    start(["FLOOR_PERCENT=0"])
    wait(1s)
    for class in classes {
      expect entries_of(it.viewer.get("/classes/{class}/regressions"))
        == ["sort since {class}-2: 101 in {class}-2, from 100 in {class}-1"]
    }
  })
}

// These tests run the real server on a simulated network, disk and clock.
import json
import tasks
import server/scenarios {
  TestClient, kill, power_loss, run_command, send_sigterm, set_disk_fault, start, wait,
}
import ./lab { Form, log_in, new_key, numbered_rows, send }
import ./model { Event, Sent }

with scenarios

fn with_server(scene: fn()) { scenarios.run(main, settings: lab.admin_settings, scene) }

test "the dashboard sees which shards are missing, and each shard's highest attempt" {
  with_server(() => {
    admin = log_in()
    (machine, viewer) = (new_key(admin, "machine"), new_key(admin, "dashboard"))
    _ = send(machine, Form { shard: "2", shard_count: "3", attempt: "2", rows: "a,12\na,10.5" })
    _ = send(machine, Form { shard: "2", shard_count: "3", attempt: "1", rows: "b,1" })

    expect viewer.get("/runs/r1").json_at("missing_shards") == "[1,3]"
    expect viewer.get("/runs/r1/shards/2").body
      == `{"attempt":2,"results":{"a":{"time_ns":10.500,"spread_ns":1.500}}}`
    expect viewer.get("/runs/r1/shards/1").status() == 404
    expect viewer.get("/runs/r2").status() == 404
  })
}

test "runs are listed newest first, in pages, for one class or for all" {
  with_server(() => {
    admin = log_in()
    machine = new_key(admin, "machine")
    for (run_id, machine_class) in [("b", "arm"), ("c", "arm64"), ("a", "arm")] {
      _ = send(machine, Form { run_id, machine_class })
    }

    first = admin.get("/runs?limit=2")
    expect first.text_at("runs.0.run_id") == "a" and first.text_at("runs.1.run_id") == "c"
    second = admin.get("/runs?limit=2&from={first.text_at("next")}")
    expect second.text_at("runs.0.run_id") == "b" and second.json_at("next") == "null"

    arm = admin.get("/runs?machine_class=arm")
    expect arm.int_at("runs.size") == 2 and arm.text_at("runs.1.run_id") == "b"
  })
}

test "a run is compared in the background as soon as its last shard arrives" {
  with_server(() => {
    admin = log_in()
    machine = new_key(admin, "machine")
    _ = send(machine, Form { run_id: "a" })
    _ = send(machine, Form { run_id: "b", shard_count: "2", rows: "sort,103" })
    wait(1m)
    expect admin.get("/runs/a").json_at("comparison.baseline_run_id") == "null"
    expect admin.get("/runs/b").text_at("status") == "incomplete"

    _ = send(machine, Form { run_id: "b", shard: "2", shard_count: "2", rows: "" })
    wait(1s)
    run = admin.get("/runs/b")
    expect run.text_at("status") == "compared" and run.text_at("comparison.baseline_run_id") == "a"
    expect run.int_at("comparison.flagged_count") == 1
  })
}

test "the lab's floor is a setting" {
  scenarios.run(main, settings: lab.admin_settings + ["FLOOR_PERCENT=7.5"], () => {
    admin = log_in()
    machine = new_key(admin, "machine")
    _ = send(machine, Form { run_id: "a", rows: "sort,100\nhash,100" })
    _ = send(machine, Form { run_id: "b", rows: "sort,107.5\nhash,107.6" })
    wait(1s)
    run = admin.get("/runs/b")
    expect run.int_at("comparison.flagged_count") == 1
    expect run.json_at("comparison.floor_percent") == "7.50"
  })
}

// Returns a run's floor and its first verdict, as in "2.00 passed".
fn floor_and_verdict(viewer: TestClient, run_id: Str) -> Text {
  reply = viewer.get("/runs/{run_id}/verdicts")
  "{reply.json_at("comparison.floor_percent")} {reply.text_at("verdicts.0.verdict")}"
}

test "a new floor applies to the comparisons that are made after the restart" {
  with_server(() => {
    admin = log_in()
    machine = new_key(admin, "machine")
    _ = send(machine, Form { run_id: "a", rows: "sort,100" })
    _ = send(machine, Form { run_id: "b", rows: "sort,105" })
    wait(1s)

    start(["FLOOR_PERCENT=10"])
    _ = send(machine, Form { run_id: "c", rows: "sort,110" })
    wait(1m)
    expect floor_and_verdict(admin, "b") == "2.00 flagged"
    expect floor_and_verdict(admin, "c") == "10.00 passed"

    _ = send(machine, Form { run_id: "a", attempt: "2", rows: "sort,100" })
    wait(1s)
    expect floor_and_verdict(admin, "b") == "10.00 passed"
  })
}

test "a comparison that was still due at the restart gets the new floor" {
  with_server(() => {
    admin = log_in()
    machine = new_key(admin, "machine")
    _ = send(machine, Form { run_id: "a", rows: "sort,100" })
    wait(1s)

    set_disk_fault(:slow(5s))
    expect send(machine, Form { run_id: "b", rows: "sort,105" }).status() == 200
    expect admin.get("/runs/b").text_at("status") == "comparing"
    power_loss()
    set_disk_fault(:ok)

    start(["FLOOR_PERCENT=10"])
    wait(1s)
    expect floor_and_verdict(admin, "b") == "10.00 passed"
  })
}

test "the server doesn't start with a bad floor" {
  setting = "FLOOR_PERCENT={each("-1", "101", "2%")}"
  scenarios.run(main, autostart: false, settings: [setting], () => {
    expect run_command("").exit_code == 2
  })
}

// This runs many times, with a crash, a power loss, a full disk or a failed sync at each write.
test "whatever fails, an acknowledged shard is kept and each complete run gets compared" {
  with_server(() => {
    admin = log_in()
    machine = new_key(admin, "machine")
    _ = send(machine, Form { run_id: "a", rows: "sort,200" })
    _ = send(machine, Form { run_id: "b", rows: "sort,200" })
    wait(1s)

    reply = simulate(() => {
      sent = send(machine, Form { run_id: "a", attempt: "2", rows: "sort,100" })
      wait(1s)
      sent
    })

    wait(2m)
    is_stored = admin.get("/runs/a/shards/1").int_at("attempt") == 2
    if reply.end is :status(200) { expect is_stored }
    expect admin.get("/runs/a").text_at("status") == "compared"
    expect admin.get("/runs/b").int_at("comparison.flagged_count") == if is_stored { 1 } else { 0 }
  })
}

test "the dashboard reads each benchmark's verdict, or just the flagged ones" {
  with_server(() => {
    admin = log_in()
    (machine, viewer) = (new_key(admin, "machine"), new_key(admin, "dashboard"))
    _ = send(machine, Form { run_id: "a", rows: "sort,100\nsort,104\nhash,50\ngone,1" })
    _ = send(machine, Form { run_id: "b", shard_count: "2", rows: "sort,120\nsort,121" })
    early = viewer.get("/runs/b/verdicts")
    expect early.status() == 409 and early.text_at("error") == "incomplete"
    expect viewer.get("/runs/c/verdicts").status() == 404

    _ = send(machine, Form { run_id: "b", shard: "2", shard_count: "2", rows: "new,7\nhash,49" })
    wait(1s)
    all = viewer.get("/runs/b/verdicts")
    expect all.text_at("comparison.baseline_run_id") == "a" and all.int_at("verdicts.size") == 4
    expect all.json_at("verdicts.0")
      == `{"benchmark":"gone","verdict":"removed","baseline":{"time_ns":1.000,"spread_ns":0.000}}`
    expect all.text_at("verdicts.1.verdict") == "passed"
    expect all.json_at("verdicts.1.slowdown_ns") == "-1.000"
    expect all.json_at("verdicts.2")
      == `{"benchmark":"new","verdict":"added","run":{"time_ns":7.000,"spread_ns":0.000}}`

    expect viewer.get("/runs/b/verdicts?only_flagged=true").json_at("verdicts")
      == `[{"benchmark":"sort","verdict":"flagged","run":{"time_ns":120.000,"spread_ns":1.000},`
        + `"baseline":{"time_ns":100.000,"spread_ns":4.000},`
        + `"slowdown_ns":20.000,"noise_band_ns":4.000}]`
  })
}

test "while a retry is being compared, the dashboard doesn't get the old verdicts" {
  with_server(() => {
    admin = log_in()
    machine = new_key(admin, "machine")
    _ = send(machine, Form { run_id: "a", rows: "sort,100" })
    _ = send(machine, Form { run_id: "b", rows: "sort,100" })
    wait(1s)
    expect admin.get("/runs/b/verdicts").text_at("verdicts.0.verdict") == "passed"

    set_disk_fault(:slow(5s))
    expect send(machine, Form { run_id: "b", attempt: "2", rows: "sort,200" }).status() == 200
    expect admin.get("/runs/b").text_at("status") == "comparing"
    expect admin.get("/runs/b/verdicts").text_at("error") == "comparing"

    set_disk_fault(:ok)
    wait(1m)
    expect admin.get("/runs/b/verdicts").text_at("verdicts.0.verdict") == "flagged"
  })
}

test "a run that's over the limit, and the run after it, are compared once a retry makes it fit" {
  set_time_limit(5m)
  with_server(() => {
    admin = log_in()
    machine = new_key(admin, "machine")
    first = Form { run_id: "a", shard_count: "2", rows: numbered_rows(0, 25_000, 100) }
    second = Form { ..first, shard: "2", rows: numbered_rows(25_000, 50_001, 100) }
    for form in [first, second, Form { run_id: "b", rows: "b0,200" }, Form { run_id: "c" }] {
      expect send(machine, form).text_at("outcome") == "stored"
    }

    wait(1m)
    expect admin.get("/runs/c").text_at("status") == "compared"
    for run_id in ["a", "b"] {
      expect admin.get("/runs/{run_id}").text_at("status") == "over_limit"
      reply = admin.get("/runs/{run_id}/verdicts")
      expect reply.status() == 409 and reply.text_at("error") == "over_limit"
    }

    _ = send(machine, Form { ..first, attempt: "2", rows: numbered_rows(0, 24_999, 100) })
    wait(1s)
    expect admin.get("/runs/a").text_at("status") == "compared"
    expect admin.get("/runs/b").int_at("comparison.flagged_count") == 1
  })
}

test "a suite that's timed on 100 machines gets its verdicts, with the spread of them all" {
  set_time_limit(5m)
  with_server(() => {
    admin = log_in()
    machine = new_key(admin, "machine")
    for (run_id, time) in [("w1", 100), ("w2", 110)] {
      for shard in 1..=100 {
        first = if run_id == "w2" and shard == 100 { 125 } else { time }
        rows = "b1,{first}\n{numbered_rows(2, 502, time)}"
        _ = send(machine, Form { run_id, shard: "{shard}", shard_count: "100", rows })
      }
    }

    wait(1s)
    reply = admin.get("/runs/w2/verdicts")
    expect reply.status() == 200 and reply.text_at("comparison.baseline_run_id") == "w1"
    expect reply.int_at("verdicts.size") == 501 and reply.int_at("comparison.flagged_count") == 500
    b1 = json.decode<model.Verdict>(reply.json_at("verdicts.0"))
    expect b1.benchmark == "b1" and b1.verdict == "passed"
    expect b1.slowdown_ns == 10 and b1.noise_band_ns == 15
  })
}

// Returns how many of a run's benchmarks have each verdict.
fn tally(viewer: TestClient, run_id: Str) -> Map<Text, Int> {
  reply = viewer.get("/runs/{run_id}/verdicts")
  expect reply.status() == 200
  var counts = Map<Text, Int>()
  for it in json.decode<List<model.Verdict>>(reply.json_at("verdicts")) {
    counts.increment(it.verdict)
  }

  counts
}

test "a run whose shards overlap may have 50,000 different benchmarks" {
  set_time_limit(5m)
  with_server(() => {
    admin = log_in()
    machine = new_key(admin, "machine")
    _ = send(machine, Form { shard_count: "2", rows: numbered_rows(1, 30_001, 100) })
    _ = send(machine, Form {
      shard: "2",
      shard_count: "2",
      rows: numbered_rows(20_001, 50_001, 100),
    })

    wait(1s)
    expect admin.get("/runs/r1").text_at("status") == "compared"
    expect tally(admin, "r1") == Map.of_pairs([("added", 50_000)])
  })
}

fn expect_over_limit(viewer: TestClient, run_ids: [Str]) {
  for run_id in run_ids {
    run = viewer.get("/runs/{run_id}")
    expect run.text_at("status") == "over_limit" and not run.contains("flagged_count")
    reply = viewer.get("/runs/{run_id}/verdicts")
    expect reply.status() == 409 and reply.text_at("error") == "over_limit"
  }
}

test "one different benchmark too many puts a run and the next over the limit, while it's listed" {
  set_time_limit(5m)
  with_server(() => {
    admin = log_in()
    machine = new_key(admin, "machine")
    first = Form { run_id: "big", shard_count: "2", rows: numbered_rows(1, 30_001, 100) }
    second = Form { ..first, shard: "2", rows: numbered_rows(20_001, 50_002, 100) }
    next = Form { run_id: "next", rows: "b1,110" }
    last = Form { run_id: "last", rows: "b1,120" }
    for form in [first, second, next, last] { expect send(machine, form).status() == 200 }

    wait(1s)
    expect_over_limit(admin, ["big", "next"])
    expect admin.get("/runs/last").text_at("comparison.baseline_run_id") == "next"
    expect tally(admin, "last") == Map.of_pairs([("flagged", 1)])
    start([])
    expect_over_limit(admin, ["big", "next"])

    _ = send(machine, Form { ..second, attempt: "2", rows: numbered_rows(20_001, 50_001, 100) })
    wait(1s)
    expect tally(admin, "big") == Map.of_pairs([("added", 50_000)])
    expect tally(admin, "next") == Map.of_pairs([("flagged", 1), ("removed", 49_999)])

    // This has as many names as the attempt that it replaces.
    _ = send(machine, Form { ..second, attempt: "3", rows: numbered_rows(20_002, 50_002, 100) })
    wait(1s)
    expect_over_limit(admin, ["big", "next"])
  })
}

fn form_of(sent: Sent) -> Form {
  lines = sent.rows.map(row => "{row.benchmark.name},{row.whole}.{row.thousandths.zero_pad(3)}\n")
  Form {
    run_id: sent.run.id,
    machine_class: sent.run.class,
    shard: "{sent.shard()}",
    shard_count: "{sent.run.shard_count}",
    attempt: "{sent.attempt}",
    rows: lines.join(""),
  }
}

// The uploads, withdrawals and restorings that a test has sent, the floor that the server had for
// each, and the acceptances that stand, with their ids.
data History {
  log: List<Event> = [],
  floors: List<model.Floor> = [],
  standing: List<(Text, List<model.Accepted>)> = [],
}

fn History.regressions(self, class: Str, floor: model.Floor) -> List<model.Regression> {
  accepted = @standing.flat_map(((_, entries)) => entries)
  model.regressions(model.counted(@log, class), accepted, floor)
}

// Accepts all that's open on the class "arm".
fn History.accept(edit self, admin: TestClient, floor: model.Floor) {
  open = @regressions("arm", floor).map(it => it.accepted())
  if open.is_empty() { return }

  reply = lab.accept(admin, open.map(it => (it.benchmark, it.run_id, "{it.time_ns}")))
  expect reply.status() == 201
  @standing.push((reply.text_at("id"), open))
}

fn History.undo_oldest(edit self, admin: TestClient) {
  if @standing.is_empty() { return }
  (id, _) = @standing.remove(0)
  expect admin.delete("/classes/arm/acceptances/{id}").status() == 204
}

fn History.send(edit self, machine: TestClient, sent: Sent, floor: model.Floor) {
  expected = model.outcome(@log, sent)
  reply = send(machine, form_of(sent))
  @log.push(:upload(sent))
  @floors.push(floor)

  if expected == "other_results" {
    expect reply.status() == 409 and reply.text_at("error") == expected
  } else {
    expect reply.status() == 200 and reply.text_at("outcome") == expected
    expect reply.json_at("is_run_complete") == "{model.is_complete(@log, sent.run)}"
  }
}

fn History.withdraw(edit self, admin: TestClient, run: model.Run, floor: model.Floor) {
  reason = "reason {@log.size}"
  is_known = model.started(@log).has(run)
  expect lab.withdraw(admin, run.id, reason).status() == if is_known { 204 } else { 404 }
  if not is_known { return }
  @log.push(:withdrawal(run, reason))
  @floors.push(floor)
}

fn History.restore(edit self, admin: TestClient, run: model.Run, floor: model.Floor) {
  is_withdrawn = model.withdrawal_reason(@log, run) is not none
  expect lab.restore(admin, run.id).status() == if is_withdrawn { 204 } else { 404 }
  @log.push(:restoring(run))
  @floors.push(floor)
}

fn expect_shards_as_in_model(viewer: TestClient, log: [Event], run: model.Run) {
  for shard in 1..=run.shard_count {
    reply = viewer.get("/runs/{run.id}/shards/{shard}")
    match model.kept(log, run, shard) {
      some(sent) => {
        expect reply.int_at("attempt") == sent.attempt
        expect json.decode<Map<Text, model.Summary>>(reply.json_at("results"))
          == model.summaries(sent.rows)
      }
      none => expect reply.status() == 404
    }
  }
}

fn expect_verdicts_as_in_model(viewer: TestClient, history: History, run: model.Run) {
  log = history.log
  reply = viewer.get("/runs/{run.id}/verdicts")
  if model.status(log, run) != "compared" {
    expect reply.text_at("error")
      == if model.started(log).has(run) { model.status(log, run) } else { "not_found" }
    return
  }

  floor = history.floors[model.compared_after(log, run)]
  baseline = model.baseline(log, run).map(other => json.quote(other.id)) else "null"
  expect reply.json_at("comparison.baseline_run_id") == baseline
  expect json.decode<verdicts.Percent>(reply.json_at("comparison.floor_percent")).units
    == floor.hundredths

  expected = model.verdicts(log, run, floor)
  expect json.decode<List<model.Verdict>>(reply.json_at("verdicts")) == expected
  expect reply.int_at("comparison.flagged_count") == expected.count(it => it.verdict == "flagged")
}

// A compared run's other replies have to agree with its full list of verdicts.
fn expect_replies_to_agree(viewer: TestClient, run: model.Run) {
  all = viewer.get("/runs/{run.id}/verdicts")
  only_flagged = viewer.get("/runs/{run.id}/verdicts?only_flagged=true")
  expect json.decode<List<model.Verdict>>(only_flagged.json_at("verdicts"))
    == json.decode<List<model.Verdict>>(all.json_at("verdicts"))
      .filter(it => it.verdict == "flagged")
  expect viewer.get("/runs/{run.id}").json_at("comparison") == all.json_at("comparison")
}

// A list that's still being worked out passes only if `may_be_behind`.
fn expect_lists_as_in_model(
  viewer: TestClient,
  history: History,
  floor: model.Floor,
  may_be_behind: Bool = false,
) {
  for class in ["arm", "arm64"] {
    reply = viewer.get("/classes/{class}/regressions")
    runs = model.counted(history.log, class)
    is_behind = reply.status() == 409 and reply.text_at("error") == "comparing"
    if may_be_behind and is_behind and not runs.is_empty() { continue }

    latest = runs.last_where(run => not run.is_withdrawn) else {
      expect reply.status() == 404
      continue
    }

    expect reply.text_at("run_id") == latest.id
    expect json.decode<verdicts.Percent>(reply.json_at("floor_percent")).units == floor.hundredths
    expect reply.json_at("regressions") == json.encode(history.regressions(class, floor))
  }

  listed = viewer.get("/classes/arm/acceptances")
  expect listed.int_at("acceptances.size") == history.standing.size
  for i, (id, entries) in history.standing.reversed() {
    expect listed.text_at("acceptances.{i}.id") == id
    expect listed.json_at("acceptances.{i}.regressions") == json.encode(entries)
  }
}

fn expect_as_in_model(viewer: TestClient, history: History) {
  log = history.log
  listed = viewer.get("/runs")
  expect listed.int_at("runs.size") == model.started(log).size
  for i, run in model.started(log).reversed() {
    expect listed.text_at("runs.{i}.run_id") == run.id
    expect listed.text_at("runs.{i}.machine_class") == run.class
    expect listed.json_at("runs.{i}.missing_shards") == json.encode(model.missing_shards(log, run))
    expect listed.text_at("runs.{i}.status") == model.status(log, run)
    expect json.parse(listed.json_at("runs.{i}")).at("withdrawal_reason").opt_text()
      == model.withdrawal_reason(log, run)
  }

  for run in model.Run.all {
    expect_shards_as_in_model(viewer, log, run)
    expect_verdicts_as_in_model(viewer, history, run)
    if model.status(log, run) == "compared" { expect_replies_to_agree(viewer, run) }
  }
}

type Step =
  | upload(Sent)
  | finish_run(Sent)  // It's followed by each shard that its run still lacks, with no benchmarks.
  | look
  | restart(Stop)
  | set_floor(model.Floor)
  | accept
  | undo
  | withdraw(model.Run)
  | restore(model.Run)

type Stop = sigterm | kill | power_loss

// Takes the steps on a new server, and compares it with the model at each look and at the end.
fn play(steps: [Step]) {
  with_server(() => {
    admin = log_in()
    machine = new_key(admin, "machine")
    var history = History {}, floor = model.Floor.usual
    for step in steps + [Step.look] {
      match step {
        :upload(sent) => history.send(machine, sent, floor)
        :finish_run(sent) => {
          history.send(machine, sent, floor)
          for shard in model.missing_shards(history.log, sent.run) {
            history.send(machine, Sent { ..sent, pick: shard - 1, rows: [] }, floor)
          }
        }
        :look => {
          wait(100ms)
          expect_as_in_model(admin, history)
          expect_lists_as_in_model(admin, history, floor)
        }
        :accept => {
          wait(100ms)
          history.accept(admin, floor)
        }
        :undo => history.undo_oldest(admin)
        :withdraw(run) => history.withdraw(admin, run, floor)
        :restore(run) => history.restore(admin, run, floor)
        :restart(stop) => {
          match stop {
            :sigterm => send_sigterm()
            :kill => kill()
            :power_loss => power_loss()
          }

          start([])
        }
        :set_floor(new_floor) => {
          wait(100ms)  // A comparison that was still due could have either floor.
          start(["FLOOR_PERCENT={new_floor.percent}"])
          floor = new_floor
        }
      }

      expect_lists_as_in_model(admin, history, floor, may_be_behind: true)
    }
  })
}

test "the service agrees with a plain model of the spec" (steps: List<Step>) {
  set_time_limit(5m)
  play(steps)
}

// Starts every run, and completes most of them.
fn opening_of(first: [Sent; 6]) -> List<Step> {
  var opening = List<Step>()
  for i, sent in first {
    in_turn = Sent { ..sent, run: model.Run.all[i] }
    opening.push(if in_turn.run is :b | :d { :upload(in_turn) } else { :finish_run(in_turn) })
  }

  opening
}

// Random steps seldom have enough runs for a late one to land between two others.
test "it still agrees once most runs are complete" (first: [Sent; 6], steps: List<Step>) {
  set_time_limit(5m)
  play(opening_of(first) + steps)
}

// Nor do they often restore a run that's withdrawn. Each of these flips withdraws or restores one.
test "it still agrees as runs come and go" (first: [Sent; 6], flips: [(model.Run, Step); 6]) {
  set_time_limit(5m)
  var steps = opening_of(first), withdrawn = Set<model.Run>()
  for (run, next) in flips {
    is_restored = withdrawn.swap_remove(run)
    if not is_restored { withdrawn.add(run) }
    steps.append([if is_restored { :restore(run) } else { :withdraw(run) }, next, :look])
  }

  play(steps)
}

// `simulate` runs this many times, with the server's tasks in a different order each time.
test "shards and retries that arrive at once end up as if they'd come one by one" {
  with_server(() => {
    admin = log_in()
    machine = new_key(admin, "machine")

    // These two fix the order in which the runs start.
    first: List<Sent> = [timing(:b, 0, 0, :sort, 110), timing(:d, 0, 0, :sort, 100)]
    racing: List<Sent> = [
      timing(:d, 1, 0, :hash, 110),
      timing(:d, 0, 2, :sort, 105),
      timing(:d, 0, 1, :sort, 101),
      timing(:b, 1, 0, :hash, 109),
      timing(:b, 0, 1, :sort, 100),
    ]

    for sent in first { expect send(machine, form_of(sent)).status() == 200 }
    statuses =
      simulate(only: [], () => tasks.map(racing, sent => send(machine, form_of(sent)).status()))
    expect statuses.all(status => status == 200)

    wait(1s)
    log = (first + racing).map(sent => Event.upload(sent))
    history = History { log, floors: List.filled(log.size, model.Floor.usual) }
    for run in [model.Run.b, :d] {
      expect_shards_as_in_model(admin, log, run)
      expect_verdicts_as_in_model(admin, history, run)
    }

    expect model.verdicts(log, :d, :usual).map(it => "{it.benchmark} {it.verdict}")
      == ["hash passed", "sort flagged"]
  })
}

fn timing(
  run: model.Run,
  pick: model.Pick,
  attempt: model.Attempt,
  benchmark: model.Benchmark,
  whole: model.Whole,
) -> Sent {
  Sent { run, pick, attempt, rows: [model.Row { benchmark, whole }] }
}

// The whole service against the plain model in src/model.tests.
import json
import tasks
import server/scenarios { TestClient, kill, power_loss, send_sigterm, start, wait }
import ./lab { Form, is_refused, send, with_lab }
import ./model { Event, Sent }
import ./verdicts

with scenarios

fn form_of(sent: Sent) -> Form {
  lines = sent.rows.map(row => "{row.benchmark.name},{row.whole}.{row.thousandths.zero_pad(3)}\n")
  Form {
    run_id: sent.run.id,
    machine_class: sent.run.class,
    shard: "{sent.shard()}",
    shard_count: "{sent.run.shard_count}",
    attempt: "{sent.attempt}",
    rows: lines.join(""),
  }
}

// The uploads, withdrawals and restorings that a test has sent, the floor that the server had for
// each, and the acceptances that stand, with their ids.
data History {
  log: List<Event> = [],
  floors: List<model.Floor> = [],
  standing: List<(Text, List<model.Accepted>)> = [],
}

fn History.regressions(self, class: Str, floor: model.Floor) -> List<model.Regression> {
  accepted = @standing.flat_map(((_, entries)) => entries)
  model.regressions(model.counted(@log, class), accepted, floor)
}

// Accepts all that's open on the class "arm".
fn History.accept(edit self, admin: TestClient, floor: model.Floor) {
  open = @regressions("arm", floor).map(it => it.accepted())
  if open.is_empty() { return }

  reply = lab.accept(admin, open.map(it => (it.benchmark, it.run_id, "{it.time_ns}")))
  expect reply.status() == 201
  @standing.push((reply.text_at("id"), open))
}

fn History.undo_oldest(edit self, admin: TestClient) {
  if @standing.is_empty() { return }
  (id, _) = @standing.remove(0)
  expect admin.delete("/classes/arm/acceptances/{id}").status() == 204
}

fn History.send(edit self, machine: TestClient, sent: Sent, floor: model.Floor) {
  expected = model.outcome(@log, sent)
  reply = send(machine, form_of(sent))
  @log.push(:upload(sent))
  @floors.push(floor)

  if expected == "other_results" {
    expect is_refused(reply, expected)
  } else {
    expect reply.status() == 200 and reply.text_at("outcome") == expected
    expect reply.json_at("is_run_complete") == "{model.is_complete(@log, sent.run)}"
  }
}

fn History.withdraw(edit self, admin: TestClient, run: model.Run, floor: model.Floor) {
  reason = "reason {@log.size}"
  is_known = model.started(@log).has(run)
  expect lab.withdraw(admin, run.id, reason).status() == if is_known { 204 } else { 404 }
  if not is_known { return }
  @log.push(:withdrawal(run, reason))
  @floors.push(floor)
}

fn History.restore(edit self, admin: TestClient, run: model.Run, floor: model.Floor) {
  is_withdrawn = model.withdrawal_reason(@log, run) is not none
  expect lab.restore(admin, run.id).status() == if is_withdrawn { 204 } else { 404 }
  @log.push(:restoring(run))
  @floors.push(floor)
}

fn expect_shards_as_in_model(viewer: TestClient, log: [Event], run: model.Run) {
  for shard in 1..=run.shard_count {
    reply = viewer.get("/runs/{run.id}/shards/{shard}")
    match model.kept(log, run, shard) {
      some(sent) => {
        expect reply.int_at("attempt") == sent.attempt
        expect json.decode<Map<Text, model.Summary>>(reply.json_at("results"))
          == model.summaries(sent.rows)
      }
      none => expect reply.status() == 404
    }
  }
}

fn expect_verdicts_as_in_model(viewer: TestClient, history: History, run: model.Run) {
  log = history.log
  reply = viewer.get("/runs/{run.id}/verdicts")
  if model.status(log, run) != "compared" {
    expect reply.text_at("error")
      == if model.started(log).has(run) { model.status(log, run) } else { "not_found" }
    return
  }

  floor = history.floors[model.compared_after(log, run)]
  baseline = model.baseline(log, run).map(other => json.quote(other.id)) else "null"
  expect reply.json_at("comparison.baseline_run_id") == baseline
  expect json.decode<verdicts.Percent>(reply.json_at("comparison.floor_percent")).units
    == floor.hundredths

  expected = model.verdicts(log, run, floor)
  expect json.decode<List<model.Verdict>>(reply.json_at("verdicts")) == expected
  expect reply.int_at("comparison.flagged_count") == expected.count(it => it.verdict == "flagged")
}

// A compared run's other replies have to agree with its full list of verdicts.
fn expect_replies_to_agree(viewer: TestClient, run: model.Run) {
  all = viewer.get("/runs/{run.id}/verdicts")
  only_flagged = viewer.get("/runs/{run.id}/verdicts?only_flagged=true")
  expect json.decode<List<model.Verdict>>(only_flagged.json_at("verdicts"))
    == json.decode<List<model.Verdict>>(all.json_at("verdicts"))
      .filter(it => it.verdict == "flagged")
  expect viewer.get("/runs/{run.id}").json_at("comparison") == all.json_at("comparison")
}

// A list that's still being worked out passes only if `may_be_behind`.
fn expect_lists_as_in_model(
  viewer: TestClient,
  history: History,
  floor: model.Floor,
  may_be_behind: Bool = false,
) {
  for class in ["arm", "arm64"] {
    reply = viewer.get("/classes/{class}/regressions")
    runs = model.counted(history.log, class)
    is_behind = is_refused(reply, "comparing")
    if may_be_behind and is_behind and not runs.is_empty() { continue }

    latest = runs.last_where(run => not run.is_withdrawn) else {
      expect reply.status() == 404
      continue
    }

    expect reply.text_at("run_id") == latest.id
    expect json.decode<verdicts.Percent>(reply.json_at("floor_percent")).units == floor.hundredths
    expect reply.json_at("regressions") == json.encode(history.regressions(class, floor))
  }

  listed = viewer.get("/classes/arm/acceptances")
  expect listed.int_at("acceptances.size") == history.standing.size
  for i, (id, entries) in history.standing.reversed() {
    expect listed.text_at("acceptances.{i}.id") == id
    expect listed.json_at("acceptances.{i}.regressions") == json.encode(entries)
  }
}

fn expect_as_in_model(viewer: TestClient, history: History) {
  log = history.log
  listed = viewer.get("/runs")
  expect listed.int_at("runs.size") == model.started(log).size
  for i, run in model.started(log).reversed() {
    expect listed.text_at("runs.{i}.run_id") == run.id
    expect listed.text_at("runs.{i}.machine_class") == run.class
    expect listed.json_at("runs.{i}.missing_shards") == json.encode(model.missing_shards(log, run))
    expect listed.text_at("runs.{i}.status") == model.status(log, run)
    expect json.parse(listed.json_at("runs.{i}")).at("withdrawal_reason").opt_text()
      == model.withdrawal_reason(log, run)
  }

  for run in model.Run.all {
    expect_shards_as_in_model(viewer, log, run)
    expect_verdicts_as_in_model(viewer, history, run)
    if model.status(log, run) == "compared" { expect_replies_to_agree(viewer, run) }
  }
}

type Step =
  | upload(Sent)
  | finish_run(Sent)  // It's followed by each shard that its run still lacks, with no benchmarks.
  | look
  | restart(Stop)
  | set_floor(model.Floor)
  | accept
  | undo
  | withdraw(model.Run)
  | restore(model.Run)

type Stop = sigterm | kill | power_loss

// Takes the steps on a new server, and compares it with the model at each look and at the end.
fn play(steps: [Step]) {
  with_lab(it => {
    var history = History {}, floor = model.Floor.usual
    for step in steps + [Step.look] {
      match step {
        :upload(sent) => history.send(it.machine, sent, floor)
        :finish_run(sent) => {
          history.send(it.machine, sent, floor)
          for shard in model.missing_shards(history.log, sent.run) {
            history.send(it.machine, Sent { ..sent, pick: shard - 1, rows: [] }, floor)
          }
        }
        :look => {
          wait(100ms)
          expect_as_in_model(it.admin, history)
          expect_lists_as_in_model(it.admin, history, floor)
        }
        :accept => {
          wait(100ms)
          history.accept(it.admin, floor)
        }
        :undo => history.undo_oldest(it.admin)
        :withdraw(run) => history.withdraw(it.admin, run, floor)
        :restore(run) => history.restore(it.admin, run, floor)
        :restart(stop) => {
          match stop {
            :sigterm => send_sigterm()
            :kill => kill()
            :power_loss => power_loss()
          }

          start([])
        }
        :set_floor(new_floor) => {
          wait(100ms)  // A comparison that was still due could have either floor.
          start(["FLOOR_PERCENT={new_floor.percent}"])
          floor = new_floor
        }
      }

      expect_lists_as_in_model(it.admin, history, floor, may_be_behind: true)
    }
  })
}

test "the service agrees with a plain model of the spec" (steps: List<Step>) {
  set_time_limit(5m)
  play(steps)
}

// Starts every run, and completes most of them.
fn opening_of(first: [Sent; 6]) -> List<Step> {
  var opening = List<Step>()
  for i, sent in first {
    in_turn = Sent { ..sent, run: model.Run.all[i] }
    opening.push(if in_turn.run is :b | :d { :upload(in_turn) } else { :finish_run(in_turn) })
  }

  opening
}

// Random steps seldom have enough runs for a late one to land between two others.
test "it still agrees once most runs are complete" (first: [Sent; 6], steps: List<Step>) {
  set_time_limit(5m)
  play(opening_of(first) + steps)
}

// Nor do they often restore a run that's withdrawn. Each of these flips withdraws or restores one.
test "it still agrees as runs come and go" (first: [Sent; 6], flips: [(model.Run, Step); 6]) {
  set_time_limit(5m)
  var steps = opening_of(first), withdrawn = Set<model.Run>()
  for (run, next) in flips {
    is_restored = withdrawn.swap_remove(run)
    if not is_restored { withdrawn.add(run) }
    steps.append([if is_restored { :restore(run) } else { :withdraw(run) }, next, :look])
  }

  play(steps)
}

// `simulate` runs this many times, with the server's tasks in a different order each time.
test "shards and retries that arrive at once end up as if they'd come one by one" {
  with_lab(it => {
    // These two fix the order in which the runs start.
    first: List<Sent> = [timing(:b, 0, 0, :sort, 110), timing(:d, 0, 0, :sort, 100)]
    racing: List<Sent> = [
      timing(:d, 1, 0, :hash, 110),
      timing(:d, 0, 2, :sort, 105),
      timing(:d, 0, 1, :sort, 101),
      timing(:b, 1, 0, :hash, 109),
      timing(:b, 0, 1, :sort, 100),
    ]

    for sent in first { expect send(it.machine, form_of(sent)).status() == 200 }
    statuses =
      simulate(only: [], () => tasks.map(racing, sent => send(it.machine, form_of(sent)).status()))
    expect statuses.all(status => status == 200)

    wait(1s)
    log = (first + racing).map(sent => Event.upload(sent))
    history = History { log, floors: List.filled(log.size, model.Floor.usual) }
    for run in [model.Run.b, :d] {
      expect_shards_as_in_model(it.admin, log, run)
      expect_verdicts_as_in_model(it.admin, history, run)
    }

    expect model.verdicts(log, :d, :usual).map(one => "{one.benchmark} {one.verdict}")
      == ["hash passed", "sort flagged"]
  })
}

fn timing(
  run: model.Run,
  pick: model.Pick,
  attempt: model.Attempt,
  benchmark: model.Benchmark,
  whole: model.Whole,
) -> Sent {
  Sent { run, pick, attempt, rows: [model.Row { benchmark, whole }] }
}

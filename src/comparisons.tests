import ./results { Timing }
import ./samples { all_taking, expect_to_store, numbered_results, upload_of }
import ./state { Attempt, ShardNumber }
import ./withdrawals { restore, withdraw }

const now = Moment.epoch()

// Uploads one of a run's two shards, in which the benchmark "sort" took this long.
fn upload(edit state: State, run_id: RunId, shard: ShardNumber, attempt: Attempt, time: Timing) {
  timed = all_taking(["sort"], time)
  expect_to_store(edit state, upload_of(run_id, timed, shard, shard_count: 2, attempt))
}

fn upload_run(edit state: State, run_id: RunId, time: Timing, attempt: Attempt = 1) {
  upload(edit state, run_id, 1, attempt, time)
  upload(edit state, run_id, 2, attempt, time)
}

fn draft_of(state: State, id: RunId) -> Draft { draft(state, id, floor: 2) else panic("it's due") }

fn compare_all(edit state: State) {
  for id in state.due.all().keys() { save(edit state, draft_of(state, id), now) }
}

test "a run is compared only once it's complete" {
  var state = State.empty()
  upload_run(edit state, "a", 100)
  upload(edit state, "b", 2, 1, 200)
  compare_all(edit state)
  expect current(state, "a") is some(first) and first.basis.baseline is none
  expect current(state, "b") is none

  upload(edit state, "b", 1, 1, 200)
  compare_all(edit state)
  expect current(state, "b")?.flagged_count == 1
}

test "a benchmark that several shards timed has the spread of them all" {
  var state = State.empty()
  upload_run(edit state, "a", 100)
  upload(edit state, "b", 1, 1, 200)
  upload(edit state, "b", 2, 1, 300)
  compare_all(edit state)
  expect current(state, "b")?.flagged_count == 0
}

test "a run's results leave out those of a run whose id begins with its own" {
  var state = State.empty()
  upload_run(edit state, "r1", 100)
  upload_run(edit state, "r10", 200)
  expect results_of(state, "r1").timed == all_taking(["sort"], 100)
}

test "a late retry of a run or of its baseline hides the verdicts until they're redone" {
  var state = State.empty()
  upload_run(edit state, "a", 100)
  upload_run(edit state, "b", 200)
  compare_all(edit state)

  upload_run(edit state, each("a", "b"), time: 150, attempt: 2)
  expect current(state, "b") is none
  compare_all(edit state)
  expect current(state, "b")?.flagged_count == 1
}

test "a run that completes late becomes the next run's baseline" {
  var state = State.empty()
  upload_run(edit state, "a", 100)
  upload(edit state, "b", 1, 1, 200)
  upload_run(edit state, "c", 200)
  compare_all(edit state)
  expect current(state, "c")?.flagged_count == 1

  upload(edit state, "b", 2, 1, 200)
  expect current(state, "c") is none
  compare_all(edit state)
  expect current(state, "c")?.basis.baseline?.run_id == "b"
  expect current(state, "b")?.flagged_count == 1 and current(state, "c")?.flagged_count == 0
}

test "a draft isn't saved if a retry arrives while it's being worked out" {
  var state = State.empty()
  upload_run(edit state, "a", 100)
  upload_run(edit state, "b", 200)
  overtaken = draft_of(state, "b")
  upload(edit state, each("a", "b"), 1, 2, 150)
  save(edit state, overtaken, now)
  expect state.due.has("b") and not state.verdicts.has("b")
}

fn three_compared_runs() -> State {
  var state = State.empty()
  for id in ["a", "b", "c"] { upload_run(edit state, id, 100) }
  compare_all(edit state)
  state
}

test "a withdrawn run has no comparison and is no baseline, until it's restored" {
  var state = three_compared_runs()
  expect withdraw(edit state, "b", "hot", now) == ["c"]
  expect current(state, "b") is none and current(state, "c") is none
  compare_all(edit state)
  expect current(state, "b") is none and current(state, "c")?.basis.baseline?.run_id == "a"

  expect restore(edit state, "b", now) == ["b", "c"] and current(state, "c") is none
  compare_all(edit state)
  expect current(state, "b")?.basis.baseline?.run_id == "a"
  expect current(state, "c")?.basis.baseline?.run_id == "b"
}

test "a retry reaches past a withdrawn run, and one of that run changes no comparison" {
  var state = three_compared_runs()
  _ = withdraw(edit state, "b", "hot", now)
  compare_all(edit state)
  upload_run(edit state, "b", 200, attempt: 2)
  _ = withdraw(edit state, "b", "fan broke", now)
  expect state.due.all().keys().is_empty() and current(state, "c") is not none

  upload_run(edit state, "a", 50, attempt: 2)
  expect state.due.all().keys() == ["a", "c"]
}

test "a draft isn't saved if its run or its baseline is withdrawn meanwhile" {
  var state = State.empty()
  upload_run(edit state, "a", 100)
  upload_run(edit state, "b", 200)
  overtaken = draft_of(state, "b")
  _ = withdraw(edit state, each("a", "b"), "hot", now)
  save(edit state, overtaken, now)
  expect not state.verdicts.has("b")
}

// Uploads one of a run's two shards, which lists the benchmarks with these numbers.
fn upload_range(edit state: State, shard: ShardNumber, attempt: Attempt, from: Int, to: Int) {
  timed = numbered_results(from, to)
  expect_to_store(edit state, upload_of("a", timed, shard, shard_count: 2, attempt))
}

test "the limit on a run's benchmarks counts only the attempts that are kept" {
  var state = State.empty()
  upload_range(edit state, 1, 1, 0, 30_000)
  upload_range(edit state, 2, 1, 30_000, 50_001)
  compare_all(edit state)
  expect current(state, "a")?.is_over_limit == true
  expect not state.due.has("a")  // Otherwise each sweep would read its shards again.

  upload_range(edit state, 1, 2, 0, 29_999)
  expect current(state, "a") is none
  compare_all(edit state)
  expect current(state, "a")?.is_over_limit == false
}

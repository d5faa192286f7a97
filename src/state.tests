// These tests break each rule in `State.rules` on purpose. The routes never do, so nothing else
// would notice if a rule were weakened or removed.

fn run_of(start_order: Int, has_arrived: List<Bool>) -> Run {
  Run { machine_class: "arm", start_order, started_at: Moment.epoch(), has_arrived }
}

fn shard_of(attempt: Attempt) -> Shard { Shard { attempt, results: Map() } }

// Returns whether the rules allow this edit of a state whose run "a" is complete, and whose run "b"
// has the first of its two shards.
fn is_allowed(make_edit: fn(edit State)) -> Bool {
  var before = State { runs_started: 2 }
  before.runs.insert("a", run_of(1, [true]))
  before.runs.insert("b", run_of(2, [true, false]))
  for id in ["a", "b"] { before.shards.insert((id, 1), shard_of(attempt: 2)) }

  var after = copy before, tx = saved_state.fake_tx("", Moment.epoch())
  make_edit(edit after)
  saved_state.run_rules(before, after, edit tx)
  tx.broken_rule is none
}

fn may_edit_run(id: RunId, make_edit: fn(edit Run)) -> Bool {
  is_allowed(state => { expect state.runs.update(id, run => make_edit(edit run)) })
}

test "only a higher attempt replaces a shard" {
  expect is_allowed(state => state.shards.put(("b", 1), shard_of(attempt: 3)))
  expect not is_allowed(state => state.shards.put(("b", 1), shard_of(attempt: 1)))
  expect not is_allowed(state => state.shards.remove(("b", 1)))

  var other = shard_of(attempt: 2)
  other.results["sort"] = results.Timings { fastest: 1, slowest: 1 }
  expect not is_allowed(state => state.shards.put(("b", 1), other))
}

test "a shard has arrived only if it's stored" {
  expect not may_edit_run("b", run => { run.has_arrived[1] = true })
  expect not may_edit_run("b", run => { run.has_arrived[0] = false })
  expect is_allowed(state => {
    state.runs.put("b", run_of(2, [true, true]))
    state.shards.insert(("b", 2), shard_of(attempt: 1))
  })
}

test "a run keeps its class, start and count of shards" {
  expect not may_edit_run("b", run => { run.machine_class = "x86" })
  expect not may_edit_run("b", run => { run.start_order = 0 })
  expect not may_edit_run("b", run => run.has_arrived.truncate(1))
  expect not is_allowed(state => state.runs.remove("b"))
}

fn may_start_run(start_order: Int) -> Bool {
  is_allowed(state => {
    state.runs.insert("c", run_of(start_order, [false]))
    state.runs_started = 3
  })
}

test "a new run starts after all the others" {
  expect may_start_run(3) and not may_start_run(2) and not may_start_run(4)
  expect not is_allowed(state => { state.runs_started = 1 })
}

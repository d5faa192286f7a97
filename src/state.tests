// These tests break each rule in `State.rules` on purpose. The routes never do, so nothing else
// would notice if a rule were weakened or removed.

fn run_of(start_order: Int, has_arrived: List<Bool>) -> Run {
  Run { machine_class: "arm", start_order, started_at: Moment.epoch(), has_arrived }
}

fn shard_of(attempt: Attempt) -> Shard { Shard { attempt, results: Map() } }

// Returns whether the rules allow this edit of a state whose run "a" is complete, and whose run "b"
// has the first of its two shards.
fn is_allowed(make_edit: fn(edit State)) -> Bool {
  var before = State { runs_started: 2 }
  before.runs.insert("a", run_of(1, [true]))
  before.runs.insert("b", run_of(2, [true, false]))
  for id in ["a", "b"] { before.shards.insert((id, 1), shard_of(attempt: 2)) }

  var after = copy before, tx = saved_state.fake_tx("", Moment.epoch())
  make_edit(edit after)
  saved_state.run_rules(before, after, edit tx)
  tx.broken_rule is none
}

fn may_edit_run(id: RunId, make_edit: fn(edit Run)) -> Bool {
  is_allowed(state => { expect state.runs.update(id, run => make_edit(edit run)) })
}

// The same, for an edit that goes with a new revision of run "b".
fn may_revise(make_edit: fn(edit State)) -> Bool {
  is_allowed(state => {
    make_edit(edit state)
    expect state.runs.update("b", run => { run.revision += 1 })
  })
}

test "only a higher attempt replaces a shard" {
  expect may_revise(state => state.shards.put(("b", 1), shard_of(attempt: 3)))
  expect not may_revise(state => state.shards.put(("b", 1), shard_of(attempt: 1)))
  expect not may_revise(state => state.shards.remove(("b", 1)))

  var other = shard_of(attempt: 2)
  other.results["sort"] = results.Timings { fastest: 1, slowest: 1 }
  expect not may_revise(state => state.shards.put(("b", 1), other))
}

test "a shard has arrived only if it's stored" {
  expect not may_edit_run("b", run => { run.has_arrived[1] = true })
  expect not may_edit_run("b", run => { run.has_arrived[0] = false })
  expect may_revise(state => {
    state.runs.put("b", run_of(2, [true, true]))
    state.shards.insert(("b", 2), shard_of(attempt: 1))
  })
}

test "a run keeps its class, start and count of shards" {
  expect not may_edit_run("b", run => { run.machine_class = "x86" })
  expect not may_edit_run("b", run => { run.start_order = 0 })
  expect not may_edit_run("b", run => run.has_arrived.truncate(1))
  expect not is_allowed(state => state.runs.remove("b"))
}

fn may_start_run(start_order: Int) -> Bool {
  is_allowed(state => {
    state.runs.insert("c", run_of(start_order, [false]))
    state.runs_started = 3
  })
}

test "a new run starts after all the others" {
  expect may_start_run(3) and not may_start_run(2) and not may_start_run(4)
  expect not is_allowed(state => { state.runs_started = 1 })
}

test "storing a shard raises its run's revision" {
  expect not is_allowed(state => state.shards.put(("b", 1), shard_of(attempt: 3)))
  expect not is_allowed(state => state.shards.put(("unknown", 1), shard_of(attempt: 1)))
  expect not may_edit_run("b", run => { run.revision -= 1 })
}

fn comparison_on(basis: Basis) -> Comparison {
  Comparison { basis, floor: 2, flagged_count: 0, compared_at: Moment.epoch() }
}

// Adds a third run, "c", which is complete and of this class, and then saves a comparison.
fn may_compare(id: RunId, baseline_id: RunId?, class_of_c: MachineClass = "arm") -> Bool {
  is_allowed(state => {
    state.runs.insert("c", Run { ..run_of(3, [true]), machine_class: class_of_c })
    state.shards.insert(("c", 1), shard_of(attempt: 1))
    state.runs_started = 3

    basis = Basis {
      revision: 0,
      baseline: baseline_id.map(run_id => Baseline { run_id, revision: 0 }),
    }

    state.comparisons.put(id, comparison_on(basis))
  })
}

test "only a complete run is compared, with an earlier complete run of its class" {
  expect may_compare("a", none) and may_compare("c", "a")
  expect not may_compare("b", none) and not may_compare("b", "a") and not may_compare("c", "b")
  expect not may_compare("a", "c") and not may_compare("a", "a")
  expect not may_compare("c", "a", class_of_c: "x86")
}

// Completes run "b", which takes it to revision 1, and saves this basis for a third run.
fn may_base_third_run_on(basis: Basis) -> Bool {
  may_revise(state => {
    state.runs.put("b", run_of(2, [true, true]))
    state.runs.insert("c", run_of(3, [true]))
    state.shards.insert(("b", 2), shard_of(attempt: 1))
    state.shards.insert(("c", 1), shard_of(attempt: 1))
    state.runs_started = 3
    state.comparisons.put("c", comparison_on(basis))
  })
}

test "a run is compared with the most recent baseline, and with the latest shards of both" {
  latest = Basis { revision: 0, baseline: Baseline { run_id: "b", revision: 1 } }
  expect may_base_third_run_on(latest)
  expect not may_base_third_run_on(
    each(
      Basis { ..latest, baseline: Baseline { run_id: "a", revision: 0 } },
      Basis { ..latest, baseline: none },
      Basis { ..latest, baseline: Baseline { run_id: "b", revision: 0 } },
      Basis { ..latest, revision: -1 },
    )
  )
}

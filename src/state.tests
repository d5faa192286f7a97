// These tests break each rule in src/state_rules.stet on purpose. The routes never do, so nothing
// else would notice if a rule were weakened or removed. The rules overlap, so each test says which
// one has to refuse.

fn run_of(start_order: Int, has_arrived: List<Bool>) -> Run {
  Run { machine_class: "arm", start_order, started_at: Moment.epoch(), has_arrived }
}

fn shard_of(attempt: Attempt) -> Shard { Shard { attempt, results: Map() } }

// Returns the first rule that refuses this edit, or none if it's allowed. The edit is of a state
// whose run "a" is complete and due, and whose run "b" has the first of its two shards.
fn refusal_of(make_edit: fn(edit State)) -> Text? {
  refusal_after(_ => {}, make_edit)
}

// The same, where `prepare` has first changed that state.
fn refusal_after(prepare: fn(edit State), make_edit: fn(edit State)) -> Text? {
  var before = State { runs_started: 2 }
  before.runs.insert("a", run_of(1, [true]))
  before.runs.insert("b", run_of(2, [true, false]))
  for id in ["a", "b"] { before.shards.insert((id, 1), shard_of(attempt: 2)) }
  before.due.insert("a", Moment.epoch())
  prepare(edit before)

  var after = copy before, tx = saved_state.fake_tx("", Moment.epoch())
  make_edit(edit after)
  saved_state.run_rules(before, after, edit tx)
  tx.broken_rule.map(rule => "{rule.text()}")
}

fn editing_run(id: RunId, make_edit: fn(edit Run)) -> Text? {
  refusal_of(state => { expect state.runs.update(id, run => make_edit(edit run)) })
}

// The same, for an edit that goes with a new revision of run "b".
fn revising(make_edit: fn(edit State)) -> Text? {
  refusal_of(state => {
    make_edit(edit state)
    expect state.runs.update("b", run => { run.revision += 1 })
  })
}

test "only a higher attempt replaces a shard" {
  rule = "only a higher attempt replaces a shard"
  expect revising(state => state.shards.put(("b", 1), shard_of(attempt: 3))) is none
  expect revising(state => state.shards.put(("b", 1), shard_of(attempt: 1))) == rule
  expect revising(state => state.shards.remove(("b", 1))) == rule

  var other = shard_of(attempt: 2)
  other.results["sort"] = results.Timings { fastest: 1, slowest: 1 }
  expect revising(state => state.shards.put(("b", 1), other)) == rule
}

fn complete_b(edit state: State) {
  state.runs.put("b", run_of(2, [true, true]))
  state.shards.insert(("b", 2), shard_of(attempt: 1))
  state.due.put("b", Moment.epoch())
}

test "a shard has arrived only if it's stored" {
  rule = "a shard has arrived only if it's stored"
  expect editing_run("b", run => { run.has_arrived[1] = true }) == rule
  expect editing_run("b", run => { run.has_arrived[0] = false }) == rule
  expect revising(complete_b) is none
}

test "a run keeps its class, start and count of shards" {
  rule = "a run keeps its class, start and count of shards"
  expect editing_run("b", run => { run.machine_class = "x86" }) == rule
  expect editing_run("b", run => { run.start_order = 0 }) == rule
  expect editing_run("b", run => run.has_arrived.truncate(1)) == rule
  expect refusal_of(state => state.runs.remove("b")) == rule
}

fn starting_run(start_order: Int) -> Text? {
  refusal_of(state => {
    state.runs.insert("c", run_of(start_order, [false]))
    state.runs_started = 3
  })
}

test "a new run starts after all the others" {
  rule = "a new run starts after all the others"
  expect starting_run(3) is none
  expect starting_run(each(2, 4)) == rule
  expect refusal_of(state => { state.runs_started = 1 }) == rule
}

test "storing a shard raises its run's revision" {
  rule = "storing a shard raises its run's revision"
  expect refusal_of(state => state.shards.put(("b", 1), shard_of(attempt: 3))) == rule
  expect refusal_of(state => state.shards.put(("unknown", 1), shard_of(attempt: 1))) == rule
  expect editing_run("b", run => { run.revision -= 1 }) == rule
}

// Withdraws or restores a run, without the rest of what has to go with that.
fn set_reason(edit state: State, id: RunId, reason: Reason?) {
  expect state.runs.update(id, run => {
    run.withdrawal_reason = reason
    run.revision += 1
  })
}

fn once_b_is_withdrawn(make_edit: fn(edit State)) -> Text? {
  refusal_after(state => set_reason(edit state, "b", "hot"), make_edit)
}

// Stores a retry of run "b", and gives it this reason.
fn retry_b(edit state: State, reason: Reason?) {
  state.shards.put(("b", 1), shard_of(attempt: 3))
  set_reason(edit state, "b", reason)
}

test "no change touches both a run's shards and its withdrawal" {
  rule = "no change touches both a run's shards and its withdrawal"
  expect refusal_of(state => retry_b(edit state, "hot")) == rule
  expect once_b_is_withdrawn(state => retry_b(edit state, "hot")) is none
  expect once_b_is_withdrawn(state => retry_b(edit state, none)) == rule
}

test "withdrawing or restoring a run raises its revision" {
  rule = "withdrawing or restoring a run raises its revision"
  expect refusal_of(state => set_reason(edit state, "b", "hot")) is none
  expect editing_run("b", run => { run.withdrawal_reason = "hot" }) == rule
  expect once_b_is_withdrawn(state => {
    expect state.runs.update("b", run => { run.withdrawal_reason = none })
  }) == rule
}

// Adds a third run, "c", which is complete and due.
fn add_c(edit state: State, machine_class: MachineClass = "arm") {
  state.runs.insert("c", Run { ..run_of(3, [true]), machine_class })
  state.shards.insert(("c", 1), shard_of(attempt: 1))
  state.due.put("c", Moment.epoch())
  state.runs_started = 3
}

fn comparison_on(basis: Basis) -> Comparison {
  Comparison { basis, floor: 2, flagged_count: 0, compared_at: Moment.epoch() }
}

// Adds run "c" with this class, and then saves a comparison.
fn comparing(id: RunId, baseline_id: RunId?, class_of_c: MachineClass = "arm") -> Text? {
  refusal_of(state => {
    add_c(edit state, class_of_c)
    baseline = baseline_id.map(run_id => Baseline { run_id, revision: 0 })
    state.comparisons.put(id, comparison_on(Basis { revision: 0, baseline }))
  })
}

test "only a comparable run is compared, with an earlier comparable run of its class" {
  rule = "only a comparable run is compared, with an earlier comparable run of its class"
  expect comparing("a", none) is none and comparing("c", "a") is none
  expect comparing("b", none) == rule and comparing("b", "a") == rule
  expect comparing("c", "b") == rule
  expect comparing("a", "c") == rule and comparing("a", "a") == rule
  expect comparing("c", "a", class_of_c: "x86") == rule

  expect once_compared(state => {
    set_reason(edit state, each("a", "c"), "hot")
    baseline = Baseline { run_id: "a", revision: 1 }
    state.comparisons.put("c", comparison_on(Basis { revision: 0, baseline }))
  }) == rule
}

// Completes run "b", which takes it to revision 1, and saves this basis for run "c".
fn basing_c_on(basis: Basis) -> Text? {
  revising(state => {
    complete_b(edit state)
    add_c(edit state)
    state.comparisons.put("c", comparison_on(basis))
  })
}

test "a run is compared with the most recent baseline, and with the latest shards of both" {
  rule = "a run is compared with the most recent baseline, and with the latest shards of both"
  latest = Basis { revision: 0, baseline: Baseline { run_id: "b", revision: 1 } }
  expect basing_c_on(latest) is none

  wrong = each(
    Basis { ..latest, baseline: Baseline { run_id: "a", revision: 0 } },
    Basis { ..latest, baseline: none },
    Basis { ..latest, baseline: Baseline { run_id: "b", revision: 0 } },
    Basis { ..latest, revision: -1 },
  )

  expect basing_c_on(wrong) == rule
}

// Does what the background would do for each run that's due.
fn compare_all(edit state: State) {
  for id in state.due.all().keys() {
    draft = comparisons.draft(state, id, floor: 2) else panic("it's due")
    comparisons.save(edit state, draft, Moment.epoch())
  }
}

// Edits a state in which run "c" has been compared with run "a".
fn once_compared(make_edit: fn(edit State)) -> Text? {
  refusal_after(state => {
    add_c(edit state)
    compare_all(edit state)
  }, make_edit)
}

// Stores a retry of run "a", and marks these runs as due.
fn retrying_a(marked: [RunId]) -> Text? {
  once_compared(state => {
    state.shards.put(("a", 1), shard_of(attempt: 3))
    expect state.runs.update("a", run => { run.revision += 1 })
    for id in marked { state.due.put(id, Moment.epoch()) }
  })
}

// Withdraws run "a", and marks these runs as due.
fn withdrawing_a(marked: [RunId]) -> Text? {
  once_compared(state => {
    set_reason(edit state, "a", "hot")
    for id in marked { state.due.put(id, Moment.epoch()) }
  })
}

test "each comparable run is compared or due, and no other is due" {
  rule = "each comparable run is compared or due, and no other is due"
  expect refusal_of(compare_all) is none
  expect refusal_of(state => state.due.remove("a")) == rule
  expect refusal_of(state => state.due.put(each("b", "unknown"), Moment.epoch())) == rule
  expect once_compared(state => state.comparisons.remove("c")) == rule

  expect retrying_a(["a", "c"]) is none
  expect retrying_a(["a"]) == rule and retrying_a(["c"]) == rule

  expect withdrawing_a(["c"]) is none
  expect withdrawing_a([]) == rule and withdrawing_a(["a", "c"]) == rule
}

// Stores a retry of run "a", and changes its class's progress from one to the other.
fn retrying_tracked_a(was: Progress, now: Progress?) -> Text? {
  refusal_after(
    state => state.progress.put("arm", was),
    state => {
      state.shards.put(("a", 1), shard_of(attempt: 3))
      expect state.runs.update("a", run => { run.revision += 1 })
      match now {
        some(progress) => state.progress.put("arm", progress)
        none => state.progress.remove("arm")
      }
    },
  )
}

fn having_got(through: Int, reach: Int) -> Progress { Progress { floor: 2, through, reach } }

// Changes the reason of run "a", which its class's tracks have reached, and leaves them as they
// are.
fn changing_tracked_a(from: Reason?, to: Reason?) -> Text? {
  refusal_after(
    state => {
      state.progress.put("arm", having_got(through: 1, reach: 1))
      set_reason(edit state, "a", from)
    },
    state => {
      set_reason(edit state, "a", to)
      if to is not none { state.due.remove("a") }
    },
  )
}

test "a class's tracks go back or start over if a run that they've reached changes" {
  rule = "a class's tracks go back or start over if a run that they've reached changes"
  (before_a, at_a, past_a) = (having_got(0, 0), having_got(1, 1), having_got(2, 2))
  expect retrying_tracked_a(before_a, before_a) is none
  expect retrying_tracked_a(at_a, none) is none and retrying_tracked_a(past_a, none) is none
  expect retrying_tracked_a(at_a, having_got(through: 0, reach: 1)) is none
  expect retrying_tracked_a(at_a, at_a) == rule
  expect retrying_tracked_a(past_a, having_got(through: 0, reach: 2)) == rule
  expect changing_tracked_a(none, "hot") == rule and changing_tracked_a("hot", none) == rule
  expect changing_tracked_a("hot", "fan broke") is none
}

// Edits a state in which class "arm" has its progress and one acceptance.
fn once_accepted(make_edit: fn(edit State)) -> Text? {
  refusal_after(state => {
    state.progress.put("arm", Progress { floor: 2 })
    state.acceptances.put(("arm", "1"), acceptance_for("meant"))
  }, make_edit)
}

fn acceptance_for(reason: Reason) -> Acceptance {
  Acceptance { accepted_at: Moment.epoch(), reason, regressions: [] }
}

test "an acceptance is never edited, and undoing it starts its class's tracks over" {
  rule = "an acceptance is never edited, and undoing it starts its class's tracks over"
  expect once_accepted(state => state.acceptances.put(("arm", "2"), acceptance_for("new"))) is none
  expect once_accepted(state => state.acceptances.put(("arm", "1"), acceptance_for("new"))) == rule
  expect once_accepted(state => state.acceptances.remove(("arm", "1"))) == rule
  expect once_accepted(state => {
    state.acceptances.remove(("arm", "1"))
    state.progress.remove("arm")
  }) is none
}

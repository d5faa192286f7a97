// Setting a bad run aside, and bringing it back.
import ./baselines { successor_of }
import ./comparisons
import ./state { Reason, Run, RunId, State }
import ./track_progress
import ./validity { is_valid }

// Whether the run has this reason, and is otherwise as it was, as are the other runs, every shard
// and every acceptance.
spec fn only_sets_reason(after: State, before: State, id: RunId, reason: Reason?) -> Bool {
  before.runs.row(id) is some(was)
    and after.runs.row(id) is some(run)
    and run == Run { ..was, withdrawal_reason: reason, revision: run.revision }
    and after.runs.differs_only_at(before.runs, id)
    and identical(after.shards, before.shards)
    and identical(after.acceptances, before.acceptances)
}

spec fn is_withdrawn(state: State, id: RunId) -> Bool {
  state.runs.row(id) is some(run) and run.withdrawal_reason is not none
}

// Whether the class's tracks have yet to go through the run, if it's complete.
spec fn is_untracked(state: State, id: RunId) -> Bool {
  if state.runs.row(id) is some(run)
      and run.is_complete()
      and state.progress.row(run.machine_class) is some(progress) {
    progress.through < run.start_order
  }
}

// Withdraws the run, or replaces its reason. It returns the runs that now have to be compared, or
// none if the run is unknown.
pub fn withdraw(edit state: State, id: RunId, reason: Reason, now: Moment) -> List<RunId>? {
  claim if is_valid(old state) { is_valid(state) }
  claim (result is none) == ((old state).runs.row(id) is none)
  claim if result is none {
    identical(state, old state)
  } else {
    only_sets_reason(state, old state, id, reason)
  }

  // The list is worked out again the first time, and after that nothing but the run is touched.
  claim if is_withdrawn(old state, id) {
    identical(state.progress, (old state).progress) and identical(state.due, (old state).due)
  } else {
    is_untracked(state, id)
  }

  was = try state.runs.get(id)
  if was.is_withdrawn() {
    state.runs.put(id, Run { ..was, withdrawal_reason: reason })
    return some([])
  }

  state.runs.put(id, Run { ..was, withdrawal_reason: reason, revision: was.revision + 1 })
  track_progress.note_change(edit state, id)
  state.due.remove(id)

  // A run that was incomplete was no run's baseline.
  if was.is_complete() and successor_of(state.runs, was) is some(successor) {
    state.due.put(successor, now)
    return some([successor])
  }

  some([])
}

// Returns the runs that now have to be compared, or none if the run is unknown or isn't withdrawn.
pub fn restore(edit state: State, id: RunId, now: Moment) -> List<RunId>? {
  claim if is_valid(old state) { is_valid(state) }
  claim (result is not none) == is_withdrawn(old state, id)
  claim if result is none {
    identical(state, old state)
  } else {
    only_sets_reason(state, old state, id, none) and is_untracked(state, id)
  }

  was = try state.runs.get(id)
  if not was.is_withdrawn() { return none }

  state.runs.put(id, Run { ..was, withdrawal_reason: none, revision: was.revision + 1 })
  track_progress.note_change(edit state, id)
  comparisons.mark_due(edit state, id, now)
}

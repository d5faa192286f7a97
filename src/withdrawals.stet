// Setting a bad run aside, and bringing it back.
import ./baselines { successor_of }
import ./comparisons
import ./regressions
import ./state { Reason, Run, RunId, State }

// Withdraws the run, or replaces its reason. It returns the runs that now have to be compared, or
// none if the run is unknown.
pub fn withdraw(edit state: State, id: RunId, reason: Reason, now: Moment) -> List<RunId>? {
  was = try state.runs.get(id)
  if was.is_withdrawn() {
    state.runs.put(id, Run { ..was, withdrawal_reason: reason })
    return some([])
  }

  state.runs.put(id, Run { ..was, withdrawal_reason: reason, revision: was.revision + 1 })
  regressions.note_change(edit state, id)
  state.due.remove(id)

  // A run that was incomplete was no run's baseline.
  if was.is_complete() and successor_of(state.runs, was) is some(successor) {
    state.due.put(successor, now)
    return some([successor])
  }

  some([])
}

// Returns the runs that now have to be compared, or none if the run is unknown or isn't withdrawn.
pub fn restore(edit state: State, id: RunId, now: Moment) -> List<RunId>? {
  was = try state.runs.get(id)
  if not was.is_withdrawn() { return none }

  state.runs.put(id, Run { ..was, withdrawal_reason: none, revision: was.revision + 1 })
  regressions.note_change(edit state, id)
  comparisons.mark_due(edit state, id, now)
}

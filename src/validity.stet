// What's true of the whole of the stored data. A new server starts out valid, and `State.rules` has
// every route and job prove that it stays so. None of this runs.
import ./comparisons { is_sound }
import ./state { RunId, Runs, State }

pub spec fn is_valid(state: State) -> Bool {
  starts_are_distinct(state.runs)
    and starts_are_counted(state)
    and only_complete_runs_are_due(state)
    and complete_runs_are_compared_or_due(state)
}

pub proof fn new_state_is_valid() { claim is_valid(State {}) }

// So "the most recent" is never a tie.
pub spec fn starts_are_distinct(runs: Runs) -> Bool {
  every id: RunId {
    every other_id: RunId {
      if runs.row(id) is some(run) and runs.row(other_id) is some(other) and id != other_id {
        run.start_order != other.start_order
      }
    }
  }
}

spec fn starts_are_counted(state: State) -> Bool {
  every id: RunId {
    if state.runs.row(id) is some(run) { run.start_order <= state.runs_started }
  }
}

spec fn only_complete_runs_are_due(state: State) -> Bool {
  every id: RunId {
    if state.due.row(id) is not none { state.runs.row(id) is some(run) and run.is_complete() }
  }
}

// Otherwise the run would answer `comparing` for good.
spec fn complete_runs_are_compared_or_due(state: State) -> Bool {
  every id: RunId {
    if state.runs.row(id) is some(run) and run.is_complete() and state.due.row(id) is none {
      state.comparisons.row(id) is some(comparison) and is_sound(comparison.basis, state.runs, id)
    }
  }
}

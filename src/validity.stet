// What's true of the whole of the stored data. A new server starts out valid, and `State.rules` has
// every route and job prove that it stays so. None of this runs.
import ./comparisons { is_sound }
import ./state { RunId, Runs, ShardNumber, State }
import ./verdicts

pub spec fn is_valid(state: State) -> Bool {
  starts_are_distinct(state.runs)
    and starts_are_counted(state)
    and shards_match_runs(state)
    and only_comparable_runs_are_due(state)
    and comparable_runs_are_compared_or_due(state)
    and verdicts_match_comparisons(state)
}

pub proof fn new_state_is_valid() { claim is_valid(State.empty()) }

// So "the most recent" is never a tie.
pub spec fn starts_are_distinct(runs: Runs) -> Bool {
  every id: RunId {
    every other_id: RunId {
      if runs.row(id) is some(run) and runs.row(other_id) is some(other) and id != other_id {
        run.start_order != other.start_order
      }
    }
  }
}

spec fn starts_are_counted(state: State) -> Bool {
  every id: RunId {
    if state.runs.row(id) is some(run) { run.start_order <= state.runs_started }
  }
}

// So a run is complete just when each shard from 1 to its count is stored, and it has no others.
spec fn shards_match_runs(state: State) -> Bool {
  every id: RunId {
    every shard: ShardNumber {
      (state.shards.row((id, shard)) is not none)
        == (state.runs.row(id) is some(run) and run.has_shard(shard))
    }
  }
}

spec fn only_comparable_runs_are_due(state: State) -> Bool {
  every id: RunId {
    if state.due.row(id) is not none { state.runs.row(id) is some(run) and run.is_comparable() }
  }
}

// Otherwise the run would answer `comparing` for good.
spec fn comparable_runs_are_compared_or_due(state: State) -> Bool {
  every id: RunId {
    if state.runs.row(id) is some(run) and run.is_comparable() and state.due.row(id) is none {
      state.comparisons.row(id) is some(comparison) and is_sound(comparison.basis, state.runs, id)
    }
  }
}

spec fn verdicts_match_comparisons(state: State) -> Bool {
  every id: RunId {
    if state.comparisons.row(id) is some(comparison) and not comparison.is_over_limit {
      state.verdicts.row(id) is some(saved)
        and verdicts.agree_with(saved, comparison.floor, comparison.flagged_count)
    } else {
      state.verdicts.row(id) is none
    }
  }
}

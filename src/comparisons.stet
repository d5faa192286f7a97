// Comparing a run with its baseline, and knowing when that has to be done again.
//
// A comparison is worked out from a snapshot, outside any change, so uploads may arrive meanwhile.
// It records the revisions of the runs that it read, and counts only while those are the latest.
import ./baselines { baseline_of, may_be_baseline, may_succeed, successor_of }
import ./pooling { has_too_many, results_of, timings_of }
import ./results { Name, Results }
import ./state { Baseline, Basis, Comparison, Run, RunId, Runs, State }
import ./validity { is_valid, starts_are_distinct }
import ./verdicts { Floor, Verdicts }

// Whether this is the basis that the spec asks for.
pub spec fn is_sound(basis: Basis, runs: Runs, id: RunId) -> Bool {
  runs.row(id) is some(run)
    and run.is_comparable()
    and basis.revision == run.revision
    and if basis.baseline is some(used) {
      runs.row(used.run_id) is some(baseline)
        and may_be_baseline(baseline, run)
        and used.revision == baseline.revision
        and every other_id: RunId {
          if runs.row(other_id) is some(other) and may_be_baseline(other, run) {
            other.start_order <= baseline.start_order
          }
        }
    } else {
      every other_id: RunId {
        not (runs.row(other_id) is some(other) and may_be_baseline(other, run))
      }
    }
}

// Returns what a comparison of this run has to be based on now, or none if it isn't comparable.
pub fn basis_of(runs: Runs, id: RunId) -> Basis? {
  claim (result is not none) == (runs.row(id) is some(run) and run.is_comparable())
  claim if result is some(basis) { is_sound(basis, runs, id) }

  run = try runs.get(id)
  if not run.is_comparable() { return none }
  (run_id, baseline) = baseline_of(runs, run)
    else return Basis { revision: run.revision, baseline: none }
  Basis { revision: run.revision, baseline: Baseline { run_id, revision: baseline.revision } }
}

// Returns the run's comparison, unless it has none yet or that is out of date.
pub fn current(state: State, id: RunId) -> Comparison? {
  claim if result is some(comparison) {
    identical(state.comparisons.row(id), result) and is_sound(comparison.basis, state.runs, id)
  }

  claim if starts_are_distinct(state.runs)
      and state.comparisons.row(id) is some(saved)
      and is_sound(saved.basis, state.runs, id) {
    result is not none
  }

  comparison = try state.comparisons.get(id)
  if basis_of(state.runs, id) == comparison.basis { comparison } else { none }
}

// Whether the run is compared or due if it's comparable, and isn't due if it's not.
pub fn is_accounted_for(state: State, id: RunId) -> Bool {
  claim if is_valid(state) { result }
  claim if result and state.runs.row(id) is some(run) and run.is_comparable() {
    state.due.row(id) is not none
      or (state.comparisons.row(id) is some(saved) and is_sound(saved.basis, state.runs, id))
  }

  claim if result and state.due.row(id) is not none {
    state.runs.row(id) is some(run) and run.is_comparable()
  }

  if state.runs.get(id) is some(run) and run.is_comparable() {
    state.due.has(id) or current(state, id) is not none
  } else {
    not state.due.has(id)
  }
}

// Call this once the run has had a shard stored, or has been restored. It marks the runs whose
// verdicts that can change, and returns them.
pub fn mark_due(edit state: State, id: RunId, now: Moment) -> List<RunId> {
  // The runs that are returned become due, and no run stops being due.
  claim every other_id: RunId {
    (state.due.row(other_id) is not none)
      == ((old state).due.row(other_id) is not none or result.has(other_id))
  }

  claim every due_id in result { state.runs.row(due_id) is some(run) and run.is_comparable() }

  // A comparable run is marked, and so is the first of the runs that it could be a baseline for.
  claim if state.runs.row(id) is some(run) and run.is_comparable() {
    result.has(id) and every later_id: RunId {
      if state.runs.row(later_id) is some(later) and may_succeed(later, run) {
        any due_id in result {
          state.runs.row(due_id) is some(successor)
            and may_succeed(successor, run)
            and successor.start_order <= later.start_order
        }
      }
    }
  }

  run = state.runs.get(id) else panic("only a stored run changes")
  if not run.is_comparable() { return [] }

  var affected: List<RunId> = [id]
  if successor_of(state.runs, run) is some(successor) { affected.push(successor) }
  for due_id in affected { state.due.put(due_id, now) }
  affected
}

// Whether these are the verdicts for the shards that are stored for the run and this baseline.
// There are none just if one of the two has too many benchmarks.
pub spec fn are_right(
  judged: Verdicts?,
  state: State,
  id: RunId,
  baseline: Baseline?,
  floor: Floor,
) -> Bool {
  is_over_limit =
    has_too_many(state, id) or (baseline is some(used) and has_too_many(state, used.run_id))
  all = judged else return is_over_limit
  not is_over_limit and every name: Name {
    was = if baseline is some(used) { timings_of(state, used.run_id, name) } else { none }
    verdicts.is_right(all.get(name), timings_of(state, id, name), was, floor)
  }
}

// A comparison that hasn't been saved yet. Other modules can only get one from `draft`.
pub type Draft {
  pub readonly run_id: RunId,
  pub readonly basis: Basis,
  pub readonly floor: Floor,
  pub readonly flagged_count: Int,
  pub readonly verdicts: Verdicts?,  // none if the run or its baseline is over the limit
}
  claim if @verdicts is some(judged) { verdicts.agree_with(judged, @floor, @flagged_count) }

// Compares the run with its baseline, or returns none if that isn't due.
pub fn draft(state: State, id: RunId, floor: Floor) -> Draft? {
  claim (result is not none) == (state.due.row(id) is not none)
  claim if result is some(made) {
    made.run_id == id
      and made.floor == floor
      and is_sound(made.basis, state.runs, id)
      and are_right(made.verdicts, state, id, made.basis.baseline, floor)
  }

  if not state.due.has(id) { return none }
  basis = basis_of(state.runs, id) else panic("a run that's due is comparable")
  judged = judge_shards(state, id, basis.baseline, floor)
  flagged_count = judged?.count((_, verdict) => verdict is :flagged(_)) else 0
  Draft { run_id: id, basis, floor, flagged_count, verdicts: judged }
}

// The limit is applied here, since refusing an upload for it would make what's stored depend on the
// order in which the retries came.
fn judge_shards(state: State, id: RunId, baseline: Baseline?, floor: Floor) -> Verdicts? {
  claim are_right(result, state, id, baseline, floor)

  was = if baseline is some(used) { try results_of(state, used.run_id).timed } else { Results() }
  verdicts.judge(try results_of(state, id).timed, was, floor)
}

pub spec fn is_saved(draft: Draft, state: State) -> Bool {
  identical(state.verdicts.row(draft.run_id), draft.verdicts)
    and state.comparisons.row(draft.run_id) is some(comparison)
    and comparison.basis == draft.basis
    and comparison.floor == draft.floor
    and comparison.flagged_count == draft.flagged_count
    and comparison.is_over_limit == (draft.verdicts is none)
}

// Saves the draft, unless it's out of date. The run then stays due, if it's still comparable.
pub fn save(edit state: State, finished: Draft, now: Moment) {
  claim if is_valid(old state) { is_valid(state) }

  // A draft that's still due and up to date is saved, just as it is.
  claim if is_valid(old state)
      and (old state).due.row(finished.run_id) is not none
      and is_sound(finished.basis, state.runs, finished.run_id) {
    state.due.row(finished.run_id) is none and is_saved(finished, state)
  }

  id = finished.run_id
  if not state.due.has(id) or basis_of(state.runs, id) != finished.basis { return }

  state.put_comparison(finished, now)
}

// Which run is compared with which.
import ./state { Run, RunId, Runs }

// Whether `earlier` is among the runs whose most recent is the baseline of `run`.
pub spec fn may_be_baseline(earlier: Run, run: Run) -> Bool {
  earlier.machine_class == run.machine_class
    and earlier.start_order < run.start_order
    and earlier.is_complete()
}

// Returns the most recent complete run of the same class that started before this one.
pub fn baseline_of(runs: Runs, run: Run) -> (RunId, Run)? {
  claim if result is some((id, baseline)) {
    runs.row(id) == some(baseline) and may_be_baseline(baseline, run)
  }

  claim every id: RunId {
    if runs.row(id) is some(other) and may_be_baseline(other, run) { result is not none }
  }

  tested claim every id: RunId {
    if runs.row(id) is some(other) and may_be_baseline(other, run) {
      result is some((_, baseline)) and other.start_order <= baseline.start_order
    }
  }

  complete_runs = runs.all_by(it => it.complete).under(run.machine_class)
  earlier = complete_runs.before((run.machine_class, run.start_order))
  earlier.reversed().limit(1).to_list().first()
}

// Returns the run whose baseline this one is, once this one is complete.
pub fn successor_of(runs: Runs, run: Run) -> RunId? {
  complete_runs = runs.all_by(it => it.complete).under(run.machine_class)
  later = complete_runs.after((run.machine_class, run.start_order))
  later.limit(1).keys().first()
}

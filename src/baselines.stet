// Which run is compared with which.
import ./state { MachineClass, Run, RunId, Runs }

// Whether `earlier` is among the runs whose most recent is the baseline of `run`.
pub spec fn may_be_baseline(earlier: Run, run: Run) -> Bool {
  earlier.machine_class == run.machine_class
    and earlier.start_order < run.start_order
    and earlier.is_complete()
    and earlier.withdrawal_reason is none
}

// Returns the most recent comparable run of the same class that started before this one.
pub fn baseline_of(runs: Runs, run: Run) -> (RunId, Run)? {
  claim if result is some((id, baseline)) {
    runs.row(id) == some(baseline) and may_be_baseline(baseline, run)
  }

  claim every id: RunId {
    if runs.row(id) is some(other) and may_be_baseline(other, run) {
      result is some((_, baseline)) and other.start_order <= baseline.start_order
    }
  }

  id = try last_comparable_before(runs, place_of(run))
  found = runs.get(id) else panic("an index lists only stored runs")
  if found.machine_class == run.machine_class { (id, found) } else { none }
}

// Returns the run whose baseline this one is, whenever this one is comparable.
pub fn successor_of(runs: Runs, run: Run) -> RunId? {
  claim if result is some(id) {
    runs.row(id) is some(successor) and may_succeed(successor, run)
  }

  claim every other_id: RunId {
    if runs.row(other_id) is some(other) and may_succeed(other, run) {
      result is some(id)
        and runs.row(id) is some(successor)
        and successor.start_order <= other.start_order
    }
  }

  id = try first_comparable_after(runs, place_of(run))
  found = runs.get(id) else panic("an index lists only stored runs")
  if found.machine_class == run.machine_class { id } else { none }
}

// Whether `later` is among the runs whose first is the successor of `run`.
pub spec fn may_succeed(later: Run, run: Run) -> Bool {
  later.machine_class == run.machine_class
    and later.start_order > run.start_order
    and later.is_comparable()
}

// Returns the class's first complete run whose `start_order` is above this one. It may be
// withdrawn.
pub fn next_complete(runs: Runs, class: MachineClass, after: Int) -> (RunId, Run)? {
  claim if result is some((id, next)) {
    runs.row(id) == some(next) and is_complete_after(next, class, after)
  }

  claim every id: RunId {
    if runs.row(id) is some(other) and is_complete_after(other, class, after) {
      result is some((_, next)) and next.start_order <= other.start_order
    }
  }

  id = try first_complete_after(runs, (class, after))
  found = runs.get(id) else panic("an index lists only stored runs")
  if found.machine_class == class { (id, found) } else { none }
}

pub spec fn is_complete_after(run: Run, class: MachineClass, after: Int) -> Bool {
  run.machine_class == class and run.start_order > after and run.is_complete()
}

// A run's key in the indexes of complete and comparable runs. The walks below don't narrow those to
// one class, since the prover then loses track of its order.
type Place = (MachineClass, Int)

fn place_of(run: Run) -> Place { (run.machine_class, run.start_order) }

fn last_comparable_before(runs: Runs, end: Place) -> RunId? {
  claim every other_id: RunId {
    if runs.row(other_id) is some(other) and other.is_comparable() and place_of(other) < end {
      result is some(id) and runs.row(id) is some(found) and place_of(other) <= place_of(found)
    }
  }

  claim if result is some(id) {
    runs.row(id) is some(found) and found.is_comparable() and place_of(found) < end
  }

  runs.all_by(it => it.comparable).reversed().before(end).limit(1).keys().first()
}

fn first_comparable_after(runs: Runs, start: Place) -> RunId? {
  claim every other_id: RunId {
    if runs.row(other_id) is some(other) and other.is_comparable() and start < place_of(other) {
      result is some(id) and runs.row(id) is some(found) and place_of(found) <= place_of(other)
    }
  }

  claim if result is some(id) {
    runs.row(id) is some(found) and found.is_comparable() and start < place_of(found)
  }

  runs.all_by(it => it.comparable).after(start).limit(1).keys().first()
}

fn first_complete_after(runs: Runs, start: Place) -> RunId? {
  claim every other_id: RunId {
    if runs.row(other_id) is some(other) and other.is_complete() and start < place_of(other) {
      result is some(id) and runs.row(id) is some(found) and place_of(found) <= place_of(other)
    }
  }

  claim if result is some(id) {
    runs.row(id) is some(found) and found.is_complete() and start < place_of(found)
  }

  runs.all_by(it => it.complete).after(start).limit(1).keys().first()
}

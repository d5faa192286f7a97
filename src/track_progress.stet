// How far each class's tracks have got, and what a change to a run does to that. A class is in one
// of three states, from each of which src/track_updates.stet takes it on:
// - It has no `Progress` for this floor, so its tracks start over from its first run.
// - It `needs_redo`, so what one run did to its tracks is taken back first.
// - Otherwise its tracks are right as far as they go, and only later runs have to be added.
import ./baselines { is_complete_after, next_complete }
import ./state { MachineClass, Progress, RunId, State }
import ./verdicts { Floor }

// Raise this if tracks that an earlier build saved won't do, and they're then worked out again.
const version = 2

// The progress of a class that has no tracks yet.
pub fn at_start(floor: Floor) -> Progress { Progress { floor, version } }

// Returns the class's progress, or none if its tracks have to start over.
pub fn progress_at(state: State, class: MachineClass, floor: Floor) -> Progress? {
  progress = try state.progress.get(class)
  if progress.floor == floor and progress.version == version { progress } else { none }
}

// Whether what the run at `reach` did to the tracks can't be relied on. Its tracks may have been
// saved only in part, or the run may have changed since, or both. Nothing records which, since the
// remedy is the same: the run is taken back, and then taken again.
pub fn needs_redo(progress: Progress) -> Bool { progress.through < progress.reach }

// Whether the class's tracks have been through each of its complete runs, at this floor.
pub spec fn is_caught_up(state: State, class: MachineClass, floor: Floor) -> Bool {
  through = if state.progress.row(class) is some(done)
      and done.floor == floor
      and done.version == version {
    done.through
  } else {
    0
  }

  every id: RunId {
    not (state.runs.row(id) is some(run) and is_complete_after(run, class, through))
  }
}

pub fn is_behind(state: State, class: MachineClass, floor: Floor) -> Bool {
  claim result == not is_caught_up(state, class, floor)

  next_complete(state.runs, class, progress_at(state, class, floor)?.through else 0) is not none
}

// Returns the classes that are behind. It looks at two runs of each class at most.
pub fn classes_behind(state: State, floor: Floor) -> List<MachineClass> {
  var behind = List<MachineClass>()
  var next = state.runs.all_by(it => it.complete).limit(1).values()
  while next.pop() is some(run) {
    class = run.machine_class
    if is_behind(state, class, floor) { behind.push(class) }
    next = state.runs.all_by(it => it.complete).after((class, Int.max_value())).limit(1).values()
  }

  behind
}

// Call this once the run has been withdrawn or restored, or has had a shard stored while it isn't
// withdrawn.
pub fn note_change(edit state: State, id: RunId) {
  run = state.runs.get(id) else panic("only a stored run changes")
  progress = state.progress.get(run.machine_class) else return
  if not run.is_complete() { return }

  // Only the run at `reach` can be taken back, so a change to an earlier one starts the class over.
  if run.start_order < progress.reach {
    state.progress.remove(run.machine_class)
  } else if run.start_order == progress.through {
    state.progress.put(run.machine_class, with_last_run_to_redo(progress))
  }
}

// Moves `through` back to just before the last run, and leaves `reach` at that run. `through` is
// only a bound, so it needn't be the start of one of this class's runs.
fn with_last_run_to_redo(progress: Progress) -> Progress {
  Progress { ..progress, through: progress.through - 1, latest_run_id: progress.previous_run_id }
}

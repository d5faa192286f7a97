// Accepting regressions that were meant, and undoing that.
import ./regressions { is_behind, progress_at }
import ./results { Name, Timing }
import ./state { Acceptance, Accepted, MachineClass, RunId, State }
import ./tracks { Mark, Track }
import ./verdicts { Floor }

pub type Refusal = comparing | not_open

// Stores the acceptance if each of its regressions is on the class's current list.
pub fn accept(
  edit state: State,
  class: MachineClass,
  id: Text,
  acceptance: Acceptance,
  floor: Floor,
) {
  if is_behind(state, class, floor) { fail Refusal.comparing }

  // No later run has timed a listed benchmark, and its own run took just the accepted time. So its
  // track starts again from there, and no run has to be read.
  for accepted in acceptance.regressions {
    mark = listed_mark(state, class, accepted) else fail Refusal.not_open
    state.tracks.put((class, accepted.benchmark), Track.starting_at(mark))
  }

  state.acceptances.insert((class, id), acceptance)
}

// Returns the benchmark's latest time, if it's open and that's the one that was accepted.
fn listed_mark(state: State, class: MachineClass, accepted: Accepted) -> Mark? {
  track = try state.tracks.get((class, accepted.benchmark))
  run = try state.runs.get(accepted.run_id)
  seen = Mark { run: run.start_order, time: accepted.time_ns }
  if track.open_since is not none and track.latest == seen { seen } else { none }
}

// Returns false if the class has no such acceptance.
pub fn undo(edit state: State, class: MachineClass, id: Text) -> Bool {
  if not state.acceptances.has((class, id)) { return false }
  state.acceptances.remove((class, id))
  state.progress.remove(class)
  true
}

// Returns the times that were accepted at this run. They're read oldest first, so the later wins.
pub fn times_at(state: State, run_id: RunId) -> Map<Name, Timing> {
  var times = Map<Name, Timing>()
  for row in state.acceptances.all_with_key(it => it.run, run_id) {
    for accepted in row.value().regressions {
      if accepted.run_id == run_id { times[accepted.benchmark] = accepted.time_ns }
    }
  }

  times
}

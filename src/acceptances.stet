// Accepting regressions that were meant, and undoing that.
import ./benchmark_track { Mark, Track }
import ./results { Name, Timing }
import ./state { Acceptance, Accepted, MachineClass, RunId, State }
import ./track_progress { is_behind, is_caught_up }
import ./verdicts { Floor }

pub type Refusal = comparing | not_open

// Whether the benchmark is open, and this is its latest run and time.
spec fn is_listed(state: State, class: MachineClass, accepted: Accepted) -> Bool {
  state.tracks.row((class, accepted.benchmark)) is some(track)
    and track.open_since is not none
    and track.latest.time == accepted.time_ns
    and state.runs.row(accepted.run_id)?.start_order == track.latest.run
}

spec fn has_same_verdicts(after: State, before: State) -> Bool {
  identical(after.runs, before.runs)
    and identical(after.shards, before.shards)
    and identical(after.comparisons, before.comparisons)
    and identical(after.verdicts, before.verdicts)
    and identical(after.due, before.due)
}

// Stores the acceptance if each of its regressions is on the class's current list.
pub fn accept(
  edit state: State,
  class: MachineClass,
  id: Text,
  acceptance: Acceptance,
  floor: Floor,
) {
  claim if succeeds {
    is_caught_up(old state, class, floor)
      and (every accepted in acceptance.regressions { is_listed(old state, class, accepted) })
      and identical(state.acceptances.row((class, id)), some(acceptance))
  }

  claim if is_caught_up(old state, class, floor)
      and every accepted in acceptance.regressions { is_listed(old state, class, accepted) } {
    succeeds
  }

  claim if fails { identical(state, old state) }
  claim has_same_verdicts(state, old state)

  if is_behind(state, class, floor) { fail Refusal.comparing }

  var marks = Map<Name, Mark>()
  for at, accepted in acceptance.regressions {
    invariant every i in 0..at { is_listed(state, class, acceptance.regressions[i]) }

    marks[accepted.benchmark] = listed_mark(state, class, accepted) else fail Refusal.not_open
  }

  // No later run has timed a listed benchmark, and its own run took just the accepted time. So its
  // track starts again from there, and no run has to be read.
  for name, mark in marks { state.tracks.put((class, name), Track.starting_at(mark)) }
  state.acceptances.insert((class, id), acceptance)
}

fn listed_mark(state: State, class: MachineClass, accepted: Accepted) -> Mark? {
  claim (result is not none) == is_listed(state, class, accepted)

  track = try state.tracks.get((class, accepted.benchmark))
  run = try state.runs.get(accepted.run_id)
  seen = Mark { run: run.start_order, time: accepted.time_ns }
  if track.open_since is not none and track.latest == seen { seen } else { none }
}

// Returns false if the class has no such acceptance.
pub fn undo(edit state: State, class: MachineClass, id: Text) -> Bool {
  claim result == ((old state).acceptances.row((class, id)) is not none)
  claim state.acceptances.row((class, id)) is none
  claim state.acceptances.differs_only_at((old state).acceptances, (class, id))
  claim has_same_verdicts(state, old state)

  if not state.acceptances.has((class, id)) { return false }
  state.acceptances.remove((class, id))
  state.progress.remove(class)
  true
}

// Returns the times that were accepted at this run. They're read oldest first, so the later wins.
pub fn times_at(state: State, run_id: RunId) -> Map<Name, Timing> {
  var times = Map<Name, Timing>()
  for row in state.acceptances.all_with_key(it => it.run, run_id) {
    for accepted in row.value().regressions {
      if accepted.run_id == run_id { times[accepted.benchmark] = accepted.time_ns }
    }
  }

  times
}

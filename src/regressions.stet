// Keeping each class's tracks up to date with its runs.
//
// A new latest run only touches the tracks of its own benchmarks. Anything that changes the past
// removes the class's `Progress`, and its tracks are then cleared and worked out from its first
// run.
//
// Only one task may call `clear`, `draft` and `save`, since a draft builds on the tracks that it
// read.
import ./acceptances
import ./baselines { next_complete }
import ./pooling { results_of }
import ./results { Name, Results }
import ./state { MachineClass, Progress, RunId, State }
import ./tracks { Track }
import ./verdicts { Floor }

type Count = Int where 1 <= it <= 1_000_000

// How the work is cut up. None of these limits what a class may have.
pub data Portions {
  // A draft takes no more runs once it has read this many shards, so that other classes get turns.
  shards: Count = 1_000,
  // Nor once it holds more than this many tracks.
  tracks: Count = 50_000,
  // Uploads wait for a change, so one saves or removes only this many tracks.
  batch: Count = 5_000,
}

// Returns the class's progress, or none if its tracks have to start over.
pub fn progress_at(state: State, class: MachineClass, floor: Floor) -> Progress? {
  progress = try state.progress.get(class)
  if progress.floor == floor { progress } else { none }
}

// Whether the class has a complete run that its tracks haven't been through, at this floor.
pub fn is_behind(state: State, class: MachineClass, floor: Floor) -> Bool {
  next_complete(state.runs, class, progress_at(state, class, floor)?.through else 0) is not none
}

// Returns the classes that are behind. It looks at two runs of each class at most.
pub fn classes_behind(state: State, floor: Floor) -> List<MachineClass> {
  var behind = List<MachineClass>()
  var next = state.runs.all_by(it => it.complete).limit(1).values()
  while next.pop() is some(run) {
    class = run.machine_class
    if is_behind(state, class, floor) { behind.push(class) }
    next = state.runs.all_by(it => it.complete).after((class, Int.max_value())).limit(1).values()
  }

  behind
}

// Call this once a shard of the run has been stored.
pub fn note_upload(edit state: State, id: RunId) {
  run = state.runs.get(id) else panic("a stored shard has a run")
  progress = state.progress.get(run.machine_class) else return
  if run.is_complete() and run.start_order <= progress.reach {
    state.progress.remove(run.machine_class)
  }
}

// Removes a batch of the class's tracks. Once none are left, it's ready for its first run.
pub fn clear(edit state: State, class: MachineClass, floor: Floor, portions: Portions) {
  removed = state.tracks.remove_range(:under(class), portions.batch)
  if removed.size < portions.batch {
    state.progress.put(class, Progress { floor })
  } else {
    state.progress.remove(class)
  }
}

// What a class's next runs do to its tracks. It's worked out from a snapshot, outside any change.
pub type Draft {
  class: MachineClass,
  from: Int,                      // the class's `through` before these runs
  revisions: List<(RunId, Int)>,  // of the runs that it read, in order
  end: Progress,
  batches: List<List<(Name, Track)>>,
}

pub fn Draft.batch_count(self) -> Size { @batches.size }

// Takes the tracks through the class's next complete runs. Its progress has to be stored.
pub fn draft(state: State, class: MachineClass, portions: Portions) -> Draft {
  start = state.progress.get(class) else panic("a class is cleared before it's drafted")
  var end = copy start, revisions = List<(RunId, Int)>()
  var changed = Map<Name, Track>(), shards_read = 0
  while shards_read < portions.shards and changed.size <= portions.tracks {
    (id, run) = next_complete(state.runs, class, end.through) else break
    counted = results_of(state, id)
    if counted is not none { end.latest_run_id = id }

    // An acceptance stands even if its run no longer has the benchmark, or is over the limit.
    (timed, accepted) = (counted else Results(), acceptances.times_at(state, id))
    for name in timed.keys() + accepted.keys().filter(name => not timed.has(name)) {
      was = changed.get(name) else state.tracks.get((class, name))

      // An earlier draft may have been saved in part.
      if was is some(track) and track.latest.run >= run.start_order { continue }
      changed[name] = tracks.advance(
        was,
        run.start_order,
        accepted.get(name),
        timed.get(name),
        start.floor,
      ) else panic("a benchmark that's timed or accepted has a track")
    }

    end.through = run.start_order
    end.reach = max(end.reach, run.start_order)
    revisions.push((id, run.revision))
    shards_read += run.shard_count()
  }

  Draft { class, from: start.through, revisions, end, batches: in_batches(changed, portions.batch) }
}

// There's always a last batch, even if it's empty, since saving that records the progress.
fn in_batches(take changed: Map<Name, Track>, size: Count) -> List<List<(Name, Track)>> {
  var batches = List<List<(Name, Track)>>(), batch = List<(Name, Track)>()
  for name, track in changed {
    if batch.size == size { batches.push(replace(edit batch, [])) }
    batch.push((name, track))
  }

  batches.push(batch)
  batches
}

// Whether the draft's runs are still the class's next complete ones, with the same shards.
fn Draft.is_current(self, state: State) -> Bool {
  if progress_at(state, @class, @end.floor)?.through != @from { return false }

  var after = @from
  for (read_id, revision) in @revisions {
    (id, run) = next_complete(state.runs, @class, after) else return false
    if id != read_id or run.revision != revision { return false }
    after = run.start_order
  }

  true
}

// Saves one of the draft's batches, which have to be saved in order. If the draft is out of date,
// it returns false, and the rest has to be dropped.
pub fn save(edit state: State, finished: Draft, batch: Int) -> Bool {
  if not finished.is_current(state) { return false }

  for (name, track) in finished.batches[batch] { state.tracks.put((finished.class, name), track) }
  if batch == finished.batch_count() - 1 {
    state.progress.put(finished.class, finished.end)
  } else {
    _ = state.progress.update(finished.class, progress => { progress.reach = finished.end.reach })
  }

  true
}

// Keeping each class's tracks up to date with its runs.
//
// A new latest run only touches the tracks of its own benchmarks, and those that it replaces are
// kept. So if that run changes, it's taken again from those, and no other is read. Anything that
// changes the earlier past removes the class's `Progress`, and its tracks are then cleared and
// worked out from its first run.
//
// Only one task may call `clear`, `draft` and `save`, since a draft builds on the tracks that it
// read.
import ./acceptances
import ./baselines { next_complete }
import ./benchmark_track { Track }
import ./pooling { Pooled, results_of }
import ./results { Name, Results, Timing, Timings }
import ./state { MachineClass, Progress, Replaced, Run, RunId, State }
import ./track_progress { needs_redo, progress_at }
import ./verdicts { Floor }

type Count = Int where 1 <= it <= 1_000_000

// How the work is cut up. None of these limits what a class may have.
pub data Portions {
  // A draft may end once it has read this many shards, so that other classes get turns.
  shards: Count = 1_000,
  // It takes no more runs once it holds more than this many tracks in memory. A class with more
  // benchmarks than that may have its tracks saved again every few runs, which is far slower.
  tracks: Count = 100_000,
  // Uploads wait for a change, so one saves or removes only this many tracks.
  batch: Count = 2_000,
}

// Saving a track takes about as long as reading this many results, or opening one shard.
const results_per_track = 30

// A draft gives way to other classes only once its reading has cost as much as its saving will. So
// going through a history takes time in step with its results, however they're sharded.
fn Portions.is_full(self, track_count: Int, shards_read: Int, results_read: Int) -> Bool {
  is_worth_saving = shards_read + results_read / results_per_track >= track_count
  track_count > @tracks or (shards_read >= @shards and is_worth_saving)
}

// Removes a batch of the class's tracks. Once none are left, it's ready for its first run.
pub fn clear(edit state: State, class: MachineClass, floor: Floor, portions: Portions) {
  removed = state.tracks.remove_range(:under(class), portions.batch)
  if removed.size < portions.batch {
    state.progress.put(class, track_progress.at_start(floor))
  } else {
    state.progress.remove(class)
  }
}

// A benchmark's track as it's to be saved, and as it was before the run that made it so.
data Update { now: Track?, was: Track? = none }

// What a class's next runs do to its tracks. It's worked out from a snapshot, outside any change.
pub type Draft {
  class: MachineClass,
  from: Int,                      // the class's `through` before these runs
  revisions: List<(RunId, Int)>,  // of the runs that it read, in order
  end: Progress,
  batches: List<List<(Name, Update)>>,
}

pub fn Draft.batch_count(self) -> Size { @batches.size }

// Takes the tracks through the class's next complete runs, or returns none if they have to be
// cleared first.
pub fn draft(state: State, class: MachineClass, floor: Floor, portions: Portions) -> Draft? {
  start = try progress_at(state, class, floor)
  var end = copy start, revisions = List<(RunId, Int)>()
  var changed = Map<Name, Update>(), batch_size: Int = portions.batch

  // The run at `reach` has changed or was saved only in part, so what it did is taken back first.
  // These lead the draft's batches, which are no smaller than the rows. So by the time that a batch
  // overwrites the row with its number, each track that the row was for has been saved again.
  is_redo = needs_redo(start)
  if is_redo {
    for row in state.replaced.all().under(class) {
      replaced = row.value()
      batch_size = max(batch_size, replaced.size)
      for it in replaced { changed[it.benchmark] = Update { now: it.track } }
    }
  }

  var shards_read = 0, results_read = 0
  while next_complete(state.runs, class, end.through) is some((id, run)) {
    var latest_run_id = copy end.latest_run_id

    // Neither a withdrawn run's timings count, nor the times that were accepted from it.
    if not run.is_withdrawn() {
      Pooled { timed, read_count } = results_of(state, id)
      if timed is not none { latest_run_id = id }
      accepted = acceptances.times_at(state, id)
      add_run(edit changed, state, run, accepted, timed else Results(), floor)
      results_read += read_count
    }

    end = Progress {
      ..end,
      through: run.start_order,
      reach: max(end.reach, run.start_order),
      latest_run_id,
      previous_run_id: end.latest_run_id,
    }

    revisions.push((id, run.revision))
    shards_read += run.shard_count()
    if portions.is_full(changed.size, shards_read, results_read) { break }

    // A redo goes no further than its run, since `replaced` can only be for one.
    if is_redo and end.through == start.reach { break }
  }

  Draft { class, from: start.through, revisions, end, batches: in_batches(changed, batch_size) }
}

spec fn track_in(changed: Map<Name, Update>, state: State, run: Run, name: Name) -> Track? {
  if changed.get(name) is some(update) {
    update.now
  } else {
    state.tracks.row((run.machine_class, name))
  }
}

spec fn after_run(was: Track?, run: Run, accepted: Timing?, now: Timings?, floor: Floor) -> Track? {
  if was is some(track) and track.latest.run >= run.start_order { return was }
  benchmark_track.advance(was, run.start_order, accepted, now, floor)
}

// Takes the tracks through one run. Those that aren't in `changed` are as they're stored.
fn add_run(
  edit changed: Map<Name, Update>,
  state: State,
  run: Run,
  accepted: Map<Name, Timing>,
  timed: Results,
  floor: Floor,
) {
  claim every name: Name {
    was = track_in(old changed, state, run, name)
    track_in(changed, state, run, name)
      == after_run(was, run, accepted.get(name), timed.get(name), floor)
  }

  for name, timings in timed {
    invariant every other: Name {
      was = track_in(old changed, state, run, other)
      track_in(changed, state, run, other)
        == if timed.has(other) and not _rest.has(other) {
          after_run(was, run, accepted.get(other), timed.get(other), floor)
        } else {
          was
        }
    }

    advance(edit changed, state, run, name, accepted.get(name), timings, floor)
  }

  // An acceptance stands even if its run no longer has the benchmark, or is over the limit.
  for name, time in accepted {
    invariant every other: Name {
      was = track_in(old changed, state, run, other)
      track_in(changed, state, run, other)
        == if timed.has(other) or not _rest.has(other) {
          after_run(was, run, accepted.get(other), timed.get(other), floor)
        } else {
          was
        }
    }

    if not timed.has(name) { advance(edit changed, state, run, name, time, none, floor) }
  }
}

fn advance(
  edit changed: Map<Name, Update>,
  state: State,
  run: Run,
  name: Name,
  accepted: Timing?,
  now: Timings?,
  floor: Floor,
) {
  edit update = changed.get_or_insert_by(name, () => Update {
    now: state.tracks.get((run.machine_class, name)),
  })

  // An earlier draft may have been saved in part.
  if update.now is some(track) and track.latest.run >= run.start_order { return }
  update.was = update.now
  update.now = benchmark_track.advance(update.was, run.start_order, accepted, now, floor)
}

// There's always a last batch, even if it's empty, since saving that records the progress.
fn in_batches(take changed: Map<Name, Update>, size: Int) -> List<List<(Name, Update)>> {
  var batches = List<List<(Name, Update)>>(), batch = List<(Name, Update)>()
  for name, update in take changed {
    if batch.size == size { batches.push(replace(edit batch, [])) }
    batch.push((name, update))
  }

  batches.push(batch)
  batches
}

// Whether the draft's runs are still the class's next complete ones, and haven't changed.
fn Draft.is_current(self, state: State) -> Bool {
  if progress_at(state, @class, @end.floor)?.through != @from { return false }

  var after = @from
  for (read_id, revision) in @revisions {
    (id, run) = next_complete(state.runs, @class, after) else return false
    if id != read_id or run.revision != revision { return false }
    after = run.start_order
  }

  true
}

// Saves one of the draft's batches, which have to be saved in order. If the draft is out of date,
// it returns false, and the rest has to be dropped.
pub fn save(edit state: State, finished: Draft, batch: Int) -> Bool {
  if not finished.is_current(state) { return false }

  (class, reach) = (finished.class, finished.end.reach)
  if state.progress.get(class)?.reach != reach { forget_replaced(edit state, class, from: 0) }

  var replaced = List<Replaced>()
  for (benchmark, update) in finished.batches[batch] {
    match update.now {
      some(track) => state.tracks.put((class, benchmark), track)
      none => state.tracks.remove((class, benchmark))
    }

    if update.now?.latest.run == reach { replaced.push(Replaced { benchmark, track: update.was }) }
  }

  state.replaced.put((class, batch), replaced)
  if batch == finished.batch_count() - 1 {
    forget_replaced(edit state, class, from: batch + 1)
    state.progress.put(class, finished.end)
  } else {
    _ = state.progress.update(class, progress => { progress.reach = reach })
  }

  true
}

fn forget_replaced(edit state: State, class: MachineClass, from: Int) {
  for key in state.replaced.all().under(class).from((class, from)).keys() {
    state.replaced.remove(key)
  }
}

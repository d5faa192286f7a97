// Keeping each class's tracks up to date with its runs.
//
// The work is done a draft at a time. A draft is worked out from a snapshot, touches only the
// tracks of its own runs' benchmarks, and is saved in batches. src/track_progress.stet says where
// it starts from, and src/replaced_tracks.stet keeps what it needs to take a run back.
//
// Only one task may call `clear`, `draft` and `save`, since a draft builds on the tracks that it
// read.
import ./acceptances
import ./baselines { next_complete }
import ./benchmark_track { Track }
import ./pooling { Pooled, results_of }
import ./replaced_tracks
import ./results { Name, Results, Timing, Timings }
import ./state { MachineClass, Progress, Replaced, Run, RunId, State }
import ./track_progress { needs_redo, progress_at }
import ./verdicts { Floor }

type Count = Int where 1 <= it <= 1_000_000

// How the work is cut up. None of these limits what a class may have.
pub data Portions {
  // A draft may end once it has read this many shards, so that other classes get turns.
  shards: Count = 1_000,
  // It takes no more runs once it holds more than this many tracks in memory. A class with more
  // benchmarks than that may have its tracks saved again every few runs, which is far slower.
  tracks: Count = 100_000,
  // Uploads wait for a change, so one saves or removes only this many tracks.
  batch: Count = 2_000,
}

// Removes a batch of the class's tracks. Once none are left, it's ready for its first run.
pub fn clear(edit state: State, class: MachineClass, floor: Floor, portions: Portions) {
  removed = state.tracks.remove_range(:under(class), portions.batch)
  if removed.size < portions.batch {
    state.progress.put(class, track_progress.at_start(floor))
  } else {
    state.progress.remove(class)
  }
}

// A benchmark's track as it's to be saved, and as it was before the run that made it so.
data Update { now: Track?, was: Track? = none }

// The part of a draft that one change saves.
data Batch {
  updates: List<(Name, Update)> = [],
  // The rows of replaced tracks that aren't needed after this batch, since it or an earlier one
  // saves each of their benchmarks again.
  spent_rows: List<Int> = [],
}

// What a class's next runs do to its tracks.
pub type Draft {
  class: MachineClass,
  from: Int,                      // the class's `through` before these runs
  revisions: List<(RunId, Int)>,  // of the runs that it read, in order
  end: Progress,
  batches: List<Batch>,
}

pub fn Draft.batch_count(self) -> Size { @batches.size }

// Takes the tracks through the class's next complete runs, or returns none if they have to be
// cleared first.
pub fn draft(state: State, class: MachineClass, floor: Floor, portions: Portions) -> Draft? {
  start = try progress_at(state, class, floor)
  var walk = Walk { class, progress: start }
  if needs_redo(start) { walk.redo(state, portions) } else { walk.take_runs(state, portions) }

  Draft {
    class,
    from: start.through,
    revisions: take walk.revisions,
    end: take walk.progress,
    batches: in_batches(take walk.changed, take walk.taken_back, portions.batch),
  }
}

// A draft as it's being worked out.
data Walk {
  class: MachineClass,
  progress: Progress,
  changed: Map<Name, Update> = Map(),
  taken_back: List<replaced_tracks.Row> = [],
  revisions: List<(RunId, Int)> = [],
  shards_read: Int = 0,
  results_read: Int = 0,
}

// Takes back what the run at `reach` did, and goes as far as that run again. Later runs are left
// for the next draft, since the replaced tracks can only be kept for one run at a time.
fn Walk.redo(edit self, state: State, portions: Portions) {
  @taken_back = replaced_tracks.rows_of(state, @class)
  for row in @taken_back {
    for it in row.tracks { @changed[it.benchmark] = Update { now: it.track } }
  }

  @take_runs(state, portions, last_start: @progress.reach)
}

// Takes the next complete runs, until it has a full portion or none is left up to `last_start`.
fn Walk.take_runs(edit self, state: State, portions: Portions, last_start: Int = Int.max_value()) {
  while @progress.through < last_start {
    (id, run) = next_complete(state.runs, @class, @progress.through) else break
    @take_run(state, id, run)
    if @is_full(portions) { break }
  }
}

fn Walk.take_run(edit self, state: State, id: RunId, run: Run) {
  var latest_run_id = copy @progress.latest_run_id

  // Neither a withdrawn run's timings count, nor the times that were accepted from it.
  if not run.is_withdrawn() {
    Pooled { timed, read_count } = results_of(state, id)
    if timed is not none { latest_run_id = id }
    accepted = acceptances.times_at(state, id)
    add_run(edit @changed, state, run, accepted, timed else Results(), @progress.floor)
    @results_read += read_count
  }

  @progress = Progress {
    ..@progress,
    through: run.start_order,
    reach: max(@progress.reach, run.start_order),
    latest_run_id,
    previous_run_id: @progress.latest_run_id,
  }

  @revisions.push((id, run.revision))
  @shards_read += run.shard_count()
}

// Saving a track takes about as long as reading this many results, or opening one shard.
const results_per_track = 30

// A draft gives way to other classes only once its reading has cost as much as its saving will. So
// going through a history takes time in step with its results, however they're sharded.
fn Walk.is_full(self, portions: Portions) -> Bool {
  is_worth_saving = @shards_read + @results_read / results_per_track >= @changed.size
  @changed.size > portions.tracks or (@shards_read >= portions.shards and is_worth_saving)
}

spec fn track_in(changed: Map<Name, Update>, state: State, run: Run, name: Name) -> Track? {
  if changed.get(name) is some(update) {
    update.now
  } else {
    state.tracks.row((run.machine_class, name))
  }
}

spec fn after_run(was: Track?, run: Run, accepted: Timing?, now: Timings?, floor: Floor) -> Track? {
  if was is some(track) and track.latest.run >= run.start_order { return was }
  benchmark_track.advance(was, run.start_order, accepted, now, floor)
}

// Takes the tracks through one run. Those that aren't in `changed` are as they're stored.
fn add_run(
  edit changed: Map<Name, Update>,
  state: State,
  run: Run,
  accepted: Map<Name, Timing>,
  timed: Results,
  floor: Floor,
) {
  claim every name: Name {
    was = track_in(old changed, state, run, name)
    track_in(changed, state, run, name)
      == after_run(was, run, accepted.get(name), timed.get(name), floor)
  }

  for name, timings in timed {
    invariant every other: Name {
      was = track_in(old changed, state, run, other)
      track_in(changed, state, run, other)
        == if timed.has(other) and not _rest.has(other) {
          after_run(was, run, accepted.get(other), timed.get(other), floor)
        } else {
          was
        }
    }

    advance(edit changed, state, run, name, accepted.get(name), timings, floor)
  }

  // An acceptance stands even if its run no longer has the benchmark, or is over the limit.
  for name, time in accepted {
    invariant every other: Name {
      was = track_in(old changed, state, run, other)
      track_in(changed, state, run, other)
        == if timed.has(other) or not _rest.has(other) {
          after_run(was, run, accepted.get(other), timed.get(other), floor)
        } else {
          was
        }
    }

    if not timed.has(name) { advance(edit changed, state, run, name, time, none, floor) }
  }
}

fn advance(
  edit changed: Map<Name, Update>,
  state: State,
  run: Run,
  name: Name,
  accepted: Timing?,
  now: Timings?,
  floor: Floor,
) {
  edit update = changed.get_or_insert_by(name, () => Update {
    now: state.tracks.get((run.machine_class, name)),
  })

  // An earlier draft may have been saved in part.
  if update.now is some(track) and track.latest.run >= run.start_order { return }
  update.was = update.now
  update.now = benchmark_track.advance(update.was, run.start_order, accepted, now, floor)
}

// There's always a last batch, even if it's empty, since saving that records the progress.
fn in_batches(
  take changed: Map<Name, Update>,
  take taken_back: List<replaced_tracks.Row>,
  size: Int,
) -> List<Batch> {
  var batches: List<Batch> = [Batch {}]

  // These go first, a row at a time, so that rows don't pile up if redos keep being cut short.
  for row in take taken_back {
    for it in take row.tracks {
      update = changed.swap_remove(it.benchmark) else continue  // An earlier row had it too.
      add_update(edit batches, it.benchmark, update, size)
    }

    batches[batches.size - 1].spent_rows.push(row.number)
  }

  for name, update in take changed { add_update(edit batches, name, update, size) }
  batches
}

fn add_update(edit batches: List<Batch>, take name: Name, update: Update, size: Int) {
  if batches[batches.size - 1].updates.size == size { batches.push(Batch {}) }
  batches[batches.size - 1].updates.push((name, update))
}

// Whether the draft's runs are still the class's next complete ones, and haven't changed.
fn Draft.is_current(self, state: State) -> Bool {
  if progress_at(state, @class, @end.floor)?.through != @from { return false }

  var after = @from
  for (read_id, revision) in @revisions {
    (id, run) = next_complete(state.runs, @class, after) else return false
    if id != read_id or run.revision != revision { return false }
    after = run.start_order
  }

  true
}

// Saves one of the draft's batches, which have to be saved in order. If the draft is out of date,
// it returns false, and the rest has to be dropped.
pub fn save(edit state: State, finished: Draft, batch: Int) -> Bool {
  if not finished.is_current(state) { return false }

  (class, reach) = (finished.class, finished.end.reach)
  extend_reach(edit state, class, reach)
  save_batch(edit state, class, reach, finished.batches[batch])

  // Until this, the class `needs_redo`, which is what mends a draft that's saved only in part.
  if batch == finished.batch_count() - 1 { state.progress.put(class, finished.end) }
  true
}

// Once any track gets to a later run, that's the one that can be taken back.
fn extend_reach(edit state: State, class: MachineClass, reach: Int) {
  if state.progress.get(class)?.reach == reach { return }
  replaced_tracks.remove_all(edit state, class)
  _ = state.progress.update(class, progress => { progress.reach = reach })
}

// A track and the one that it replaces are saved in the same change, so no crash comes between
// them.
fn save_batch(edit state: State, class: MachineClass, reach: Int, batch: Batch) {
  var replaced = List<Replaced>()
  for (benchmark, update) in batch.updates {
    match update.now {
      some(track) => state.tracks.put((class, benchmark), track)
      none => state.tracks.remove((class, benchmark))
    }

    if update.now?.latest.run == reach { replaced.push(Replaced { benchmark, track: update.was }) }
  }

  for number in batch.spent_rows { replaced_tracks.remove_row(edit state, class, number) }
  replaced_tracks.add_row(edit state, class, replaced)
}

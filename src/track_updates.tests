import ./benchmark_track { Mark }
import ./samples { all_taking, exactly, expect_to_store, upload_of }
import ./state { Acceptance, Accepted, Attempt, ShardNumber }
import ./track_progress { is_behind }
import ./withdrawals { restore, withdraw }

// Uploads a shard in which each of the benchmarks "a", "b" and "c" took this long.
fn upload(
  edit state: State,
  run_id: RunId,
  time: Timing,
  attempt: Attempt = 1,
  shard: ShardNumber = 1,
  shard_count: ShardNumber = 1,
) {
  timed = all_taking(["a", "b", "c"], time)
  expect_to_store(edit state, upload_of(run_id, timed, shard, shard_count, attempt))
}

const small = Portions { batch: 2 }

fn draft_of(state: State, portions: Portions = small) -> Draft {
  draft(state, "arm", floor: 2, portions) else panic("the class has been cleared")
}

// Does what the background would, and returns the ids of the runs that it read.
fn catch_up(edit state: State, floor: Floor = 2) -> List<RunId> {
  var read_ids = List<RunId>()
  while is_behind(state, "arm", floor) {
    if draft(state, "arm", floor, small) is some(made) {
      for (id, _) in made.revisions { read_ids.push(id) }
      for batch in 0..made.batch_count() { expect save(edit state, made, batch) }
    } else {
      clear(edit state, "arm", floor, small)
    }
  }

  read_ids
}

// Returns the track that all three benchmarks have.
fn track_of_each(state: State) -> Track {
  all = state.tracks.all().values()
  expect all.size == 3 and all.all(track => track == all[0])
  all[0]
}

fn after_first_run() -> State {
  var state = State.empty()
  upload(edit state, "r1", 100)
  _ = catch_up(edit state)
  state
}

test "a new latest run is the only one that's read, even if its shards were retried" {
  var state = after_first_run()
  upload(edit state, "r2", 200, shard_count: 2)
  upload(edit state, "r2", 130, attempt: 2, shard_count: 2)
  expect not is_behind(state, "arm", floor: 2)

  upload(edit state, "r2", 130, shard: 2, shard_count: 2)
  expect catch_up(edit state) == ["r2"] and track_of_each(state).open_since == 2
}

test "an earlier run changes nothing until it's complete" {
  var state = after_first_run()
  upload(edit state, "r2", 130, shard_count: 2)
  upload(edit state, "r3", 130)
  _ = catch_up(edit state)
  upload(edit state, "r2", 130, attempt: 2, shard_count: 2)
  expect not is_behind(state, "arm", floor: 2) and track_of_each(state).open_since == 3

  upload(edit state, "r2", 130, shard: 2, shard_count: 2)
  expect catch_up(edit state) == ["r1", "r2", "r3"] and track_of_each(state).open_since == 2
}

test "a new floor starts the tracks over, and a half-cleared class can't go back to the old one" {
  var state = after_first_run()
  upload(edit state, "r2", 105)
  _ = catch_up(edit state)
  expect is_behind(state, "arm", floor: 10)

  clear(edit state, "arm", floor: 10, small)
  floor: Floor = each(2, 10)
  expect catch_up(edit state, floor) == ["r1", "r2"]
  expect (track_of_each(state).open_since is none) == (floor == 10)
}

test "a draft is dropped if one of its runs, or an earlier one, changes meanwhile" {
  var state = after_first_run()
  upload(edit state, "r2", 130, shard_count: 2)
  upload(edit state, "r3", 130)
  overtaken = draft_of(state)
  saved = each(0, 1)
  for batch in 0..saved { expect save(edit state, overtaken, batch) }

  match each("r1", "r2", "r3") {
    "r2" => upload(edit state, "r2", 130, shard: 2, shard_count: 2)
    "r1" => upload(edit state, "r1", 130, attempt: 2)
    else => upload(edit state, "r3", 100, attempt: 2)
  }

  expect not save(edit state, overtaken, saved)
  _ = catch_up(edit state)
  expect track_of_each(state).open_since != 3
}

test "a draft is still saved if a later run arrives meanwhile" {
  var state = after_first_run()
  upload(edit state, "r2", 130)
  made = draft_of(state)
  upload(edit state, "r3", 140)
  expect save(edit state, made, 0) and save(edit state, made, 1)
  expect catch_up(edit state) == ["r3"]
}

test "a shorter draft doesn't forget how far an earlier one's tracks got" {
  var state = after_first_run()
  for id in ["r2", "r3"] { upload(edit state, id, 130) }
  expect save(edit state, draft_of(state), 0)
  expect save(edit state, draft_of(state, Portions { tracks: 1 }), 0)

  upload(edit state, "r3", 100, attempt: 2)
  _ = catch_up(edit state)
  expect track_of_each(state).open_since is none
}

test "after a draft was saved in part, no run counts twice and no earlier run is read" {
  var state = after_first_run()
  for id in ["r2", "r3"] { upload(edit state, id, 50) }
  expect save(edit state, draft_of(state), 0)

  expect catch_up(edit state) == ["r2", "r3"]
  expect track_of_each(state).reference == Mark { run: 1, time: 100 }
}

test "a run is read again for a withdrawal or a restoring, but not for what comes between" {
  var state = after_first_run()
  upload(edit state, "r2", 130)
  _ = catch_up(edit state)
  _ = withdraw(edit state, "r2", "hot", Moment.epoch())
  expect catch_up(edit state) == ["r2"] and track_of_each(state).open_since is none

  _ = withdraw(edit state, "r2", "fan broke", Moment.epoch())
  upload(edit state, "r2", 150, attempt: 2)
  expect not is_behind(state, "arm", floor: 2)

  _ = restore(edit state, "r2", Moment.epoch())
  expect catch_up(edit state) == ["r2"]
  expect track_of_each(state).latest == Mark { run: 2, time: 150 }
}

test "a draft is dropped if its run is withdrawn or restored meanwhile" {
  var state = after_first_run()
  upload(edit state, "r2", 130)
  with_run = draft_of(state)
  _ = withdraw(edit state, "r2", "hot", Moment.epoch())
  expect not save(edit state, with_run, 0)

  without_run = draft_of(state)
  _ = restore(edit state, "r2", Moment.epoch())
  expect not save(edit state, without_run, 0)
}

test "tracks from a build that let a withdrawn run's acceptance stand are worked out again" {
  var state = after_first_run()
  upload(edit state, "r2", 130)
  upload(edit state, "r3", 300)
  _ = catch_up(edit state)
  seen = Accepted { benchmark: "a", run_id: "r3", time_ns: 300 }
  made = Acceptance { accepted_at: Moment.epoch(), reason: "meant", regressions: [seen] }
  acceptances.accept(edit state, "arm", "1", made, floor: 2)
  _ = withdraw(edit state, "r3", "hot", Moment.epoch())
  upload(edit state, "r4", 250)

  // This is what that build saved.
  (accepted, latest) = (Mark { run: 3, time: 300 }, Mark { run: 4, time: 250 })
  state.tracks.put(("arm", "a"), Track { reference: accepted, latest })
  state.progress.put("arm", Progress { floor: 2, through: 4, reach: 4, latest_run_id: "r4" })

  _ = catch_up(edit state)
  expect track_of_each(state)
    == Track { reference: Mark { run: 1, time: 100 }, latest, open_since: 2 }
}

test "a retry, a withdrawal or a restoring of the last complete run has no other run read" {
  var state = after_first_run()
  for id in ["r2", "r3"] { upload(edit state, id, 100) }
  upload(edit state, "incomplete", 100, shard_count: 2)
  _ = catch_up(edit state)

  for attempt in 2..=3 {
    upload(edit state, "r3", 130, attempt)
    expect catch_up(edit state) == ["r3"] and track_of_each(state).open_since == 3
    _ = withdraw(edit state, "r3", "hot", Moment.epoch())
    expect catch_up(edit state) == ["r3"] and track_of_each(state).latest.run == 2
    _ = restore(edit state, "r3", Moment.epoch())
    expect catch_up(edit state) == ["r3"] and track_of_each(state).open_since == 3
  }
}

test "a retry still counts if a new run follows it, and saving is cut short" {
  var state = after_first_run()
  upload(edit state, "r2", 130)
  _ = catch_up(edit state)
  upload(edit state, "r2", 100, attempt: 2)
  upload(edit state, "r3", 130)
  expect save(edit state, draft_of(state), 0)

  expect catch_up(edit state) == ["r2", "r3"] and track_of_each(state).open_since == 3
}

test "redos that keep being cut short don't pile up replaced tracks, or lose one" {
  var state = after_first_run()
  upload(edit state, "r2", 130)
  _ = catch_up(edit state)
  for attempt in 2..=10 {
    upload(edit state, "r2", 130, attempt)
    expect save(edit state, draft_of(state), 0)
    expect replaced_tracks.rows_of(state, "arm").size <= 2
  }

  _ = withdraw(edit state, "r2", "hot", Moment.epoch())
  expect catch_up(edit state) == ["r2"]
  expect track_of_each(state) == Track.starting_at(Mark { run: 1, time: 100 })
}

// Each run has the fixed benchmarks and the next of the sets, dealt out among its shards.
data Suite { fixed: Int, set_size: Int, sets: Int, shard_count: ShardNumber, runs: Int }

fn Suite.different(self) -> Int { @fixed + @set_size * @sets }

fn Suite.upload(self, edit state: State, run: Int) {
  var parts = List.filled(@shard_count, Results())
  for i in 0..@fixed + @set_size {
    name: Name = if i < @fixed { "{i}" } else { "{i}-{run % @sets}" }
    parts[i % @shard_count][name] = exactly(100)
  }

  for i, timed in take parts {
    expect_to_store(edit state, upload_of("r{run}", timed, shard: i + 1, @shard_count))
  }
}

// Returns how many times a track is saved as the class is taken through its whole history. That
// costs far more than reading a result does.
fn Suite.saves(self, portions: Portions) -> Int {
  var state = State.empty(), saves = 0
  for run in 0..@runs { @upload(edit state, run) }
  clear(edit state, "arm", floor: 2, portions)
  while is_behind(state, "arm", floor: 2) {
    made = draft_of(state, portions)
    for batch in 0..made.batch_count() { expect save(edit state, made, batch) }
    saves += made.batches.sum(batch => batch.updates.size)
  }

  saves
}

test "a large suite with a part that alternates has each track saved once" {
  set_time_limit(2m)
  suite = Suite { fixed: 35_000, set_size: 13_000, sets: 2, shard_count: 1, runs: 4 }
  expect suite.saves(Portions {}) == suite.different()
}

// Beyond saving each track once, the work has to be in step with what's read. Reading a shard or 30
// results costs about as much as saving a track.
fn Suite.expect_work_in_step(self, portions: Portions) {
  allowed_per_run = @shard_count + (@fixed + @set_size).ceil_div(30)
  expect @saves(portions) <= @different() + @runs * allowed_per_run
}

test "the work is in step with the results for a class with the most benchmarks" {
  set_time_limit(5m)
  (fixed, set_size, sets) = each((0, 50_000, 2), (25_000, 25_000, 3))
  suite = Suite { fixed, set_size, sets, shard_count: each(1, 1_000), runs: 4 }
  suite.expect_work_in_step(Portions {})
}

type Few = Int where 1 <= it <= 8
type Dozens = Int where 0 <= it <= 60

test "the work is in step with the results for any suite whose tracks fit in a draft" (
  sizes: [Dozens; 3],
  counts: [Few; 3],
) {
  suite = Suite {
    fixed: sizes[0],
    set_size: sizes[1],
    sets: counts[0],
    shard_count: counts[1],
    runs: sizes[2],
  }

  suite.expect_work_in_step(Portions { shards: counts[2], tracks: max(suite.different(), 1) })
}

// Following one benchmark from run to run, to tell whether it's still slow.
import ./results { Timing, Timings }
import ./verdicts { Floor }

// A benchmark's time in a run. Runs are named here by their `start_order`.
pub data Mark { run: Int, time: Timing }

const runs_for_new_reference = 3

// The latest runs in a row that were each faster than the reference by more than the band.
pub data Streak { count: Int, slowest: Mark } where 1 <= count < runs_for_new_reference

// All that a benchmark's history leaves for its next run.
pub data Track {
  reference: Mark,
  latest: Mark,
  open_since: Int? = none,  // the run in which it last opened, while it's open
  streak: Streak? = none,
}

// The track of a benchmark that has just been timed for the first time, or accepted.
pub fn Track.starting_at(mark: Mark) -> Track { Track { reference: mark, latest: mark } }

// NOTES.md's rules for open regressions, in exact arithmetic. A floor's units are ten-thousandths.
spec fn exceeds_floor(amount: Int, reference: Timing, floor: Floor) -> Bool {
  amount * 10_000 > reference.units * floor.units
}

spec fn exceeds_band(amount: Int, now: Timings, reference: Timing, floor: Floor) -> Bool {
  amount > now.slowest.units - now.fastest.units and exceeds_floor(amount, reference, floor)
}

spec fn is_slower(now: Timings, reference: Timing, floor: Floor) -> Bool {
  exceeds_band(now.fastest.units - reference.units, now, reference, floor)
}

spec fn is_faster(now: Timings, reference: Timing, floor: Floor) -> Bool {
  exceeds_band(reference.units - now.fastest.units, now, reference, floor)
}

// Returns the track after a run in which the benchmark had these timings.
fn judge(track: Track, run: Int, now: Timings, floor: Floor) -> Track {
  spec reference = track.reference.time
  claim result.latest == Mark { run, time: now.fastest }
  claim result.open_since
    == if is_slower(now, reference, floor) {
      some(track.open_since else run)
    } else if exceeds_floor(now.fastest.units - reference.units, reference, floor) {
      track.open_since
    } else {
      none
    }

  claim if is_faster(now, reference, floor) {
    count = (track.streak?.count else 0) + 1
    slowest = if track.streak is some(row) and row.slowest.time >= now.fastest {
      row.slowest
    } else {
      result.latest
    }

    if count == 3 {
      result.reference == slowest and result.streak is none
    } else {
      result.reference == track.reference
        and result.streak?.count == count
        and result.streak?.slowest == slowest
    }
  } else {
    result.reference == track.reference and result.streak is none
  }

  // Nobody is sent to look for a slowdown in a benchmark that's as fast as its reference.
  claim if result.open_since is not none { result.latest.time > result.reference.time }

  floor_time = verdicts.floor_of(track.reference.time, floor)
  band = max(floor_time, now.spread())
  slowdown = now.fastest - track.reference.time
  var next = Track { ..track, latest: Mark { run, time: now.fastest }, streak: none }
  if slowdown > band {
    next.open_since = track.open_since else run
  } else if slowdown <= floor_time {
    next.open_since = none
  }

  if -slowdown > band {
    var count = 1, slowest = next.latest
    if track.streak is some(streak) {
      count += streak.count
      if streak.slowest.time >= slowest.time { slowest = streak.slowest }
    }

    if count == runs_for_new_reference {
      next.reference = slowest
    } else {
      next.streak = Streak { count, slowest }
    }
  }

  next
}

// Returns the track after a run, given the time that was accepted at that run and the run's own
// timings, either of which may be missing. A benchmark has no track until it has had one of those.
pub fn advance(was: Track?, run: Int, accepted: Timing?, now: Timings?, floor: Floor) -> Track? {
  claim if accepted is none and now is none { result == was }
  claim if accepted is some(time) {
    start = Track { reference: Mark { run, time }, latest: Mark { run, time } }
    result == if now is some(timings) { judge(start, run, timings, floor) } else { start }
  }

  claim if accepted is none and now is some(timings) {
    mark = Mark { run, time: timings.fastest }
    result
      == if was is some(track) {
        judge(track, run, timings, floor)
      } else {
        Track { reference: mark, latest: mark }
      }
  }

  before = if accepted is some(time) { some(Track.starting_at(Mark { run, time })) } else { was }
  timings = now else return before
  track = before else return Track.starting_at(Mark { run, time: timings.fastest })
  judge(track, run, timings, floor)
}

// Whether neither the reference nor a time that may become it is above this time.
spec fn is_held_to(track: Track, time: Timing) -> Bool {
  track.reference.time <= time and if track.streak is some(row) { row.slowest.time <= time }
}

// An acceptance never excuses more than the admin saw. From its run until the next acceptance, the
// benchmark is held to the accepted time, so any run that's slower than that leaves it open.
pub proof fn acceptance_excuses_no_more(
  was: Track?,
  run: Int,
  accepted: Timing?,
  now: Timings?,
  floor: Floor,
  seen: Timing,
) {
  require accepted == seen or (accepted is none and was is some(track) and is_held_to(track, seen))
  claim advance(was, run, accepted, now, floor) is some(next)
    and is_held_to(next, seen)
    and if now is some(timings) and is_slower(timings, seen, floor) { next.open_since is not none }
}

// Deciding which benchmarks slowed beyond their noise band.
import ./results { Name, Nanoseconds, Results, Timing, Timings }

pub type Percent = Decimal(2)

// The slowdown that the lab always puts down to noise, in percent of the baseline's time.
pub type Floor = Percent where 0 <= it <= 100

pub fn parse_floor(text: Str) -> Floor? { Floor.of(try Percent.read(text)) }

pub data Measured { now: Timings, baseline: Timings, noise_band: Nanoseconds }

pub fn Measured.slowdown(self) -> Nanoseconds { @now.fastest - @baseline.fastest }

pub type Verdict =
  | flagged(Measured)
  | passed(Measured)
  | added(Timings)    // The baseline doesn't have this benchmark, or there's no baseline.
  | removed(Timings)  // Only the baseline has it.

pub type Verdicts = Map<Name, Verdict>

// The spec's rule, in exact arithmetic. A floor's units are ten-thousandths.
spec fn slowed_beyond_noise(now: Timings, baseline: Timings, floor: Floor) -> Bool {
  slowdown = now.fastest.units - baseline.fastest.units
  slowdown > now.slowest.units - now.fastest.units
    and slowdown > baseline.slowest.units - baseline.fastest.units
    and slowdown * 10_000 > baseline.fastest.units * floor.units
}

// Whether this is the verdict, numbers and all, for a benchmark that has these timings in a run and
// in its baseline. One that neither has gets no verdict.
pub spec fn is_right(verdict: Verdict?, now: Timings?, baseline: Timings?, floor: Floor) -> Bool {
  match verdict {
    some(:flagged(measured)) | some(:passed(measured)) => now == measured.now
      and baseline == measured.baseline
      and is_noise_band(measured, floor)
      and (verdict is some(:flagged(_)))
        == slowed_beyond_noise(measured.now, measured.baseline, floor)
    some(:added(timings)) => now == timings and baseline is none
    some(:removed(timings)) => now is none and baseline == timings
    none => now is none and baseline is none
  }
}

spec fn is_noise_band(measured: Measured, floor: Floor) -> Bool {
  Measured { now, baseline, noise_band: band } = measured
  band.units == max(
    max(now.slowest.units - now.fastest.units, baseline.slowest.units - baseline.fastest.units),
    baseline.fastest.units * floor.units / 10_000,
  )
}

// Whether each verdict follows from its own numbers and this floor, and this many are flagged.
pub spec fn agree_with(verdicts: Verdicts, floor: Floor, flagged_count: Int) -> Bool {
  flagged_count == verdicts.count((_, verdict) => verdict is :flagged(_)) and every name: Name {
    if verdicts.get(name) is some(:flagged(measured) | :passed(measured)) {
      is_right(verdicts.get(name), measured.now, measured.baseline, floor)
    }
  }
}

// A slowdown is a whole number of units, so it exceeds the floor just when it exceeds the floor
// rounded down.
pub fn floor_of(time: Timing, floor: Floor) -> Nanoseconds {
  Nanoseconds.units(Int(i128(time.units) * i128(floor.units) / 10_000))
}

fn noise_band(now: Timings, baseline: Timings, floor: Floor) -> Nanoseconds {
  max(max(now.spread(), baseline.spread()), floor_of(baseline.fastest, floor))
}

fn verdict_on(now: Timings, baseline: Timings, floor: Floor) -> Verdict {
  claim is_right(result, now, baseline, floor)

  // Nobody is sent to look for a slowdown if any timing was as fast as one of the baseline's.
  claim if result is :flagged(_) { now.fastest > baseline.slowest }

  measured = Measured { now, baseline, noise_band: noise_band(now, baseline, floor) }
  if measured.slowdown() > measured.noise_band { :flagged(measured) } else { :passed(measured) }
}

// Gives a verdict on each benchmark that either run has.
pub fn judge(run: Results, baseline: Results, floor: Floor) -> Verdicts {
  claim every name: Name {
    is_right(result.get(name), run.get(name), baseline.get(name), floor)
  }

  var verdicts = Verdicts()
  for name, now in run {
    invariant every done: Name {
      if run.has(done) and not _rest.has(done) {
        is_right(verdicts.get(done), run.get(done), baseline.get(done), floor)
      } else {
        not verdicts.has(done)
      }
    }

    verdicts[name] = if baseline.get(name) is some(was) {
      verdict_on(now, was, floor)
    } else {
      :added(now)
    }
  }

  for name, was in baseline {
    invariant every done: Name {
      if run.has(done) or not _rest.has(done) {
        is_right(verdicts.get(done), run.get(done), baseline.get(done), floor)
      } else {
        not verdicts.has(done)
      }
    }

    if not run.has(name) { verdicts[name] = :removed(was) }
  }

  verdicts
}

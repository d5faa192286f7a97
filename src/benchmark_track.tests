import ./samples { between }

// Returns the track after runs 1, 2 and so on, which have these timings.
fn after_noisy(runs: [Timings?], floor: Floor = 2) -> Track {
  var track: Track? = none
  for i, now in runs { track = advance(track, i + 1, none, now, floor) }
  track else panic("some run timed it")
}

fn after(times: [Timing], floor: Floor = 2) -> Track {
  after_noisy(times.map(time => some(between(time, time))), floor)
}

test "a slowdown stays open until the benchmark is back within the floor" {
  expect after([100, 130, 130, 102.001]).open_since == 2
  expect after([100, 130, 130, 102]).open_since is none
  expect after([100, 130, 102, 102.001]).open_since == 4
}

test "a creep opens once it adds up to more than the floor" {
  expect after([100, 101, 102]).open_since is none
  expect after([100, 101, 102, 103]).open_since == 4
}

test "a noisy run neither opens nor closes" {
  expect after_noisy([between(100, 100), between(110, 120)]).open_since is none
  expect after_noisy([between(100, 100), between(130, 130), between(110, 120)]).open_since == 2
}

test "the reference's own spread excuses nothing" {
  expect after_noisy([between(100, 200), between(110, 119.999)]).open_since == 2
}

test "the slowest of three faster runs is the reference, or the earliest on a tie" {
  expect after([100, 50, 52]).reference == Mark { run: 1, time: 100 }
  expect after([100, 50, 52, 51]).reference == Mark { run: 3, time: 52 }
  expect after([100, 52, 50, 52]).reference == Mark { run: 2, time: 52 }
}

test "the count restarts with a new reference" {
  expect after([100, 50, 50, 50, 20, 20]).reference.time == 50
  expect after([100, 50, 50, 50, 20, 20, 20]).reference == Mark { run: 5, time: 20 }
}

test "a run that isn't clearly faster breaks a row, and one that lacks the benchmark doesn't" {
  (first, fast) = (some(between(100, 100)), some(between(50, 50)))
  breaker = each(between(98, 98), between(50, 100), between(130, 130))
  expect after_noisy([first, fast, fast, breaker, fast]).reference.time == 100
  expect after_noisy([first, fast, fast, none, fast]).reference.time == 50
}

test "the smallest and largest times are judged exactly" {
  expect after([0, 0], floor: 0).open_since is none and after([0, 0.001], 100).open_since == 2
  expect after([43_200_000_000_000, 86_400_000_000_000], floor: 100).open_since is none
  expect after([43_199_999_999_999.999, 86_400_000_000_000], floor: 100).open_since == 2
}

test "an acceptance comes just before its run is judged, whatever came earlier" {
  was = each(none, some(after([100, 130])), some(after([200, 50, 50])))
  accepted = Track.starting_at(Mark { run: 4, time: 130 })
  expect advance(was, 4, 130, none, floor: 2) == accepted
  expect advance(was, 4, 130, between(130, 140), floor: 2) == accepted
  expect advance(was, 4, 130, between(200, 200), floor: 2)?.open_since == 4
  expect advance(was, 4, 130, between(50, 50), floor: 2)?.streak?.count == 1
}

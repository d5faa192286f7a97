import ./samples { between, exactly }

fn is_flagged(now: Timings, baseline: Timings, floor: Floor) -> Bool {
  verdict_on(now, baseline, floor) is :flagged(_)
}

test "a slowdown has to exceed the floor" {
  expect not is_flagged(exactly(102), exactly(100), floor: 2)
  expect is_flagged(exactly(102.001), exactly(100), floor: 2)
}

test "a slowdown has to exceed this run's spread" {
  expect not is_flagged(between(110, 120), exactly(100), floor: 2)
  expect is_flagged(between(110, 119.999), exactly(100), floor: 2)
}

test "a slowdown has to exceed the baseline's spread" {
  expect not is_flagged(exactly(110), between(100, 110), floor: 2)
  expect is_flagged(exactly(110), between(100, 109.999), floor: 2)
}

test "a benchmark that's as fast or faster is never flagged" {
  expect not is_flagged(exactly(each(0, 50, 100)), exactly(100), floor: 0)
  expect not is_flagged(exactly(0), exactly(0), floor: 0)
}

test "the smallest and largest timings are judged exactly" {
  expect is_flagged(exactly(0.001), exactly(0), floor: 100)
  expect is_flagged(exactly(0.255), exactly(0.249), floor: 2.4)
  expect not is_flagged(exactly(0.254), exactly(0.249), floor: 2.4)

  day = exactly(86_400_000_000_000)
  expect not is_flagged(day, exactly(43_200_000_000_000), floor: 100)
  expect is_flagged(day, exactly(43_199_999_999_999.999), floor: 100)
}

test "a benchmark that only one run has is reported, and isn't flagged" {
  run: Results = Map.of_pairs([("new", exactly(9))])
  baseline: Results = Map.of_pairs([("gone", exactly(1))])
  verdicts = judge(run, baseline, floor: 2)
  expect verdicts.get("new") == :added(exactly(9)) and verdicts.get("gone") == :removed(exactly(1))
}

// A slow, plain model of the spec, for a floor of 2%. It keeps every upload, and works each answer
// out from scratch. It calls none of the service's code.

// These types are small, so that generated uploads often meet in one run or one shard.
pub type RunNumber = Int where 0 <= it <= 4
pub type Small = Int where 0 <= it <= 2
pub type Benchmark = sort | hash
pub type Time = Int where 100 <= it <= 110

pub data Sent { run: RunNumber, pick: Small, attempt: Small, rows: List<(Benchmark, Time)> }

pub fn class_of(run: RunNumber) -> Text {
  if run == 2 { "x86" } else { "arm" }
}

pub fn shard_count_of(run: RunNumber) -> Int { 1 + run % 2 }

pub fn Sent.shard(self) -> Int { 1 + @pick % shard_count_of(@run) }

// Returns the first upload of the shard's highest attempt.
pub fn kept(log: [Sent], run: RunNumber, shard: Int) -> Sent? {
  var best: Sent? = none
  for sent in log {
    if sent.run == run and sent.shard() == shard and sent.attempt > (best?.attempt else -1) {
      best = sent
    }
  }

  best
}

pub fn is_complete(log: [Sent], run: RunNumber) -> Bool {
  every shard in 1..=shard_count_of(run) { kept(log, run, shard) is not none }
}

pub fn baseline(log: [Sent], run: RunNumber) -> RunNumber? {
  var started = List<RunNumber>(), found: RunNumber? = none
  for sent in log { _ = started.push_unique(sent.run) }
  for other in started {
    if other == run { break }
    if class_of(other) == class_of(run) and is_complete(log, other) { found = other }
  }

  found
}

fn times(log: [Sent], run: RunNumber, benchmark: Benchmark) -> List<Int> {
  var found = List<Int>()
  for shard in 1..=shard_count_of(run) {
    sent = kept(log, run, shard) else panic("the run is complete")
    for (name, time) in sent.rows {
      if name == benchmark { found.push(time) }
    }
  }

  found.sorted()
}

// Returns a line such as "sort flagged" for each benchmark, in order of name.
pub fn verdicts(log: [Sent], run: RunNumber) -> List<Text> {
  var lines = List<Text>()
  for benchmark in [Benchmark.hash, Benchmark.sort] {
    now = times(log, run, benchmark)
    was: List<Int> = if baseline(log, run) is some(other) {
      times(log, other, benchmark)
    } else {
      []
    }

    if now.is_empty() and was.is_empty() { continue }
    lines.push("{benchmark.name} {verdict(now, was)}")
  }

  lines
}

fn verdict(now: [Int], was: [Int]) -> Text {
  if was.is_empty() { return "added" }
  if now.is_empty() { return "removed" }
  slowdown = now[0] - was[0]
  spread = max(now[now.size - 1] - now[0], was[was.size - 1] - was[0])
  if slowdown > spread and slowdown * 100 > was[0] * 2 { "flagged" } else { "passed" }
}

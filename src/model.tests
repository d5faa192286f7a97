// A slow, plain model of the spec. It keeps every upload, withdrawal and restoring, and works each
// answer out from scratch. It calls none of the service's code.
import json { Json }

// One id begins another, and so does one class. The ids aren't in the order that they sort in.
pub table Run | id: Str | class: Str | shard_count: Int {
  a           | "r10"   | "arm"      | 1
  b           | "r1"    | "arm"      | 2
  c           | "r"     | "arm64"    | 1
  d           | "r2"    | "arm"      | 2
  e           | "R1"    | "arm"      | 3
  f           | "r100"  | "arm64"    | 11
}

pub table Floor | percent: Str | hundredths: Int {
  usual         | "2"          | 200
  zero          | "0"          | 0
  odd           | "2.33"       | 233
  high          | "7.5"        | 750
}

// These types are small, so that generated uploads often meet in one run or one shard.
pub type Pick = Int where 0 <= it <= 10
pub type Attempt = Int where 0 <= it <= 2
pub type Benchmark = hash | sort | sort2
pub type Whole = Int where 100 <= it <= 110
pub type Thousandths = Int where 0 <= it <= 999

pub data Row { benchmark: Benchmark, whole: Whole, thousandths: Thousandths = 0 }
pub data Sent { run: Run, pick: Pick, attempt: Attempt, rows: List<Row> }

pub fn Sent.shard(self) -> Int { 1 + @pick % @run.shard_count }

pub type Event = upload(Sent) | withdrawal(Run, Text) | restoring(Run)

fn uploads(log: [Event]) -> List<Sent> {
  log.filter_map(event => if event is :upload(sent) { some(sent) } else { none })
}

// Returns none if the run isn't withdrawn.
pub fn withdrawal_reason(log: [Event], run: Run) -> Text? {
  for event in reverse log {
    if event is :withdrawal(withdrawn, reason) and withdrawn == run { return reason }
    if event == :restoring(run) { return none }
  }

  none
}

// Returns the first upload of the shard's highest attempt.
pub fn kept(log: [Event], run: Run, shard: Int) -> Sent? {
  var best: Sent? = none
  for sent in uploads(log) {
    if sent.run == run and sent.shard() == shard and sent.attempt > (best?.attempt else -1) {
      best = sent
    }
  }

  best
}

// Returns the outcome or the error that the next upload gets.
pub fn outcome(log: [Event], next: Sent) -> Text {
  earlier = kept(log, next.run, next.shard()) else return "stored"
  if earlier.attempt < next.attempt { return "stored" }
  if earlier.attempt > next.attempt { return "superseded" }
  if summaries(earlier.rows) == summaries(next.rows) { "repeated" } else { "other_results" }
}

pub fn missing_shards(log: [Event], run: Run) -> List<Int> {
  List.filled_by(run.shard_count, i => i + 1).filter(shard => kept(log, run, shard) is none)
}

pub fn is_complete(log: [Event], run: Run) -> Bool { missing_shards(log, run).is_empty() }

// Returns the status that a run which has started ends up with.
pub fn status(log: [Event], run: Run) -> Str {
  if withdrawal_reason(log, run) is not none { return "withdrawn" }
  if is_complete(log, run) { "compared" } else { "incomplete" }
}

// Returns the runs in the order that they started.
pub fn started(log: [Event]) -> List<Run> {
  var runs = List<Run>()
  for sent in uploads(log) { _ = runs.push_unique(sent.run) }
  runs
}

pub fn baseline(log: [Event], run: Run) -> Run? {
  var found: Run? = none
  for other in started(log) {
    if other == run { break }
    if other.class == run.class and status(log, other) == "compared" { found = other }
  }

  found
}

fn kept_of(log: [Event], run: Run?) -> List<Sent> {
  known = run else return []
  List.filled_by(known.shard_count, i => i + 1).filter_map(shard => kept(log, known, shard))
}

// Returns the position of the last event that changed what a complete run's comparison reads.
pub fn compared_after(log: [Event], run: Run) -> Int {
  for at in reverse 0..log.size {
    if inputs(log[..at], run) != inputs(log, run) { return at }
  }

  panic("the run is complete")
}

fn inputs(log: [Event], run: Run) -> List<Sent> {
  if withdrawal_reason(log, run) is not none { return [] }
  kept_of(log, run) + kept_of(log, baseline(log, run))
}

// These are as README.md has them. The model's arithmetic is in whole thousandths.
pub type Nanoseconds = Decimal(3)
pub data Summary is Json { time_ns: Nanoseconds, spread_ns: Nanoseconds }

pub data Verdict is Json {
  benchmark: Text,
  verdict: Text,
  run: Summary?,
  baseline: Summary?,
  slowdown_ns: Nanoseconds? = none,
  noise_band_ns: Nanoseconds? = none,
}

pub fn summaries(rows: [Row]) -> Map<Text, Summary> {
  var found = Map<Text, Summary>()
  for benchmark in Benchmark.all {
    own_rows = rows.filter(row => row.benchmark == benchmark)
    times = own_rows.map(row => row.whole * 1_000 + row.thousandths).sorted()
    if times.is_empty() { continue }
    found[benchmark.name] = Summary {
      time_ns: Nanoseconds.units(times[0]),
      spread_ns: Nanoseconds.units(times[times.size - 1] - times[0]),
    }
  }

  found
}

// Returns a verdict for each benchmark, in order of name.
pub fn verdicts(log: [Event], run: Run, floor: Floor) -> List<Verdict> {
  now = summaries(kept_of(log, run).flat_map(sent => sent.rows))
  was = summaries(kept_of(log, baseline(log, run)).flat_map(sent => sent.rows))
  Benchmark.all.filter_map(it => verdict(it.name, now.get(it.name), was.get(it.name), floor))
}

fn verdict(benchmark: Str, run: Summary?, baseline: Summary?, floor: Floor) -> Verdict? {
  if run is none and baseline is none { return none }
  now = run else return Verdict { benchmark, verdict: "removed", run, baseline }
  was = baseline else return Verdict { benchmark, verdict: "added", run, baseline }

  slowdown = now.time_ns.units - was.time_ns.units
  spread = max(now.spread_ns.units, was.spread_ns.units)
  is_over_floor = slowdown * 100 * 100 > was.time_ns.units * floor.hundredths
  Verdict {
    benchmark,
    verdict: if slowdown > spread and is_over_floor { "flagged" } else { "passed" },
    run,
    baseline,
    slowdown_ns: Nanoseconds.units(slowdown),
    noise_band_ns: Nanoseconds.units(max(spread, was.time_ns.units * floor.hundredths / 10_000)),
  }
}

// A complete run, as its class's list of regressions sees it.
pub data Counted { id: Text, timed: Map<Text, Summary>, is_withdrawn: Bool }

pub data Accepted is Json { benchmark: Text, run_id: Text, time_ns: Nanoseconds }

pub data Regression is Json {
  benchmark: Text,
  since_run_id: Text,
  run_id: Text,
  time_ns: Nanoseconds,
  reference_run_id: Text,
  reference_ns: Nanoseconds,
}

pub fn Regression.accepted(self) -> Accepted {
  Accepted { benchmark: @benchmark, run_id: @run_id, time_ns: @time_ns }
}

pub fn counted(log: [Event], class: Str) -> List<Counted> {
  started(log).filter(run => run.class == class and is_complete(log, run)).map(run => {
    Counted {
      id: run.id,
      timed: summaries(kept_of(log, run).flat_map(sent => sent.rows)),
      is_withdrawn: withdrawal_reason(log, run) is not none,
    }
  })
}

// Returns the list for these runs and these standing acceptances, both given oldest first.
pub fn regressions(runs: [Counted], accepted: [Accepted], floor: Floor) -> List<Regression> {
  Benchmark.all
    .filter_map(it => regression(it.name, runs, accepted, floor))
    .sorted_by(it => (-F64(it.time_ns.units) / F64(it.reference_ns.units), it.benchmark[..]))
}

data Timed { run_id: Text, time: Nanoseconds }

fn regression(benchmark: Str, runs: [Counted], accepted: [Accepted], floor: Floor) -> Regression? {
  var reference: Timed? = none, latest: Timed? = none, since: Text? = none, row = List<Timed>()
  for run in runs.filter(it => not it.is_withdrawn) {
    if accepted.last_where(it => it.benchmark == benchmark and it.run_id == run.id) is some(last) {
      reference = Timed { run_id: run.id, time: last.time_ns }
      since = none
      row.clear()
    }

    summary = run.timed.get(benchmark) else continue
    now = Timed { run_id: run.id, time: summary.time_ns }
    latest = now
    if reference is none { reference = now }

    // These are in ten-thousandths of a unit.
    standard = reference?.time.units else panic("it has just been set")
    above = (now.time.units - standard) * 10_000
    band = max(standard * floor.hundredths, summary.spread_ns.units * 10_000)
    if above > band and since is none { since = run.id }
    if above <= standard * floor.hundredths { since = none }

    if -above > band { row.push(now) } else { row.clear() }
    if row.size == 3 {
      reference = row.first_where(it => row.all(other => other.time <= it.time))
      row.clear()
    }
  }

  Regression {
    benchmark,
    since_run_id: try since,
    run_id: (try latest).run_id,
    time_ns: (try latest).time,
    reference_run_id: (try reference).run_id,
    reference_ns: (try reference).time,
  }
}

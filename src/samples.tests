// Timings and uploads, for the tests that need no server.
import ./results { Name, Results, Timing, Timings }
import ./shards { Upload }
import ./state { Attempt, RunId, ShardNumber, State }

pub fn between(fastest: Timing, slowest: Timing) -> Timings { Timings { fastest, slowest } }

pub fn exactly(time: Timing) -> Timings { between(time, time) }

// Returns results in which each of these benchmarks took this long.
pub fn all_taking(names: [Name], time: Timing) -> Results {
  var timed = Results()
  for name in names { timed[name] = exactly(time) }
  timed
}

// Returns results for the benchmarks with these numbers.
pub fn numbered_results(from: Int, to: Int) -> Results {
  var timed = Results()
  for i in from..to { timed["b{i}"] = exactly(1) }
  timed
}

// Returns an upload for the class "arm".
pub fn upload_of(
  run_id: RunId,
  take timed: Results,
  shard: ShardNumber = 1,
  shard_count: ShardNumber = 1,
  attempt: Attempt = 1,
) -> Upload {
  Upload { run_id, machine_class: "arm", shard, shard_count, attempt, results: timed }
}

pub fn expect_to_store(edit state: State, upload: Upload) {
  expect shards.receive(edit state, upload, Moment.epoch()) is (:stored, _)
}

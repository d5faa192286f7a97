import ./results { Timings }

// An upload of one of run r1's two shards, which lists this many benchmarks.
fn upload_of(shard: ShardNumber, attempt: Attempt, benchmark_count: Size) -> Upload {
  var found = Results()
  for i in 0..benchmark_count { found["b{i}"] = Timings { fastest: 1, slowest: 1 } }
  Upload { run_id: "r1", machine_class: "arm", shard, shard_count: 2, attempt, results: found }
}

type SmallAttempt = Int where 0 <= it <= 5

test "the highest attempt is kept, whatever the order" (attempts: List<SmallAttempt>) {
  var state = State.empty()
  for attempt in attempts {
    _ = accept(edit state, upload_of(1, attempt, attempt), Moment.epoch())
  }

  kept = state.shards.get(("r1", 1))
  expect kept?.attempt == attempts.max()
  expect kept?.results.size == attempts.max()
}

test "retries that move benchmarks between shards are kept, whichever comes first" {
  var state = State.empty()
  first_attempts = [upload_of(1, 1, 30_000), upload_of(2, 1, 20_000)]
  var retries: List<Upload> = [upload_of(1, 2, 20_000), upload_of(2, 2, 30_000)]
  if each(false, true) { retries.reverse() }

  for upload in first_attempts { expect accept(edit state, upload, Moment.epoch()) is :stored }
  for upload in retries { expect accept(edit state, upload, Moment.epoch()) is :stored }
  expect state.shards.get(("r1", 1))?.attempt == 2 and state.shards.get(("r1", 2))?.attempt == 2
}

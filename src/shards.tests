import ./samples { numbered_results, upload_of }

// An upload of one of run r1's two shards, which lists this many benchmarks.
fn shard_of(shard: ShardNumber, attempt: Attempt, benchmark_count: Size) -> Upload {
  upload_of("r1", numbered_results(0, benchmark_count), shard, shard_count: 2, attempt)
}

type SmallAttempt = Int where 0 <= it <= 5

test "the highest attempt is kept, whatever the order" (attempts: List<SmallAttempt>) {
  var state = State.empty()
  for attempt in attempts {
    _ = store_if_highest(edit state, shard_of(1, attempt, attempt), Moment.epoch())
  }

  kept = state.shards.get(("r1", 1))
  expect kept?.attempt == attempts.max()
  expect kept?.results.size == attempts.max()
}

test "retries that move benchmarks between shards are kept, whichever comes first" {
  var state = State.empty()
  first_attempts = [shard_of(1, 1, 30_000), shard_of(2, 1, 20_000)]
  var retries: List<Upload> = [shard_of(1, 2, 20_000), shard_of(2, 2, 30_000)]
  if each(false, true) { retries.reverse() }

  for upload in first_attempts {
    expect store_if_highest(edit state, upload, Moment.epoch()) is :stored
  }

  for upload in retries {
    expect store_if_highest(edit state, upload, Moment.epoch()) is :stored
  }

  expect state.shards.get(("r1", 1))?.attempt == 2 and state.shards.get(("r1", 2))?.attempt == 2
}

// A run's results, which are those of all of its shards. If several timed one benchmark, they all
// count.
import ./results { Name, Results, Timings }
import ./state { max_shards, RunId, State }

// A benchmark's fastest and slowest timings in a run, or none if no shard timed it.
pub spec fn timings_of(state: State, id: RunId, name: Name) -> Timings? {
  run = try state.runs.row(id)
  in_first_shards(state, id, run.shard_count(), name)
}

pub spec fn in_first_shards(state: State, id: RunId, count: Int, name: Name) -> Timings? {
  // No shard's timings are left out.
  claim every shard in 1..=count {
    if in_shard(state, id, shard, name) is some(timed) {
      result is some(all) and all.fastest <= timed.fastest and timed.slowest <= all.slowest
    }
  }

  // Each end is a timing from one of this run's own shards.
  claim if result is some(all) {
    (any shard in 1..=count { in_shard(state, id, shard, name)?.fastest == all.fastest })
      and any shard in 1..=count { in_shard(state, id, shard, name)?.slowest == all.slowest }
  }

  if count <= 0 { return none }
  results.pooled(in_first_shards(state, id, count - 1, name), in_shard(state, id, count, name))
}

spec fn in_shard(state: State, id: RunId, shard: Int, name: Name) -> Timings? {
  if not (1 <= shard <= max_shards) { return none }
  stored = try state.shards.row((id, shard))
  stored.results.get(name)
}

// Whether the run's stored shards have timings for over 50,000 different benchmarks.
pub spec fn has_too_many(state: State, id: RunId) -> Bool {
  any names: Set<Name> {
    names.size > 50_000 and every name in names { timings_of(state, id, name) is not none }
  }
}

// Returns the results of a complete run.
pub fn results_of(state: State, id: RunId) -> Results {
  claim every name: Name { result.get(name) == timings_of(state, id, name) }

  run = state.runs.get(id) else panic("only a stored run is compared")
  var pooled = Results()
  for done in 0..run.shard_count() {
    invariant every name: Name { pooled.get(name) == in_first_shards(state, id, done, name) }

    shard = state.shards.get((id, done + 1)) else panic("a complete run has each of its shards")
    results.add_all(edit pooled, shard.results)
  }

  pooled
}

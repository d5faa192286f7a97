// A run's results, which are those of all of its shards. If several timed one benchmark, they all
// count.
import ./results { max_benchmarks, Name, Results, Timings }
import ./state { max_shards, RunId, State }

// A benchmark's fastest and slowest timings in a run, or none if no shard timed it.
pub spec fn timings_of(state: State, id: RunId, name: Name) -> Timings? {
  run = try state.runs.row(id)
  in_first_shards(state, id, run.shard_count(), name)
}

pub spec fn in_first_shards(state: State, id: RunId, count: Int, name: Name) -> Timings? {
  // No shard's timings are left out.
  claim every shard in 1..=count {
    if in_shard(state, id, shard, name) is some(timed) {
      result is some(all) and all.fastest <= timed.fastest and timed.slowest <= all.slowest
    }
  }

  // Each end is a timing from one of this run's own shards.
  claim if result is some(all) {
    (any shard in 1..=count { in_shard(state, id, shard, name)?.fastest == all.fastest })
      and any shard in 1..=count { in_shard(state, id, shard, name)?.slowest == all.slowest }
  }

  if count <= 0 { return none }
  results.pooled(in_first_shards(state, id, count - 1, name), in_shard(state, id, count, name))
}

spec fn in_shard(state: State, id: RunId, shard: Int, name: Name) -> Timings? {
  if not (1 <= shard <= max_shards) { return none }
  stored = try state.shards.row((id, shard))
  stored.results.get(name)
}

// Whether the run's stored shards have timings for over 50,000 different benchmarks.
pub spec fn has_too_many(state: State, id: RunId) -> Bool {
  any names: List<Name> { names.size > 50_000 and are_timed(names, state, id) }
}

spec fn are_timed(names: [Name], state: State, id: RunId) -> Bool {
  names.all_distinct(name => name)
    and every name in names { timings_of(state, id, name) is not none }
}

pub data Pooled {
  timed: Results?,  // none if the run has too many benchmarks
  read_count: Int,  // how many results were read, counting a benchmark once for each shard
}

// Pools the results of a complete run. It stops at the first shard that goes over the limit, so it
// holds at most twice that.
pub fn results_of(state: State, id: RunId) -> Pooled {
  claim (result.timed is none) == has_too_many(state, id)
  claim if result.timed is some(all) {
    every name: Name { all.get(name) == timings_of(state, id, name) }
  }

  run = state.runs.get(id) else panic("only a stored run is compared")
  var pooled = Results(), read_count = 0
  for done in 0..run.shard_count() {
    invariant every name: Name { pooled.get(name) == in_first_shards(state, id, done, name) }

    shard = state.shards.get((id, done + 1)) else panic("a complete run has each of its shards")
    read_count += shard.results.size
    if done == 0 { pooled = shard.results } else { results.add_all(edit pooled, shard.results) }
    if pooled.size > max_benchmarks {
      proof pooled_names_count(state, id, pooled)
      return Pooled { timed: none, read_count }
    }
  }

  proof pooled_names_are_all(state, id, pooled)
  Pooled { timed: pooled, read_count }
}

proof fn pooled_names_count(state: State, id: RunId, pooled: Results) {
  require every name, _ in pooled { timings_of(state, id, name) is not none }
  claim if pooled.size > 50_000 { has_too_many(state, id) }

  names = pooled.keys()
  prove are_timed(names, state, id) and names.size == pooled.size
}

// Any names that all have timings are among the pooled ones, so there can't be more of them.
proof fn pooled_names_are_all(state: State, id: RunId, pooled: Results) {
  require every name: Name { pooled.get(name) == timings_of(state, id, name) }
  claim if has_too_many(state, id) { pooled.size > 50_000 }

  prove every names: List<Name> {
    if are_timed(names, state, id) { names.size <= pooled.size }
  } by {
    pigeonhole(names, name => name, pooled.keys())
  }
}

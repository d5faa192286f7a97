// Why verdicts that were worked out from a snapshot are still right when they're served: a run
// whose revision is the same has the same shards. None of this runs.
import ./comparisons { are_right, is_sound }
import ./pooling { has_too_many, in_first_shards, timings_of }
import ./results { Name }
import ./state { Basis, RunId, ShardNumber, State }
import ./verdicts { Floor, Verdicts }

// Whether each run has the shards that it had earlier, or else a higher revision. `State.rules` has
// each change prove this of its start and its end.
pub spec fn follows(later: State, earlier: State) -> Bool {
  every id: RunId {
    if earlier.runs.row(id) is some(was) {
      later.runs.row(id) is some(run)
        and run.shard_count() == was.shard_count()
        and run.revision >= was.revision
        and (run.revision > was.revision or has_same_shards(later, earlier, id))
    }
  }
}

spec fn has_same_shards(later: State, earlier: State, id: RunId) -> Bool {
  every shard: ShardNumber {
    identical(later.shards.row((id, shard)), earlier.shards.row((id, shard)))
  }
}

// So it holds across any number of changes.
pub proof fn following_chains(first: State, second: State, third: State) {
  claim follows(first, first)
  claim if follows(second, first) and follows(third, second) { follows(third, first) }
}

// `draft` claims what this requires of the snapshot, and `current` that the basis is sound now.
pub proof fn current_verdicts_are_right(
  snapshot: State,
  now: State,
  id: RunId,
  basis: Basis,
  floor: Floor,
  judged: Verdicts?,
) {
  require is_sound(basis, snapshot.runs, id), are_right(judged, snapshot, id, basis.baseline, floor)
  require follows(now, snapshot), is_sound(basis, now.runs, id)
  claim are_right(judged, now, id, basis.baseline, floor)

  same_revision_has_same_timings(snapshot, now, id)
  if basis.baseline is some(used) { same_revision_has_same_timings(snapshot, now, used.run_id) }
}

proof fn same_revision_has_same_timings(earlier: State, later: State, id: RunId) {
  require follows(later, earlier)
  require earlier.runs.row(id) is some(was) and later.runs.row(id)?.revision == was.revision
  claim every name: Name { timings_of(later, id, name) == timings_of(earlier, id, name) }
  claim has_too_many(later, id) == has_too_many(earlier, id)

  if earlier.runs.row(id) is some(was) {
    same_shards_pool_alike(earlier, later, id, was.shard_count())
  }
}

proof fn same_shards_pool_alike(earlier: State, later: State, id: RunId, count: Int) {
  require has_same_shards(later, earlier, id)
  claim every name: Name {
    in_first_shards(later, id, count, name) == in_first_shards(earlier, id, count, name)
  }

  if count > 0 { same_shards_pool_alike(earlier, later, id, count - 1) }
}

// What an upload does to the stored runs.
import ./comparisons
import ./results { Results }
import ./state { Attempt, MachineClass, Run, RunId, Shard, ShardNumber, State }
import ./track_progress
import ./validity { is_valid }

pub data Upload {
  run_id: RunId,
  machine_class: MachineClass,
  shard: ShardNumber,
  shard_count: ShardNumber,
  attempt: Attempt,
  results: Results,
} where shard <= shard_count

pub type Outcome =
  | stored
  | repeated    // This attempt is stored already.
  | superseded  // A higher attempt is stored already.

pub type Refusal = other_machine_class | other_shard_count | other_results

// Whether the upload has its run's machine class and count of shards, or is the run's first.
spec fn is_for_its_run(state: State, upload: Upload) -> Bool {
  run = state.runs.row(upload.run_id) else return true
  run.machine_class == upload.machine_class and run.shard_count() == upload.shard_count
}

// Whether the upload contradicts what's stored.
spec fn has_to_be_refused(state: State, upload: Upload) -> Bool {
  if not is_for_its_run(state, upload) { return true }
  state.shards.row((upload.run_id, upload.shard)) is some(was)
    and was.attempt == upload.attempt
    and was.results != upload.results
}

// Takes in an upload, and returns what became of it and the runs that now have to be compared.
pub fn receive(edit state: State, upload: Upload, now: Moment) -> (Outcome, List<RunId>) {
  claim if is_valid(old state) { is_valid(state) }

  // The shard ends up with the higher of the two attempts, and with that attempt's results.
  claim if succeeds {
    state.shards.row((upload.run_id, upload.shard)) is some(kept)
      and if (old state).shards.row((upload.run_id, upload.shard)) is some(was)
          and was.attempt >= upload.attempt {
            identical(kept, was)
          } else {
            kept.attempt == upload.attempt and identical(kept.results, upload.results)
          }
  }

  // No order of uploads loses a shard's highest attempt, whatever the run's other shards hold.
  claim if is_for_its_run(old state, upload) {
    state.shards.row((upload.run_id, upload.shard)) is some(kept) and kept.attempt >= upload.attempt
  }

  claim state.shards.differs_only_at((old state).shards, (upload.run_id, upload.shard))

  // Results never end up in a run of another class or size.
  claim if is_valid(old state) and succeeds {
    state.runs.row(upload.run_id) is some(run)
      and run.machine_class == upload.machine_class
      and run.shard_count() == upload.shard_count
  }

  // An upload is only refused for a reason, and only one that's stored changes anything.
  claim if is_valid(old state) { fails == has_to_be_refused(old state, upload) }
  claim if fails or result.0 is not :stored { identical(state, old state) }

  claim if succeeds {
    earlier = (old state).shards.row((upload.run_id, upload.shard))?.attempt else -1
    match result.0 {
      :stored => earlier < upload.attempt
      :repeated => earlier == upload.attempt
      :superseded => earlier > upload.attempt
    }
  }

  // No upload withdraws a run or brings one back.
  claim every id: RunId {
    state.runs.row(id)?.withdrawal_reason == (old state).runs.row(id)?.withdrawal_reason
  }

  // Once a comparable run has changed, its class's tracks never count as having been through it.
  claim if succeeds
      and result.0 is :stored
      and state.runs.row(upload.run_id) is some(run)
      and run.is_comparable()
      and state.progress.row(run.machine_class) is some(progress) {
    progress.through < run.start_order
  }

  outcome = store_if_highest(edit state, upload, now)
  run = state.runs.get(upload.run_id) else panic("an upload starts its run")
  if outcome is not :stored or run.is_withdrawn() { return (outcome, []) }
  track_progress.note_change(edit state, upload.run_id)
  (outcome, comparisons.mark_due(edit state, upload.run_id, now))
}

// Stores a shard if its attempt is the highest so far, and starts its run if it's the first.
fn store_if_highest(edit state: State, upload: Upload, now: Moment) -> Outcome {
  known_run = state.runs.get(upload.run_id)
  var run = known_run else new_run(upload, state.runs_started + 1, now)
  if run.machine_class != upload.machine_class { fail Refusal.other_machine_class }
  if run.shard_count() != upload.shard_count { fail Refusal.other_shard_count }

  if state.shards.get((upload.run_id, upload.shard)) is some(earlier) {
    if earlier.attempt > upload.attempt { return :superseded }
    if earlier.attempt == upload.attempt {
      if earlier.results != upload.results { fail Refusal.other_results }
      return :repeated
    }
  }

  if known_run is none { state.runs_started += 1 }
  run.has_arrived[upload.shard - 1] = true
  run.revision += 1
  state.runs.put(upload.run_id, run)
  shard = Shard { attempt: upload.attempt, results: upload.results }
  state.shards.put((upload.run_id, upload.shard), shard)
  :stored
}

fn new_run(first: Upload, start_order: Int, now: Moment) -> Run {
  Run {
    machine_class: first.machine_class,
    start_order,
    started_at: now,
    has_arrived: List.filled(first.shard_count, false),
  }
}

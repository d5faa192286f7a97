// What an upload does to the stored runs.
import ./state { MachineClass, Run, RunId, ShardNumber, State }

pub data Upload {
  run_id: RunId,
  machine_class: MachineClass,
  shard: ShardNumber,
  shard_count: ShardNumber,
} where shard <= shard_count

pub type Refusal = other_machine_class | other_shard_count

// Records a shard, and starts its run if it's the first.
pub fn accept(edit state: State, upload: Upload, now: Moment) {
  known_run = state.runs.get(upload.run_id)
  var run = known_run else new_run(upload, state.runs_started + 1, now)
  if run.machine_class != upload.machine_class { fail Refusal.other_machine_class }
  if run.shard_count() != upload.shard_count { fail Refusal.other_shard_count }

  if known_run is none { state.runs_started += 1 }
  run.has_arrived[upload.shard - 1] = true
  state.runs.put(upload.run_id, run)
}

fn new_run(first: Upload, start_order: Int, now: Moment) -> Run {
  Run {
    machine_class: first.machine_class,
    start_order,
    started_at: now,
    has_arrived: List.filled(first.shard_count, false),
  }
}

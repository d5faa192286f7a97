// The stored data, and the rules that every change to it has to pass.
import json { Json }
import server/saved_state { Tx }
import server/store
import ./benchmark_track { Track }
import ./comparisons { Draft, is_saved }
import ./results { Name, Results, Timing }
import ./revisions { follows }
import ./state_rules
import ./validity { is_valid }
import ./verdicts { Floor, Verdicts }

pub const max_shards = 1_000

pub type RunId = Text where is_identifier(it)
pub type MachineClass = Text where is_identifier(it)

// A shard's number, or a run's count of shards.
pub type ShardNumber = Int where 1 <= it <= max_shards

pub type Attempt = Int where 0 <= it
pub type Reason = Text where 1 <= it.size <= 500

const identifier_bytes =
  ascii_set_where(c => c is 'a'..='z' | 'A'..='Z' | '0'..='9' | '.' | '_' | '-' | ':')

// Whether the text can be a part of a URL's path just as it is, which ".." can't.
fn is_identifier(text: Str) -> Bool {
  1 <= text.size <= 128 and text[0] != '.' and text.bytes.all(byte => identifier_bytes.has(byte))
}

pub data Run {
  machine_class: MachineClass,
  // The run's place in the order that runs started. Times could tie, or go back with the clock.
  start_order: Int,
  started_at: Moment,
  has_arrived: List<Bool>,  // for each shard, with shard 1 first
  revision: Int = 0,  // goes up whenever one of its shards is stored, or it's withdrawn or restored
  withdrawal_reason: Reason? = none,
} where has_arrived.size <= max_shards

pub Run is store.Row { removed = ["benchmark_count"] }

pub fn Run.shard_count(self) -> Int { @has_arrived.size }

pub fn Run.has_shard(self, shard: Int) -> Bool {
  1 <= shard <= @shard_count() and @has_arrived[shard - 1]
}

pub fn Run.is_complete(self) -> Bool {
  claim result == every shard in 1..=@shard_count() { @has_shard(shard) }

  @has_arrived.all(it => it)
}

pub fn Run.is_withdrawn(self) -> Bool { @withdrawal_reason is not none }

// Whether the run gets compared, and can be a baseline.
pub fn Run.is_comparable(self) -> Bool { @is_complete() and not @is_withdrawn() }

pub data RunIndexes {
  start: store.Index<Int>,
  class_and_start: store.Index<(MachineClass, Int)>,
  complete: store.Index<(MachineClass, Int)>,    // the same keys, for complete runs alone
  comparable: store.Index<(MachineClass, Int)>,  // and for those of them that aren't withdrawn
}

pub RunIndexes is store.Indexes<RunId, Run> {
  fn add_keys(edit self, _id: RunId, run: Run) {
    @start.add_unique(run.start_order)
    @class_and_start.add((run.machine_class, run.start_order))
    if run.is_complete() { @complete.add((run.machine_class, run.start_order)) }
    if run.is_comparable() { @comparable.add((run.machine_class, run.start_order)) }
  }
}

pub type Runs = store.Table<RunId, Run, store.InMemory, RunIndexes>

pub data Shard { attempt: Attempt, results: Results }

// What a comparison was worked out from. The first complete run of a class has no baseline.
pub data Basis { revision: Int, baseline: Baseline? }
pub data Baseline { run_id: RunId, revision: Int }

pub data Comparison {
  basis: Basis,
  floor: Floor,
  flagged_count: Int,
  compared_at: Moment,
  // The run or its baseline turned out to have too many benchmarks, so there are no verdicts.
  is_over_limit: Bool = false,
}

// How far a class's tracks have been worked out. Without this, they have to start over.
pub data Progress {
  floor: Floor,
  through: Int = 0,  // Every track has been through the complete runs up to this `start_order`.
  reach: Int = 0,  // No track has been through a later run. See `track_progress.needs_redo`.
  latest_run_id: RunId? = none,  // the last run up to `through` that counts toward the list
  previous_run_id: RunId? = none,  // the same, before the run at `through`
  version: Int = 0,  // of the rules that the tracks were worked out by
} where through <= reach

// A benchmark's track as it was before the run at its class's `reach`, or none if it had none.
pub data Replaced { benchmark: Name, track: Track? }

pub data TrackIndexes { open: store.Index<MachineClass> }

pub TrackIndexes is store.Indexes<(MachineClass, Name), Track> {
  fn add_keys(edit self, id: (MachineClass, Name), track: Track) {
    if track.open_since is not none { @open.add(id.0) }
  }
}

// A regression as the list showed it to the admin.
pub data Accepted is Json { benchmark: Name, run_id: RunId, time_ns: Timing }

pub data Acceptance { accepted_at: Moment, reason: Reason, regressions: List<Accepted> }

// The text is an id from `tx.new_id()`, so a class's acceptances are in the order they were made.
pub type AcceptanceKey = (MachineClass, Text)

pub data AcceptanceIndexes { run: store.Index<RunId> }

pub AcceptanceIndexes is store.Indexes<AcceptanceKey, Acceptance> {
  fn add_keys(edit self, _key: AcceptanceKey, acceptance: Acceptance) {
    for accepted in acceptance.regressions { @run.add(accepted.run_id) }
  }
}

// The tables that have a part for each benchmark are on disk.
pub type State {
  pub runs: Runs = store.Table(),
  pub shards: store.Table<(RunId, ShardNumber), Shard, store.OnDisk> = store.Table(),
  pub readonly comparisons: store.Table<RunId, Comparison> = store.Table(),
  pub readonly verdicts: store.Table<RunId, Verdicts, store.OnDisk> = store.Table(),
  pub due: store.Table<RunId, Moment> = store.Table(),  // the runs to compare, and since when
  pub runs_started: Int = 0,
  pub progress: store.Table<MachineClass, Progress> = store.Table(),
  pub tracks: store.Table<(MachineClass, Name), Track, store.OnDisk, TrackIndexes> = store.Table(),
  // src/replaced_tracks.stet says what these rows hold.
  pub replaced: store.Table<(MachineClass, Int), List<Replaced>, store.OnDisk> = store.Table(),
  pub acceptances: store.Table<AcceptanceKey, Acceptance, store.OnDisk, AcceptanceIndexes> =
    store.Table(),
}

pub State is store.Tables

// What a new server starts with.
pub fn State.empty() -> State { State {} }

pub fn State.run_id_at(self, start_order: Int) -> RunId {
  (id, _) = @runs.find(it => it.start, start_order) else panic("no run is ever removed")
  id
}

// This is the only way to save verdicts, so they always come from a draft, and with its basis.
pub fn State.put_comparison(edit self, draft: Draft, now: Moment) {
  claim is_saved(draft, self)

  @due.remove(draft.run_id)
  match draft.verdicts {
    some(judged) => @verdicts.put(draft.run_id, judged)
    none => @verdicts.remove(draft.run_id)
  }

  @comparisons.put(draft.run_id, Comparison {
    basis: draft.basis,
    floor: draft.floor,
    flagged_count: draft.flagged_count,
    compared_at: now,
    is_over_limit: draft.verdicts is none,
  })
}

pub const database = saved_state.Database<State>.new()

pub State is saved_state.Stored {
  keeps_members = true

  // This runs after every change, whichever route or job made it. If a rule is broken, nothing is
  // saved.
  fn rules(before: State, after: State, edit tx: Tx) {
    // A new table won't compile until it's listed here, so that someone asks what rules it needs.
    State {
      runs: _,
      shards: _,
      comparisons: _,
      verdicts: _,
      due: _,
      runs_started: _,
      progress: _,
      tracks: _,
      replaced: _,
      acceptances: _,
    } = after

    state_rules.attempts_rise(before, after, edit tx)
    state_rules.arrivals_are_stored(before, after, edit tx)
    state_rules.runs_are_fixed(before, after, edit tx)
    state_rules.new_runs_are_last(before, after, edit tx)
    state_rules.revisions_rise(before, after, edit tx)
    state_rules.withdrawals_are_apart(before, after, edit tx)
    state_rules.withdrawals_revise(before, after, edit tx)
    state_rules.comparisons_are_fair(before, after, edit tx)
    state_rules.bases_are_latest(before, after, edit tx)
    none_is_forgotten = state_rules.none_is_forgotten(before, after, edit tx)
    state_rules.tracked_runs_are_fixed(before, after, edit tx)
    state_rules.acceptances_are_fixed(before, after, edit tx)

    // `is_valid` also has the rule for `verdicts`, whose rows are too large to read again here.
    // The tests that break a rule on purpose skip this.
    if not tx.skips_proof {
      proved require if is_valid(before) { is_valid(after) }
      proved require if is_valid(before) { none_is_forgotten }
      proved require follows(after, before)
    }
  }
}

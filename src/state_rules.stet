// The rules that `State.rules` applies to every change. Each is given the state before and after
// the change, and starts from the rows that it touched.
//
// `keeps_rule` checks a rule as the server runs, and the `proved require` after it has every route
// and job prove that it can't break that rule.
import server/saved_state { Tx }
import ./baselines { successor_of }
import ./comparisons { basis_of, is_accounted_for }
import ./state { State }

pub inline fn attempts_rise(before: State, after: State, edit tx: Tx) {
  kept = tx.keeps_rule(
    "only a higher attempt replaces a shard",
    after.shards.all_changes(before.shards, (_, old_shard, new_shard) => {
      was = old_shard else return true
      new_shard is some(shard) and shard.attempt > was.attempt
    }),
  )

  proved require kept
}

pub inline fn arrivals_are_stored(before: State, after: State, edit tx: Tx) {
  kept = tx.keeps_rule(
    "a shard has arrived only if it's stored",
    after.runs.all_changes(before.runs, (id, old_run, new_run) => {
      run = new_run else return true
      every shard in 1..=run.shard_count() {
        if old_run is some(was) and was.has_shard(shard) {
          run.has_shard(shard)
        } else {
          not run.has_shard(shard) or after.shards.has((id, shard))
        }
      }
    }),
  )

  proved require kept
}

pub inline fn runs_are_fixed(before: State, after: State, edit tx: Tx) {
  kept = tx.keeps_rule(
    "a run keeps its class, start and count of shards",
    after.runs.all_changes(before.runs, (_, old_run, new_run) => {
      was = old_run else return true
      run = new_run else return false
      run.machine_class == was.machine_class
        and run.start_order == was.start_order
        and run.shard_count() == was.shard_count()
    }),
  )

  proved require kept
}

pub inline fn new_runs_are_last(before: State, after: State, edit tx: Tx) {
  kept = tx.keeps_rule(
    "a new run starts after all the others",
    after.runs.all_changes(before.runs, (_, old_run, new_run) => {
      run = new_run else return true
      old_run is not none or before.runs_started < run.start_order <= after.runs_started
    }) and before.runs_started <= after.runs_started,
  )

  proved require kept
}

// An out-of-date comparison is recognized by its revisions, so they can't miss a change.
pub inline fn revisions_rise(before: State, after: State, edit tx: Tx) {
  kept = tx.keeps_rule(
    "storing a shard raises its run's revision",
    after.shards.all_changes(before.shards, ((id, _), _, _) => {
      run = after.runs.get(id) else return false
      was = before.runs.get(id) else return true
      run.revision > was.revision
    })
      and after.runs.all_changes(before.runs, (_, old_run, new_run) => {
        was = old_run else return true
        new_run is some(run) and run.revision >= was.revision
      }),
  )

  proved require kept
}

// So an upload never brings a run back, and withdrawing or restoring one leaves its shards.
pub inline fn withdrawals_are_apart(before: State, after: State, edit tx: Tx) {
  kept = tx.keeps_rule(
    "no change touches both a run's shards and its withdrawal",
    after.shards.all_changes(before.shards, ((id, _), _, _) => {
      after.runs.get(id)?.withdrawal_reason == before.runs.get(id)?.withdrawal_reason
    }),
  )

  proved require kept
}

pub inline fn withdrawals_revise(before: State, after: State, edit tx: Tx) {
  kept = tx.keeps_rule(
    "withdrawing or restoring a run raises its revision",
    after.runs.all_changes(before.runs, (_, old_run, new_run) => {
      was = old_run else return true
      run = new_run else return true
      run.is_withdrawn() == was.is_withdrawn() or run.revision > was.revision
    }),
  )

  proved require kept
}

pub inline fn comparisons_are_fair(before: State, after: State, edit tx: Tx) {
  kept = tx.keeps_rule(
    "only a comparable run is compared, with an earlier comparable run of its class",
    after.comparisons.all_changes(before.comparisons, (id, _, new_comparison) => {
      comparison = new_comparison else return true
      run = after.runs.get(id) else return false
      used = comparison.basis.baseline else return run.is_comparable()
      baseline = after.runs.get(used.run_id) else return false
      run.is_comparable()
        and baseline.is_comparable()
        and baseline.machine_class == run.machine_class
        and baseline.start_order < run.start_order
    }),
  )

  proved require kept
}

pub inline fn bases_are_latest(before: State, after: State, edit tx: Tx) {
  kept = tx.keeps_rule(
    "a run is compared with the most recent baseline, and with the latest shards of both",
    after.comparisons.all_changes(before.comparisons, (id, _, new_comparison) => {
      comparison = new_comparison else return true
      basis_of(after.runs, id) == comparison.basis
    }),
  )

  proved require kept
}

// This rule holds only of a change that starts from a valid state, and `keeps_rule` would ask for a
// proof from any state at all. So it's checked by `guard_rule`, and returns whether it held, which
// `State.rules` proves for valid states.
pub inline fn none_is_forgotten(before: State, after: State, edit tx: Tx) -> Bool {
  // A change to a run can also put the next run's comparison out of date.
  holds = after.due.all_changes(before.due, (id, _, _) => is_accounted_for(after, id))
    and after.comparisons.all_changes(before.comparisons, (id, _, _) => is_accounted_for(after, id))
    and after.runs.all_changes(before.runs, (id, _, new_run) => {
      run = new_run else return true
      next_id = successor_of(after.runs, run) else return is_accounted_for(after, id)
      is_accounted_for(after, id) and is_accounted_for(after, next_id)
    })

  tx.guard_rule("each comparable run is compared or due, and no other is due", holds)
  holds
}

pub inline fn tracked_runs_are_fixed(before: State, after: State, edit tx: Tx) {
  kept = tx.keeps_rule(
    "a class's tracks go back or start over if a run that they've reached changes",
    after.runs.all_changes(before.runs, (_, old_run, new_run) => {
      run = new_run else return true
      done = after.progress.get(run.machine_class) else return true
      stays_withdrawn = run.is_withdrawn() and old_run is some(was) and was.is_withdrawn()
      not run.is_complete()
        or stays_withdrawn
        or (done.reach <= run.start_order and done.through < run.start_order)
    }),
  )

  proved require kept
}

pub inline fn acceptances_are_fixed(before: State, after: State, edit tx: Tx) {
  kept = tx.keeps_rule(
    "an acceptance is never edited, and undoing it starts its class's tracks over",
    after.acceptances.all_changes(before.acceptances, ((class, _), was, now) => {
      was is none or (now is none and not after.progress.has(class))
    }),
  )

  proved require kept
}

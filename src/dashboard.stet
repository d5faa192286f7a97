// The routes that the lab's dashboard reads.
import error
import json { Json }
import server/http { Request }
import server/verbs { Verbs }
import ./access { sessions_and_keys, Viewer }
import ./comparisons { is_sound }
import ./results { max_benchmarks, Name, Nanoseconds, Timings }
import ./state { database, Comparison, MachineClass, Reason, Run, RunId, ShardNumber, State }
import ./validity { is_valid }
import ./verdicts { Floor, Measured, Verdict, Verdicts }

pub fn add_routes(edit router: http.Router<Text>) {
  router.with(http.Options { caller_kinds: sessions_and_keys }, group => {
    group.read("GET /runs", list_runs)
    group.read("GET /runs/:run_id", show_run)
    group.read("GET /runs/:run_id/shards/:shard", show_shard)
    group.read("GET /runs/:run_id/verdicts", show_verdicts)
  })
}

data ComparisonView {
  baseline_run_id: Text?,
  floor_percent: Floor,
  flagged_count: Int,
  compared_at: Moment,
}

ComparisonView is Json { writes_null = true }

// Whether the view shows the run's saved comparison, and that isn't out of date.
spec fn shows_current(view: ComparisonView, state: State, run_id: RunId) -> Bool {
  state.comparisons.row(run_id) is some(saved)
    and is_sound(saved.basis, state.runs, run_id)
    and not saved.is_over_limit
    and view.baseline_run_id == saved.basis.baseline?.run_id
    and view.floor_percent == saved.floor
    and view.flagged_count == saved.flagged_count
}

// Whether the run's saved comparison is over the limit, and isn't out of date.
spec fn is_over_limit(state: State, run_id: RunId) -> Bool {
  state.comparisons.row(run_id) is some(saved)
    and is_sound(saved.basis, state.runs, run_id)
    and saved.is_over_limit
}

// Whether the run is comparable, and the background has nothing left to do for it.
spec fn is_done(state: State, run_id: RunId) -> Bool {
  state.runs.row(run_id) is some(run) and run.is_comparable() and state.due.row(run_id) is none
}

fn comparison_view(comparison: Comparison) -> ComparisonView {
  ComparisonView {
    baseline_run_id: comparison.basis.baseline?.run_id,
    floor_percent: comparison.floor,
    flagged_count: comparison.flagged_count,
    compared_at: comparison.compared_at,
  }
}

type Status = withdrawn | incomplete | over_limit | comparing | compared

data RunView is Json {
  run_id: Text,
  machine_class: Text,
  started_at: Moment,
  shard_count: Int,
  missing_shards: List<Int>,
  status: Status,
  withdrawal_reason: Reason?,
  comparison: ComparisonView?,
}

fn run_view(state: State, run_id: RunId, run: Run) -> RunView {
  claim (result.status is :withdrawn) == (run.withdrawal_reason is not none)
  claim result.withdrawal_reason == run.withdrawal_reason
  claim if run.is_withdrawn() { result.comparison is none }
  claim (result.status is :incomplete) == (not run.is_withdrawn() and not run.is_complete())
  claim if result.comparison is some(shown) { shows_current(shown, state, run_id) }
  claim if result.status is :compared { result.comparison is not none }
  claim if is_valid(state) and is_done(state, run_id) { result.status is not :comparing }
  claim if result.status is :over_limit { is_over_limit(state, run_id) }
  claim if is_valid(state) and result.status is :comparing { not is_over_limit(state, run_id) }

  var missing_shards = List<Int>()
  for shard in 1..=run.shard_count() {
    if not run.has_shard(shard) { missing_shards.push(shard) }
  }

  comparison = comparisons.current(state, run_id)
  status: Status = if run.is_withdrawn() {
    :withdrawn
  } else if not run.is_complete() {
    :incomplete
  } else if comparison is some(saved) {
    if saved.is_over_limit { :over_limit } else { :compared }
  } else {
    :comparing
  }

  RunView {
    run_id,
    machine_class: run.machine_class,
    started_at: run.started_at,
    shard_count: run.shard_count(),
    missing_shards,
    status,
    withdrawal_reason: run.withdrawal_reason,
    comparison: if status is :compared { comparison.map(it => comparison_view(it)) } else { none },
  }
}

type PageSize = Int where 1 <= it <= 200

data RunsWanted is http.Query {
  machine_class: MachineClass?,
  from: Text = "",
  limit: PageSize = 50,
}

data RunsView { runs: List<RunView>, next: Text? }
RunsView is Json { writes_null = true }

// A page's `next` names its last run twice over, so that a mangled one doesn't name another.
fn cursor_at(id: RunId, run: Run) -> Text { "{run.start_order}-{id}" }

// Returns the `start_order` of the run that `from` marks, if that's in the list that's wanted.
fn marked_start(state: State, wanted: RunsWanted) -> Int? {
  id = try RunId.of(try wanted.from.cut('-').1)
  run = try state.runs.get(id)
  is_in_list = wanted.machine_class is none or wanted.machine_class == run.machine_class
  if is_in_list and cursor_at(id, run) == wanted.from { run.start_order } else { none }
}

// Lists runs, with the one that started last first. The store's own cursors aren't used, since it
// starts over for one that it can't read.
fn list_runs(_: Viewer, request: Request, wanted: RunsWanted) -> RunsView {
  database.read(request, state => {
    end = if wanted.from.is_empty() {
      Int.max_value()
    } else {
      error.check_field(
        "from",
        marked_start(state, wanted),
        "must be the next of a page of this list",
      )
    }

    page = if wanted.machine_class is some(class) {
      of_class = state.runs.all_by(it => it.class_and_start).under(class).before((class, end))
      of_class.reversed().page("", wanted.limit, (id, run) => some((id, run)))
    } else {
      all = state.runs.all_by(it => it.start).before(end)
      all.reversed().page("", wanted.limit, (id, run) => some((id, run)))
    }

    last = if page.next is none { none } else { page.items.last() }
    RunsView {
      runs: page.items.map(((id, run)) => run_view(state, id, run)),
      next: last.map(((id, run)) => cursor_at(id, run)),
    }
  })
}

fn show_run(_: Viewer, request: Request, run_id: RunId) -> RunView {
  database.read(request, state => run_view(state, run_id, error.found(state.runs.get(run_id))))
}

data TimingsView is Json { time_ns: Nanoseconds, spread_ns: Nanoseconds }

spec fn shows_timings(shown: TimingsView?, timings: Timings) -> Bool {
  shown is some(view)
    and view.time_ns == timings.fastest
    and view.spread_ns.units == timings.slowest.units - timings.fastest.units
}

fn timings_view(timings: Timings) -> TimingsView {
  TimingsView { time_ns: timings.fastest, spread_ns: timings.spread() }
}

data ShardView is Json { attempt: Int, results: Map<Text, TimingsView> }

fn show_shard(_: Viewer, request: Request, run_id: RunId, shard: ShardNumber) -> http.Response {
  database.read(request, state => {
    stored = error.found(state.shards.get((run_id, shard)))
    var view = ShardView { attempt: stored.attempt, results: Map() }
    for name, timings in stored.results { view.results[name] = timings_view(timings) }
    http.json_of(200, view)
  })
}

data VerdictView is Json {
  benchmark: Name,
  verdict: Text,
  run: TimingsView? = none,
  baseline: TimingsView? = none,
  slowdown_ns: Nanoseconds? = none,
  noise_band_ns: Nanoseconds? = none,
}

spec fn shows_verdict(view: VerdictView, verdict: Verdict) -> Bool {
  match verdict {
    :flagged(measured) => view.verdict == "flagged" and shows_measured(view, measured)
    :passed(measured) => view.verdict == "passed" and shows_measured(view, measured)
    :added(timings) =>
      view.verdict == "added" and shows_timings(view.run, timings) and view.baseline is none
    :removed(timings) =>
      view.verdict == "removed" and shows_timings(view.baseline, timings) and view.run is none
  }
}

spec fn shows_measured(view: VerdictView, measured: Measured) -> Bool {
  shows_timings(view.run, measured.now)
    and shows_timings(view.baseline, measured.baseline)
    and view.slowdown_ns?.units == measured.now.fastest.units - measured.baseline.fastest.units
    and view.noise_band_ns == measured.noise_band
}

fn verdict_view(benchmark: Name, verdict: Verdict) -> VerdictView {
  claim result.benchmark == benchmark and shows_verdict(result, verdict)

  match verdict {
    :flagged(measured) | :passed(measured) => VerdictView {
      benchmark,
      verdict: if verdict is :flagged(_) { "flagged" } else { "passed" },
      run: timings_view(measured.now),
      baseline: timings_view(measured.baseline),
      slowdown_ns: measured.slowdown(),
      noise_band_ns: measured.noise_band,
    }
    :added(timings) => VerdictView { benchmark, verdict: "added", run: timings_view(timings) }
    :removed(timings) => VerdictView {
      benchmark,
      verdict: "removed",
      baseline: timings_view(timings),
    }
  }
}

data VerdictsWanted is http.Query { only_flagged: Bool = false }
data VerdictsView is Json { comparison: ComparisonView, verdicts: List<VerdictView> }

fn show_verdicts(
  _: Viewer,
  request: Request,
  run_id: RunId,
  wanted: VerdictsWanted,
) -> http.Response {
  database.read(request, state => http.json_of(200, verdicts_view(state, run_id, wanted)))
}

// Verdicts that aren't ready get an error, since an empty list would say that nothing has slowed.
fn verdicts_view(state: State, run_id: RunId, wanted: VerdictsWanted) -> VerdictsView {
  claim if is_valid(state) and is_done(state, run_id) { fails == is_over_limit(state, run_id) }
  claim if state.runs.row(run_id)?.withdrawal_reason is not none { fails }
  claim if succeeds {
    shows_current(result.comparison, state, run_id)
      and state.verdicts.row(run_id) is some(stored)
      and lists(result.verdicts, stored, wanted.only_flagged)
  }

  run = error.found(state.runs.get(run_id))
  if run.is_withdrawn() {
    fail error.conflict("the run is withdrawn", code: "withdrawn")
  }

  if not run.is_complete() {
    fail error.conflict("some shards are missing", code: "incomplete")
  }

  comparison = comparisons.current(state, run_id)
    else fail error.conflict("the run is being compared", code: "comparing")
  if comparison.is_over_limit {
    fail error.conflict(
      "the run or its baseline has over {max_benchmarks} different benchmarks",
      code: "over_limit",
    )
  }

  stored = state.verdicts.get(run_id) else panic("a comparison is saved with its verdicts")
  VerdictsView {
    comparison: comparison_view(comparison),
    verdicts: verdict_views(stored, wanted.only_flagged),
  }
}

// Whether the views show every verdict that's wanted, and nothing else.
spec fn lists(views: [VerdictView], stored: Verdicts, only_flagged: Bool) -> Bool {
  (every view in views {
    stored.get(view.benchmark) is some(verdict)
      and shows_verdict(view, verdict)
      and (verdict is :flagged(_) or not only_flagged)
  })
    and every name, verdict in stored {
      if verdict is :flagged(_) or not only_flagged {
        any view in views { view.benchmark == name }
      }
    }
}

fn verdict_views(stored: Verdicts, only_flagged: Bool) -> List<VerdictView> {
  claim lists(result, stored, only_flagged)

  var views = List<VerdictView>()
  for name, verdict in stored {
    if verdict is :flagged(_) or not only_flagged { views.push(verdict_view(name, verdict)) }
  }

  views.sort_by(view => view.benchmark[..])
  views
}

// A class's open regressions, as they're shown.
import error
import json { Json }
import ./benchmark_track { Track }
import ./results { Name, Timing }
import ./state { MachineClass, RunId, State }
import ./track_progress { is_behind, is_caught_up, progress_at }
import ./verdicts { Floor }

pub data RegressionView is Json {
  benchmark: Name,
  since_run_id: RunId,
  run_id: RunId,
  time_ns: Timing,
  reference_run_id: RunId,
  reference_ns: Timing,
}

pub data ListView is Json { run_id: RunId, floor_percent: Floor, regressions: List<RegressionView> }

pub fn list_view(state: State, class: MachineClass, floor: Floor) -> ListView {
  claim if succeeds {
    is_caught_up(state, class, floor) and result.floor_percent == floor
  }

  if is_behind(state, class, floor) { fail comparing() }
  run_id = error.found(progress_at(state, class, floor)?.latest_run_id)

  var views = List<RegressionView>()
  for row in state.tracks.all_with_key(it => it.open, class) {
    views.push(regression_view(state, row.key().1, row.value()))
  }

  views.sort_with(is_listed_before)
  ListView { run_id, floor_percent: floor, regressions: views }
}

pub fn comparing() -> error.Error {
  error.conflict("the list of regressions is being brought up to date", code: "comparing")
}

fn regression_view(state: State, benchmark: Name, track: Track) -> RegressionView {
  since = track.open_since else panic("the index lists only open tracks")
  RegressionView {
    benchmark,
    since_run_id: state.run_id_at(since),
    run_id: state.run_id_at(track.latest.run),
    time_ns: track.latest.time,
    reference_run_id: state.run_id_at(track.reference.run),
    reference_ns: track.reference.time,
  }
}

// Compares the ratios of time to reference without dividing, so nothing is rounded. An open
// benchmark's time is above its reference, so references of 0 come first, and tie with each other.
fn is_listed_before(a: RegressionView, b: RegressionView) -> Bool {
  a_ratio = i128(a.time_ns.units) * i128(b.reference_ns.units)
  b_ratio = i128(b.time_ns.units) * i128(a.reference_ns.units)
  if a_ratio == b_ratio { a.benchmark < b.benchmark } else { a_ratio > b_ratio }
}

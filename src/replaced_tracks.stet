// The tracks that were replaced by the run at a class's `reach`. They let that run be taken back
// without reading any other.
//
// Each saved batch leaves these true of a class that has reached a run, so a crash may follow any:
// - Each benchmark whose stored track has been through that run is in a row.
// - A row has its benchmarks' tracks as they were just before that run.
//
// While the class `needs_redo`, a benchmark may be in two rows, or in one though it has already
// been taken back. Taking it back again changes nothing.
import ./state { MachineClass, Replaced, State }

// A row is small enough to save in one change. Its number only tells it from the class's others.
pub data Row { number: Int, tracks: List<Replaced> }

pub fn rows_of(state: State, class: MachineClass) -> List<Row> {
  state.replaced.all().under(class).map(row => Row { number: row.key().1, tracks: row.value() })
}

pub fn add_row(edit state: State, class: MachineClass, take tracks: List<Replaced>) {
  if tracks.is_empty() { return }
  highest = state.replaced.all().under(class).reversed().limit(1).keys()
  number = if highest is [(_, taken)] { taken + 1 } else { 0 }
  state.replaced.put((class, number), tracks)
}

pub fn remove_row(edit state: State, class: MachineClass, number: Int) {
  state.replaced.remove((class, number))
}

pub fn remove_all(edit state: State, class: MachineClass) {
  for key in state.replaced.all().under(class).keys() { state.replaced.remove(key) }
}

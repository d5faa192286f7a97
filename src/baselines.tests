// Returns these runs, which started in this order. Each is an id, a class, and whether
// it's complete.
fn table_of(started: [(RunId, MachineClass, Bool)]) -> Runs {
  var runs = Runs()
  for start_order, (id, machine_class, is_complete) in started {
    has_arrived: List<Bool> = [true, is_complete]
    runs.insert(id, Run { machine_class, start_order, started_at: Moment.epoch(), has_arrived })
  }

  runs
}

// The ids aren't in order, the start times all tie, and one class's name begins with another's.
fn mixed_runs() -> Runs {
  table_of([
    ("z", "arm", true),
    ("m", "arm", true),
    ("partial", "arm", false),
    ("other", "arm64", true),
    ("a", "arm", true),
    ("later", "arm", true),
  ])
}

fn run_named(runs: Runs, id: RunId) -> Run { runs.get(id) else panic("it's there") }

test "the baseline is the class's last complete run that started earlier" {
  runs = mixed_runs()
  expect baseline_of(runs, run_named(runs, "a")) is some(("m", _))
  expect baseline_of(runs, run_named(runs, "m")) is some(("z", _))
  expect baseline_of(runs, run_named(runs, each("z", "other"))) is none
}

test "a run's successor is the class's next complete run" {
  runs = mixed_runs()
  expect successor_of(runs, run_named(runs, each("m", "partial"))) == "a"
  expect successor_of(runs, run_named(runs, each("later", "other"))) is none
}

type Class = arm | arm64 | x86

test "the baseline and the successor are what a search of every run finds" (
  started: List<(Class, Bool)>,
) {
  var named = List<(RunId, MachineClass, Bool)>()
  for i, (class, is_complete) in started { named.push(("r{i}", class.name, is_complete)) }

  runs = table_of(named)
  for i, (id, class, _) in named {
    expected = named[..i].last_where(((_, other_class, is_complete)) => {
      other_class == class and is_complete
    })

    expect baseline_of(runs, run_named(runs, id)).map(((found, _)) => found)
      == expected.map(((found, _, _)) => found)

    next = named[i + 1..].first_where(((_, other_class, is_complete)) => {
      other_class == class and is_complete
    })

    expect successor_of(runs, run_named(runs, id)) == next.map(((found, _, _)) => found)
  }
}

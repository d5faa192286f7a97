// The list against the plain model, over histories that are longer than the scenes' and with the
// background stopped at any point.
import ./acceptances
import ./benchmark_track { Mark }
import ./model { Counted, Row, Whole }
import ./results { Nanoseconds, Results, Timings }
import ./samples { expect_to_store, upload_of }
import ./state { Acceptance, Accepted }
import ./track_progress
import ./track_updates { Draft, Portions }
import ./withdrawals

type RunNumber = Int where 0 <= it < 100
type Choice = Int where 0 <= it <= 2

// Most benchmarks have one timing, so that they're often outside their band.
data Sent { run: RunNumber, is_second: Bool, hash: Whole?, sort: Whole, sort2: Whole?, extra: Row? }

fn Sent.shard_count(self) -> Int {
  if @run % 4 == 1 { 2 } else { 1 }
}

fn Sent.shard(self) -> Int {
  if @is_second { @shard_count() } else { 1 }
}

fn Sent.rows(self) -> List<Row> {
  rows: List<Row?> = [
    @hash.map(whole => Row { benchmark: :hash, whole }),
    if @is_second { none } else { Row { benchmark: :sort, whole: @sort } },
    @sort2.map(whole => Row { benchmark: :sort2, whole }),
    @extra,
  ]

  rows.filter_map(row => row)
}

type Step =
  | new_run(Sent)
  | upload_to_recent(Sent)
  | upload_to_any(Sent)
  | catch_up
  | crash
  | set_floor(model.Floor)
  | accept(Choice)
  | undo(Choice)
  | withdraw_recent(Choice)
  | withdraw_any(RunNumber)
  | withdraw_accepted(Choice)
  | restore(Choice)

data World {
  portions: Portions,
  state: State = State.empty(),
  floor: model.Floor = :usual,
  saving: (Draft, Int)? = none,  // the background's draft, and its next batch
  log: List<Sent> = [],
  standing: List<(Text, model.Accepted)> = [],
  withdrawn: List<RunNumber> = [],
  run_count: Int = 3,
  ids_made: Int = 0,
}

fn World.floor_percent(self) -> Floor { verdicts.Percent.units(@floor.hundredths) }

fn World.is_behind(self) -> Bool { track_progress.is_behind(@state, "arm", @floor_percent()) }

// Returns the complete runs that the background has yet to read, or to read again.
fn World.unread(self) -> List<RunId> {
  through = track_progress.progress_at(@state, "arm", @floor_percent())?.through else 0
  @state.runs.all_by(it => it.complete).after(("arm", through)).keys()
}

// Makes a change to a run. Unless it's a complete run with a later one, that has to cost no more
// than a new run would, wherever the background has got to.
fn World.change(edit self, run: RunNumber, change: fn(edit State, RunId)) {
  id: RunId = "r{run}"
  unread = @unread()
  change(edit @state, id)
  complete = @state.runs.all_by(it => it.complete).keys()
  if complete.last() == id or not complete.has(id) {
    expect @unread().all(other => other == id or unread.has(other))
  }
}

fn World.upload(edit self, sent: Sent) {
  var timed = Results()
  for name, summary in model.summaries(sent.rows()) {
    fastest = Nanoseconds.units(summary.time_ns.units)
    timed[name] = Timings { fastest, slowest: fastest + Nanoseconds.units(summary.spread_ns.units) }
  }

  upload = upload_of("r{sent.run}", timed, sent.shard(), sent.shard_count(), attempt: @log.size)
  @change(sent.run, (state, _) => expect_to_store(edit state, upload))
  @log.push(sent)
}

// Takes the background's next step. Anything else may happen between two of these.
fn World.work(edit self) {
  unread = @unread()
  if @saving.take() is some((draft, batch)) {
    is_saved = track_updates.save(edit @state, draft, batch)
    if is_saved and batch + 1 < draft.batch_count() { @saving = (draft, batch + 1) }
  } else if not @is_behind() {
    return
  } else if track_updates.draft(@state, "arm", @floor_percent(), @portions) is some(draft) {
    @saving = (draft, 0)
  } else {
    track_updates.clear(edit @state, "arm", @floor_percent(), @portions)
  }

  expect @unread().all(id => unread.has(id))
}

fn World.counted(self) -> List<Counted> {
  var started = Set<RunNumber>(), runs = List<Counted>()
  for first in @log {
    if not started.add(first.run) { continue }
    kept =
      [1, 2].filter_map(shard => @log.last_where(it => it.run == first.run and it.shard() == shard))
    if kept.size < first.shard_count() { continue }
    runs.push(Counted {
      id: "r{first.run}",
      timed: model.summaries(kept.flat_map(it => it.rows())),
      is_withdrawn: @withdrawn.has(first.run),
    })
  }

  runs
}

fn World.expected(self) -> List<model.Regression> {
  model.regressions(@counted(), @standing.map(((_, accepted)) => accepted), @floor)
}

fn World.accept(edit self, choice: Choice) {
  open = @expected()
  if open.is_empty() or @is_behind() { return }

  chosen = open[choice % open.size].accepted()
  entry = json.decode<Accepted>(json.encode(chosen))
  made = Acceptance { accepted_at: Moment.epoch(), reason: "meant", regressions: [entry] }
  @ids_made += 1
  id = @ids_made.zero_pad(9)
  acceptances.accept(edit @state, "arm", id, made, @floor_percent())
  @standing.push((id, chosen))
}

fn World.withdraw(edit self, run: RunNumber) {
  is_known = @log.any(sent => sent.run == run)
  @change(run, (state, id) => {
    expect (withdrawals.withdraw(edit state, id, "hot", Moment.epoch()) is not none) == is_known
  })

  if is_known { _ = @withdrawn.push_unique(run) }
}

// This doesn't go by the model, and also covers the benchmarks that aren't on the list.
fn World.expect_no_trace_of_withdrawn_runs(self) {
  for track in @state.tracks.all().values() {
    marks: List<Mark?> = [track.reference, track.latest, track.streak?.slowest]
    for mark in marks.filter_map(it => it) {
      expect not @withdrawn.any(run => @state.run_id_at(mark.run) == "r{run}")
    }
  }
}

fn World.take_step(edit self, step: Step) {
  match step {
    :new_run(sent) => {
      @upload(Sent { ..sent, run: @run_count })
      @run_count += 1
    }
    :upload_to_recent(sent) => @upload(Sent { ..sent, run: @run_count - 1 - sent.run % 3 })
    :upload_to_any(sent) => @upload(Sent { ..sent, run: sent.run % @run_count })
    :catch_up => while @is_behind() { @work() }
    :crash => @saving = none
    :set_floor(floor) => {
      @saving = none
      @floor = floor
    }
    :accept(choice) => @accept(choice)
    :undo(choice) => if choice < @standing.size {
      expect acceptances.undo(edit @state, "arm", @standing.remove(choice).0)
    }
    :withdraw_recent(choice) => @withdraw(@run_count - 1 - choice)
    :withdraw_any(run) => @withdraw(run % @run_count)
    :withdraw_accepted(choice) => if not @standing.is_empty() {
      run_id = @standing[choice % @standing.size].1.run_id
      @withdraw(run_id[1..].to_int() else panic("an id is a letter and a number"))
    }
    :restore(choice) => if choice < @withdrawn.size {
      run = @withdrawn.remove(@withdrawn.size - 1 - choice)
      @change(run, (state, id) => {
        expect withdrawals.restore(edit state, id, Moment.epoch()) is not none
      })
    }
  }

  latest_id = @counted().last_where(run => not run.is_withdrawn)?.id
  view = list_view(@state, "arm", @floor_percent()) catch e {
    expect e.status == if @is_behind() { 409 } else { 404 }
    expect if @is_behind() { not @counted().is_empty() } else { latest_id is none }
    return
  }

  @expect_no_trace_of_withdrawn_runs()
  expect view.run_id == latest_id
  expect json.encode(view.regressions) == json.encode(@expected())
}

type Portion = Int where 1 <= it <= 4
type Pause = Int where 0 <= it <= 4

// Up to two new runs give the background work, and each step comes after it has taken a few of its
// own. The round ends with the list shown.
data Round { runs: [Sent?; 2], steps: [(Pause, Step); 2], accepted: Choice? }

test "a list that's shown is the model's, however the work is cut up or interrupted" (
  rounds: [Round; 20],
  sizes: [Portion; 3],
) {
  var world = World { portions: portions_of(sizes) }
  for Round { runs, steps, accepted } in rounds {
    for sent in runs.filter_map(it => it) { world.take_step(:new_run(sent)) }
    for (pause, step) in steps {
      for _ in 0..pause { world.work() }
      world.take_step(step)
    }

    world.take_step(:catch_up)
    if accepted is some(choice) { world.take_step(:accept(choice)) }
  }
}

type LastRunStep = retry(Sent) | withdraw | restore | accept(Choice) | new_run(Sent)

// After each step, the background takes a few of its own. It may then restart with other portions.
data Burst { steps: [(LastRunStep, Pause, [Portion; 3]?); 4] }

fn portions_of(sizes: [Portion; 3]) -> Portions {
  Portions { shards: sizes[0], tracks: sizes[1], batch: sizes[2] }
}

// The list would only show a wrong track once a later run had opened it.
test "however often the last run changes, the tracks are those that starting over would give" (
  bursts: [Burst; 15],
) {
  var world = World { portions: Portions { batch: 1 } }
  for burst in bursts {
    for (step, pause, restart) in burst.steps {
      world.take_step(match step {
        :retry(sent) => :upload_to_recent(Sent { ..sent, run: 0 })
        :withdraw => :withdraw_recent(0)
        :restore => :restore(0)
        :accept(choice) => :accept(choice)
        :new_run(sent) => :new_run(sent)
      })

      for _ in 0..pause { world.work() }
      if restart is some(sizes) {
        world.take_step(:crash)
        world.portions = portions_of(sizes)
      }
    }

    world.take_step(:catch_up)
    var afresh = copy world
    afresh.portions = Portions {}
    afresh.state.progress.remove("arm")
    afresh.take_step(:catch_up)
    expect world.state.tracks.all().to_list() == afresh.state.tracks.all().to_list()
  }
}

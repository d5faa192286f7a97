import sim
import server/scenarios { wait }
import ./lab { Form, Lab, send, with_lab, with_server }

with Queue = work_queue.new(job_queue.capacity)

test "one run's retries don't fill the queue ahead of another run" {
  for _ in 0..1_000 { enqueue("retried") }
  enqueue("other")
  expect Queue.waiting() == 2
}

const comparison_time = 1s

type Run = a | b | c | d
type Pause = Int where 0 <= it <= 1_500
type Count = Int where 1 <= it <= 20

// After a pause, in milliseconds, this many of a run's shards are stored at once.
data Burst { pause: Pause, run: Run, count: Count }

data Event { id: Text, at: Moment }

shared port Comparisons = Starts { note, all }

type Starts { events: List<Event> = [] }

fn Starts.note(edit self, take event: Event) { @events.push(event) }

fn Starts.all(self) -> List<Event> { @events }

fn compare_slowly(id: RunId) {
  Comparisons.note(Event { id, at: Clock.now() })
  _ = tasks.sleep(comparison_time)
}

// Returns when each burst was sent, once the workers have had time for the last.
fn send_bursts(bursts: [Burst]) -> List<Event> {
  var sent = List<Event>()
  for burst in bursts {
    _ = tasks.sleep(Duration.from_ms(burst.pause))
    id = RunId.of(burst.run.name) else panic("a case's name is an identifier")
    sent.push(Event { id, at: Clock.now() })
    for _ in 0..burst.count { enqueue(id) }
  }

  _ = tasks.sleep(1m)
  sent
}

// The two workers have at most their own comparisons and those of the three other runs to do first.
// One that began before the upload doesn't count, since it didn't see it.
fn expect_prompt_starts(bursts: [Burst]) {
  (uploads, _) = tasks.race(() => send_bursts(bursts), () => run_workers(compare_slowly))
  starts = Comparisons.all()
  for upload in uploads {
    latest = upload.at + comparison_time * 2
    expect starts.any(start => start.id == upload.id and upload.at <= start.at <= latest)
  }
}

test "a run's comparison starts soon after each upload, however many others there are" (
  bursts: List<Burst>,
) with Comparisons = Starts {} {
  expect_prompt_starts(bursts)
}

test "a run that's retried while it's being compared keeps its place" with Comparisons = Starts {} {
  retries: List<(Pause, Run)> = [
    (0, :a),
    (322, :a),
    (2, :d),
    (128, :d),
    (127, :b),
    (421, :b),
    (0, :c),
  ]
  expect_prompt_starts(retries.map(((pause, run)) => Burst { pause, run, count: 1 }))
}

test "a run that didn't fit in the queue is queued by its next upload"
    with Queue = work_queue.new(1), Comparisons = Starts {} {
  enqueue("a")
  enqueue("b")
  expect Queue.waiting() == 1

  retry = Burst { pause: 100, run: :b, count: 1 }
  _ = tasks.race(() => send_bursts([retry]), () => run_workers(compare_slowly))
  expect Comparisons.all().map(start => start.id) == ["a", "b"]
}

test "a long comparison doesn't take the other worker too when the sweep finds it still due"
    with Comparisons = Starts {} {
  _ = tasks.race(
    () => tasks.all(
      () => send_bursts([Burst { pause: 0, run: :a, count: 1 }]),
      () => {
        _ = tasks.sleep(100ms)
        work_queue.call(Queue, "a")  // This is what the sweep does.
      },
      () => send_bursts([Burst { pause: 200, run: :b, count: 1 }]),
    ),
    () => run_workers(compare_slowly),
  )

  starts = Comparisons.all()
  expect starts.any(start => start.id == "b" and start.at < starts[0].at + comparison_time)
}

test "no run has two workers at once" (bursts: List<Burst>) with Comparisons = Starts {} {
  _ = tasks.race(() => send_bursts(bursts), () => run_workers(compare_slowly))
  starts = Comparisons.all()
  for i, start in starts {
    expect starts[..i].all(other => other.id != start.id or other.at + comparison_time <= start.at)
  }
}

test "a run whose comparison failed or panicked can be compared again"
    with Comparisons = Starts {} {
  sim.allow_panics(2)
  panics = each(false, true)
  bursts = [
    Burst { pause: 0, run: :a, count: 1 },
    Burst { pause: each(100, 1_500), run: :a, count: 1 },
  ]
  _ = tasks.race(
    () => send_bursts(bursts),
    () => run_workers(id => {
      compare_slowly(id)
      if panics { panic("the comparison broke") }
      fail error.new(503, "the disk is slow")
    }),
  )

  expect Comparisons.all().size == 2
}

test "a run is compared in the background as soon as its last shard arrives" with scenarios {
  with_lab(it => {
    it.upload(Form { run_id: "a" })
    it.upload(Form { run_id: "b", shard_count: "2", rows: "sort,103" })
    wait(1m)
    expect it.admin.get("/runs/a").json_at("comparison.baseline_run_id") == "null"
    expect it.admin.get("/runs/b").text_at("status") == "incomplete"

    it.upload(Form { run_id: "b", shard: "2", shard_count: "2", rows: "" })
    wait(1s)
    run = it.admin.get("/runs/b")
    expect run.text_at("status") == "compared" and run.text_at("comparison.baseline_run_id") == "a"
    expect run.int_at("comparison.flagged_count") == 1
  })
}

// This runs many times, with a crash, a power loss, a full disk or a failed sync at each write.
test "whatever fails, an acknowledged shard is kept and each complete run gets compared"
    with scenarios {
  with_server(() => {
    it = Lab.without_dashboard()
    it.upload(Form { run_id: "a", rows: "sort,200" })
    it.upload(Form { run_id: "b", rows: "sort,200" })
    wait(1s)

    reply = simulate(() => {
      sent = send(it.machine, Form { run_id: "a", attempt: "2", rows: "sort,100" })
      wait(1s)
      sent
    })

    wait(2m)
    is_stored = it.admin.get("/runs/a/shards/1").int_at("attempt") == 2
    if reply.end is :status(200) { expect is_stored }
    expect it.admin.get("/runs/a").text_at("status") == "compared"
    expect it.admin.get("/runs/b").int_at("comparison.flagged_count")
      == if is_stored { 1 } else { 0 }
  })
}

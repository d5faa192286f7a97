// Runs comparisons in the background. Those that are still to be done are in the State's `due`
// table, which is saved along with the change that caused them.
import error
import tasks
import server/http
import server/rules
import server/store
import server/work_queue
import ./comparisons
import ./job_queue
import ./state { database, RunId }
import ./verdicts { Floor }

pub locked port Queue = work_queue.Queue<RunId, ()>
locked port Waiting = job_queue.Waiting<RunId>
default Waiting = job_queue.Waiting<RunId>.new()

// The runs that a worker is comparing. A large one can take a minute, and mustn't take the other
// worker too. So if it reaches the front of the queue meanwhile, the same worker does it again.
locked port Running = RunningRuns { start, repeats, stop }
default Running = RunningRuns {}

type RunningRuns { is_wanted_again: Map<RunId, Bool> = Map() }

// The cleanup runs however the work ends, even in a panic.
unique type Turn { id: RunId } cleanup end_turn(id)

// Returns none if another worker has the run.
fn RunningRuns.start(edit self, id: RunId) -> Turn? {
  is_taken = @is_wanted_again.has(id)
  @is_wanted_again[id] = is_taken
  if is_taken { none } else { Turn { id } }
}

// Returns whether the run is wanted again, and leaves that to the caller.
fn RunningRuns.repeats(edit self, id: RunId) -> Bool {
  is_wanted = @is_wanted_again.get(id) == true
  @is_wanted_again[id] = false
  is_wanted
}

// Returns whether the run is still wanted, as it may be if its work failed.
fn RunningRuns.stop(edit self, id: RunId) -> Bool { @is_wanted_again.swap_remove(id) == true }

fn end_turn(id: RunId) {
  if not Running.stop(id) { return }
  Waiting.remove(id)
  enqueue(id)
}

const worker_count = 2

pub fn add_tasks(edit router: http.Router<Text>, floor: Floor) {
  router.background(() => run_workers(id => compare(id, floor)))
  router.background(sweep)
}

fn run_workers(work: concurrent fn(RunId) fails error.Error) {
  tasks.each_index(worker_count, _ => work_queue.worker(Queue, id => {
    _turn = Running.start(id) else return
    loop {
      Waiting.remove(id)
      work(id)
      if not Running.repeats(id) { break }
    }
  }))
}

// Has the workers compare a run that has just become due.
pub fn enqueue(id: RunId) { job_queue.add(Queue, Waiting, id, work: "a comparison") }

fn compare(id: RunId, floor: Floor) {
  draft =
    store.read_state(database.state(), state => comparisons.draft(state, id, floor)) else return
  database.change(rules.no_caller(), (state, tx) => comparisons.save(edit state, draft, tx.now))
}

// Picks up the comparisons that were lost in a restart, didn't fit in the queue, or failed.
fn sweep() {
  while not tasks.is_canceled() {
    due_ids = database.state().due.all().keys()
    for id in due_ids {
      work_queue.call(Queue, id) catch e {
        if tasks.is_canceled() { return }
        Log.line("couldn't compare run {id}, so it will be tried again: {e}")
      }
    }

    _ = tasks.sleep(job_queue.sweep_interval)
  }
}

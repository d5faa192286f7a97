// Brings each class's tracks, and so its list of regressions, up to date in the background. It has
// a worker of its own, so that going through a long history never holds up a verdict.
import tasks
import server/http
import server/rules
import server/store
import server/work_queue
import ./job_queue
import ./state { database, MachineClass }
import ./track_progress
import ./track_updates { Portions }
import ./verdicts { Floor }

pub locked port Queue = work_queue.Queue<MachineClass, ()>
locked port Waiting = job_queue.Waiting<MachineClass>
default Waiting = job_queue.Waiting<MachineClass>.new()

pub fn add_tasks(edit router: http.Router<Text>, floor: Floor, portions: Portions) {
  // There must be only one worker, as src/track_updates.stet says.
  router.background(() => work_queue.worker(Queue, class => take_turn(class, floor, portions)))
  router.background(() => sweep(floor))
}

// Has the worker look at a class that may have fallen behind.
pub fn enqueue(class: MachineClass) {
  job_queue.add(Queue, Waiting, class, work: "a list of regressions")
}

// Does one portion of the class's work, and leaves the rest until other classes have had a turn.
fn take_turn(class: MachineClass, floor: Floor, portions: Portions) {
  Waiting.remove(class)
  if not track_progress.is_behind(database.state(), class, floor) { return }

  drafted =
    store.read_state(database.state(), state => track_updates.draft(state, class, floor, portions))
  if drafted is some(draft) {
    for batch in 0..draft.batch_count() {
      is_saved = database.change(
        rules.no_caller(),
        (state, _) => track_updates.save(edit state, draft, batch),
      )
      if not is_saved { break }
    }
  } else {
    database.change(rules.no_caller(), (state, _) => {
      track_updates.clear(edit state, class, floor, portions)
    })
  }

  enqueue(class)
}

// Picks up the classes that were behind at the start, didn't fit in the queue, or failed.
fn sweep(floor: Floor) {
  while not tasks.is_canceled() {
    behind =
      store.read_state(database.state(), state => track_progress.classes_behind(state, floor))
    for class in behind { enqueue(class) }
    _ = tasks.sleep(job_queue.sweep_interval)
  }
}

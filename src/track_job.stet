// Brings each class's list of regressions up to date in the background.
//
// It has a worker of its own, so that going through a long history never holds up a verdict. The
// queue only makes it start promptly, since the stored data shows which classes are behind.
import tasks
import server/http
import server/rules
import server/store
import server/work_queue
import ./comparison_job { sweep_interval }
import ./state { database, MachineClass }
import ./track_updates { Portions }
import ./verdicts { Floor }

pub locked port Queue = work_queue.Queue<MachineClass, ()>

// The classes that are waiting in the queue, where each needs only one place.
locked port Waiting = WaitingClasses { add, remove }
default Waiting = WaitingClasses {}

type WaitingClasses { classes: Set<MachineClass> = Set() }

// Returns false if the class is waiting already.
fn WaitingClasses.add(edit self, class: MachineClass) -> Bool { @classes.add(class) }

fn WaitingClasses.remove(edit self, class: MachineClass) { _ = @classes.swap_remove(class) }

pub fn add_tasks(edit router: http.Router<Text>, floor: Floor, portions: Portions) {
  // There must be only one worker, as src/track_updates.stet says.
  router.background(() => work_queue.worker(Queue, class => take_turn(class, floor, portions)))
  router.background(() => sweep(floor))
}

// Has the worker look at a class that may have fallen behind.
pub fn enqueue(class: MachineClass) {
  if not Waiting.add(class) { return }
  work_queue.add(Queue, class) catch e {
    Waiting.remove(class)
    Log.line("a list of regressions is left for the next sweep: {e}")
  }
}

// Does one portion of the class's work, and leaves the rest until other classes have had a turn.
fn take_turn(class: MachineClass, floor: Floor, portions: Portions) {
  Waiting.remove(class)  // This comes first, since the turn may not see a later upload.
  if not track_updates.is_behind(database.state(), class, floor) { return }

  drafted =
    store.read_state(database.state(), state => track_updates.draft(state, class, floor, portions))
  if drafted is some(draft) {
    for batch in 0..draft.batch_count() {
      is_saved = database.change(
        rules.no_caller(),
        (state, _) => track_updates.save(edit state, draft, batch),
      )
      if not is_saved { break }
    }
  } else {
    database.change(rules.no_caller(), (state, _) => {
      track_updates.clear(edit state, class, floor, portions)
    })
  }

  enqueue(class)
}

// Picks up the classes that were behind at the start, didn't fit in the queue, or failed.
fn sweep(floor: Floor) {
  while not tasks.is_canceled() {
    behind = store.read_state(database.state(), state => track_updates.classes_behind(state, floor))
    for class in behind { enqueue(class) }
    _ = tasks.sleep(sweep_interval)
  }
}

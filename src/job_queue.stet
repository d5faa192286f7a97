// What the two background jobs share: a queue in which each key, such as a run's id, takes only one
// place, however often it's added.
//
// A queue is in memory, so it only makes work start promptly. The stored data says what's still to
// be done, and each job sweeps that for what its queue has missed.
import server/work_queue

pub const capacity = 10_000
pub const sweep_interval = 30s

// The keys that have a place in a queue.
pub port type Waiting<K: Key + Copy + Owned> { keys: Set<K> = Set() }

pub fn Waiting.new() -> Waiting<K> { Waiting {} }

// Returns false if the key is waiting already.
internal fn Waiting.add(edit self, key: K) -> Bool { @keys.add(key) }

// Lets the key be queued again. A worker calls this before it starts on the key, since that work
// may not see a later upload.
pub fn Waiting.remove(edit self, key: K) { _ = @keys.swap_remove(key) }

// Queues the key, unless it's waiting already. `work` says in the log what a full queue has put
// off.
pub fn add<K: Key + Copy + Owned>(
  queue: port work_queue.Queue<K, ()>,
  waiting: port Waiting<K>,
  key: K,
  work: Literal,
) {
  if not waiting.add(key) { return }
  work_queue.add(queue, key) catch e {
    waiting.remove(key)
    Log.line("{work} is left for the next sweep: {e}")
  }
}

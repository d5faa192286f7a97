with Queue = work_queue.new(queue_capacity)

test "one run's retries don't fill the queue ahead of another run" {
  for _ in 0..1_000 { enqueue("retried") }
  enqueue("other")
  expect Queue.waiting() == 2
}

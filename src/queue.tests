// The power is 10.
fn queue_of(deadlines: [Tick], left: PositiveEnergy = 5) -> Queue {
  var queue = Queue.new(10)
  for serial, deadline in deadlines { queue.add(Pending { deadline, serial, id: -serial, left }) }

  queue
}

test "jobs fall due by deadline, and then in the order of their arrival" {
  var queue = queue_of([7, 3, 9, 3, 3], each(5, 40, 1000)), due = List<Int>()
  for _ in 0..7 { _ = queue.end_tick(0) }
  while queue.pop_due() is some(job) { due.push(job.serial) }
  expect due == [1, 3, 4, 0]
  expect queue.size() == 1
}

test "a job keeps its place until it's finished" {
  var queue = queue_of([4, 4])
  queue.work(3)
  expect queue.first_hopeful() == Pending { deadline: 4, serial: 0, id: 0, left: 2 }
  queue.work(2)
  expect queue.first_hopeful() == Pending { deadline: 4, serial: 1, id: -1, left: 5 }
}

// The power is 10.
fn queue_of(deadlines: [Tick], left: PositiveEnergy = 5) -> Queue {
  var queue = Queue.new(10)
  for serial, deadline in deadlines {
    queue.add(Pending { deadline, serial, id: -serial, left, kind: :routine })
  }

  queue
}

test "jobs fall due by deadline, and then in the order of their arrival" {
  var queue = queue_of([7, 3, 9, 3, 3], each(5, 40, 1000)), due = List<Int>()
  for _ in 0..7 { _ = queue.end_tick(0) }
  while queue.pop_due() is some(job) { due.push(job.serial) }
  expect due == [1, 3, 4, 0]
  expect queue.size() == 1
}

test "a job keeps its place until it's finished" {
  var queue = queue_of([4, 4])
  queue.work(:routine, 3)
  expect queue.first_hopeful(:routine)
    == Pending { deadline: 4, serial: 0, id: 0, left: 2, kind: :routine }
  queue.work(:routine, 2)
  expect queue.first_hopeful(:routine)
    == Pending { deadline: 4, serial: 1, id: -1, left: 5, kind: :routine }
}

// Its jobs are routine and critical by turns.
fn mixed_queue_of(deadlines: [Tick], left: PositiveEnergy) -> Queue {
  var queue = Queue.new(10)
  for serial, deadline in deadlines {
    kind = if serial % 2 == 0 { Kind.routine } else { Kind.critical }
    queue.add(Pending { deadline, serial, id: -serial, left, kind })
  }

  queue
}

test "jobs of both kinds fall due in one order" {
  var queue = mixed_queue_of([7, 3, 3, 3, 9, 7], each(5, 40, 1000)), due = List<Int>()
  for _ in 0..7 { _ = queue.end_tick(0) }
  while queue.pop_due() is some(job) { due.push(job.serial) }
  expect due == [1, 2, 3, 0, 5]
}

test "at full power, critical jobs go ahead of routine ones that are due sooner" {
  var queue = mixed_queue_of([2, 9, 3, 8], 4)
  expect queue.first_hopeful(:critical)?.serial == 3
  queue.tick_at_full_power()
  expect queue.first_hopeful(:critical) is none
  expect queue.first_hopeful(:routine) is some(Pending { serial: 0, left: 2, .. })
}

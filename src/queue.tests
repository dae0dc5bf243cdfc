// The power is 10.
fn queue_of(deadlines: [Tick], left: PositiveEnergy = 5) -> Queue {
  var queue = Queue.new(10)
  for serial, deadline in deadlines {
    queue.add(Pending { deadline, serial, id: -serial, left, kind: :routine })
  }

  queue
}

test "jobs fall due by deadline, and then in the order of their arrival" {
  var queue = queue_of([7, 3, 9, 3, 3], each(5, 40, 1000)), due = List<Int>()
  for _ in 0..7 { _ = queue.end_tick(0) }
  while queue.pop_due() is some(job) { due.push(job.serial) }
  expect due == [1, 3, 4, 0]
  expect queue.size() == 1
}

test "a job keeps its place until it's finished" {
  var queue = queue_of([4, 4])
  queue.work(:routine, 3)
  expect queue.first_hopeful(:routine)
    == Pending { deadline: 4, serial: 0, id: 0, left: 2, kind: :routine }
  queue.work(:routine, 2)
  expect queue.first_hopeful(:routine)
    == Pending { deadline: 4, serial: 1, id: -1, left: 5, kind: :routine }
}

// Its jobs are routine and critical by turns.
fn mixed_queue_of(deadlines: [Tick], left: PositiveEnergy) -> Queue {
  var queue = Queue.new(10)
  for serial, deadline in deadlines {
    kind = if serial % 2 == 0 { Kind.routine } else { Kind.critical }
    queue.add(Pending { deadline, serial, id: -serial, left, kind })
  }

  queue
}

test "jobs of both kinds fall due in one order" {
  var queue = mixed_queue_of([7, 3, 3, 3, 9, 7], each(5, 40, 1000)), due = List<Int>()
  for _ in 0..7 { _ = queue.end_tick(0) }
  while queue.pop_due() is some(job) { due.push(job.serial) }
  expect due == [1, 2, 3, 0, 5]
}

test "keeping another queue's jobs drops the rest, hopeless or not, and keeps the order" {
  left = each(5, 40, 1000)
  var queue = mixed_queue_of([7, 3, 3, 3, 9, 7], left), other = Queue.new(10), due = List<Int>()
  for (serial, deadline) in [(0, 7), (3, 3), (5, 7), (6, 2)] {
    other.add(Pending { deadline, serial, id: 0, left: 35, kind: Kind.all[serial % 2] })
  }

  var keys = Set<JobKey>()
  queue.keep_only(other, edit keys)
  for _ in 0..9 { _ = queue.end_tick(0) }
  while queue.pop_due() is some(job) { due.push(job.serial) }
  expect due == [3, 0, 5]
}

test "a hopeless job doesn't come first when the one ahead of it is dropped" {
  var queue = Queue.new(10), other = Queue.new(10)
  kind = each(Kind.all)
  job = Pending { deadline: 4, serial: 1, id: 0, left: 40, kind }
  queue.add(Pending { ..job, serial: 0, left: 1 })
  queue.add(job)
  other.add(job)
  _ = queue.end_tick(0)
  var keys = Set<JobKey>()
  queue.keep_only(other, edit keys)
  expect queue.first_hopeful(kind) is none and queue.size() == 1
}

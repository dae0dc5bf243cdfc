fn queue_of(deadlines: [Tick]) -> Queue {
  var queue = Queue.new()
  for serial, deadline in deadlines {
    queue.add(Pending { deadline, serial, id: -serial, left: 5 })
  }

  queue
}

test "jobs fall due by deadline, and then in the order of their arrival" {
  var queue = queue_of([7, 3, 9, 3, 3]), due = List<Int>()
  while queue.pop_due(7) is some(job) { due.push(job.serial) }
  expect due == [1, 3, 4, 0]
  expect queue.size() == 1
}

test "a job keeps its place until it's finished" {
  var queue = queue_of([4, 4])
  queue.work(3)
  expect queue.first() == Pending { deadline: 4, serial: 0, id: 0, left: 2 }
  queue.work(2)
  expect queue.first() == Pending { deadline: 4, serial: 1, id: -1, left: 5 }
}

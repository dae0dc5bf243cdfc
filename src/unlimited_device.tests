import ./queue { Kind }

test "at full power, critical jobs go ahead of routine ones that are due sooner" {
  var unlimited = UnlimitedDevice.new(10), ready = Queue.new(10)
  for serial, deadline in [2, 9, 3, 8] {
    kind = if serial % 2 == 0 { Kind.routine } else { Kind.critical }
    job = Pending { deadline, serial, id: -serial, left: 4, kind }
    ready.add(job)
    unlimited.add(job, ready)
  }

  expect unlimited.queue.first_hopeful(:critical)?.serial == 3
  unlimited.tick()
  expect unlimited.queue.first_hopeful(:critical) is none
  expect unlimited.queue.first_hopeful(:routine) is some(Pending { serial: 0, left: 2, .. })
}

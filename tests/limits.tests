// The limits that the owner has accepted, which README.md lists.

import sunwise { Config, Job, Scheduler, replay }
import ./runs { critical, device, finished, missed, needs, ran, run, run_ticks, scheduler_with }

test "a routine job can spend the charge that a waiting critical job needs" {
  config = device(charge: 30)
  expect run(config, [critical(30, 10), needs(30, 3)], [0; 10]).events
    == [(0, ran(1, 10)), (1, ran(1, 10)), (2, finished(1, 10)), (9, missed(0, 30, :energy))]
}

test "a critical job with time to spare can make a routine miss read as lack of time" {
  config = device(charge: 30)
  expect run(config, [needs(40, 5)], [0; 5]).events == [(4, missed(0, 40, :energy))]
  expect run(config, [needs(40, 5), critical(20, 1000)], [0; 5]).events
    == [(4, missed(0, 40, :time))]
}

test "a critical job with time to spare can cost a routine one its deadline in full sun" {
  config = device(charge: 100)
  after = run(config, [critical(50, 1000), needs(10, 5)], [10; 5])
  expect after.events[..4] == [(0, ran(0, 10)), (1, ran(0, 10)), (2, ran(0, 10)), (3, ran(0, 10))]
  expect after.events[4..] == [(4, finished(0, 10)), (4, missed(1, 10, :time))]
  expect after.store.charge == 100 and after.store.spilled == 0
}

test "one tick with a wrong low capacity loses the charge for good" {
  var scheduler = Scheduler.new(device(charge: 80))
  scheduler.set_capacity(0)
  scheduler.tick(0, _ => {})
  scheduler.set_capacity(100)
  expect scheduler.store.charge == 0 and scheduler.store.spilled == 80

  scheduler.submit(Job { id: 0, energy: 10, deadline: 5, kind: :critical })
  expect run_ticks(edit scheduler, [0; 4]) == [(4, missed(0, 10, :energy))]
}

test "lowering the capacity can spill the charge that a waiting job was going to use" {
  var scheduler = scheduler_with(device(charge: 80), [critical(50, 50)])
  expect scheduler.next_start() == 42
  expect run_ticks(edit scheduler, [0; 20]) == []

  scheduler.set_capacity(30)
  expect scheduler.next_start() == 20
  expect run_ticks(edit scheduler, [0]) == [(20, ran(0, 10))]
  expect scheduler.store.spilled == 40 and scheduler.next_start() is none

  expect run_ticks(edit scheduler, [0; 29]) == [(49, missed(0, 40, :energy))]
  expect scheduler.store.charge == 30
}

test "raising the capacity can make a job wait too long on a low forecast" {
  config = device(charge: 30, capacity: 30)
  jobs = [critical(55, 8)]
  expect replay(config, jobs, [5; 8]).outcomes == [:finished(7)]

  var scheduler = scheduler_with(config, jobs)
  expect run_ticks(edit scheduler, [5]) == [(0, ran(0, 5))]
  scheduler.set_capacity(100)
  expect run_ticks(edit scheduler, [5; 7]) == [(3, ran(0, 5)), (7, missed(0, 45, :time))]
  expect scheduler.store.charge == 60
}

test "a saved table has to be turned to match the time of day of a restart" {
  config = Config { ..device(capacity: 30), slots: 2, slot_ticks: 5, guess: [0, 10] }
  expect run(config, [needs(50, 5)], [10; 5]).events
    == [(3, ran(0, 10)), (4, ran(0, 10)), (4, missed(0, 30, :time))]

  turned = Config { ..config, guess: config.guess[1..] + config.guess[..1] }
  expect turned.guess == [10, 0]
  expect run(turned, [needs(50, 5)], [10; 5]).events
    == [(0, ran(0, 10)), (1, ran(0, 10)), (2, ran(0, 10)), (3, ran(0, 10)), (4, finished(0, 10))]
}

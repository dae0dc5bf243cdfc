// Critical jobs beside routine ones.

import sunwise { Config, Energy, PlannedJob, replay }
import ./runs { critical, device, finished, missed, needs, ran, run, scheduler_with }

test "the emergency charge saves an alarm that a routine job would have starved" {
  jobs = [needs(30, 3), critical(20, 5, release: 3)]
  after = run(device(charge: 30, emergency: 20), jobs, [0; 5])
  expect after.events == [(2, missed(0, 30, :energy)), (3, ran(1, 10)), (4, finished(1, 10))]
  expect after.store.charge == 10

  expect run(device(charge: 30), jobs, [0; 5]).events
    == [(0, ran(0, 10)), (1, ran(0, 10)), (2, finished(0, 10)), (4, missed(1, 20, :energy))]
}

test "a critical job goes ahead of a routine one that's due sooner, and can cost it its deadline" {
  config = device(charge: 100)
  after = run(config, [needs(20, 2), critical(14, 4), needs(5, 3)], [0; 4])
  expect after.events
    == [(0, ran(1, 10)), (1, finished(1, 4)), (1, finished(2, 5)), (1, missed(0, 20, :time))]
  expect after.store.charge == 81

  expect replay(config, [needs(20, 2), needs(14, 4), needs(5, 3)], [0; 4]).outcomes
    == [:finished(1), :finished(3), :finished(2)]
}

test "a critical job may empty the store, and sunlight then refills the emergency charge first" {
  after = run(
    device(charge: 20, emergency: 20),
    [critical(20, 2), needs(5, 6, release: 2)],
    [0, 0, 8, 8, 8, 8],
  )
  expect after.events == [(0, ran(0, 10)), (1, finished(0, 10)), (5, finished(1, 5))]
  expect after.store.charge == 27
}

test "a critical job that's waiting doesn't hold up a routine one" {
  config = device(charge: 40, emergency: 20)
  expect run(config, [needs(10, 9), critical(10, 10)], [0; 10]).events
    == [(6, finished(1, 10)), (8, finished(0, 10))]
  expect run(config, [needs(10, 5), critical(10, 10)], [0; 10]).events
    == [(3, finished(0, 10)), (7, finished(1, 10))]
}

test "the whole store can pay for a critical miss" {
  config = device(emergency: 20)
  expect run(config, [critical(30, 4)], [0, 0, 0, 30]).events == [(3, missed(0, 30, :time))]
  expect run(config, [critical(30, 4)], [0, 0, 0, 29]).events == [(3, missed(0, 30, :energy))]
}

test "hopeless jobs of both kinds come last, and run and are missed in order of arrival" {
  config = device(charge: 20, capacity: 20, emergency: 20)
  after = run(config, [needs(50, 2), critical(50, 2), needs(6, 4)], [15, 0])
  expect after.events
    == [(0, finished(2, 6)), (0, ran(0, 4)), (1, missed(0, 46, :time)), (1, missed(1, 50, :time))]
  expect after.store.charge == 20 and after.store.spilled == 5
}

test "a routine job that a critical one would crowd out in any weather lacked time" {
  expect run(device(emergency: 20), [needs(10, 1), critical(10, 1), needs(1, 1)], [0]).events
    == [(0, missed(0, 10, :time)), (0, missed(1, 10, :energy)), (0, missed(2, 1, :time))]
}

test "a start time follows its kind's reserve, and is for a routine job by default" {
  scheduler = scheduler_with(device(charge: 40, emergency: 20), [])
  expect scheduler.start_time(10) == 8 and scheduler.start_time(10, :routine) == 8
  expect scheduler.start_time(10, :critical) == 6
}

test "the next start is the earlier of the two kinds' starts" {
  config = device(charge: 40, emergency: 20)
  expect scheduler_with(config, [needs(10, 9), critical(10, 10)]).next_start() == 6
  expect scheduler_with(config, [needs(10, 5), critical(10, 10)]).next_start() == 3
}

test "there's no next start only if neither kind has one" {
  empty = device(emergency: 20)
  low = device(charge: 20, emergency: 20)
  high = device(charge: 40, emergency: 20)
  only_critical = scheduler_with(low, [needs(10, 5), critical(10, 10)])
  expect only_critical.start_time(5) is none and only_critical.next_start() == 8

  too_large = critical(500, 10)
  expect scheduler_with(high, [needs(10, 5), too_large]).next_start() == 3
  expect scheduler_with(high, [too_large, critical(10, 20)]).next_start() == 16
  expect scheduler_with(low, [needs(10, 5), too_large]).next_start() is none
  expect scheduler_with(empty, [needs(10, 5), critical(10, 10)]).next_start() is none
}

// This would take billions of steps if each tick looked at each job, or read the table again as it
// went from one kind's reserve to the other's.
test "ticks don't slow down while jobs of both kinds are waiting" {
  count = 100_000
  jobs = List.filled_by(count, id => PlannedJob {
    release: 0,
    deadline: (1 << 40) + id,
    energy: if id % 3 == 0 { 1 << 60 } else { 1 },
    kind: if id % 2 == 0 { :critical } else { :routine },
  })

  config = Config { ..device(capacity: 1 << 60, emergency: 20), slots: count, slot_ticks: count }
  report = replay(config, jobs, List<Energy>.filled(count, 0))
  expect report.outcomes.all(outcome => outcome == :open)
}

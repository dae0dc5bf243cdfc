// Jobs that need more than the power could give them in the ticks that they have left.

import sunwise { Config, Energy, PlannedJob, replay }
import ./runs { device, finished, missed, needs, ran, run, scheduler_with }

test "a job that can't finish leaves the charge for a later alarm" {
  too_large = PlannedJob { release: 0, deadline: 2, energy: 1000 }
  alarm = PlannedJob { release: 3, deadline: 5, energy: 20 }
  expect replay(device(charge: 20), [too_large, alarm], [0; 5]).outcomes
    == [:missed(:time), :finished(4)]
}

test "in the dark it gets nothing, and is missed at its deadline" {
  expect run(device(charge: 20), [needs(1000, 2), needs(20, 5, release: 3)], [0; 5]).events
    == [(1, missed(0, 1000, :time)), (3, ran(1, 10)), (4, finished(1, 10))]
}

test "a job that needs exactly full power isn't hopeless" {
  expect scheduler_with(device(charge: 20), [needs(20, 2)]).next_start() == 0
  expect run(device(charge: 20), [needs(20, 2)], [0; 2]).events
    == [(0, ran(0, 10)), (1, finished(0, 10))]
}

test "a job that needs one unit more is pending, but has no next start" {
  scheduler = scheduler_with(device(charge: 20), [needs(21, 2)])
  expect scheduler.next_start() is none and scheduler.pending() == 1
  expect scheduler.start_time(2) == 0

  after = run(device(charge: 20), [needs(21, 2)], [0; 2])
  expect after.events == [(1, missed(0, 21, :time))] and after.store.charge == 20
}

test "a job that falls behind stops spending the charge" {
  jobs = [needs(50, 10), needs(30, 13, release: 10)]
  after = run(device(charge: 45), jobs, [0; 13])
  expect after.events[..2] == [(5, ran(0, 5)), (9, missed(0, 45, :energy))]
  expect after.events[2..] == [(10, ran(1, 10)), (11, ran(1, 10)), (12, finished(1, 10))]
  expect after.store.charge == 10
}

test "hopeless jobs get what would be spilled, after the others and within the power" {
  config = device(charge: 18, capacity: 20)
  jobs = [needs(50, 3), needs(40, 3), needs(6, 4)]
  expect scheduler_with(config, jobs).next_start() == 2

  after = run(config, jobs, [20, 4, 0, 0])
  expect after.events[..3] == [(0, finished(2, 6)), (0, ran(0, 4)), (1, ran(0, 4))]
  expect after.events[3..] == [(2, missed(0, 42, :time)), (2, missed(1, 40, :time))]
  expect (after.store.charge, after.store.used, after.store.spilled) == (20, 14, 8)
  expect run(config, jobs, [20]).store.spilled == 8
}

test "a hopeless job crowds out no other, and wouldn't with unlimited sunlight" {
  jobs = [needs(40, 3), needs(30, 4)]
  after = run(device(charge: 100), jobs, [0; 4])
  expect after.events
    == [(0, ran(1, 10)), (1, ran(1, 10)), (2, finished(1, 10)), (2, missed(0, 40, :time))]
  expect after.store.charge == 70
  expect replay(device(), jobs, [0; 4]).outcomes == [:missed(:time), :missed(:energy)]
}

test "the next start passes over jobs that have become hopeless while they waited" {
  var scheduler = scheduler_with(device(charge: 20), [needs(50, 5), needs(60, 6), needs(1, 9)])
  expect scheduler.start_time(5) == 3 and scheduler.next_start() == 7
  scheduler.tick(0, _ => {})
  expect scheduler.next_start() == 7 and scheduler.pending() == 3
}

test "a job that ample sunlight would have lost can finish, and later misses keep their causes" {
  // With ample sunlight the first job takes all the power, and the others are missed.
  jobs = [needs(40, 4), needs(20, 4), needs(10, 4)]
  expect replay(device(charge: 20), jobs, [1000; 4]).outcomes
    == [:finished(3), :missed(:time), :missed(:time)]
  expect replay(device(charge: 20), jobs, [0; 4]).outcomes
    == [:missed(:energy), :finished(3), :missed(:time)]
}

test "the largest amounts and the farthest deadlines are judged exactly" {
  largest = 1 << 60
  slow = Config { ..device(charge: 20), power: 1 }
  expect scheduler_with(slow, [needs(20, largest)]).next_start() == largest - 20
  expect scheduler_with(slow, [needs(21, largest)]).next_start() is none
  expect scheduler_with(slow, [needs(largest, largest)]).next_start() is none
  expect scheduler_with(slow, [needs(largest, largest - 1)]).next_start() is none
  full = Config { ..slow, capacity: largest, initial_charge: largest }
  expect scheduler_with(full, [needs(largest, largest)]).next_start() == 0
  expect scheduler_with(full, [needs(largest, largest - 1)]).next_start() is none
  fast = Config { ..device(charge: 20), power: largest }
  expect scheduler_with(fast, [needs(largest, 1 << 61)]).next_start() == (1 << 61) - 1
}

test "a job that becomes hopeless in steady sun lets the store fill, and lacked time" {
  after = run(device(), [needs(80, 10)], [10; 10])
  expect after.events == [(9, missed(0, 80, :time))]
  expect after.store.charge == 100 and after.store.spilled == 0
}

test "sunlight that comes too late for a job is stored" {
  empty = device()
  expect run(empty, [needs(30, 4)], [0, 0, 0, 30]).events == [(3, missed(0, 30, :time))]
  expect run(empty, [needs(30, 4)], [0, 0, 0, 29]).events == [(3, missed(0, 30, :energy))]
}

// If each tick looked at each job, this would take billions of steps, and run out of time.
test "ticks don't slow down for jobs that are merely waiting, hopeless or not" {
  count = 100_000
  jobs = List.filled_by(count, id => {
    // A third can always finish, a third never could, and the rest become hopeless one by one.
    deadline = 2 * count + id
    needs([1, 1 << 40, 20 * count][id % 3], deadline)
  })

  report = replay(device(), jobs, List<Energy>.filled(3 * count, 0))
  expect report.outcomes.all(outcome => outcome is :missed(_))
}

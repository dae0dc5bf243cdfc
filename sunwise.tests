import random
import ./tests/runs { device, finished, missed, ran, run_ticks }

// A scheduler that expects the same harvest all through a long day.
fn steady(capacity: Energy, charge: Energy, expected: Energy = 0) -> Scheduler {
  Scheduler.new(Config { ..device(charge, capacity), slot_ticks: 1000, guess: [expected] })
}

test "in the dark, a job waits until there's just time to spend the charge" {
  var scheduler = steady(100, 25)
  scheduler.submit(Job { id: 1, energy: 20, deadline: 8 })
  expect run_ticks(edit scheduler, [0; 8]) == [(5, ran(1, 5)), (6, ran(1, 10)), (7, finished(1, 5))]
  expect scheduler.store.charge == 5 and scheduler.pending() == 0
}

test "waiting keeps the charge for an alarm that comes later" {
  var scheduler = steady(100, 20, expected: 1)
  scheduler.submit(Job { id: 1, energy: 20, deadline: 30 })
  expect run_ticks(edit scheduler, [1; 5]) == []

  scheduler.submit(Job { id: 2, energy: 20, deadline: 7 })
  expect run_ticks(edit scheduler, [1; 25])
    == [(5, ran(2, 10)), (6, finished(2, 10)), (27, ran(1, 10)), (28, finished(1, 10))]
}

test "a full store starts a job early, on just the sunlight that it would spill" {
  var scheduler = steady(20, 18)
  scheduler.submit(Job { id: 1, energy: 7, deadline: 900 })
  expect run_ticks(edit scheduler, [1, 4, 0, 6]) == [(1, ran(1, 3)), (3, finished(1, 4))]
  expect scheduler.store.charge == 20 and scheduler.store.spilled == 2
}

test "what one job leaves of a tick goes to the next, until the power is used up" {
  var scheduler = steady(0, 0)
  for id in 0..4 { scheduler.submit(Job { id, energy: 4, deadline: 900 }) }
  expect run_ticks(edit scheduler, [25])
    == [(0, finished(0, 4)), (0, finished(1, 4)), (0, ran(2, 2))]
  expect scheduler.store.spilled == 15
}

test "an unfinished job is dropped at its deadline" {
  var scheduler = steady(100, 4)
  scheduler.submit(Job { id: 1, energy: 9, deadline: 2 })
  expect run_ticks(edit scheduler, [0, 0, 50]) == [(1, ran(1, 4)), (1, missed(1, 5, :energy))]
}

test "a job is refused once its deadline has come" {
  var scheduler = steady(100, 100)
  _ = run_ticks(edit scheduler, [0, 0])
  job = Job { id: 1, energy: 1, deadline: 2 }
  expect scheduler.submit(job) fails TooLate { deadline: 2, now: 2 }
  expect scheduler.submit(Job { ..job, deadline: 1 }) fails TooLate { deadline: 1, now: 2 }
  expect scheduler.pending() == 0
}

test "having learned that the morning is sunny, it runs a job in the night" {
  var scheduler =
    Scheduler.new(Config { capacity: 100, initial_charge: 10, power: 10, slots: 2, slot_ticks: 2 })

  scheduler.submit(Job { id: 1, energy: 10, deadline: 4 })
  expect run_ticks(edit scheduler, [0, 0, 10, 10]) == [(2, finished(1, 10))]
  expect scheduler.expected_harvest() == [0, 10]

  scheduler.submit(Job { id: 2, energy: 40, deadline: 8 })
  expect run_ticks(edit scheduler, [0, 0, 10, 10])
    == [(4, ran(2, 10)), (5, ran(2, 10)), (6, ran(2, 10)), (7, finished(2, 10))]
}

test "a job that others crowd out lacked time, whether or not there was charge" {
  var scheduler = steady(100, each(0, 100))
  for id in 1..=2 { scheduler.submit(Job { id, energy: 15, deadline: 2 }) }
  expect run_ticks(edit scheduler, [0, 0]).last()
    is some((1, :missed(Miss { id: 2, lacked: :time, .. })))
}

test "two misses in one tick each get their own cause, even with the same id" {
  var scheduler = steady(100, 0)
  for _ in 0..2 { scheduler.submit(Job { id: 7, energy: 10, deadline: 1 }) }
  expect run_ticks(edit scheduler, [0]) == [(0, missed(7, 10, :energy)), (0, missed(7, 10, :time))]
}

test "a job that starved all night lacked time, if the store is full at its deadline" {
  var scheduler = steady(100, 0)
  scheduler.submit(Job { id: 1, energy: 30, deadline: 4 })
  expect run_ticks(edit scheduler, [0, 0, 0, 500]) == [(3, ran(1, 10)), (3, missed(1, 20, :time))]
  expect scheduler.store.charge == 100
}

test "the start time leaves just enough ticks for the stored and forecast energy" {
  expect steady(1000, 50).start_time(20) == 15
  expect steady(1000, 50, expected: 2).start_time(20) == 11
}

test "the start time comes forward to when the store would overflow" {
  expect steady(60, 50, expected: 2).start_time(20) == 5
}

test "there's no start time without energy, or without ticks" {
  expect steady(100, 0).start_time(20) is none
  expect steady(100, 100).start_time(0) is none
}

test "a start time is found at once for the farthest deadline" {
  expect steady(100, 20).start_time(max_tick) == max_tick - 2
  expect steady(max_energy, 0, expected: 1).start_time(max_tick) == max_energy
  expect steady(max_energy, 0, expected: max_energy).start_time(max_tick) == 0
}

test "the next start is the earliest of the waiting jobs' starts" {
  var scheduler = steady(100, 20)
  expect scheduler.next_start() is none
  for deadline in [50, 30, 40] { scheduler.submit(Job { id: 0, energy: 1, deadline }) }
  expect scheduler.next_start() == 28
}

test "when the forecast comes true, a job first runs at its start time" {
  kind = each(Kind.all)
  has_emergency_charge = each(false, true)
  var rng = random.new(1)
  for _ in 0..3000 {
    guess = List<Energy>.filled_by(1 + rng.below(4), _ => max(rng.below(12) - 4, 0))
    capacity = rng.below(80)
    config = Config {
      capacity,
      initial_charge: rng.below(capacity + 1),
      power: 1 + rng.below(8),
      slots: guess.size,
      slot_ticks: 1 + rng.below(3),
      guess,
      emergency_charge: if has_emergency_charge { rng.below(capacity + 1) } else { 0 },
    }

    trace = List<Energy>.filled_by(60, tick => guess[tick / config.slot_ticks % guess.size])
    var scheduler = Scheduler.new(config)
    release = rng.below(10)
    _ = run_ticks(edit scheduler, trace[..release])
    scheduler.submit(Job { id: 0, energy: 1, deadline: release + 1 + rng.below(50), kind })

    start = scheduler.next_start()
    expect run_ticks(edit scheduler, trace[release..]).first_where(entry => entry.1 is :ran(_))?.0
      == start
  }
}

test "by default the store starts empty, and a day has 24 slots that expect nothing" {
  scheduler = Scheduler.new(Config { capacity: 100, power: 10, slot_ticks: 60 })
  expect scheduler.store.charge == 0
  expect scheduler.expected_harvest() == [0; 24]
}

test "by default the first four days count equally, and each later one for a quarter" {
  var scheduler = Scheduler.new(Config { capacity: 100, power: 10, slots: 1, slot_ticks: 1 })
  _ = run_ticks(edit scheduler, [1600, 0, 800, 4000])
  expect scheduler.expected_harvest() == [1600]
  _ = run_ticks(edit scheduler, [0])
  expect scheduler.expected_harvest() == [1200]
}

test "a refusal names the deadline and the time" {
  expect "{TooLate { deadline: 2, now: 5 }}"
    == "a job that's due by tick 2 can't be submitted at tick 5"
}

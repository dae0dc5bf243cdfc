// What lazy scheduling costs when the forecast is wrong.

import sunwise { Config, PlannedJob, replay }
import ./runs { device }

test "a job that isn't hopeless yet can spend the charge that an alarm needs, and then be missed" {
  upload = PlannedJob { release: 0, deadline: 3, energy: 30 }
  alarm = PlannedJob { release: 3, deadline: 5, energy: 20 }
  expect replay(Config { ..device(charge: 20), guess: [10] }, [upload, alarm], [0; 5]).outcomes
    == [:missed(:energy), :missed(:energy)]
}

test "with more sun than was forecast, a job can wait too long, and be missed with charge left" {
  config = device(charge: 30)
  jobs = [PlannedJob { release: 0, deadline: 8, energy: 55 }]
  report = replay(config, jobs, [5; 8])
  expect report.outcomes == [:missed(:time)]
  expect report.store.used == 0 and report.store.charge == 70

  // A right forecast starts it in time, and so does a smaller store.
  expect replay(Config { ..config, guess: [5] }, jobs, [5; 8]).outcomes == [:finished(6)]
  expect replay(Config { ..config, capacity: 30 }, jobs, [5; 8]).outcomes == [:finished(7)]
}

test "with less sun than was forecast, a job that could have waited takes an alarm's charge" {
  jobs = [
    PlannedJob { release: 0, deadline: 100, energy: 20 },
    PlannedJob { release: 3, deadline: 5, energy: 20 },
  ]
  expect replay(device(charge: 20), jobs, [0; 5]).outcomes == [:open, :finished(4)]

  expecting_sun = Config { ..device(charge: 20), slots: 2, slot_ticks: 2, guess: [0, 200] }
  expect replay(expecting_sun, jobs, [0; 5]).outcomes == [:finished(1), :missed(:energy)]
}

test "a forecast that's right only about a slot's mean can lose a job" {
  config = Config { ..device(charge: 10), slot_ticks: 4, guess: [5] }
  jobs = [PlannedJob { release: 0, deadline: 4, energy: 20 }]
  expect replay(config, jobs, [0, 0, 0, 20]).outcomes == [:missed(:time)]

  exact = Config { ..config, slots: 4, slot_ticks: 1, guess: [0, 0, 0, 20] }
  expect replay(exact, jobs, [0, 0, 0, 20]).outcomes == [:finished(3)]
}

test "a tick's own sunlight can start a job, even if the store is far from full" {
  jobs = [PlannedJob { release: 0, deadline: 3, energy: 1 }]
  expect replay(device(charge: 20), jobs, [0]).outcomes == [:open]
  expect replay(device(charge: 20), jobs, [1]).outcomes == [:finished(0)]
}

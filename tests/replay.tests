import sunwise { Config, PlannedJob, replay }

const config = Config { capacity: 20, initial_charge: 10, power: 10, slots: 2, slot_ticks: 2 }

test "each job gets its outcome, whatever order they're given in" {
  report = replay(
    config,
    [
      PlannedJob { release: 3, deadline: 4, energy: 11 },
      PlannedJob { release: 0, deadline: 2, energy: 10 },
      PlannedJob { release: 4, deadline: 99, energy: 5 },
      PlannedJob { release: 2, deadline: 3, energy: 5 },
      PlannedJob { release: 50, deadline: 60, energy: 1 },
    ],
    [0, 0, 2, 30, 0],
  )

  expect report.outcomes == [:missed(:time), :finished(1), :open, :missed(:energy), :open]
  expect (report.store.harvested, report.store.used, report.store.charge) == (32, 24, 18)
  expect report.expected_harvest == [0, 16]
}

test "a job that's due by its release lacked time" {
  jobs = [PlannedJob { release: 1, deadline: each(0, 1), energy: 1 }]
  expect replay(config, jobs, [9, 9]).outcomes == [:missed(:time)]
}

test "a deadline at the very end of the trace is judged" {
  jobs = [PlannedJob { release: 0, deadline: 2, energy: 11 }]
  expect replay(config, jobs, [0, 0]).outcomes == [:missed(:energy)]
}

test "an empty trace decides nothing, and with no jobs the sunlight is stored or spilled" {
  expect replay(config, [PlannedJob { release: 0, deadline: 1, energy: 1 }], []).outcomes == [:open]
  expect replay(config, [], [8, 8]).store.spilled == 6
}

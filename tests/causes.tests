// Whether a miss lacked time or energy.

import sunwise { Config, PlannedJob, replay }

const device = Config { capacity: 100, power: 10, slots: 1, slot_ticks: 60 }

test "a job that waited too long while the store filled lacked time" {
  jobs = [PlannedJob { release: 0, deadline: 10, energy: 80 }]
  expect replay(device, jobs, [10; 10]).outcomes == [:missed(:time)]
}

// Jobs that need more than the power could give them in the ticks that they have left.

import sunwise { Config, PlannedJob, replay }

const device = Config { capacity: 100, initial_charge: 20, power: 10, slots: 1, slot_ticks: 60 }

test "a job that can't finish leaves the charge for a later alarm" {
  too_large = PlannedJob { release: 0, deadline: 2, energy: 1000 }
  alarm = PlannedJob { release: 3, deadline: 5, energy: 20 }
  expect replay(device, [too_large, alarm], [0; 5]).outcomes == [:missed(:time), :finished(4)]
}

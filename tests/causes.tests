// Whether a miss lacked time or energy.

import sunwise { Outcome, PlannedJob, replay }
import ./runs { device }

test "a job that waited too long while the store filled lacked time" {
  jobs = [PlannedJob { release: 0, deadline: 10, energy: 80 }]
  expect replay(device(), jobs, [10; 10]).outcomes == [:missed(:time)]
}

test "a miss lacked time if its last tick leaves the store with all that it needed" {
  jobs = [PlannedJob { release: 0, deadline: 4, energy: 30 }]
  expect replay(device(), jobs, [0, 0, 0, 30]).outcomes == [:missed(:time)]
  expect replay(device(), jobs, [0, 0, 0, 29]).outcomes == [:missed(:energy)]
}

test "sunlight that was spilled isn't in the store" {
  jobs = [PlannedJob { release: 0, deadline: 4, energy: 30 }]
  expect replay(device(capacity: 19), jobs, [0, 0, 0, 500]).outcomes == [:missed(:energy)]
}

test "each miss is compared with the whole charge" {
  job = PlannedJob { release: 0, deadline: 4, energy: 20 }
  expect replay(device(), [job, job], [0, 0, 0, 30]).outcomes == [:missed(:time), :missed(:time)]
}

test "a job that's missed still crowds out the next under unlimited sunlight" {
  job = PlannedJob { release: 0, deadline: 3, energy: 30 }
  expect replay(device(), [job, job], [0; 3]).outcomes == [:missed(:energy), :missed(:time)]
}

// In each round an upload starves, and a reading finishes that unlimited sunlight would have left
// waiting. Then one last job needs 9 in a tick, behind the readings. Two jobs wait at most.
fn last_outcome_after(rounds: Size) -> Outcome? {
  end = 2 * rounds + 1
  var jobs = List<PlannedJob>()
  for release in 0..2 * rounds by 2 {
    jobs.push(PlannedJob { release, deadline: release + 2, energy: 20 })
    jobs.push(PlannedJob { release, deadline: end, energy: 1 })
  }

  jobs.push(PlannedJob { release: end - 1, deadline: end, energy: 9 })
  replay(device(capacity: 0), jobs, List.filled(end, 1)).outcomes.last()
}

test "jobs that really finished still count under unlimited sunlight, until there are too many" {
  expect last_outcome_after(3) == :missed(:time)
  expect last_outcome_after(4) == :missed(:energy)
}

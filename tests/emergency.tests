// Routine jobs on a device with an emergency charge.

import sim
import sunwise { Config, replay }
import tasks
import ./runs { device, finished, missed, needs, ran, run, scheduler_with }
import ./worlds { World }

test "a routine job spends only what's above the emergency charge" {
  config = device(charge: 30, emergency: 20)
  expect run(config, [needs(10, 3)], [0; 3]).events == [(2, finished(0, 10))]
  expect run(config, [needs(6, 3), needs(4, 3), needs(1, 5)], [0; 5]).events
    == [(2, finished(0, 6)), (2, finished(1, 4)), (4, missed(2, 1, :energy))]
}

test "the store can pay for a routine miss only from above the emergency charge" {
  config = device(charge: 20, emergency: 20)
  expect run(config, [needs(30, 4)], [0, 0, 0, 30]).events == [(3, missed(0, 30, :time))]
  expect run(config, [needs(30, 4)], [0, 0, 0, 29]).events == [(3, missed(0, 30, :energy))]
}

test "a routine job's reserve is that of a smaller store, on top of the emergency charge" {
  config = Config {
    ..device(charge: 25, capacity: 40, emergency: 20),
    slots: 2,
    slot_ticks: 5,
    guess: [12, 0],
  }

  world = World { config, jobs: [needs(30, 10)], trace: [12, 12, 12, 12] }
  after = run(config, world.jobs, world.trace)
  expect after.events == [(0, ran(0, 5)), (1, ran(0, 10)), (2, ran(0, 10)), (3, finished(0, 5))]
  expect world.steps().map(step => step.charge) == [32, 34, 36, 40]
  expect after.store.spilled == 3
}

test "a routine job has no start unless the energy would exceed the emergency charge in time" {
  scheduler = scheduler_with(Config { ..device(charge: 5, emergency: 20), guess: [3] }, [])
  expect scheduler.start_time(4) is none and scheduler.start_time(5) is none
  expect scheduler.start_time(6) == 5
}

test "the largest emergency charge is refilled to the last unit" {
  largest = 1 << 60
  config = Config { ..device(capacity: largest, emergency: largest), guess: [1] }
  expect scheduler_with(config, []).start_time(largest) is none
  expect scheduler_with(config, []).start_time(1 << 61) == largest
  expect replay(config, [needs(1, 9)], [0, largest, 1]).outcomes == [:finished(2)]
}

test "an emergency charge of more than the capacity is refused" {
  sim.allow_panics(1)
  emergency_charge = each(20, 21)
  is_accepted = tasks.isolated(() => {
    _ = scheduler_with(device(capacity: 20, emergency: emergency_charge), [])
    true
  }) catch _ {
    false
  }

  expect is_accepted == (emergency_charge == 20)
}

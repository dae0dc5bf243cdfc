// Changing the capacity of a running scheduler.

import random
import sunwise {
  CapacityTooLarge, CapacityTooSmall, Config, Energy, Event, Job, Kind, PlannedJob, Scheduler,
}
import ./runs { critical, device, finished, missed, needs, ran, run_ticks, scheduler_with }
import ./worlds { Change, World, random_world }

test "the store fills only as far as the capacity that was set, down or up" {
  var scheduler = Scheduler.new(device(charge: 20))
  scheduler.set_capacity(30)
  expect scheduler.store.capacity == 100 and scheduler.now() == 0
  scheduler.tick(8, _ => {})
  expect scheduler.store.charge == 28 and scheduler.store.capacity == 30
  scheduler.tick(8, _ => {})
  expect scheduler.store.charge == 30 and scheduler.store.spilled == 6

  scheduler.set_capacity(50)
  scheduler.tick(15, _ => {})
  expect scheduler.store.charge == 45
  scheduler.tick(15, _ => {})
  expect (scheduler.store.charge, scheduler.store.capacity, scheduler.store.spilled) == (50, 50, 16)
}

test "a waiting job gets the sunlight that a smaller store would spill" {
  var scheduler = scheduler_with(device(charge: 30), [needs(20, 12)])
  expect run_ticks(edit scheduler, [0, 0]) == []
  var unchanged = copy scheduler

  scheduler.set_capacity(30)
  expect run_ticks(edit scheduler, [5; 4])
    == [(2, ran(0, 5)), (3, ran(0, 5)), (4, ran(0, 5)), (5, finished(0, 5))]
  expect scheduler.store.charge == 30 and scheduler.store.spilled == 0

  expect run_ticks(edit unchanged, [5; 4]) == []
  expect unchanged.store.charge == 50
}

test "a smaller capacity brings a waiting job's start forward, for either kind" {
  job = PlannedJob { ..needs(20, 30), kind: each(Kind.all) }
  var scheduler = scheduler_with(Config { ..device(charge: 10), guess: [4] }, [job])
  expect run_ticks(edit scheduler, [4]) == []
  expect scheduler.next_start() == 17

  scheduler.set_capacity(20)
  expect scheduler.next_start() == 2
  expect run_ticks(edit scheduler, [4; 4]) == [(2, ran(0, 2)), (3, ran(0, 4)), (4, ran(0, 4))]
  expect run_ticks(edit scheduler, [4; 3]) == [(5, ran(0, 4)), (6, ran(0, 4)), (7, finished(0, 2))]
  expect scheduler.store.charge == 20 and scheduler.store.spilled == 2
}

test "a larger capacity makes a running job wait" {
  config = Config { ..device(charge: 20, capacity: 20), guess: [5] }
  var scheduler = scheduler_with(config, [needs(30, 20)])
  expect run_ticks(edit scheduler, [5, 5]) == [(0, ran(0, 5)), (1, ran(0, 5))]
  expect scheduler.next_start() == 2

  scheduler.set_capacity(100)
  expect scheduler.next_start() == 9
  expect run_ticks(edit scheduler, [5; 7]) == []
  expect run_ticks(edit scheduler, [5, 5]) == [(9, ran(0, 10)), (10, finished(0, 10))]
  expect scheduler.store.charge == 45
}

test "the capacity can go down to the emergency charge, and no further" {
  config = device(charge: 10, emergency: 20)
  var scheduler = scheduler_with(config, [needs(10, 10)])
  expect scheduler.set_capacity(19) fails CapacityTooSmall { capacity: 19, emergency_charge: 20 }

  scheduler.set_capacity(20)
  expect run_ticks(edit scheduler, [6; 4]) == [(1, ran(0, 2)), (2, ran(0, 6)), (3, finished(0, 2))]
  expect scheduler.store.charge == 20 and scheduler.store.spilled == 4
}

test "a hopeless job gets the sunlight that a smaller store would spill" {
  var scheduler = scheduler_with(device(charge: 20), [needs(50, 3)])
  scheduler.set_capacity(25)
  expect run_ticks(edit scheduler, [9; 3])
    == [(0, ran(0, 4)), (1, ran(0, 9)), (2, ran(0, 9)), (2, missed(0, 28, :time))]
  expect scheduler.store.charge == 25 and scheduler.store.spilled == 0
}

test "only the last capacity before a tick counts" {
  var scheduler = Scheduler.new(device(charge: 20))
  scheduler.set_capacity(25)
  scheduler.set_capacity(40)
  scheduler.tick(30, _ => {})
  expect scheduler.store.charge == 40 and scheduler.store.spilled == 10
}

test "going below the charge and back between two ticks loses nothing" {
  var scheduler = Scheduler.new(device(charge: 80))
  scheduler.set_capacity(5)
  scheduler.set_capacity(100)
  scheduler.tick(0, _ => {})
  expect (scheduler.store.charge, scheduler.store.capacity, scheduler.store.spilled) == (80, 100, 0)
}

test "a negative capacity is refused too, and the one before it stands" {
  var scheduler = Scheduler.new(device())
  scheduler.set_capacity(30)
  expect scheduler.set_capacity(-1) fails CapacityTooSmall { capacity: -1, emergency_charge: 0 }
  scheduler.tick(0, _ => {})
  expect scheduler.store.capacity == 30
}

test "a capacity above the largest is refused, and alters nothing" {
  var scheduler = Scheduler.new(device(charge: 80, emergency: 20))
  expect scheduler.set_capacity((1 << 60) + 1) fails CapacityTooLarge {
    capacity: 0x1000_0000_0000_0001,
  }

  expect scheduler.set_capacity(Int.max_value()) fails CapacityTooLarge {
    capacity: 0x7fff_ffff_ffff_ffff,
  }

  expect scheduler.set_capacity(19) fails CapacityTooSmall { capacity: 19, emergency_charge: 20 }
  scheduler.tick(30, _ => {})
  expect (scheduler.store.charge, scheduler.store.capacity, scheduler.store.spilled)
    == (100, 100, 10)

  scheduler.set_capacity(1 << 60)
  scheduler.tick(0, _ => {})
  expect scheduler.store.capacity == 1 << 60
}

test "a refusal names the capacity and the emergency charge" {
  expect "{CapacityTooSmall { capacity: 19, emergency_charge: 20 }}"
    == "a capacity of 19 can't hold the emergency charge of 20"
}

test "a refusal names a capacity that's too large" {
  expect "{CapacityTooLarge { capacity: 1 << 61 }}"
    == "a capacity of 2305843009213693952 is above the largest, which is 1152921504606846976"
}

test "charge that no longer fits goes to the next tick's jobs, and the rest is spilled" {
  jobs = [needs(20, 50), critical(4, 50)]
  var scheduler = scheduler_with(device(charge: 80), jobs)
  scheduler.set_capacity(30)
  expect (scheduler.store.charge, scheduler.store.capacity, scheduler.store.spilled) == (80, 100, 0)
  expect scheduler.next_start() == 0

  expect run_ticks(edit scheduler, [0, 0]) == [(0, finished(1, 4)), (0, ran(0, 6))]
  expect (scheduler.store.charge, scheduler.store.capacity, scheduler.store.spilled) == (30, 30, 40)
}

test "a hopeless job gets charge that would be spilled, and none that still fits" {
  jobs = [needs(500, 5), needs(3, 50)]
  var scheduler = scheduler_with(device(charge: 37), jobs)
  scheduler.set_capacity(30)
  expect run_ticks(edit scheduler, [0, 0]) == [(0, finished(1, 3)), (0, ran(0, 4))]
  expect scheduler.store.charge == 30 and scheduler.store.spilled == 0
}

test "a miss that only the spilled charge could have paid for lacked energy" {
  var scheduler = scheduler_with(device(charge: 80), [needs(20, 2)])
  scheduler.set_capacity(5)
  expect run_ticks(edit scheduler, [0, 0])
    == [(0, ran(0, 10)), (1, ran(0, 5)), (1, missed(0, 5, :energy))]
}

test "the capacity can swing between nothing and the largest" {
  largest = 1 << 60
  var scheduler = Scheduler.new(device())
  for _ in 0..10 {
    for capacity in [largest, 0] {
      scheduler.set_capacity(capacity)
      scheduler.tick(largest, _ => {})
      expect scheduler.store.charge == capacity
    }
  }

  expect scheduler.store.spilled == i128(largest) * 20
}

test "a user can still settle a Store by hand, with or without a capacity" {
  var store = sunwise.Store.new(10, 9)
  store.settle(7, 4)
  expect (store.capacity, store.charge, store.used, store.spilled) == (10, 10, 4, 2)
  store.settle(1, 2, capacity: 5)
  expect (store.capacity, store.charge, store.used, store.spilled) == (5, 5, 6, 6)
}

// A job that came sooner had more ticks in which ample sunlight could have saved it, so the cause
// of its miss may differ.
fn without_causes(events: [(Int, Event)]) -> List<(Int, Event)> {
  events.map(((now, event)) => {
    (now, if event is :missed(miss) { missed(miss.id, miss.energy_left, :time) } else { event })
  })
}

test "a job that was already waiting fares like one that's submitted after the change" {
  kind = each(Kind.all)
  var rng = random.new(18), compared = 0
  for _ in 0..2000 {
    world = random_world(edit rng, 20, 0).with_emergency_charge(edit rng)
    job = Job { id: 0, energy: 1 + rng.below(9), deadline: 4 + rng.below(16), kind }
    split = 1 + rng.below(3)
    var early = Scheduler.new(world.config), late = Scheduler.new(world.config)
    early.submit(job)
    if not run_ticks(edit early, world.trace[..split]).is_empty() { continue }
    _ = run_ticks(edit late, world.trace[..split])

    capacity = world.config.emergency_charge + rng.below(2 * world.config.capacity + 2)
    early.set_capacity(capacity)
    late.set_capacity(capacity)
    late.submit(job)
    expect early.next_start() == late.next_start()
    expect without_causes(run_ticks(edit early, world.trace[split..]))
      == without_causes(run_ticks(edit late, world.trace[split..]))
    compared += 1
  }

  expect compared > 400
}

test "refused and repeated capacities change no tick" {
  var rng = random.new(19)
  for _ in 0..500 {
    world = random_world(edit rng, 30, 10).with_both_kinds(edit rng).with_changes(edit rng)
    var changes = copy world.changes
    for tick in 0..30 {
      changes.push(Change { tick, capacity: world.capacity_at(tick) })
      changes.push(Change { tick, capacity: world.config.emergency_charge - 1 })
      changes.push(Change { tick, capacity: (1 << 60) + 1 + rng.below(1 << 62) })
    }

    expect World { ..world, changes }.steps() == world.steps()
  }
}

// If each change looked at each job, this would take billions of steps, and run out of time.
test "changes of capacity don't slow down for jobs that are waiting" {
  count = 100_000
  jobs =
    List.filled_by(count, id => PlannedJob { ..needs(1, (1 << 40) + id), kind: Kind.all[id % 2] })
  var scheduler = scheduler_with(device(), jobs)
  for tick in 0..count {
    scheduler.set_capacity(50 + tick % 2)
    scheduler.tick(0, _ => {})
  }

  expect scheduler.pending() == count
}

// Random devices, jobs and weather, with amounts that are close enough to tie.

import random { Rng }
import sunwise { Config, Energy, Event, Kind, PlannedJob, Scheduler }
import ./runs { run_tick, submit_released }

pub data World {
  config: Config,
  jobs: List<PlannedJob>,
  trace: List<Energy>,
  changes: List<Change> = [],
}

// A capacity that's given just before a tick.
pub data Change { tick: Int, capacity: Int }

// Every job is due within the trace. The weather has nothing to do with the forecast.
pub fn random_world(edit rng: Rng, ticks: Int, most_jobs: Int) -> World {
  capacity = rng.below(1 << rng.below(7))
  slots = 1 + rng.below(5)
  config = Config {
    capacity,
    initial_charge: rng.below(capacity + 1),
    power: 1 + rng.below(6),
    slots,
    slot_ticks: 1 + rng.below(4),
    memory_days: 1 + rng.below(4),
    guess: if rng.chance(0.3) { [] } else { random_sunlight(edit rng, slots) },
  }

  var jobs = List<PlannedJob>()
  for _ in 0..rng.below(most_jobs + 1) {
    release = rng.below(ticks)
    deadline = release + 1 + rng.below(ticks - release)
    jobs.push(PlannedJob { release, deadline, energy: 1 + rng.below(1 << rng.below(5)) })
  }

  World { config, jobs, trace: random_sunlight(edit rng, ticks) }
}

// Large jobs would take all of the power for 40 ticks, but the sun is too dim for them, so small
// ones finish in their place. Those are due in the last ticks, which have other jobs too.
pub fn random_starved_world(edit rng: Rng) -> World {
  var world = random_world(edit rng, 50, 0)
  world.config.power = 10
  world.trace = List<Energy>.filled_by(50, _ => rng.below(6))
  large_kind = Kind.all[rng.below(2)]
  for release in 0..40 by 2 {
    world.jobs.push(PlannedJob { release, deadline: release + 2, energy: 20, kind: large_kind })
    kind = if large_kind == :critical { Kind.all[rng.below(2)] } else { Kind.routine }
    deadline = if rng.chance(0.2) { release + 1 + rng.below(9) } else { 41 + rng.below(3) }
    world.jobs.push(PlannedJob { release, deadline, energy: 1 + rng.below(3), kind })
  }

  for _ in 0..3 {
    release = 38 + rng.below(5)
    deadline = release + 1 + rng.below(7)
    world.jobs.push(PlannedJob { release, deadline, energy: 1 + rng.below(40) })
  }

  world.config = Config { ..world.config, capacity: rng.below(3), initial_charge: 0 }
  world
}

// It's often dark, and sometimes brighter than any of the devices can use.
pub fn random_sunlight(edit rng: Rng, size: Size) -> List<Energy> {
  brightest = 1 + rng.below(12)
  List<Energy>.filled_by(size, _ => if rng.chance(0.35) { 0 } else { rng.below(brightest + 1) })
}

// The size of a world's amounts of energy.
pub type Scale = small | large

pub fn Scale.random_world(self, edit rng: Rng, ticks: Int, most_jobs: Int) -> World {
  match self {
    :small => random_world(edit rng, ticks, most_jobs)
    :large => random_large_world(edit rng, ticks, most_jobs)
  }
}

const largest_energy = 1 << 60

// A random world in a much finer unit of energy, so that its amounts have any size up to the
// largest. Sometimes the store or the sun is also out of all proportion to the jobs.
fn random_large_world(edit rng: Rng, ticks: Int, most_jobs: Int) -> World {
  small = random_world(edit rng, ticks, most_jobs)
  unit = if rng.chance(0.4) { largest_energy >> rng.below(7) } else { random_unit(edit rng) }
  store_unit = if rng.chance(0.1) { random_unit(edit rng) } else { unit }
  sun_unit = if rng.chance(0.1) { random_unit(edit rng) } else { unit }

  capacity = enlarged(edit rng, small.config.capacity, store_unit)
  config = Config {
    ..small.config,
    capacity,
    initial_charge: min(enlarged(edit rng, small.config.initial_charge, store_unit), capacity),
    power: enlarged(edit rng, small.config.power, unit),
    guess: small.config.guess.map(harvest => enlarged(edit rng, harvest, sun_unit)),
  }

  World {
    config,
    jobs: small.jobs.map(job => PlannedJob { ..job, energy: enlarged(edit rng, job.energy, unit) }),
    trace: small.trace.map(harvest => enlarged(edit rng, harvest, sun_unit)),
  }
}

fn random_unit(edit rng: Rng) -> Int { 1 + rng.below(1 << rng.below(61)) }

// Most amounts still tie, or miss a tie by one.
fn enlarged(edit rng: Rng, amount: Int, unit: Int) -> Energy {
  extra = if rng.chance(0.2) { rng.below(unit) } else { rng.below(2) }
  Energy(min(i128(amount) * unit + extra, largest_energy))
}

// The same world with an emergency charge, which is often none, the whole store or its first
// charge.
pub fn World.with_emergency_charge(self, edit rng: Rng) -> World {
  emergency_charge: Energy = match rng.below(8) {
    0 => 0
    1 => @config.capacity
    2 => @config.initial_charge
    else => rng.below(@config.capacity + 1)
  }

  World { ..self, config: Config { ..@config, emergency_charge } }
}

// The same world with an emergency charge, and with few, half or most of its jobs critical.
pub fn World.with_both_kinds(self, edit rng: Rng) -> World {
  var world = @with_emergency_charge(edit rng)
  share = [0.2, 0.5, 0.8][rng.below(3)]
  for edit job in world.jobs {
    if rng.chance(share) { job.kind = :critical }
  }

  world
}

// The same world with a few changes of capacity, or several in a tick. Some repeat an earlier
// capacity, and some are at or just below the emergency charge.
pub fn World.with_changes(self, edit rng: Rng) -> World {
  var changes = List<Change>(), capacity: Int = @config.capacity
  often = [0.1, 0.3, 0.6][rng.below(3)]
  for tick in 0..@trace.size {
    while rng.chance(often) {
      capacity = match rng.below(8) {
        0 => capacity
        1 => @config.capacity
        2 => @config.emergency_charge - rng.below(2)
        else => min(rng.below(2 * @config.capacity + 2), largest_energy)
      }

      changes.push(Change { tick, capacity })
    }
  }

  World { ..self, changes }
}

// A tick goes by the last capacity that was given before it, of those that weren't refused.
pub fn World.capacity_at(self, now: Int) -> Energy {
  last = @changes.last_where(change => {
    change.tick <= now and change.capacity >= @config.emergency_charge
  })

  last?.capacity else @config.capacity
}

// What could be seen of one tick. A job's id is its position in the world's list.
pub data Step { events: List<Event>, charge: Int, spilled: Int }

pub fn World.steps(self) -> List<Step> {
  var scheduler = Scheduler.new(@config), steps = List<Step>()
  for now, harvest in @trace {
    submit_released(edit scheduler, @jobs)
    for change in @changes {
      if change.tick == now {
        scheduler.set_capacity(change.capacity) catch _ {}
      }
    }

    spilled_before = scheduler.store.spilled
    events = run_tick(edit scheduler, harvest)
    spilled = Int(scheduler.store.spilled - spilled_before)
    steps.push(Step { events, charge: scheduler.store.charge, spilled })
  }

  steps
}

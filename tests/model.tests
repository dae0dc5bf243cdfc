// A slow, plain scheduler to compare with. It calls nothing of the package's.

import random
import sunwise { Config, Energy, Event, Lack, Miss, Outcome, Work, replay }
import ./worlds { Scale, Step, World, random_starved_world, random_sunlight, random_world }

// The forecast for a tick, from the slots that ended within `past`.
fn expected_at(config: Config, past: [Int], tick: Int) -> Int {
  slot = tick / config.slot_ticks % config.slots
  var days: List<Int> = if config.guess.is_empty() { [] } else { [config.guess[slot]] }
  for index in slot..past.size / config.slot_ticks by config.slots {
    start = index * config.slot_ticks
    days.push(mean_of(past[start..start + config.slot_ticks]))
  }

  if days.is_empty() { return 0 }
  first_days = days.first_items(config.memory_days)
  var estimate = mean_of(first_days)
  for day in days[first_days.size..] {
    error = day - estimate
    estimate += error.sign() * error.abs().ceil_div(config.memory_days)
  }

  estimate
}

fn mean_of(amounts: [Int]) -> Int {
  var total: i128 = 0
  for amount in amounts { total += amount }
  Int(total / amounts.size)
}

// The least charge that allows as much work as a full store, from the next tick to the deadline.
// It has no formula for that, and searches by halves, since more charge never allows less work.
fn reserve_for(config: Config, past: [Int], deadline: Int) -> Int {
  expected =
    List.filled_by(deadline - past.size - 1, i => expected_at(config, past, past.size + 1 + i))
  most = most_work(config, config.capacity, expected)
  var low = 0, high: Int = config.capacity
  while low < high {
    charge = (low + high) / 2
    if most_work(config, charge, expected) < most { low = charge + 1 } else { high = charge }
  }

  low
}

// The emergency charge, plus the reserve of a store that's smaller by that much.
fn routine_reserve_for(config: Config, past: [Int], deadline: Int) -> Int {
  capacity = config.capacity - config.emergency_charge
  smaller = Config { ..config, capacity, initial_charge: 0, emergency_charge: 0 }
  config.emergency_charge + reserve_for(smaller, past, deadline)
}

fn most_work(config: Config, first_charge: Int, sunlight: [Int]) -> i128 {
  var charge = first_charge, work: i128 = 0
  for harvest in sunlight {
    used = min(charge + harvest, config.power)
    work += used
    charge = min(charge + harvest - used, config.capacity)
  }

  work
}

fn by_urgency(world: World, now: Int) -> List<Int> {
  List
    .filled_by(world.jobs.size, id => id)
    .filter(id => world.jobs[id].release <= now < world.jobs[id].deadline)
    .sorted_by(id => (world.jobs[id].deadline, world.jobs[id].release, id))
}

// The ready jobs that aren't hopeless as this tick begins, with the critical ones first, and then
// those that are.
fn by_hope(world: World, left: [Int], now: Int) -> (List<Int>, List<Int>) {
  var hopeful = List<Int>(), hopeless = List<Int>()
  for id in by_urgency(world, now).filter(id => left[id] > 0) {
    ticks_needed = left[id].ceil_div(world.config.power)
    if now + ticks_needed > world.jobs[id].deadline { hopeless.push(id) } else { hopeful.push(id) }
  }

  critical = hopeful.filter(id => world.jobs[id].kind == :critical)
  routine = hopeful.filter(id => world.jobs[id].kind == :routine)
  (critical + routine, hopeless)
}

// This model's own device with unlimited sunlight. It has the energy that each job still needs
// there, and the most jobs that have really waited at once.
data UnlimitedDevice { left: List<Int>, most_waiting: Int = 0 }

// Whenever an arrival leaves more than twice that many waiting here, those that have really
// finished count as finished here too.
fn UnlimitedDevice.take_arrivals(edit self, world: World, really_left: [Int], now: Int) {
  for newest, job in world.jobs {
    if job.release != now { continue }

    arrived = by_urgency(world, now).filter(id => world.jobs[id].release < now or id <= newest)
    @most_waiting = max(@most_waiting, arrived.count(id => really_left[id] > 0))
    if arrived.count(id => @left[id] > 0) > 2 * @most_waiting {
      for id in arrived.filter(id => really_left[id] == 0) { @left[id] = 0 }
    }
  }
}

fn UnlimitedDevice.tick(edit self, world: World, now: Int) {
  var power: Int = world.config.power
  (hopeful, hopeless) = by_hope(world, @left, now)
  for id in hopeful + hopeless {
    energy = min(@left[id], power)
    @left[id] -= energy
    power -= energy
  }
}

fn plain_steps(world: World) -> List<Step> {
  trace = world.trace.map(harvest => Int(harvest))
  var left = world.jobs.map(job => Int(job.energy)), unlimited = UnlimitedDevice { left }
  var charge: Int = world.config.initial_charge, steps = List<Step>()
  for now, harvest in trace {
    unlimited.take_arrivals(world, left, now)
    unlimited.tick(world, now)

    config = Config { ..world.config, capacity: world.capacity_at(now), initial_charge: 0 }
    var events = List<Event>(), power: Int = config.power
    charge += harvest
    (hopeful, hopeless) = by_hope(world, left, now)
    for id in hopeful + hopeless {
      kept = if hopeless.has(id) {
        config.capacity
      } else if world.jobs[id].kind == :critical {
        reserve_for(config, trace[..now], world.jobs[id].deadline)
      } else {
        routine_reserve_for(config, trace[..now], world.jobs[id].deadline)
      }

      energy = min(left[id], min(charge - kept, power))
      if energy <= 0 { continue }

      left[id] -= energy
      charge -= energy
      power -= energy
      events.push(:ran(Work { id, energy, is_finished: left[id] == 0 }))
    }

    spilled = max(charge - config.capacity, 0)
    charge -= spilled
    for id in by_urgency(world, now) {
      if world.jobs[id].deadline == now + 1 and left[id] > 0 {
        can_pay = if world.jobs[id].kind == :routine {
          charge - config.emergency_charge
        } else {
          charge
        }

        lacked = if unlimited.left[id] > 0 or can_pay >= left[id] { Lack.time } else { Lack.energy }
        events.push(:missed(Miss { id, energy_left: left[id], lacked }))
      }
    }

    steps.push(Step { events, charge, spilled })
  }

  steps
}

fn outcomes_in_steps(world: World, steps: [Step]) -> List<Outcome> {
  var outcomes = List.filled(world.jobs.size, Outcome.open)
  for now, step in steps {
    for event in step.events {
      match event {
        :ran(work) => if work.is_finished { outcomes[work.id] = :finished(now) }
        :missed(miss) => outcomes[miss.id] = :missed(miss.lacked)
      }
    }
  }

  outcomes
}

fn learned_table(config: Config, trace: [Energy]) -> List<Energy> {
  past = trace.map(harvest => Int(harvest))
  List.filled_by(config.slots, slot => Energy(expected_at(config, past, slot * config.slot_ticks)))
}

// Returns the outcomes, once the package has agreed on every tick and on a replay's whole report.
fn agreed_outcomes(world: World) -> List<Outcome> {
  steps = plain_steps(world)
  expect world.steps() == steps

  outcomes = outcomes_in_steps(world, steps)
  report = replay(world.config, world.jobs, world.trace)
  expect report.outcomes == outcomes
  expect report.expected_harvest == learned_table(world.config, world.trace)
  expect report.store.charge == steps[steps.size - 1].charge
  expect report.store.spilled == steps.sum(step => i128(step.spilled))
  outcomes
}

test "every tick, and every outcome of a replay, agrees with the plain scheduler" {
  var rng = random.new(2)
  for _ in 0..1500 {
    _ = agreed_outcomes(random_world(edit rng, 1 + rng.below(40), 12))
  }
}

test "it agrees with the plain scheduler on amounts of any size" {
  var rng = random.new(7), outcomes = List<Outcome>()
  for _ in 0..1000 {
    outcomes.append(agreed_outcomes(Scale.large.random_world(edit rng, 1 + rng.below(40), 12)))
  }

  expect outcomes.count(outcome => outcome is :finished(_)) > 500
  expect outcomes.count(outcome => outcome == :missed(:energy)) > 500
  expect outcomes.count(outcome => outcome == :missed(:time)) > 500
}

test "it agrees with the plain scheduler on an emergency charge, and on critical jobs" {
  scale = each(Scale.all)
  is_mixed = each(false, true)
  var rng = random.new(12), outcomes = List<Outcome>()
  for _ in 0..1500 {
    ticks = 1 + rng.below(40)
    world = scale.random_world(edit rng, ticks, 12)
    changed = if is_mixed {
      world.with_both_kinds(edit rng)
    } else {
      world.with_emergency_charge(edit rng)
    }

    outcomes.append(agreed_outcomes(changed))
  }

  expect outcomes.count(outcome => outcome is :finished(_)) > 500
  expect outcomes.count(outcome => outcome == :missed(:energy)) > 500
  expect outcomes.count(outcome => outcome == :missed(:time)) > 500
}

test "it agrees with the plain scheduler while the capacity changes" {
  scale = each(Scale.all)
  var rng = random.new(17), spills_of_charge = 0
  for _ in 0..1000 {
    ticks = 1 + rng.below(40)
    steady = scale.random_world(edit rng, ticks, 12)
    world = steady.with_both_kinds(edit rng).with_changes(edit rng)
    steps = plain_steps(world)
    expect world.steps() == steps
    for now, step in steps { spills_of_charge += Int(step.spilled > world.trace[now]) }
  }

  expect spills_of_charge > 500
}

test "it agrees with the plain scheduler while finished jobs pile up under unlimited sunlight" {
  var rng = random.new(21), limited = 0
  for _ in 0..400 {
    world = random_starved_world(edit rng)
    outcomes = agreed_outcomes(world)
    ample = replay(world.config, world.jobs, List.filled(world.trace.size, 1000)).outcomes
    for id, outcome in outcomes {
      limited += Int(outcome == :missed(:energy) and ample[id] is :missed(_))
    }
  }

  // The limit on causes is reached often enough to be tested.
  expect limited > 50
}

test "it learns the same table as the plain scheduler, with many slots or a long memory" {
  unit = each(1, 1000)
  var rng = random.new(8)
  for _ in 0..300 {
    slots = 1 + rng.below(1 << rng.below(9))
    config = Config {
      capacity: 100,
      power: 10,
      slots,
      slot_ticks: 1 + rng.below(3),
      memory_days: if rng.chance(0.1) { 1 << 61 } else { 1 + rng.below(40) },
      guess: if rng.chance(0.5) { [] } else { random_sunlight(edit rng, slots) },
    }

    // Rounding matters most in a coarse unit, and the length of a long memory in a fine one.
    ticks = rng.below(50 * slots * config.slot_ticks)
    trace = random_sunlight(edit rng, ticks).map(harvest => Energy(harvest * unit))
    expect replay(config, [], trace).expected_harvest == learned_table(config, trace)
  }
}

// What an owner relies on, stated without the rule that the scheduler uses.

import random { Rng }
import sunwise { Config, Energy, Event, Kind, Miss, Outcome, PlannedJob, PositiveEnergy, replay }
import ./worlds { Step, World, random_sunlight, random_world }

fn replayed_outcomes(world: World) -> List<Outcome> {
  replay(world.config, world.jobs, world.trace).outcomes
}

fn misses_none(world: World) -> Bool {
  replayed_outcomes(world).all(outcome => outcome is :finished(_))
}

// Whether any schedule at all meets every deadline, even one that knows the future. That's a
// maximum flow: from the sun, through the store at each tick and that tick's power, to the jobs.
fn is_feasible(world: World) -> Bool {
  ticks = world.trace.size
  sun = 2 * ticks + world.jobs.size
  done = sun + 1
  var room = List.filled(done + 1, List.filled(done + 1, 0))
  for tick, harvest in world.trace {
    room[sun][tick] = harvest
    room[tick][ticks + tick] = world.config.power
    if tick + 1 < ticks { room[tick][tick + 1] = world.config.capacity }
  }

  room[sun][0] += world.config.initial_charge
  for id, job in world.jobs {
    for tick in job.release..job.deadline { room[ticks + tick][2 * ticks + id] = job.energy }
    room[2 * ticks + id][done] = job.energy
  }

  for _ in 0..world.jobs.sum(job => job.energy) {
    var seen = List.filled(room.size, false)
    if not send_one(edit room, edit seen, sun, done) { return false }
  }

  true
}

// The same, for schedules that never spend the emergency charge. They do nothing until sunlight has
// refilled it, and then have only the rest of the store.
fn is_feasible_above_emergency_charge(world: World) -> Bool {
  kept = world.config.emergency_charge
  var owed = max(kept - world.config.initial_charge, 0), trace = List<Energy>()
  for harvest in world.trace {
    refill = min(owed, harvest)
    owed -= refill
    trace.push(harvest - refill)
  }

  config = Config {
    ..world.config,
    capacity: world.config.capacity - kept,
    initial_charge: max(world.config.initial_charge - kept, 0),
    emergency_charge: 0,
  }

  is_feasible(World { config, jobs: world.jobs, trace })
}

fn send_one(edit room: List<List<Int>>, edit seen: List<Bool>, from: Int, to: Int) -> Bool {
  if from == to { return true }
  seen[from] = true
  for next in reverse 0..room.size {
    if room[from][next] > 0 and not seen[next] and send_one(edit room, edit seen, next, to) {
      room[from][next] -= 1
      room[next][from] += 1
      return true
    }
  }

  false
}

fn world_with_right_forecast(edit rng: Rng) -> World {
  var world = random_world(edit rng, 1 + rng.below(24), 6)
  guess = random_sunlight(edit rng, world.config.slots)
  slot_ticks = world.config.slot_ticks
  world.config = Config { ..world.config, guess }
  world.trace = List.filled_by(world.trace.size, tick => guess[tick / slot_ticks % guess.size])
  world
}

test "when the forecast is right, it misses a deadline only if every schedule would" {
  var rng = random.new(3), feasible = 0
  for _ in 0..6000 {
    var world = world_with_right_forecast(edit rng)

    // Growing one job until it's too much finds the hardest set that can still be met.
    while not world.jobs.is_empty() and is_feasible(world) {
      expect misses_none(world)
      feasible += 1
      world.jobs[rng.below(world.jobs.size)].energy += 1
    }

    expect world.jobs.is_empty() or not misses_none(world)
  }

  expect feasible > 10_000
}

test "with an emergency charge, a right forecast is still enough for jobs that are all of one kind" {
  kind = each(Kind.all)
  var rng = random.new(13), feasible = 0
  for _ in 0..3000 {
    var world = world_with_right_forecast(edit rng).with_emergency_charge(edit rng)
    for edit job in world.jobs { job.kind = kind }
    while not world.jobs.is_empty() {
      can_be_met = match kind {
        :critical => is_feasible(world)
        :routine => is_feasible_above_emergency_charge(world)
      }

      expect misses_none(world) == can_be_met
      if not can_be_met { break }
      feasible += 1
      world.jobs[rng.below(world.jobs.size)].energy += 1
    }
  }

  expect feasible > 4000
}

test "critical jobs that the emergency charge covers all finish, whatever else happens" {
  var rng = random.new(14), feasible = 0
  for _ in 0..2000 {
    var world = random_world(edit rng, 1 + rng.below(16), 8).with_both_kinds(edit rng)
    ids = List.filled_by(world.jobs.size, id => id).filter(id => world.jobs[id].kind == :critical)

    // The critical jobs grow until even full power wouldn't be enough for them alone.
    while not ids.is_empty() {
      jobs = ids.map(id => world.jobs[id])
      trace = List<Energy>.filled(world.trace.size, world.config.power)
      if not is_feasible(World { config: world.config, jobs, trace }) { break }

      // The store needs only their cost to start with, even if the emergency charge is larger.
      cost = jobs.sum(job => job.energy)
      emergency_charge = cost + rng.below(2) * rng.below(9)
      capacity = emergency_charge + rng.below(2) * rng.below(30)
      initial_charge = cost + rng.below(2) * rng.below(capacity - cost + 1)
      world.config = Config { ..world.config, capacity, initial_charge, emergency_charge }

      outcomes = replayed_outcomes(world)
      expect ids.all(id => outcomes[id] is :finished(_))
      feasible += 1
      world.jobs[ids[rng.below(ids.size)]].energy += 1
    }
  }

  expect feasible > 5000
}

test "a tick in which a routine job runs leaves the emergency charge in the store" {
  variety = each(Variety.mixed, Variety.changing)
  var rng = random.new(15), close_calls = 0
  for _ in 0..3000 {
    world = any_world(edit rng, 30, variety)
    for step in world.steps() {
      if step.events.any(event => event is :ran(work) and world.jobs[work.id].kind == :routine) {
        expect step.charge >= world.config.emergency_charge
        close_calls += Int(0 < step.charge == world.config.emergency_charge)
      }
    }
  }

  expect close_calls > 1000
}

test "no sunlight is spilled while a ready job of either kind could be using it" {
  variety = each(Variety.mixed, Variety.changing)
  var rng = random.new(16), spills = 0
  for _ in 0..3000 {
    world = any_world(edit rng, 30, variety)
    var left = world.jobs.map(job => Int(job.energy))
    for now, step in world.steps() {
      var used = 0
      for event in step.events {
        :ran(work) = event else continue
        left[work.id] -= work.energy
        used += work.energy
      }

      if step.spilled == 0 or used == world.config.power { continue }
      for id, job in world.jobs {
        expect left[id] == 0 or not (job.release <= now < job.deadline)
      }

      spills += 1
    }
  }

  expect spills > 1000
}

test "jobs that the store can already pay for are never lost to waiting, whatever the forecast" {
  var rng = random.new(4), feasible = 0
  for _ in 0..3000 {
    var world = random_world(edit rng, 1 + rng.below(24), 5)
    cost = world.jobs.sum(job => job.energy)
    world.config = Config { ..world.config, capacity: cost + rng.below(9), initial_charge: cost }
    expect misses_none(world) == is_feasible(world)
    feasible += Int(is_feasible(world))
  }

  expect feasible > 1000
}

// A mixed world has jobs of both kinds, and an emergency charge. A changing one has those, and
// changes of capacity too.
type Variety = plain | mixed | changing

fn any_world(edit rng: Rng, ticks: Int, variety: Variety) -> World {
  world = random_world(edit rng, ticks, 10)
  match variety {
    :plain => world
    :mixed => world.with_both_kinds(edit rng)
    :changing => world.with_both_kinds(edit rng).with_changes(edit rng)
  }
}

fn could_pay(world: World, step: Step, miss: Miss) -> Bool {
  kept = if world.jobs[miss.id].kind == :routine { world.config.emergency_charge } else { 0 }
  miss.energy_left + kept <= step.charge
}

test "other sunlight or other jobs later on change nothing that came before" {
  variety = each(Variety.all)
  var rng = random.new(5)
  for _ in 0..2000 {
    world = any_world(edit rng, 40, variety)
    split = rng.below(40)
    other = World {
      ..world,
      jobs: world.jobs + any_world(edit rng, 40, variety).jobs.filter(job => job.release >= split),
      trace: world.trace[..split] + random_sunlight(edit rng, 40 - split),
    }

    expect world.steps()[..split] == other.steps()[..split]
  }
}

// Too few jobs finish in these runs to reach the limit on causes, which model.tests covers.
test "of the misses that the store couldn't pay for, ample sun cures just those that lacked energy" {
  variety = each(Variety.all)
  var rng = random.new(6), cured = 0
  for _ in 0..3000 {
    world = any_world(edit rng, 30, variety)
    ample = replayed_outcomes(World { ..world, trace: List.filled(30, 1000) })
    for step in world.steps() {
      for event in step.events {
        if event is :missed(miss) and not could_pay(world, step, miss) {
          expect (miss.lacked == :time) == (ample[miss.id] is :missed(_))
          cured += Int(miss.lacked == :energy)
        }
      }
    }
  }

  expect cured > 1000
}

test "no miss lacks energy if the store could pay for the rest of it" {
  variety = each(Variety.all)
  var rng = random.new(9), affordable = 0
  for _ in 0..8000 {
    world = any_world(edit rng, 30, variety)
    for step in world.steps() {
      for event in step.events {
        if event is :missed(miss) and could_pay(world, step, miss) {
          expect miss.lacked == :time
          affordable += 1
        }
      }
    }
  }

  expect affordable > 1000
}

// For each tick, the ready jobs that could still finish as it begins.
fn can_finish(world: World, steps: [Step]) -> List<List<Bool>> {
  var left = world.jobs.map(job => Int(job.energy)), ticks = List<List<Bool>>()
  for now, step in steps {
    ticks.push(List.filled_by(left.size, id => {
      job = world.jobs[id]
      job.release <= now and 0 < left[id] <= world.config.power * (job.deadline - now)
    }))

    for event in step.events {
      if event is :ran(work) { left[work.id] -= work.energy }
    }
  }

  ticks
}

// The same tick, with nothing of one job. For the `rivals`, it leaves out the work that came too
// late to save them, and how that changed their misses.
fn without_job(step: Step, id: Int, rivals: Set<Int>, is_hopeful: [Bool]) -> Step {
  var events = List<Event>()
  for event in step.events {
    match event {
      :ran(work) if work.id == id or (rivals.has(work.id) and not is_hopeful[work.id]) => {}
      :missed(miss) if miss.id == id => {}
      :missed(miss) if rivals.has(miss.id) => {
        events.push(:missed(Miss { id: miss.id, energy_left: 1, lacked: :time }))
      }
      else => events.push(event)
    }
  }

  Step { events, charge: step.charge, spilled: 0 }
}

test "a job that could never finish costs the store nothing, and others only work from spill" {
  var rng = random.new(10)
  for _ in 0..3000 {
    world = random_world(edit rng, 30, 10)
    release = rng.below(30)
    ticks = 1 + rng.below(30 - release)
    energy = world.config.power * ticks + 1 + rng.below(3)
    job = PlannedJob { release, deadline: release + ticks, energy }

    id = world.jobs.size
    steps = world.steps()
    with_job = World { ..world, jobs: world.jobs + [job] }.steps()

    // Other jobs that can't finish either share what would be spilled with this one, by deadline.
    var rivals = Set<Int>()
    for now, is_hopeful in can_finish(world, steps) {
      for event in steps[now].events {
        if event is :ran(work) and not is_hopeful[work.id] and release <= now < job.deadline {
          rivals.add(work.id)
        }
      }

      expect without_job(with_job[now], id, rivals, is_hopeful)
        == without_job(steps[now], id, rivals, is_hopeful)
    }
  }
}

test "a job that can no longer finish runs only on a full store, when no other job is waiting" {
  variety = each(Variety.all)
  var rng = random.new(11), runs = 0
  for _ in 0..3000 {
    world = any_world(edit rng, 30, variety)
    var left = world.jobs.map(job => Int(job.energy))
    for now, step in world.steps() {
      can_finish = List.filled_by(left.size, id => {
        job = world.jobs[id]
        job.release <= now and left[id] <= world.config.power * (job.deadline - now)
      })

      for event in step.events {
        :ran(work) = event else continue
        left[work.id] -= work.energy
        if can_finish[work.id] { continue }

        expect step.charge == world.capacity_at(now)
        for id, energy in left { expect energy == 0 or not can_finish[id] }
        runs += 1
      }
    }
  }

  expect runs > 1000
}

test "the events account for every job and every unit of energy, at any size" (
  config: Config,
  costs: List<(PositiveEnergy, u8)>,
  trace: List<Energy>,
) {
  jobs = costs.map(((energy, ticks)) => {
    PlannedJob { release: 0, deadline: Int(ticks) % 16 + 1, energy }
  })

  world = World { config, jobs, trace: trace + List.filled(16, 0) }
  var left = jobs.map(job => Int(job.energy)), endings = List.filled(jobs.size, 0)
  var charge: Int = config.initial_charge
  for now, step in world.steps() {
    var used = 0
    for event in step.events {
      match event {
        :ran(work) => {
          used += work.energy
          left[work.id] -= work.energy
          endings[work.id] += Int(work.is_finished)
          expect now < jobs[work.id].deadline and work.is_finished == (left[work.id] == 0)
        }
        :missed(miss) => {
          endings[miss.id] += 1
          expect now + 1 == jobs[miss.id].deadline and miss.energy_left == left[miss.id]
        }
      }
    }

    expect used <= config.power
    expect world.trace[now] == (step.charge - charge) + used + step.spilled
    charge = step.charge
  }

  expect endings.all(count => count == 1)
}

// The next start, which a device may sleep until.

import random
import sunwise { Config, Energy, Kind, PlannedJob, Scheduler }
import ./runs { device, finished, missed, needs, run, run_tick, scheduler_with, submit_released }
import ./worlds { Scale, World }

test "a job that gets no energy in time doesn't hide the start of the one behind it" {
  kind = each(Kind.all)
  config = Config { ..device(), slots: 2, slot_ticks: 5, guess: [0, 10] }
  jobs = [PlannedJob { ..needs(10, 5), kind }, PlannedJob { ..needs(10, 10), kind }]
  trace: List<Energy> = [0, 0, 0, 0, 0, 10]
  var scheduler = scheduler_with(config, jobs)
  for harvest in trace {
    expect scheduler.next_start() == 5
    scheduler.tick(harvest, _ => {})
  }

  expect run(config, jobs, trace).events == [(4, missed(0, 10, :energy)), (5, finished(1, 10))]
}

const low = Config { ..device(charge: 10), guess: [0] }

test "a job that will be hopeless by its predicted start has no next start" {
  scheduler = scheduler_with(low, [needs(30, 10)])
  expect scheduler.next_start() is none
  expect scheduler.start_time(10) == 9
  expect run(low, [needs(30, 10)], [0; 10]).events == [(9, missed(0, 30, :energy))]
}

test "the next start is then that of a job behind it, even one with the same deadline" {
  deadline = each(20, 10)
  jobs = [needs(30, 10), needs(10, deadline)]
  expect scheduler_with(low, jobs).next_start() == deadline - 1
  expect run(low, jobs, [0; 20]).events.filter(entry => entry.1 is :ran(_))
    == [(deadline - 1, finished(1, 10))]
}

// A scheduler that has lived through the world's first ticks, with what its jobs still need.
data Midway { scheduler: Scheduler, left: List<Int> }

// Runs a tick, and returns whether a job that wasn't hopeless ran in it.
fn Midway.tick(edit self, world: World, harvest: Energy) -> Bool {
  now = @scheduler.now()
  var has_run = false
  for event in run_tick(edit @scheduler, harvest) {
    if event is :ran(work) {
      ticks_needed = @left[work.id].ceil_div(world.config.power)
      if now + ticks_needed <= world.jobs[work.id].deadline { has_run = true }
      @left[work.id] -= work.energy
    }
  }

  has_run
}

// It stops between two slots, so that a table which then comes true stays as it is.
fn midway(world: World, slots: Int) -> Midway {
  left = world.jobs.map(job => Int(job.energy))
  var state = Midway { scheduler: Scheduler.new(world.config), left }
  end = slots * world.config.slot_ticks
  for now in 0..=end {
    submit_released(edit state.scheduler, world.jobs)
    state.scheduler.set_capacity(world.capacity_at(now))
    if now < end { _ = state.tick(world, world.trace[now]) }
  }

  state
}

test "if the table comes true, it's the first tick in which a job that isn't hopeless runs" {
  scale = each(Scale.all)
  var rng = random.new(22), waits = 0, never_run = 0
  for _ in 0..6000 {
    plain = scale.random_world(edit rng, 30, 24)
    world = plain.with_both_kinds(edit rng).with_changes(edit rng)
    var state = midway(world, rng.below(6))
    table = copy state.scheduler.expected_harvest()

    // Every answer since the last such tick has to name the next one.
    var answers = List<Int?>()
    while state.scheduler.pending() > 0 {
      now = state.scheduler.now()
      answers.push(state.scheduler.next_start().map(start => Int(start)))
      if state.tick(world, table[now / world.config.slot_ticks % table.size]) {
        expect answers.all(answer => answer == now)
        waits += Int(answers.size > 1)
        answers.clear()
      }
    }

    expect state.scheduler.expected_harvest() == table
    expect answers.all(answer => answer is none)
    never_run += Int(not answers.is_empty())
  }

  expect waits > 500 and never_run > 500
}

// If each call looked at each job, this would take billions of steps, and run out of time.
test "it doesn't go through the jobs behind one that will start" {
  count = 100_000
  scheduler = scheduler_with(low, List.filled_by(count, id => needs(10, 20 + id)))
  for _ in 0..count { expect scheduler.next_start() == 19 }
}

test "it finds the one job that will start among many that won't" {
  count = 100_000
  jobs = List.filled_by(count, id => needs(if id == 70_000 { 10 } else { 11 }, 2 * count - id))
  expect scheduler_with(low, jobs).next_start() == 2 * count - 70_000 - 1
}

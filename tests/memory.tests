// A scheduler's memory doesn't grow with time, or with jobs that have ended.

import random
import sim
import sunwise { Job, Kind, Scheduler }
import ./runs { device, job_from, needs }
import ./worlds { random_world }

// Each minute brings an upload that the sun can't pay for, and then a reading with no real
// deadline. With unlimited sunlight, the uploads would leave no power for any reading.
fn run_minutes(
  edit scheduler: Scheduler,
  minutes: Int,
  upload_kind: Kind,
  is_deadline_fixed: Bool,
) {
  var starved_uploads = 0, finished_readings = 0
  for _ in 0..minutes {
    now = scheduler.now()
    deadline = if is_deadline_fixed { 1 << 61 } else { now + (1 << 40) }
    scheduler.submit(Job { id: 0, energy: 600, deadline: now + 60, kind: upload_kind })
    scheduler.submit(Job { id: 1, energy: 1, deadline })
    for _ in 0..60 {
      scheduler.tick(5, event => match event {
        :ran(work) => finished_readings += Int(work.id == 1 and work.is_finished)
        :missed(miss) => starved_uploads += Int(miss.id == 0 and miss.lacked == :energy)
      })
    }
  }

  expect starved_uploads == minutes and finished_readings == minutes
}

test "readings that finish while uploads starve take no more memory after the first day" {
  upload_kind = each(Kind.all)
  is_deadline_fixed = each(true, false)
  var scheduler = Scheduler.new(device(charge: 100))
  run_minutes(edit scheduler, 1440, upload_kind, is_deadline_fixed)
  added = sim.bytes_allocated(() => {
    run_minutes(edit scheduler, 3 * 1440, upload_kind, is_deadline_fixed)
  })

  expect added == 0
}

// A copy takes as much memory as all that the scheduler holds.
fn bytes_held(scheduler: Scheduler) -> Int {
  sim.bytes_allocated(() => {
    var twin = copy scheduler
    twin.tick(0, _ => {})
  })
}

test "memory depends on the most jobs that have waited at once, of any kinds and deadlines" {
  var rng = random.new(20)
  for _ in 0..300 {
    // A few ticks' jobs and weather repeat. One job would take all of the power, given the sun.
    period = 1 + rng.below(8)
    var world = random_world(edit rng, period, 3)
    world.jobs.push(needs(world.config.power * period, period))
    world = world.with_both_kinds(edit rng)
    waits =
      world.jobs.map(job => if rng.chance(0.4) { 1 << 40 } else { job.deadline - job.release })

    var scheduler = Scheduler.new(world.config), most_pending = 0
    when_new = bytes_held(scheduler)
    for now in 0..500 * period {
      for id, job in world.jobs {
        if job.release == now % period {
          scheduler.submit(Job { ..job_from(id, job), deadline: now + waits[id] })
        }
      }

      most_pending = max(most_pending, scheduler.pending())
      scheduler.tick(world.trace[now % period], _ => {})
    }

    expect bytes_held(scheduler) - when_new <= 500 * most_pending
  }
}

// Claims that need a caller of their own: about what `tick` gives a closure, about any call of
// `set_capacity`, and about several calls in a row. This file is only here for its proofs, and the
// package's users can't import it.

import ./src/units { max_tick }
import ./sunwise {
  Config, Energy, Event, Job, PlannedJob, Scheduler, critical_cost, critical_jobs_fit, energy_given,
  energy_missed, has_finished,
}

// The first three functions each give `tick` a closure. On `tick` itself, their claims would cover
// each user's closure too, and stop it from allocating or printing.

// Runs a tick, and returns the energy that its events gave to jobs.
pub fn energy_reported(edit scheduler: Scheduler, harvest: Energy) -> i128 {
  require scheduler.now() < max_tick
  claim never allocates
  claim terminates
  claim scheduler.now() == (old scheduler).now() + 1

  // A device that does as the events say uses exactly what the store has booked.
  claim result == scheduler.store.used - old scheduler.store.used

  var total: i128 = 0
  spec earlier = scheduler.events()
  spec var seen = earlier
  scheduler.tick(harvest, event => {
    // The total covers the events so far.
    invariant total == energy_given(seen) - energy_given(earlier)

    if event is :ran(work) { total += work.energy }
    spec seen = seen + [event]
  })

  total
}

// Runs a tick, and returns the energy that its events took off the jobs, as done or as missed.
pub fn work_accounted_for(edit scheduler: Scheduler, harvest: Energy) -> i128 {
  require scheduler.now() < max_tick
  claim scheduler.now() == (old scheduler).now() + 1

  // No work leaves the queue unreported, so spilling can't be excused by a job that was forgotten.
  claim scheduler.backlog() == (old scheduler).backlog() - result

  var total: i128 = 0
  spec earlier = energy_given(scheduler.events()) + energy_missed(scheduler.events())
  spec var seen = scheduler.events()
  scheduler.tick(harvest, event => {
    invariant total == energy_given(seen) + energy_missed(seen) - earlier

    match event {
      :ran(work) => total += work.energy
      :missed(miss) => total += miss.energy_left
    }

    spec seen = seen + [event]
  })

  prove seen == scheduler.events()
  total
}

// Runs a tick, and returns the events that its closure was given.
pub fn events_reported(edit scheduler: Scheduler, harvest: Energy) -> List<Event> {
  require scheduler.now() < max_tick

  // The closure gets exactly the events that the scheduler's claims describe, once and in order.
  claim scheduler.events() == (old scheduler).events() + result
  claim result == (old scheduler).next_events(harvest)

  var events = List<Event>()
  spec earlier = scheduler.events()
  spec var seen = earlier
  scheduler.tick(harvest, event => {
    // The list has the events so far.
    invariant seen == earlier + events

    events.push(event)
    spec seen = seen + [event]
  })

  events
}

// No number that's set as the capacity stops the program. This has no `require` of its own, so it
// also rules one out on `set_capacity`.
pub fn any_capacity_is_answered(edit scheduler: Scheduler, capacity: Int) {
  claim never panics

  scheduler.set_capacity(capacity) catch _ {}
}

// It makes no difference whether a job is submitted before or after a change of capacity.
pub fn waiting_job_follows_change(
  scheduler: Scheduler,
  job: Job,
  capacity: Energy,
) -> ProofOnly<Bool> {
  claim result

  var early = copy scheduler, late = copy scheduler
  early.submit(job) catch _ {}
  early.set_capacity(capacity) catch _ {}
  late.set_capacity(capacity) catch _ {}
  late.submit(job) catch _ {}
  proof_only(identical(early, late))
}

// Runs a device through any weather, with any routine jobs. A job's id is its position in `jobs`.
// Before each tick it's given the next of `capacities`, while they last.
pub fn critical_jobs_finish(
  config: Config,
  jobs: [PlannedJob],
  trace: [Energy],
  capacities: [Energy],
) -> Scheduler {
  // The jobs are listed in order of arrival.
  proved require every j in 0..jobs.size {
    every i in 0..j { jobs[i].release <= jobs[j].release }
  }

  // The emergency charge and the first charge cover the critical jobs, and there's time for them.
  proved require critical_cost(jobs) <= min(config.emergency_charge, config.initial_charge)
  proved require critical_jobs_fit(jobs, config.power)

  // Then each of them has finished when its deadline comes.
  claim every id, job in jobs {
    if job.kind == :critical and job.release < trace.size and job.deadline <= trace.size {
      has_finished(result.events(), id)
    }
  }

  claim terminates

  var scheduler = Scheduler.new(config), arrived = 0

  // The critical jobs are covered at the start, and each arrival, change and tick keeps them so.
  proof sunwise.cover_begins(scheduler, jobs)
  while scheduler.now() < trace.size {
    invariant is_on_course(scheduler, jobs, arrived)
    decreases (trace.size - scheduler.now()) + (jobs.size - arrived)

    spec before = scheduler
    if jobs.get(arrived) is some(next) and next.release == scheduler.now() {
      job = Job { id: arrived, energy: next.energy, deadline: next.deadline, kind: next.kind }
      scheduler.submit(job) catch _ {}  // Only a routine job can be too late.
      proof sunwise.arrival_keeps_cover(before, scheduler, job, jobs[arrived..])
      arrived += 1
    } else {
      harvest = trace[scheduler.now()]
      if capacities.get(scheduler.now()) is some(capacity) {
        scheduler.set_capacity(capacity) catch _ {}
      }

      spec changed = scheduler
      proof sunwise.covered_jobs_are_not_missed(changed, harvest, jobs[arrived..])
      scheduler.tick(harvest, _ => {})
      proof sunwise.tick_keeps_cover(changed, scheduler, harvest, jobs[arrived..])
    }
  }

  prove every id, job in jobs {
    if job.kind == :critical and job.release < trace.size and job.deadline <= trace.size {
      has_finished(scheduler.events(), id)
    }
  } by {
    sunwise.unmissed_job_has_finished(scheduler, id)
  }

  scheduler
}

// The first `arrived` jobs have been submitted. No critical one has been refused or missed, and
// there's the charge and the time for the rest.
spec fn is_on_course(scheduler: Scheduler, jobs: [PlannedJob], arrived: Int) -> Bool {
  0 <= arrived <= jobs.size
    and scheduler.covers(jobs[arrived..])
    and every id in arrived..jobs.size { jobs[id].release >= scheduler.now() }
    and every id in 0..arrived {
      jobs[id].kind == :routine or any job in scheduler.jobs() { job.id == id }
    }
    and every job in scheduler.jobs() {
      jobs.get(job.id) is some(planned)
        and planned.kind == job.kind
        and planned.deadline == job.deadline
    }
    and every event in scheduler.events() {
      if event is :missed(miss) { jobs.get(miss.id)?.kind == :routine }
    }
}

// This file is only here for its proofs, and the package's users can't import it. On `tick` itself,
// these claims would cover each user's closure too, and stop it from allocating or printing.

import ./src/units { max_tick }
import ./sunwise { Energy, Event, Scheduler, energy_given, energy_missed }

// Runs a tick, and returns the energy that its events gave to jobs.
pub fn energy_reported(edit scheduler: Scheduler, harvest: Energy) -> i128 {
  require scheduler.now() < max_tick
  claim never allocates
  claim terminates
  claim scheduler.now() == (old scheduler).now() + 1

  // A device that does as the events say uses exactly what the store has booked.
  claim result == scheduler.store.used - old scheduler.store.used

  var total: i128 = 0
  spec earlier = scheduler.events()
  spec var seen = earlier
  scheduler.tick(harvest, event => {
    // The total covers the events so far.
    invariant total == energy_given(seen) - energy_given(earlier)

    if event is :ran(work) { total += work.energy }
    spec seen = seen + [event]
  })

  total
}

// Runs a tick, and returns the energy that its events took off the jobs, as done or as missed.
pub fn work_accounted_for(edit scheduler: Scheduler, harvest: Energy) -> i128 {
  require scheduler.now() < max_tick
  claim scheduler.now() == (old scheduler).now() + 1

  // No work leaves the queue unreported, so spilling can't be excused by a job that was forgotten.
  claim scheduler.backlog() == (old scheduler).backlog() - result

  var total: i128 = 0
  spec earlier = energy_given(scheduler.events()) + energy_missed(scheduler.events())
  spec var seen = scheduler.events()
  scheduler.tick(harvest, event => {
    invariant total == energy_given(seen) + energy_missed(seen) - earlier

    match event {
      :ran(work) => total += work.energy
      :missed(miss) => total += miss.energy_left
    }

    spec seen = seen + [event]
  })

  prove seen == scheduler.events()
  total
}

// Runs a tick, and returns the events that its closure was given.
pub fn events_reported(edit scheduler: Scheduler, harvest: Energy) -> List<Event> {
  require scheduler.now() < max_tick

  // The closure gets exactly the events that the scheduler's claims describe, once and in order.
  claim scheduler.events() == (old scheduler).events() + result
  claim result == (old scheduler).next_events(harvest)

  var events = List<Event>()
  spec earlier = scheduler.events()
  spec var seen = earlier
  scheduler.tick(harvest, event => {
    // The list has the events so far.
    invariant seen == earlier + events

    events.push(event)
    spec seen = seen + [event]
  })

  events
}

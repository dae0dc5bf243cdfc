// Short ways to write out a run by hand.

import sunwise {
  Config, Energy, Event, Job, Lack, Miss, PlannedJob, PositiveEnergy, Scheduler, Tick, Work, replay,
}
import ./worlds { World }

pub fn needs(energy: PositiveEnergy, deadline: Tick, release: Tick = 0) -> PlannedJob {
  PlannedJob { release, deadline, energy }
}

pub fn critical(energy: PositiveEnergy, deadline: Tick, release: Tick = 0) -> PlannedJob {
  PlannedJob { release, deadline, energy, kind: :critical }
}

pub fn ran(id: Int, energy: PositiveEnergy) -> Event {
  :ran(Work { id, energy, is_finished: false })
}

pub fn finished(id: Int, energy: PositiveEnergy) -> Event {
  :ran(Work { id, energy, is_finished: true })
}

pub fn missed(id: Int, energy_left: PositiveEnergy, lacked: Lack) -> Event {
  :missed(Miss { id, energy_left, lacked })
}

// The events of a live run with their ticks, and the store after a replay.
pub data Run { events: List<(Int, Event)>, store: sunwise.Store }

pub fn run(config: Config, jobs: [PlannedJob], trace: [Energy]) -> Run {
  var events = List<(Int, Event)>()
  world = World { config, jobs, trace }
  for now, step in world.steps() {
    for event in step.events { events.push((now, event)) }
  }

  Run { events, store: replay(config, jobs, trace).store }
}

pub fn scheduler_with(config: Config, jobs: [PlannedJob]) -> Scheduler {
  var scheduler = Scheduler.new(config)
  for id, job in jobs {
    scheduler.submit(Job { id, energy: job.energy, deadline: job.deadline, kind: job.kind })
  }

  scheduler
}

// Runs a tick for each harvest, and returns the events with their ticks.
pub fn run_ticks(edit scheduler: Scheduler, trace: [Energy]) -> List<(Int, Event)> {
  var events = List<(Int, Event)>()
  for harvest in trace {
    now = scheduler.now()
    scheduler.tick(harvest, event => events.push((now, event)))
  }

  events
}

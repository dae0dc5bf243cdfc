// Short ways to write out a run by hand, and to drive a live scheduler. A planned job's id is its
// position in its list, as in a replay.

import sunwise {
  Config, Energy, Event, Job, Lack, Miss, PlannedJob, PositiveEnergy, Scheduler, Tick, Work, replay,
}

// The device of the tests that are written out by hand. Its jobs can use 10 in a tick, and its day
// is one slot of 60 ticks, with no guess.
pub fn device(charge: Energy = 0, capacity: Energy = 100, emergency: Energy = 0) -> Config {
  Config {
    capacity,
    initial_charge: charge,
    emergency_charge: emergency,
    power: 10,
    slots: 1,
    slot_ticks: 60,
  }
}

pub fn needs(energy: PositiveEnergy, deadline: Tick, release: Tick = 0) -> PlannedJob {
  PlannedJob { release, deadline, energy }
}

pub fn critical(energy: PositiveEnergy, deadline: Tick, release: Tick = 0) -> PlannedJob {
  PlannedJob { release, deadline, energy, kind: :critical }
}

pub fn ran(id: Int, energy: PositiveEnergy) -> Event {
  :ran(Work { id, energy, is_finished: false })
}

pub fn finished(id: Int, energy: PositiveEnergy) -> Event {
  :ran(Work { id, energy, is_finished: true })
}

pub fn missed(id: Int, energy_left: PositiveEnergy, lacked: Lack) -> Event {
  :missed(Miss { id, energy_left, lacked })
}

pub fn job_from(id: Int, planned: PlannedJob) -> Job {
  Job { id, energy: planned.energy, deadline: planned.deadline, kind: planned.kind }
}

// Submits the jobs whose release is the tick that runs next.
pub fn submit_released(edit scheduler: Scheduler, jobs: [PlannedJob]) {
  for id, job in jobs {
    if job.release == scheduler.now() { scheduler.submit(job_from(id, job)) }
  }
}

// A new scheduler, with the jobs that are released at tick 0.
pub fn scheduler_with(config: Config, jobs: [PlannedJob]) -> Scheduler {
  var scheduler = Scheduler.new(config)
  submit_released(edit scheduler, jobs)
  scheduler
}

pub fn run_tick(edit scheduler: Scheduler, harvest: Energy) -> List<Event> {
  var events = List<Event>()
  scheduler.tick(harvest, event => events.push(event))
  events
}

// Runs a tick for each harvest, and submits any `jobs` as they're released. Returns the events with
// their ticks.
pub fn run_ticks(
  edit scheduler: Scheduler,
  trace: [Energy],
  jobs: [PlannedJob] = [],
) -> List<(Int, Event)> {
  var events = List<(Int, Event)>()
  for harvest in trace {
    now = scheduler.now()
    submit_released(edit scheduler, jobs)
    for event in run_tick(edit scheduler, harvest) { events.push((now, event)) }
  }

  events
}

// The events of a live run with their ticks, and the store after a replay.
pub data Run { events: List<(Int, Event)>, store: sunwise.Store }

pub fn run(config: Config, jobs: [PlannedJob], trace: [Energy]) -> Run {
  var scheduler = Scheduler.new(config)
  Run { events: run_ticks(edit scheduler, trace, jobs), store: replay(config, jobs, trace).store }
}

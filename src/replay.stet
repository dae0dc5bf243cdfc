// Runs a list of jobs against a whole trace of sunlight.

part of sunwise

// A job that the scheduler first hears of at the tick `release`.
pub data PlannedJob { release: Tick, deadline: Tick, energy: PositiveEnergy, kind: Kind = :routine }

// `finished` has the tick in which the job got the last of its energy. A job is `open` if the trace
// ended before it finished or was missed.
pub type Outcome = finished(Tick) | missed(Lack) | open

pub data Report {
  // One for each job, in the order that they were given.
  outcomes: List<Outcome>,
  store: Store,

  // The learned table, which can be the `guess` of another run.
  expected_harvest: List<Energy>,
}

// `trace` has the harvest of each tick, from tick 0. The jobs may be in any order.
pub fn replay(config: Config, jobs: [PlannedJob], trace: [Energy]) -> Report uses nothing {
  claim terminates
  claim result.outcomes.size == jobs.size
  claim result.store.charge <= config.capacity and result.store.capacity == config.capacity
  claim trace.sum()
    == (result.store.charge - config.initial_charge) + result.store.used + result.store.spilled

  claim every id, outcome in result.outcomes { outcome.is_timely(jobs[id], trace.size) }

  // It's the caller's device that's tried, and the trace can't reach it by way of the guess.
  claim before Scheduler.new(given) { identical(given, config) }
  claim before Scheduler.tick(scheduler, _, _) { scheduler.next_capacity == config.capacity }

  // The scheduler is given a tick's sunlight only when it has reached that tick.
  claim before Scheduler.tick(scheduler, harvest, _) { harvest == trace[scheduler.now()] }

  // By then it has learned from the earlier ticks of the trace, and from nothing else.
  claim before Scheduler.tick(scheduler, _, _) {
    scheduler.forecast.past == trace[..scheduler.now()]
  }

  // It hears of each job, as it was declared, at the job's release and not before or after.
  claim before Scheduler.submit(scheduler, job) {
    job.is_one_of(jobs) and jobs[job.id].release == scheduler.now()
  }

  claim before Scheduler.tick(scheduler, _, _) {
    every id, job in jobs {
      times_accepted(scheduler.jobs(), id)
        == Int(job.release <= scheduler.now() and job.release < job.deadline)
    }
  }

  order = by_release(jobs)
  var scheduler = Scheduler.new(config), outcomes = List.filled(jobs.size, Outcome.open)
  var released = 0
  for now, harvest in trace {
    invariant scheduler.now() == now and scheduler.store.harvested == trace[..now].sum()
    invariant scheduler.forecast.past == trace[..now]
    invariant splits_at(jobs, order, released, now - 1, now)
    invariant are_released(jobs, order, released, scheduler.jobs(), outcomes)

    while order.get(released) is some(id) and jobs[id].release <= now {
      invariant splits_at(jobs, order, released, now, now)
      invariant are_released(jobs, order, released, scheduler.jobs(), outcomes)

      // Without this, the proof below takes a long search.
      invariant are_reported(jobs, outcomes, scheduler.events(), now)
      decreases order.size - released

      released += 1
      job = Job { id, energy: jobs[id].energy, deadline: jobs[id].deadline, kind: jobs[id].kind }
      scheduler.submit(job) catch _ { outcomes[id] = :missed(:time) }
    }

    prove every at in released..order.size {
      jobs[order[at]].release >= jobs[order[released]].release > now
    }

    proof tick_is_recorded(jobs, order, released, scheduler, harvest, outcomes)
    record_tick(edit scheduler, harvest, edit outcomes)
  }

  proof outcomes_are_timely(jobs, order, released, scheduler, outcomes)
  report = Report {
    outcomes,
    store: scheduler.store,
    expected_harvest: scheduler.expected_harvest(),
  }

  // Each outcome is the ending that the scheduler reported for that job, with the same cause.
  prove are_reported(jobs, report.outcomes, scheduler.events(), trace.size)

  // The accounts and the table are the scheduler's too.
  prove identical(report.store, scheduler.store)
    and report.expected_harvest == scheduler.forecast.expected
  report
}

// Runs a tick, and notes the outcome of each job that ends in it. This and `tick` are too large to
// be inlined unasked, and as calls they'd add 40% to a replay's time.
inline fn record_tick(edit scheduler: Scheduler, harvest: Energy, edit outcomes: List<Outcome>) {
  require scheduler.now() < max_tick
  spec events = (old scheduler).next_events(harvest)
  claim outcomes == recorded(old outcomes, events, (old scheduler).now())
  claim before Scheduler.tick(ticked, given, _) {
    identical(ticked, old scheduler) and given == harvest
  }

  claim Scheduler.submit never called
  claim scheduler.events() == (old scheduler).events() + events
    and scheduler.jobs() == (old scheduler).jobs()
  claim scheduler.forecast.follows(old scheduler.forecast, harvest)
  claim scheduler.store.harvested == old scheduler.store.harvested + harvest
  claim scheduler.store.capacity == scheduler.next_capacity
    and scheduler.next_capacity == old scheduler.next_capacity
  claim scheduler.store.initial_charge == old scheduler.store.initial_charge

  now = scheduler.now()
  spec earlier = scheduler.events()
  spec var seen = earlier
  scheduler.tick(harvest, event => {
    // The outcomes have each ending that this tick has reported so far.
    invariant has_recorded(old outcomes, outcomes, earlier, seen, now)

    proof recording_goes_on(old outcomes, outcomes, earlier, seen, now, event)
    match event {
      :ran(work) => if work.is_finished { outcome_of(edit outcomes, work.id) = :finished(now) }
      :missed(miss) => outcome_of(edit outcomes, miss.id) = :missed(miss.lacked)
    }

    spec seen = seen + [event]
  })

  prove seen == scheduler.events()
}

// The jobs' positions, each once, in order of release.
fn by_release(jobs: [PlannedJob]) -> List<Size> {
  claim is_by_release(jobs, result)

  var order = List<Size>.filled_by(jobs.size, id => id)
  order.sort_by_int(id => jobs[id].release)
  order
}

fn outcome_of(outcomes: [Outcome], id: Int) -> edit Outcome {
  outcomes.get(id) else panic("an event has the id of a job that was submitted")
}

spec fn Job.is_one_of(self, jobs: [PlannedJob]) -> Bool {
  jobs.get(@id) is some(job)
    and job.energy == @energy
    and job.deadline == @deadline
    and job.kind == @kind
}

spec fn times_accepted(accepted: [Job], id: Int) -> Int { accepted.count(job => job.id == id) }

// A job finishes between its release and its deadline, is missed only once both have come, and is
// open only if one of them hasn't.
spec fn Outcome.is_timely(self, job: PlannedJob, ticks: Int) -> Bool {
  is_over = job.release < ticks and job.deadline <= ticks
  match self {
    :finished(tick) => job.release <= tick < min(job.deadline, ticks)
    :missed(lacked) => is_over and (job.release < job.deadline or lacked == :time)
    :open => not is_over
  }
}

// For each job that could be submitted, the outcome is its ending, or open if it hasn't had one.
spec fn are_reported(jobs: [PlannedJob], outcomes: [Outcome], events: [Event], ticks: Int) -> Bool {
  outcomes.size == jobs.size and every id, job in jobs {
    job.deadline <= job.release or is_reported(id, job, outcomes[id], events, ticks)
  }
}

spec fn is_reported(
  id: Int,
  job: PlannedJob,
  outcome: Outcome,
  events: [Event],
  ticks: Int,
) -> Bool {
  if outcome is :open {
    return every event in events { not event.ends(id) }
  }

  outcome.is_timely(job, ticks)
    and any event in events { event.ends(id) and event.agrees_with(outcome) }
}

spec fn Event.agrees_with(self, outcome: Outcome) -> Bool {
  match self {
    :ran(_) => outcome is :finished(_)
    :missed(miss) => outcome == :missed(miss.lacked)
  }
}

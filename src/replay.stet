// Runs a list of jobs against a whole trace of sunlight.

part of sunwise

// A job that the scheduler first hears of at the tick `release`.
pub data PlannedJob { release: Tick, deadline: Tick, energy: PositiveEnergy }

// `finished` has the tick in which the job got the last of its energy. A job is `open` if the trace
// ended before it finished or was missed.
pub type Outcome = finished(Tick) | missed(Lack) | open

pub data Report {
  // One for each job, in the order that they were given.
  outcomes: List<Outcome>,
  store: Store,

  // The learned table, which can be the `guess` of another run.
  expected_harvest: List<Energy>,
}

// `trace` has the harvest of each tick, from tick 0. The jobs may be in any order.
pub fn replay(config: Config, jobs: [PlannedJob], trace: [Energy]) -> Report uses nothing {
  claim result.outcomes.size == jobs.size
  claim result.store.charge <= config.capacity
  claim trace.sum()
    == (result.store.charge - config.initial_charge) + result.store.used + result.store.spilled

  // The scheduler is given a tick's sunlight only when it has reached that tick.
  claim before Scheduler.tick(scheduler, harvest, _) { harvest == trace[scheduler.now()] }

  var order = List<Size>.filled_by(jobs.size, id => id)
  order.sort_by_int(id => jobs[id].release)

  var scheduler = Scheduler.new(config), outcomes = List.filled(jobs.size, Outcome.open)
  var released = 0
  for now, harvest in trace {
    invariant scheduler.now() == now and scheduler.store.harvested == trace[..now].sum()

    while order.get(released) is some(id) and jobs[id].release <= now {
      decreases order.size - released

      released += 1
      scheduler.submit(Job { id, energy: jobs[id].energy, deadline: jobs[id].deadline }) catch _ {
        outcomes[id] = :missed(:time)
      }
    }

    scheduler.tick(harvest, event => match event {
      :ran(work) => if work.is_finished { outcome_of(edit outcomes, work.id) = :finished(now) }
      :missed(miss) => outcome_of(edit outcomes, miss.id) = :missed(miss.lacked)
    })
  }

  Report { outcomes, store: scheduler.store, expected_harvest: scheduler.expected_harvest() }
}

fn outcome_of(outcomes: [Outcome], id: Int) -> edit Outcome {
  outcomes.get(id) else panic("an event has the id of a job that was submitted")
}

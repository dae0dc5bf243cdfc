// Runs a list of jobs against a whole trace of sunlight.

part of sunwise

// A job that the scheduler first hears of at the tick `release`.
pub data PlannedJob { release: Tick, deadline: Tick, energy: PositiveEnergy }

// `finished` has the tick in which the job got the last of its energy. A job is `open` if the trace
// ended before it finished or was missed.
pub type Outcome = finished(Tick) | missed(Lack) | open

pub data Report {
  // One for each job, in the order that they were given.
  outcomes: List<Outcome>,
  store: Store,

  // The learned table, which can be the `guess` of another run.
  expected_harvest: List<Energy>,
}

// `trace` has the harvest of each tick, from tick 0. The jobs may be in any order.
pub fn replay(config: Config, jobs: [PlannedJob], trace: [Energy]) -> Report uses nothing {
  claim result.outcomes.size == jobs.size
  claim result.store.charge <= config.capacity
  claim trace.sum()
    == (result.store.charge - config.initial_charge) + result.store.used + result.store.spilled

  // The scheduler is given a tick's sunlight only when it has reached that tick.
  claim before Scheduler.tick(scheduler, harvest, _) { harvest == trace[scheduler.now()] }

  // By then it has learned from the earlier ticks of the trace, and from nothing else.
  claim before Scheduler.tick(scheduler, _, _) {
    scheduler.forecast.past == trace[..scheduler.now()]
  }

  // It hears of each job, as it was declared, at the job's release and not before or after.
  claim before Scheduler.submit(scheduler, job) {
    job.is_one_of(jobs) and jobs[job.id].release == scheduler.now()
  }

  claim before Scheduler.tick(scheduler, _, _) {
    every id, job in jobs {
      times_accepted(scheduler.jobs(), id)
        == Int(job.release <= scheduler.now() and job.release < job.deadline)
    }
  }

  order = by_release(jobs)
  var scheduler = Scheduler.new(config), outcomes = List.filled(jobs.size, Outcome.open)
  var released = 0
  for now, harvest in trace {
    invariant scheduler.now() == now and scheduler.store.harvested == trace[..now].sum()
    invariant scheduler.forecast.past == trace[..now]
    invariant released <= order.size
      and every at, id in order { (at < released) == (jobs[id].release < now) }
    invariant every at, id in order {
      times_accepted(scheduler.jobs(), id)
        == Int(at < released and jobs[id].release < jobs[id].deadline)
    }

    while order.get(released) is some(id) and jobs[id].release <= now {
      invariant released <= order.size and every at, index in order {
        if at < released { jobs[index].release <= now } else { jobs[index].release >= now }
      }

      invariant every at, index in order {
        times_accepted(scheduler.jobs(), index)
          == Int(at < released and jobs[index].release < jobs[index].deadline)
      }

      decreases order.size - released

      released += 1
      scheduler.submit(Job { id, energy: jobs[id].energy, deadline: jobs[id].deadline }) catch _ {
        outcomes[id] = :missed(:time)
      }
    }

    prove every at in released..order.size {
      jobs[order[at]].release >= jobs[order[released]].release > now
    }

    scheduler.tick(harvest, event => match event {
      :ran(work) => if work.is_finished { outcome_of(edit outcomes, work.id) = :finished(now) }
      :missed(miss) => outcome_of(edit outcomes, miss.id) = :missed(miss.lacked)
    })
  }

  Report { outcomes, store: scheduler.store, expected_harvest: scheduler.expected_harvest() }
}

// The jobs' positions, each once, in order of release.
fn by_release(jobs: [PlannedJob]) -> List<Size> {
  claim result.size == jobs.size and every id in result { id < jobs.size }
  claim every id in 0..jobs.size { result.has(id) }
  claim every j in 0..result.size {
    every i in 0..j {
      result[i] != result[j] and jobs[result[i]].release <= jobs[result[j]].release
    }
  }

  var order = List<Size>.filled_by(jobs.size, id => id)
  order.sort_by_int(id => jobs[id].release)
  order
}

fn outcome_of(outcomes: [Outcome], id: Int) -> edit Outcome {
  outcomes.get(id) else panic("an event has the id of a job that was submitted")
}

spec fn Job.is_one_of(self, jobs: [PlannedJob]) -> Bool {
  jobs.get(@id) is some(job) and job.energy == @energy and job.deadline == @deadline
}

spec fn times_accepted(accepted: [Job], id: Int) -> Int { accepted.count(job => job.id == id) }

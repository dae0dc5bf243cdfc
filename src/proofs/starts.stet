// Lemmas about predicted starts.

part of sunwise

// Of a kind's jobs that will start, none does so before the one that's due first.
proof fn most_urgent_starts_first(scheduler: Scheduler, kind: Kind, first: Pending) {
  spec jobs = scheduler.hopeful(kind)

  require jobs.has(first), scheduler.start_of(first) is not none
  require every job in jobs {
    scheduler.start_of(job) is none or first.deadline <= job.deadline
  }

  claim scheduler.is_earliest_start(scheduler.start_of(first), jobs)

  prove every job in jobs {
    if scheduler.start_of(job) is some(start) {
      scheduler.start_of(first) is some(tick) and tick <= start
    }
  } by {
    if scheduler.start_of(job) is some(start) {
      spec limits = scheduler.limits(kind)
      lazy.reserve_grows(limits, scheduler.forecast, start + 1, first.deadline, job.deadline)
    }
  }
}

proof fn work_needs_energy_above_reserve(
  jobs: [Pending],
  limits: Limits,
  forecast: Forecast,
  available: Int,
) {
  claim (lazy_energy(jobs, limits, forecast, available, limits.power) > 0) == any job in jobs {
    available > lazy.reserve_at(limits, forecast, forecast.now + 1, job.deadline)
  }

  if jobs.size > 0 {
    work_needs_energy_above_reserve(jobs[1..], limits, forecast, available)
  }
}

// With the expected harvest all to itself, a kind runs just if one of its jobs is to start now.
proof fn kind_runs_at_its_start(scheduler: Scheduler, kind: Kind, harvest: Energy) {
  require harvest == scheduler.forecast.expected_at(scheduler.now())
  claim (scheduler.energy_for(kind, harvest, 0) > 0) == any job in scheduler.ready.jobs {
    job.kind == kind and scheduler.start_of(job) == scheduler.now()
  }

  spec limits = scheduler.limits(kind)
  spec available = scheduler.balance(kind) + harvest
  spec next = scheduler.now() + 1
  prove lazy.balance_by(scheduler.forecast, scheduler.balance(kind), next) == available
  prove every job in scheduler.hopeful(kind) {
    (scheduler.start_of(job) == scheduler.now())
      == (available > lazy.reserve_at(limits, scheduler.forecast, next, job.deadline))
  }

  work_needs_energy_above_reserve(scheduler.hopeful(kind), limits, scheduler.forecast, available)
}

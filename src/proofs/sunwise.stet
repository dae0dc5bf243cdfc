// Lemmas about a tick.

part of sunwise

// Once a job gets less than it needs, the ones behind it get nothing.
proof fn nothing_for_later_jobs(
  jobs: [Pending],
  limits: Limits,
  forecast: Forecast,
  available: Int,
  power: Int,
  deadline: Int,
) {
  require every job in jobs { job.deadline >= deadline }
  require power <= 0 or available <= lazy.reserve_at(limits, forecast, forecast.now + 1, deadline)
  claim lazy_energy(jobs, limits, forecast, available, power) == 0

  if jobs.size > 0 {
    // Its reserve is at least as large.
    lazy.reserve_grows(limits, forecast, forecast.now + 1, deadline, jobs[0].deadline)
    nothing_for_later_jobs(jobs[1..], limits, forecast, available, power, deadline)
  }
}

// What the first job gets is the whole of the tick's work, unless it finishes.
proof fn first_job_runs(
  jobs: [Pending],
  limits: Limits,
  forecast: Forecast,
  available: Int,
  power: Int,
  energy: Int,
) {
  require jobs.size > 0, in_order(jobs)

  spec spare = available - lazy.reserve_at(limits, forecast, forecast.now + 1, jobs[0].deadline)

  require energy == min(min(spare, power), jobs[0].left)

  claim lazy_energy(jobs, limits, forecast, available, power)
    == if energy < jobs[0].left {
      max(energy, 0)
    } else {
      energy + lazy_energy(
        after_work(jobs, energy),
        limits,
        forecast,
        available - energy,
        power - energy,
      )
    }

  spec share = max(energy, 0)
  if energy < jobs[0].left {
    nothing_for_later_jobs(
      jobs[1..],
      limits,
      forecast,
      available - share,
      power - share,
      jobs[0].deadline,
    )
  }
}

proof fn no_misses(jobs: [Pending], anyway: [Pending], charge: Int, now: Int) {
  require every job in jobs { job.deadline > now }
  claim miss_events(jobs, anyway, charge, now).size == 0
}

// The causes of the later misses don't depend on the first job.
proof fn first_is_missed(jobs: [Pending], anyway: [Pending], charge: Int, now: Int) {
  require jobs.size > 0, in_order(jobs)
  claim if anyway.size > 0 and anyway[0].serial == jobs[0].serial {
    miss_events(jobs[1..], anyway, charge, now) == miss_events(jobs[1..], anyway[1..], charge, now)
  }
}

proof fn work_events_add_up(jobs: [Pending], energy: Int) {
  require 0 <= energy <= backlog_of(jobs)
  claim energy_given(work_events(jobs, energy)) == energy
    and energy_missed(work_events(jobs, energy)) == 0
  claim backlog_of(after_work(jobs, energy)) == backlog_of(jobs) - energy

  if jobs.size > 0 and energy >= jobs[0].left {
    work_events_add_up(jobs[1..], energy - jobs[0].left)
  }
}

proof fn miss_events_add_up(jobs: [Pending], anyway: [Pending], charge: Int, now: Int) {
  claim energy_given(miss_events(jobs, anyway, charge, now)) == 0
  claim energy_missed(miss_events(jobs, anyway, charge, now))
    == backlog_of(jobs) - backlog_of(due_after(jobs, now))

  if jobs.size > 0 { miss_events_add_up(jobs[1..], anyway, charge, now) }
}

proof fn events_add_up(
  earlier: [Event],
  jobs: [Pending],
  anyway: [Pending],
  energy: Int,
  charge: Int,
  now: Int,
) {
  require 0 <= energy <= backlog_of(jobs)

  spec unfinished = after_work(jobs, energy)
  spec events = earlier + work_events(jobs, energy) + miss_events(unfinished, anyway, charge, now)
  claim energy_given(events) == energy_given(earlier) + energy
  claim backlog_of(due_after(unfinished, now)) + energy_missed(events)
    == backlog_of(jobs) + energy_missed(earlier) - energy

  work_events_add_up(jobs, energy)
  miss_events_add_up(unfinished, anyway, charge, now)
}

proof fn accounts_after_adding(
  accepted: [Job],
  events: [Event],
  jobs: [Pending],
  job: Job,
  added: Pending,
) {
  require accounts_for(accepted, events, jobs), added.id == job.id, added.left == job.energy
  claim accounts_for(accepted + [job], events, with_job(jobs, added))
}

proof fn work_keeps_account(id: Int, events: [Event], jobs: [Pending], energy: Int) {
  spec later = events + work_events(jobs, energy)

  decreases jobs.size

  claim job_count(id, later, after_work(jobs, energy)) == job_count(id, events, jobs)
  claim job_energy(id, later, after_work(jobs, energy)) == job_energy(id, events, jobs)

  if jobs.size > 0 and energy >= jobs[0].left {
    work_keeps_account(id, events, jobs[1..], energy - jobs[0].left)
  }
}

proof fn accounts_after_work(accepted: [Job], events: [Event], jobs: [Pending], energy: Int) {
  require accounts_for(accepted, events, jobs)

  spec later = events + work_events(jobs, energy)
  claim accounts_for(accepted, later, after_work(jobs, energy))

  prove every id: Int {
    job_count(id, later, after_work(jobs, energy)) == job_count(id, events, jobs)
      and job_energy(id, later, after_work(jobs, energy)) == job_energy(id, events, jobs)
  } by {
    work_keeps_account(id, events, jobs, energy)
  }
}

proof fn misses_keep_account(
  id: Int,
  events: [Event],
  jobs: [Pending],
  anyway: [Pending],
  charge: Int,
  now: Int,
) {
  spec later = events + miss_events(jobs, anyway, charge, now)

  decreases jobs.size

  claim job_count(id, later, due_after(jobs, now)) == job_count(id, events, jobs)
  claim job_energy(id, later, due_after(jobs, now)) == job_energy(id, events, jobs)

  if jobs.size > 0 {
    misses_keep_account(id, events, jobs[1..], anyway, charge, now)
  }
}

proof fn accounts_after_misses(
  accepted: [Job],
  events: [Event],
  jobs: [Pending],
  anyway: [Pending],
  charge: Int,
  now: Int,
) {
  require accounts_for(accepted, events, jobs)

  spec later = events + miss_events(jobs, anyway, charge, now)
  claim accounts_for(accepted, later, due_after(jobs, now))

  prove every id: Int {
    job_count(id, later, due_after(jobs, now)) == job_count(id, events, jobs)
      and job_energy(id, later, due_after(jobs, now)) == job_energy(id, events, jobs)
  } by {
    misses_keep_account(id, events, jobs, anyway, charge, now)
  }
}

proof fn sources_after_adding(jobs: [Pending], accepted: [Job], job: Job, added: Pending) {
  require come_from(jobs, accepted), added.id == job.id, added.deadline == job.deadline
  claim come_from(with_job(jobs, added), accepted + [job])
}

proof fn sources_after_work(jobs: [Pending], accepted: [Job], energy: Int) {
  require come_from(jobs, accepted)
  claim come_from(after_work(jobs, energy), accepted)

  if jobs.size > 0 and energy >= jobs[0].left {
    sources_after_work(jobs[1..], accepted, energy - jobs[0].left)
  }
}

proof fn work_is_for_jobs(jobs: [Pending], energy: Int) {
  claim every event in work_events(jobs, energy) {
    event is :ran(work) and any job in jobs { job.id == work.id }
  }

  if jobs.size > 0 and energy >= jobs[0].left { work_is_for_jobs(jobs[1..], energy - jobs[0].left) }
}

proof fn misses_are_due(jobs: [Pending], anyway: [Pending], charge: Int, now: Int) {
  claim every event in miss_events(jobs, anyway, charge, now) {
    event is :missed(miss) and any job in jobs {
      job.id == miss.id and job.deadline <= now and (miss.lacked == :time or not anyway.has(job))
    }
  }

  if jobs.size > 0 { misses_are_due(jobs[1..], anyway, charge, now) }
}

proof fn nothing_is_held_back(
  jobs: [Pending],
  limits: Limits,
  forecast: Forecast,
  available: Int,
  power: Int,
) {
  require power >= 0, available >= limits.capacity + power
  claim after_work(jobs, lazy_energy(jobs, limits, forecast, available, power))
    == after_work(jobs, power)

  if jobs.size > 0 {
    spec share = min(power, jobs[0].left)
    if share < jobs[0].left {
      nothing_for_later_jobs(jobs[1..], limits, forecast, available - share, 0, 0)
    }

    nothing_is_held_back(jobs[1..], limits, forecast, available - share, power - share)
  }
}

// The invariants of a tick's two loops. They're proved again for each closure that has claims about
// its events, even when the package is imported, so they're opaque and each step is one lemma.

// From `start`, the jobs have had `used` so far, which left `jobs` and `events`.
spec fn is_partway_through_work(
  start: Scheduler,
  harvest: Energy,
  used: Int,
  jobs: [Pending],
  events: [Event],
) -> Bool {
  opaque

  total = start.energy_to_use(harvest)
  available = start.store.charge + harvest - used
  used >= 0
    and jobs == after_work(start.ready.jobs, used)
    and backlog_of(jobs) == start.backlog() - used
    and total
      == used + lazy_energy(jobs, start.limits(), start.forecast, available, start.power - used)
    and events + work_events(jobs, total - used)
      == start.history + work_events(start.ready.jobs, total)
}

proof fn work_goes_on(
  start: Scheduler,
  harvest: Energy,
  used: Int,
  jobs: [Pending],
  events: [Event],
  energy: Int,
) {
  require is_partway_through_work(start, harvest, used, jobs, events), jobs.size > 0

  spec job = jobs[0]
  spec reserve =
    lazy.reserve_at(start.limits(), start.forecast, start.forecast.now + 1, job.deadline)
  spec available = start.store.charge + harvest

  require energy == min(min(available - reserve, start.power) - used, job.left)

  claim if energy > 0 {
    is_partway_through_work(
      start,
      harvest,
      used + energy,
      after_work(jobs, energy),
      events + [Event.ran(Work { id: job.id, energy, is_finished: energy == job.left })],
    )
  }

  claim if energy < job.left { start.energy_to_use(harvest) == used + max(energy, 0) }

  queue.work_keeps_order(start.ready.jobs, used)
  first_job_runs(jobs, start.limits(), start.forecast, available - used, start.power - used, energy)
  if energy > 0 {
    queue.work_adds_up(start.ready.jobs, used, energy)
    if energy < job.left {
      prove in_order(after_work(jobs, energy))
      nothing_for_later_jobs(
        after_work(jobs, energy),
        start.limits(),
        start.forecast,
        available - used - energy,
        start.power - used - energy,
        job.deadline,
      )
    }
  }
}

proof fn work_ends(start: Scheduler, harvest: Energy, used: Int, jobs: [Pending], events: [Event]) {
  require is_partway_through_work(start, harvest, used, jobs, events), used <= start.power
  require jobs.size == 0 or used == start.energy_to_use(harvest)
  claim used == start.energy_to_use(harvest) and jobs == after_work(start.ready.jobs, used)
  claim used <= start.backlog() and (jobs.size > 0 or used == start.backlog())
  claim events == start.history + work_events(start.ready.jobs, used)
  claim come_from(jobs, start.accepted) and accounts_for(start.accepted, events, jobs)
  claim every job in jobs {
    job.serial < start.submitted and job.deadline > start.forecast.now
  }

  sources_after_work(start.ready.jobs, start.accepted, used)
  accounts_after_work(start.accepted, start.history, start.ready.jobs, used)
}

spec data Dropping { ready: List<Pending>, anyway: List<Pending>, history: List<Event> }

// Dropping the rest of the jobs that are due gives the same as dropping them all from `start`.
spec fn Dropping.ends_as(self, start: Dropping, charge: Int, now: Int) -> Bool {
  opaque

  due_after(@ready, now) == due_after(start.ready, now)
    and due_after(@anyway, now) == due_after(start.anyway, now)
    and @history + miss_events(@ready, @anyway, charge, now)
      == start.history + miss_events(start.ready, start.anyway, charge, now)
}

proof fn dropping_goes_on(
  start: Dropping,
  charge: Int,
  now: Int,
  job: Pending,
  rest: [Pending],
  anyway: [Pending],
  history: [Event],
) {
  require Dropping { ready: [job] + rest, anyway, history }.ends_as(start, charge, now)
  require in_order([job] + rest), in_order(anyway), job.deadline <= now

  spec is_late_anyway = anyway.size > 0 and anyway[0].serial == job.serial
  spec miss = Miss {
    id: job.id,
    energy_left: job.left,
    lacked: if is_late_anyway or job.left <= charge { :time } else { :energy },
  }

  claim if is_late_anyway { anyway[0].deadline <= now }
  claim Dropping {
    ready: rest,
    anyway: if is_late_anyway { anyway[1..] } else { anyway },
    history: history + [Event.missed(miss)],
  }.ends_as(start, charge, now)

  first_is_missed([job] + rest, anyway, charge, now)
}

proof fn dropping_ends(
  start: Dropping,
  charge: Int,
  now: Int,
  ready: [Pending],
  anyway: [Pending],
  history: [Event],
) {
  require Dropping { ready, anyway, history }.ends_as(start, charge, now),
    every job in ready { job.deadline > now }
  claim ready == due_after(start.ready, now) and anyway == due_after(start.anyway, now)
  claim history == start.history + miss_events(start.ready, start.anyway, charge, now)

  no_misses(ready, anyway, charge, now)
}

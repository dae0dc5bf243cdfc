// The invariant of the loop in `run_jobs`, and its lemmas. It's proved again for each closure that
// has claims about its events, even when the package is imported. `stet add` searches only briefly,
// so the invariant is opaque and each step is one lemma.

part of sunwise

// What the first hopeful job of a kind among `jobs` may have, once others have had `used`.
spec fn Scheduler.energy_for_first(
  self,
  kind: Kind,
  jobs: [Pending],
  harvest: Energy,
  used: Int,
) -> Int {
  job = hopeful(jobs, @ready.pace, kind).first() else return 0
  reserve = lazy.reserve_at(@limits(kind), @forecast, @forecast.now + 1, job.deadline)
  max(min(min(@balance(kind) + harvest - reserve, @power) - used, job.left), 0)
}

// The same for all of that kind's hopeful jobs together.
spec fn Scheduler.energy_for_all(
  self,
  kind: Kind,
  jobs: [Pending],
  harvest: Energy,
  used: Int,
) -> Int {
  rest = hopeful(jobs, @ready.pace, kind)
  lazy_energy(rest, @limits(kind), @forecast, @balance(kind) + harvest - used, @power - used)
}

spec fn Scheduler.is_next_share(
  self,
  next: Share?,
  jobs: [Pending],
  harvest: Energy,
  used: Int,
) -> Bool {
  opaque

  kind = if @energy_for_first(:critical, jobs, harvest, used) > 0 {
    Kind.critical
  } else {
    Kind.routine
  }

  share = next else return @energy_for_first(kind, jobs, harvest, used) == 0
  share.job.kind == kind
    and hopeful(jobs, @ready.pace, kind).first() == share.job
    and share.energy == @energy_for_first(kind, jobs, harvest, used)
}

// From `start`, the jobs have had `used` so far, which left `jobs` and `events`. A scheduler
// with those is valid, as it has to be between jobs.
spec fn is_partway_through_work(
  start: Scheduler,
  harvest: Energy,
  used: Int,
  jobs: [Pending],
  events: [Event],
) -> Bool {
  opaque

  claim if used == 0 and jobs == start.ready.jobs and events == start.history { result }

  // This is what each kind has yet to get.
  turn = start.critical_energy(harvest)
  critical = max(turn - used, 0)
  routine = start.energy_to_use(harvest) - used - critical

  pace = start.ready.pace
  in_order(jobs)
    and start.can_hold(jobs)
    and accounts_for(start.accepted, events, jobs)
    and critical == start.energy_for_all(:critical, jobs, harvest, min(used, turn))
    and routine == start.energy_for_all(:routine, jobs, harvest, max(used, turn))
    and after_hopeful_work(
      after_hopeful_work(jobs, pace, :critical, critical),
      pace,
      :routine,
      routine,
    ) == start.after_lazy_work(harvest)
    and events
        + work_events(hopeful(jobs, pace, :critical), critical)
        + work_events(hopeful(jobs, pace, :routine), routine)
      == start.history + start.lazy_work(harvest)
}

// Once a job gets less than it needs, the ones behind it get nothing.
proof fn nothing_for_later_jobs(
  jobs: [Pending],
  limits: Limits,
  forecast: Forecast,
  available: Int,
  power: Int,
  deadline: Int,
) {
  require every job in jobs { job.deadline >= deadline }
  require power <= 0 or available <= lazy.reserve_at(limits, forecast, forecast.now + 1, deadline)
  claim lazy_energy(jobs, limits, forecast, available, power) == 0

  if jobs.size > 0 {
    // Its reserve is at least as large.
    lazy.reserve_grows(limits, forecast, forecast.now + 1, deadline, jobs[0].deadline)
    nothing_for_later_jobs(jobs[1..], limits, forecast, available, power, deadline)
  }
}

// What the first job gets is the whole of the tick's work, unless it finishes.
proof fn first_job_runs(
  jobs: [Pending],
  limits: Limits,
  forecast: Forecast,
  available: Int,
  power: Int,
  energy: Int,
) {
  require jobs.size > 0, in_order(jobs)

  spec above_reserve =
    available - lazy.reserve_at(limits, forecast, forecast.now + 1, jobs[0].deadline)

  require energy == min(min(above_reserve, power), jobs[0].left)

  claim lazy_energy(jobs, limits, forecast, available, power)
    == if energy < jobs[0].left {
      max(energy, 0)
    } else {
      energy + lazy_energy(
        after_work(jobs, energy),
        limits,
        forecast,
        available - energy,
        power - energy,
      )
    }

  spec share = max(energy, 0)
  if energy < jobs[0].left {
    nothing_for_later_jobs(
      jobs[1..],
      limits,
      forecast,
      available - share,
      power - share,
      jobs[0].deadline,
    )
  }
}

// A kind's work is its first job's, and then the same again for what that leaves.
proof fn first_share_is_taken(
  start: Scheduler,
  kind: Kind,
  jobs: [Pending],
  harvest: Energy,
  used: Int,
) {
  require in_order(jobs)

  spec pace = start.ready.pace
  spec waiting = hopeful(jobs, pace, kind)
  spec energy = start.energy_for_first(kind, jobs, harvest, used)
  spec total = start.energy_for_all(kind, jobs, harvest, used)
  spec rest = after_hopeful_work(jobs, pace, kind, energy)
  claim if energy == 0 or energy < waiting[0].left { total == energy }
  claim total == energy + start.energy_for_all(kind, rest, harvest, used + energy)
  claim in_order(rest) and hopeful(rest, pace, kind.other()) == hopeful(jobs, pace, kind.other())
  claim after_hopeful_work(rest, pace, kind, total - energy)
    == after_hopeful_work(jobs, pace, kind, total)
  claim if energy > 0 {
    work_events(waiting, total)
      == [Event.ran(Work { id: waiting[0].id, energy, is_finished: energy == waiting[0].left })]
        + work_events(hopeful(rest, pace, kind), total - energy)
  }

  spec limits = start.limits(kind)
  spec available = start.balance(kind) + harvest - used
  spec power = start.power - used
  queue.hopeful_work_keeps_order(jobs, pace, kind, energy)
  queue.hopeful_are_in_order(jobs, pace, kind)
  queue.work_passes_over_others(jobs, pace, kind, energy)
  if waiting.first() is some(job) {
    spec reserve = lazy.reserve_at(limits, start.forecast, start.forecast.now + 1, job.deadline)
    first_job_runs(
      waiting,
      limits,
      start.forecast,
      available,
      power,
      min(min(available - reserve, power), job.left),
    )
    if 0 < energy < job.left {
      prove in_order(after_work(waiting, energy))
      nothing_for_later_jobs(
        after_work(waiting, energy),
        limits,
        start.forecast,
        available - energy,
        power - energy,
        job.deadline,
      )
    }
  }

  queue.work_adds_up(jobs, pace, kind, energy, total - energy)
}

// A routine job is only asked once the critical ones have had all that they'll get.
proof fn kinds_take_turns(
  start: Scheduler,
  harvest: Energy,
  used: Int,
  jobs: [Pending],
  events: [Event],
) {
  require is_partway_through_work(start, harvest, used, jobs, events)
  claim in_order(jobs)
  claim (start.energy_for_first(:critical, jobs, harvest, used) > 0)
    == (used < start.critical_energy(harvest))

  first_share_is_taken(start, :critical, jobs, harvest, min(used, start.critical_energy(harvest)))
}

proof fn work_goes_on(
  start: Scheduler,
  harvest: Energy,
  used: Int,
  jobs: [Pending],
  events: [Event],
  share: Share,
) {
  require is_partway_through_work(start, harvest, used, jobs, events)
  require start.is_next_share(share, jobs, harvest, used)

  spec job = share.job
  spec energy = share.energy
  claim hopeful(jobs, start.ready.pace, job.kind).first() == job and energy <= job.left
  claim is_partway_through_work(
    start,
    harvest,
    used + energy,
    after_hopeful_work(jobs, start.ready.pace, job.kind, energy),
    events + [Event.ran(Work { id: job.id, energy, is_finished: energy == job.left })],
  )
  claim if job.kind == :routine and energy < job.left {
    start.energy_to_use(harvest) == used + energy
  }

  kinds_take_turns(start, harvest, used, jobs, events)
  spec pace = start.ready.pace
  spec rest = after_hopeful_work(jobs, pace, job.kind, energy)
  work_adds_no_job(start, jobs, rest)
  accounts_after_hopeful_work(start.accepted, events, jobs, pace, job.kind, energy)
  if job.kind == :critical {
    first_share_is_taken(start, :critical, jobs, harvest, used)
  } else {
    // The critical jobs have nothing more to get, before or after.
    prove after_hopeful_work(jobs, pace, :critical, 0) == jobs
      and after_hopeful_work(rest, pace, :critical, 0) == rest
    first_share_is_taken(start, :routine, jobs, harvest, used)
  }
}

proof fn work_ends(start: Scheduler, harvest: Energy, used: Int, jobs: [Pending], events: [Event]) {
  require is_partway_through_work(start, harvest, used, jobs, events)
  require start.is_next_share(none, jobs, harvest, used) or used == start.energy_to_use(harvest)

  claim used == start.energy_to_use(harvest)
  claim jobs == start.after_lazy_work(harvest)
  claim events == start.history + start.lazy_work(harvest)

  kinds_take_turns(start, harvest, used, jobs, events)
  first_share_is_taken(start, :routine, jobs, harvest, used)
}

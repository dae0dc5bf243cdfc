// Lemmas about how the two kinds of job share the store.

part of sunwise

proof fn work_is_paid_for(
  jobs: [Pending],
  limits: Limits,
  forecast: Forecast,
  available: Int,
  power: Int,
) {
  claim lazy_energy(jobs, limits, forecast, available, power) <= max(available, 0)

  if jobs.size > 0 {
    spec above_reserve =
      available - lazy.reserve_at(limits, forecast, forecast.now + 1, jobs[0].deadline)
    spec share = max(min(min(above_reserve, power), jobs[0].left), 0)
    work_is_paid_for(jobs[1..], limits, forecast, available - share, power - share)
  }
}

proof fn routine_work_is_from_the_rest(start: Scheduler, harvest: Energy) {
  claim start.routine_energy(harvest) == 0 or start.next_charge(harvest) >= start.emergency_charge

  spec critical = start.critical_energy(harvest)
  work_is_paid_for(
    start.hopeful(:routine),
    start.limits(:routine),
    start.forecast,
    start.balance(:routine) + harvest - critical,
    start.power - critical,
  )
}

proof fn other_kind_is_untouched(jobs: [Pending], pace: Pace, kind: Kind, energy: Int) {
  spec rest = after_hopeful_work(jobs, pace, kind, energy)
  claim of_kind(rest, kind.other()) == of_kind(jobs, kind.other())

  if jobs.size > 0 {
    other_kind_is_untouched(jobs[1..], pace, kind, energy)
    other_kind_is_untouched(jobs[1..], pace, kind, energy - jobs[0].left)
  }
}

proof fn kind_works_in_turn(jobs: [Pending], pace: Pace, kind: Kind, energy: Int) {
  require every job in jobs { job.kind != kind or not is_hopeless(job, pace) }
  claim hopeful(jobs, pace, kind) == of_kind(jobs, kind)
  claim of_kind(after_hopeful_work(jobs, pace, kind, energy), kind)
    == after_work(of_kind(jobs, kind), energy)

  if jobs.size > 0 {
    if jobs[0].kind == kind {
      prove of_kind(jobs, kind) == [jobs[0]] + of_kind(jobs[1..], kind)
      kind_works_in_turn(jobs[1..], pace, kind, energy - jobs[0].left)
    } else {
      kind_works_in_turn(jobs[1..], pace, kind, energy)
    }
  }
}

// Work goes to the jobs that are due by `end` before any others.
proof fn soonest_are_served(jobs: [Pending], energy: Int, end: Int) {
  require in_order(jobs), energy >= 0
  claim needed_by(after_work(jobs, energy), end) == max(needed_by(jobs, end) - energy, 0)

  if jobs.size > 0 and energy >= jobs[0].left {
    soonest_are_served(jobs[1..], energy - jobs[0].left, end)
  }
}

// The jobs that are due by `end` get all that they can use, unless what's left is within its
// reserve.
proof fn waiting_needs_a_reason(
  jobs: [Pending],
  limits: Limits,
  forecast: Forecast,
  available: Int,
  power: Int,
  end: Int,
) {
  require power >= 0

  spec used = lazy_energy(jobs, limits, forecast, available, power)
  claim used >= min(power, needed_by(jobs, end))
    or available - used <= lazy.reserve_at(limits, forecast, forecast.now + 1, end)

  if jobs.size > 0 {
    spec deadline = jobs[0].deadline
    spec above_reserve = available - lazy.reserve_at(limits, forecast, forecast.now + 1, deadline)
    spec share = max(min(min(above_reserve, power), jobs[0].left), 0)

    waiting_needs_a_reason(jobs[1..], limits, forecast, available - share, power - share, end)
  }
}

proof fn job_is_needed(jobs: [Pending], job: Pending, end: Int) {
  claim if jobs.has(job) and job.deadline <= end { job.left <= needed_by(jobs, end) }
}

proof fn covered_jobs_are_hopeful(start: Scheduler, coming: [PlannedJob]) {
  require start.covers(coming)
  claim every job in start.ready.jobs {
    job.kind != :critical or not is_hopeless(job, start.ready.pace)
  } by {
    // The job is part of the work that there's time for.
    job_is_needed(start.critical_jobs(), job, job.deadline)
  }
}

// So a tick does nothing to the critical jobs but work on each in turn.
proof fn covered_jobs_work_in_turn(start: Scheduler, harvest: Energy, coming: [PlannedJob]) {
  require start.covers(coming)

  spec energy = start.critical_energy(harvest)
  claim start.hopeful(:critical) == start.critical_jobs() and in_order(start.critical_jobs())
  claim of_kind(start.unfinished(harvest), :critical) == after_work(start.critical_jobs(), energy)

  spec pace = start.ready.pace
  spec halfway = start.after_critical_work(harvest)
  covered_jobs_are_hopeful(start, coming)
  kind_works_in_turn(start.ready.jobs, pace, :critical, energy)
  other_kind_is_untouched(halfway, pace, :routine, start.routine_energy(harvest))
  if start.hopeless_energy(harvest) > 0 {
    spill_goes_to_first(start, harvest)
    prove every job in start.after_lazy_work(harvest) { job.kind != :critical }
    prove every job in start.unfinished(harvest) { job.kind != :critical }
  }
}

proof fn demand_is_still_to_come(coming: [PlannedJob], now: Int, end: Int) {
  require every job in coming { job.release > now }
  claim critical_demand(coming, now, end) == critical_demand(coming, now + 1, end)
  claim 0 <= critical_demand(coming, now, end) <= critical_cost(coming)
}

proof fn tick_leaves_time(start: Scheduler, harvest: Energy, coming: [PlannedJob], end: Int) {
  spec next = start.now() + 1

  require start.covers(coming), end >= next, every job in coming { job.release >= next }

  spec jobs = start.critical_jobs()
  spec energy = start.critical_energy(harvest)
  claim needed_by(after_work(jobs, energy), end) + critical_demand(coming, next, end)
    <= start.power * (end - next)

  prove start.has_time_until(end, coming)
  prove needed_by(jobs, end) <= backlog_of(jobs)
  demand_is_still_to_come(coming, start.now(), end)
  covered_jobs_work_in_turn(start, harvest, coming)
  soonest_are_served(jobs, energy, end)

  // If they wait, there's time to spend the whole charge, and that covers all the critical work.
  spec limits = start.limits(:critical)
  spec available = start.store.charge + harvest
  waiting_needs_a_reason(jobs, limits, start.forecast, available, start.power, end)
  lazy.reserve_can_be_spent(limits, start.forecast, next, end)
}

proof fn no_covered_job_falls_due(start: Scheduler, harvest: Energy, coming: [PlannedJob]) {
  spec next = start.now() + 1

  require start.covers(coming), every job in coming { job.release >= next }

  spec unfinished = start.unfinished(harvest)
  claim every job in unfinished { job.kind != :critical or job.deadline > next }

  covered_jobs_work_in_turn(start, harvest, coming)
  tick_leaves_time(start, harvest, coming, next)
}

proof fn later_jobs_fit(jobs: [PlannedJob], power: Int) {
  require jobs.size > 0, critical_jobs_fit(jobs, power)
  claim critical_jobs_fit(jobs[1..], power)
}

proof fn adding_adds_its_need(jobs: [Pending], added: Pending, end: Int) {
  spec before = of_kind(jobs, :critical)
  spec after = of_kind(with_job(jobs, added), :critical)
  spec need = if added.kind == :critical { Int(added.left) } else { 0 }
  claim backlog_of(after) == backlog_of(before) + need
  claim needed_by(after, end)
    == needed_by(before, end) + if added.deadline <= end { need } else { 0 }
}

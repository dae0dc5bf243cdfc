// Lemmas about how the two kinds of job share the store.

part of sunwise

proof fn work_is_paid_for(
  jobs: [Pending],
  limits: Limits,
  forecast: Forecast,
  available: Int,
  power: Int,
) {
  claim lazy_energy(jobs, limits, forecast, available, power) <= max(available, 0)

  if jobs.size > 0 {
    spec spare = available - lazy.reserve_at(limits, forecast, forecast.now + 1, jobs[0].deadline)
    spec share = max(min(min(spare, power), jobs[0].left), 0)
    work_is_paid_for(jobs[1..], limits, forecast, available - share, power - share)
  }
}

proof fn routine_work_is_from_the_rest(start: Scheduler, harvest: Energy) {
  claim start.routine_energy(harvest) == 0 or start.next_charge(harvest) >= start.emergency_charge

  spec critical = start.critical_energy(harvest)
  work_is_paid_for(
    start.hopeful(:routine),
    start.limits(:routine),
    start.forecast,
    start.balance(:routine) + harvest - critical,
    start.power - critical,
  )
}

proof fn other_kind_is_untouched(jobs: [Pending], pace: Pace, kind: Kind, energy: Int) {
  spec rest = after_hopeful_work(jobs, pace, kind, energy)
  claim of_kind(rest, kind.other()) == of_kind(jobs, kind.other())

  if jobs.size > 0 {
    other_kind_is_untouched(jobs[1..], pace, kind, energy)
    other_kind_is_untouched(jobs[1..], pace, kind, energy - jobs[0].left)
  }
}

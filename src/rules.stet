// The plain rules that the scheduler's claims compare it with. They work on lists of jobs in order
// of urgency, and none of this is ever run.

part of sunwise

spec fn Job.as_pending(self, serial: Int) -> Pending {
  Pending { deadline: @deadline, serial, id: @id, left: @energy }
}

// What the jobs get in the forecast's next tick, all together. Each in turn takes what it needs of
// the power that's left, and of the energy that's above its reserve.
spec fn lazy_energy(
  jobs: [Pending],
  limits: Limits,
  forecast: Forecast,
  available: Int,
  power: Int,
) -> Int {
  if jobs.size == 0 { return 0 }
  spare = available - lazy.reserve_at(limits, forecast, forecast.now + 1, jobs[0].deadline)
  share = max(min(min(spare, power), jobs[0].left), 0)
  share + lazy_energy(jobs[1..], limits, forecast, available - share, power - share)
}

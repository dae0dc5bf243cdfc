// Lemmas about a tick.

part of sunwise

// Once a job gets less than it needs, the ones behind it get nothing.
proof fn nothing_for_later_jobs(
  jobs: [Pending],
  limits: Limits,
  forecast: Forecast,
  available: Int,
  power: Int,
  deadline: Int,
) {
  require every job in jobs { job.deadline >= deadline }
  require power <= 0 or available <= lazy.reserve_at(limits, forecast, forecast.now + 1, deadline)
  claim lazy_energy(jobs, limits, forecast, available, power) == 0

  if jobs.size > 0 {
    lazy.reserve_grows(limits, forecast, forecast.now + 1, deadline, jobs[0].deadline)
    nothing_for_later_jobs(jobs[1..], limits, forecast, available, power, deadline)
  }
}

// What the first job gets is the whole of the tick's work, unless it finishes.
proof fn first_job_runs(
  jobs: [Pending],
  limits: Limits,
  forecast: Forecast,
  available: Int,
  power: Int,
  energy: Int,
) {
  require jobs.size > 0, in_order(jobs)

  spec spare = available - lazy.reserve_at(limits, forecast, forecast.now + 1, jobs[0].deadline)

  require energy == min(min(spare, power), jobs[0].left)

  claim lazy_energy(jobs, limits, forecast, available, power)
    == if energy < jobs[0].left {
      max(energy, 0)
    } else {
      energy + lazy_energy(
        after_work(jobs, energy),
        limits,
        forecast,
        available - energy,
        power - energy,
      )
    }

  spec share = max(energy, 0)
  if energy < jobs[0].left {
    nothing_for_later_jobs(
      jobs[1..],
      limits,
      forecast,
      available - share,
      power - share,
      jobs[0].deadline,
    )
  }
}

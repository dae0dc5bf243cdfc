// Lemmas about a tick of the device with unlimited sunlight.

part of unlimited_device

// Once each kind has been offered the power, any that's left has only hopeless jobs to go to.
proof fn full_power_is_spent(
  jobs: [Pending],
  pace: Pace,
  for_routine: Int,
  for_hopeless: Int,
  rest: [Pending],
) {
  spec critical = min(pace.power, backlog_of(hopeful(jobs, pace, :critical)))
  spec halfway = after_hopeful_work(jobs, pace, :critical, critical)
  spec routine = min(for_routine, backlog_of(hopeful(halfway, pace, :routine)))

  require for_routine == pace.power - critical, for_hopeless == for_routine - routine
  require rest == after_hopeful_work(halfway, pace, :routine, routine)

  claim after_work(rest, for_hopeless) == after_unlimited_work(jobs, pace)
  claim for_hopeless == 0 or every job in rest { is_hopeless(job, pace) }

  queue.work_passes_over_others(jobs, pace, :critical, critical)
  queue.work_passes_over_others(halfway, pace, :routine, routine)
  queue.work_shrinks_backlog(hopeful(jobs, pace, :critical), critical)
  queue.work_shrinks_backlog(hopeful(jobs, pace, :routine), routine)
  if for_hopeless > 0 { queue.only_hopeless_are_left(rest, pace) }
}

pub proof fn unlimited_work_adds_no_job(jobs: [Pending], pace: Pace, submitted: Int) {
  require every job in jobs { job.serial < submitted }
  claim every job in after_unlimited_work(jobs, pace) { job.serial < submitted }

  // None of its three rounds of work does.
  spec critical = min(pace.power, backlog_of(hopeful(jobs, pace, :critical)))
  spec routine = min(pace.power - critical, backlog_of(hopeful(jobs, pace, :routine)))
  spec rest = after_hopeful_work(jobs, pace, :critical, critical)
  prove every job in after_hopeful_work(rest, pace, :routine, routine) { job.serial < submitted }
}

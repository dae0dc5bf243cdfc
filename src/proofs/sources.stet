// Lemmas about where jobs and events come from: a tick adds no job, and reports only those that
// were pending.

part of sunwise

proof fn sources_after_adding(jobs: [Pending], accepted: [Job], job: Job, added: Pending) {
  require come_from(jobs, accepted), added == job.as_pending(added.serial)
  claim come_from(with_job(jobs, added), accepted + [job])
}

proof fn sources_after_work(jobs: [Pending], rest: [Pending], accepted: [Job]) {
  require come_from(jobs, accepted), queue.is_no_more_than(rest, jobs)
  claim come_from(rest, accepted)
}

// What a Scheduler claims of its pending jobs, apart from their accounts: each was submitted and is
// still to fall due, and there aren't too many.
spec fn Scheduler.can_hold(self, jobs: [Pending]) -> Bool {
  come_from(jobs, @accepted)
    and jobs.size <= @unlimited.most_pending
    and every job in jobs { job.serial < @submitted and job.deadline > @forecast.now }
}

proof fn work_adds_no_job(start: Scheduler, jobs: [Pending], rest: [Pending]) {
  require start.can_hold(jobs), queue.is_no_more_than(rest, jobs), rest.size <= jobs.size
  claim start.can_hold(rest)
}

proof fn next_work_adds_no_job(start: Scheduler, harvest: Energy) {
  claim start.can_hold(start.unfinished(harvest))

  // Without these steps, the proof can fail in a project that imports the package.
  work_adds_no_job(start, start.ready.jobs, start.after_critical_work(harvest))
  work_adds_no_job(start, start.after_critical_work(harvest), start.after_lazy_work(harvest))

  // The hopeless jobs' work comes last.
  work_adds_no_job(start, start.after_lazy_work(harvest), start.unfinished(harvest))
}

proof fn tick_adds_no_job(
  start: Scheduler,
  harvest: Energy,
  jobs: [Pending],
  unlimited: [Pending],
) {
  require jobs == due_after(start.unfinished(harvest), start.now() + 1)
  require unlimited == due_after(start.unlimited_unfinished(), start.now() + 1)
  claim start.can_hold(jobs)
  claim every job in unlimited { job.serial < start.submitted }

  // Without these steps, the proof can fail in a project that imports the package.
  spec before = start.unlimited.queue
  next_work_adds_no_job(start, harvest)
  unlimited_device.unlimited_work_adds_no_job(before.jobs, before.pace, start.submitted)
}

proof fn work_is_for_jobs(jobs: [Pending], energy: Int) {
  claim every event in work_events(jobs, energy) {
    event is :ran(work) and any job in jobs { job.id == work.id }
  }

  if jobs.size > 0 and energy >= jobs[0].left { work_is_for_jobs(jobs[1..], energy - jobs[0].left) }
}

proof fn work_is_for_ready_jobs(start: Scheduler, harvest: Energy) {
  claim every event in start.next_work(harvest) {
    event is :ran(work) and any job in start.ready.jobs { job.id == work.id }
  }

  work_is_for_jobs(start.hopeful(:critical), start.critical_energy(harvest))
  work_is_for_jobs(start.hopeful(:routine), start.routine_energy(harvest))
  work_is_for_jobs(start.hopeless(), start.hopeless_energy(harvest))
}

proof fn misses_are_due(jobs: [Pending], unlimited: [Pending], funds: Funds, now: Int) {
  claim every event in miss_events(jobs, unlimited, funds, now) {
    event is :missed(miss) and any job in jobs {
      job.id == miss.id and job.deadline <= now and (miss.lacked == :time or not unlimited.has(job))
    }
  }

  claim every event in miss_events(jobs, unlimited, funds, now) {
    if event is :missed(miss) and miss.lacked == :energy {
      any job in jobs {
        job.id == miss.id and job.left == miss.energy_left and not funds.can_pay(job)
      }
    }
  }

  if jobs.size > 0 { misses_are_due(jobs[1..], unlimited, funds, now) }
}

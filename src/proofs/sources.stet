// Lemmas about where jobs and events come from: a tick adds no job, and reports only those that
// were pending.

part of sunwise

proof fn sources_after_adding(jobs: [Pending], accepted: [Job], job: Job, added: Pending) {
  require come_from(jobs, accepted), added == job.as_pending(added.serial)
  claim come_from(with_job(jobs, added), accepted + [job])
}

proof fn sources_after_work(jobs: [Pending], rest: [Pending], accepted: [Job]) {
  require come_from(jobs, accepted), queue.is_no_more_than(rest, jobs)
  claim come_from(rest, accepted)
}

proof fn lazy_work_adds_no_job(start: Scheduler, harvest: Energy) {
  spec rest = start.after_lazy_work(harvest)
  claim come_from(rest, start.accepted)
  claim every job in rest { job.serial < start.submitted and job.deadline > start.now() }

  spec halfway = start.after_critical_work(harvest)
  prove every job in halfway { job.serial < start.submitted and job.deadline > start.now() }
  sources_after_work(start.ready.jobs, halfway, start.accepted)
}

proof fn tick_adds_no_job(start: Scheduler, harvest: Energy) {
  spec jobs = due_after(start.unfinished(harvest), start.now() + 1)
  spec unlimited = due_after(start.unlimited_unfinished(), start.now() + 1)
  claim come_from(jobs, start.accepted)
  claim every job in jobs { job.serial < start.submitted }
  claim every job in unlimited { job.serial < start.submitted }
  claim jobs.size <= start.unlimited.most_pending

  // Without these steps, the proof can fail in a project that imports the package.
  spec rest = start.after_lazy_work(harvest)
  lazy_work_adds_no_job(start, harvest)
  sources_after_work(rest, start.unfinished(harvest), start.accepted)
  unlimited_device.unlimited_work_adds_no_job(
    start.unlimited.queue.jobs, start.unlimited.queue.pace, start.submitted,
  )
}

proof fn work_is_for_jobs(jobs: [Pending], energy: Int) {
  claim every event in work_events(jobs, energy) {
    event is :ran(work) and any job in jobs { job.id == work.id }
  }

  if jobs.size > 0 and energy >= jobs[0].left { work_is_for_jobs(jobs[1..], energy - jobs[0].left) }
}

proof fn work_is_for_ready_jobs(start: Scheduler, harvest: Energy) {
  claim every event in start.next_work(harvest) {
    event is :ran(work) and any job in start.ready.jobs { job.id == work.id }
  }

  work_is_for_jobs(start.hopeful(:critical), start.critical_energy(harvest))
  work_is_for_jobs(start.hopeful(:routine), start.routine_energy(harvest))
  work_is_for_jobs(start.hopeless(), start.energy_to_spare(harvest))
}

proof fn misses_are_due(jobs: [Pending], unlimited: [Pending], funds: Funds, now: Int) {
  claim every event in miss_events(jobs, unlimited, funds, now) {
    event is :missed(miss) and any job in jobs {
      job.id == miss.id and job.deadline <= now and (miss.lacked == :time or not unlimited.has(job))
    }
  }

  claim every event in miss_events(jobs, unlimited, funds, now) {
    if event is :missed(miss) and miss.lacked == :energy {
      any job in jobs {
        job.id == miss.id and job.left == miss.energy_left and not funds.can_pay(job)
      }
    }
  }

  if jobs.size > 0 { misses_are_due(jobs[1..], unlimited, funds, now) }
}

// Lemmas about the order of jobs.

part of queue

pub proof fn adding_keeps_order(jobs: [Pending], job: Pending) {
  require in_order(jobs), every other in jobs { other.serial < job.serial }
  claim in_order(with_job(jobs, job))
  claim is_permutation(with_job(jobs, job), jobs + [job])
}

pub proof fn work_keeps_order(jobs: [Pending], energy: Int) {
  require in_order(jobs)
  claim in_order(after_work(jobs, energy))

  if jobs.size > 0 and energy >= jobs[0].left { work_keeps_order(jobs[1..], energy - jobs[0].left) }
}

proof fn root_is_first(queue: Queue) {
  claim queue.waiting.items().first() == hopeful(queue.jobs, queue.pace).first()
}

pub proof fn work_adds_up(jobs: [Pending], pace: Pace, first: Int, second: Int) {
  require first >= 0, second >= 0
  claim after_hopeful_work(after_hopeful_work(jobs, pace, first), pace, second)
    == after_hopeful_work(jobs, pace, first + second)

  if jobs.size > 0 {
    if is_hopeless(jobs[0], pace) {
      work_adds_up(jobs[1..], pace, first, second)
    } else if first >= jobs[0].left {
      work_adds_up(jobs[1..], pace, first - jobs[0].left, second)
    }
  }
}

// The hopeful jobs are served as if the others weren't there.
pub proof fn work_passes_over_hopeless(jobs: [Pending], pace: Pace, energy: Int) {
  spec rest = after_hopeful_work(jobs, pace, energy)
  claim hopeful(rest, pace) == after_work(hopeful(jobs, pace), energy)
  claim hopeless(rest, pace) == hopeless(jobs, pace)

  if jobs.size > 0 {
    if is_hopeless(jobs[0], pace) {
      work_passes_over_hopeless(jobs[1..], pace, energy)
    } else {
      prove hopeful(jobs, pace) == [jobs[0]] + hopeful(jobs[1..], pace)
      work_passes_over_hopeless(jobs[1..], pace, energy - jobs[0].left)
    }
  }
}

pub proof fn backlog_splits(jobs: [Pending], pace: Pace) {
  claim backlog_of(jobs) == backlog_of(hopeful(jobs, pace)) + backlog_of(hopeless(jobs, pace))
}

pub proof fn work_shrinks_backlog(jobs: [Pending], energy: Int) {
  require 0 <= energy <= backlog_of(jobs)
  claim backlog_of(after_work(jobs, energy)) == backlog_of(jobs) - energy
}

pub proof fn hopeful_work_keeps_order(jobs: [Pending], pace: Pace, energy: Int) {
  require in_order(jobs)
  claim in_order(after_hopeful_work(jobs, pace, energy))

  if jobs.size > 0 {
    if is_hopeless(jobs[0], pace) {
      hopeful_work_keeps_order(jobs[1..], pace, energy)
    } else {
      hopeful_work_keeps_order(jobs[1..], pace, energy - jobs[0].left)
    }
  }
}

pub proof fn hopeful_are_in_order(jobs: [Pending], pace: Pace) {
  require in_order(jobs)
  claim in_order(hopeful(jobs, pace))

  if jobs.size > 0 { hopeful_are_in_order(jobs[1..], pace) }
}

// Work on the first hopeful job changes no other.
proof fn work_changes_one_job(jobs: [Pending], pace: Pace, job: Pending, energy: Int) {
  require hopeful(jobs, pace).first() == job, 0 <= energy <= job.left
  claim is_permutation(
    after_hopeful_work(jobs, pace, energy) + [job],
    jobs + after_work([job], energy),
  )

  if is_hopeless(jobs[0], pace) { work_changes_one_job(jobs[1..], pace, job, energy) }
}

// So the same change to the heap's root keeps it in step with the list.
proof fn root_works(queue: Queue, energy: Int) {
  spec waiting = queue.waiting.items()

  require waiting.size > 0, 0 <= energy <= waiting[0].left

  spec jobs = after_hopeful_work(queue.jobs, queue.pace, energy)
  claim is_permutation(after_work([waiting[0]], energy) + waiting[1..] + queue.aside.items(), jobs)
  claim in_order(jobs) and backlog_of(jobs) == queue.backlog() - energy

  work_changes_one_job(queue.jobs, queue.pace, waiting[0], energy)
  hopeful_work_keeps_order(queue.jobs, queue.pace, energy)
}

// If the first job of all is hopeless, it has been set aside, and comes first there too.
proof fn aside_is_first(queue: Queue) {
  claim if queue.jobs.first() is some(job) and is_hopeless(job, queue.pace) {
    queue.aside.items().first() == job
  }
}

pub proof fn skipped_jobs_are_due(jobs: [Pending], job: Pending, now: Int) {
  require job.deadline <= now
  claim due_after(not_before(jobs, job), now) == due_after(jobs, now)

  if jobs.size > 0 { skipped_jobs_are_due(jobs[1..], job, now) }
}

pub proof fn hopeful_can_finish(jobs: [Pending], pace: Pace) {
  spec kept = hopeful(jobs, pace)
  claim kept == jobs.filter(job => job.left <= pace.power * (job.deadline - pace.now))
  claim hopeful(kept, pace) == kept and hopeless(kept, pace).size == 0

  if jobs.size > 0 { hopeful_can_finish(jobs[1..], pace) }
}

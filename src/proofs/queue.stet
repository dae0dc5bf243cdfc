// Lemmas about the order of jobs.

part of queue

pub proof fn adding_keeps_order(jobs: [Pending], job: Pending) {
  require in_order(jobs), every other in jobs { other.serial < job.serial }
  claim in_order(with_job(jobs, job))
  claim is_permutation(with_job(jobs, job), jobs + [job])
}

pub proof fn work_adds_up(jobs: [Pending], first: Int, second: Int) {
  require first >= 0, second >= 0
  claim after_work(after_work(jobs, first), second) == after_work(jobs, first + second)
}

pub proof fn work_keeps_order(jobs: [Pending], energy: Int) {
  require in_order(jobs)
  claim in_order(after_work(jobs, energy))

  if jobs.size > 0 and energy >= jobs[0].left { work_keeps_order(jobs[1..], energy - jobs[0].left) }
}

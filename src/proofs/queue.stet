// Lemmas about the order of jobs.

part of queue

proof fn root_is_first(queue: Queue) {
  claim queue.heap.items().first() == queue.jobs.first()

  heap_root_is_minimum(queue.heap.items(), comes_first)
  if queue.jobs.size > 0 {
    prove queue.heap.items().has(queue.jobs[0])
    prove queue.jobs.has(queue.heap.items()[0])
  }
}

pub proof fn adding_keeps_order(jobs: [Pending], job: Pending) {
  require in_order(jobs), every other in jobs { other.serial < job.serial }
  claim in_order(with_job(jobs, job))
  claim is_permutation(with_job(jobs, job), jobs + [job])
}

pub proof fn work_adds_up(jobs: [Pending], first: Int, second: Int) {
  require first >= 0, second >= 0
  claim after_work(after_work(jobs, first), second) == after_work(jobs, first + second)
}

// Lemmas about the order of jobs.

part of queue

proof fn root_is_first(queue: Queue) { claim queue.heap.items().first() == queue.jobs.first() }

pub proof fn adding_keeps_order(jobs: [Pending], job: Pending) {
  require in_order(jobs), every other in jobs { other.serial < job.serial }
  claim in_order(with_job(jobs, job))
  claim is_permutation(with_job(jobs, job), jobs + [job])
}

pub proof fn work_adds_up(jobs: [Pending], first: Int, second: Int) {
  require first >= 0, second >= 0
  claim after_work(after_work(jobs, first), second) == after_work(jobs, first + second)
}

// The first of the longer list is either the first of the shorter one too, or not in it at all.
pub proof fn first_of_both(jobs: [Pending], others: [Pending]) {
  require others.size > 0, in_order(jobs), in_order(others), is_no_more_than(jobs, others)
  claim if jobs.size > 0 and jobs[0].serial == others[0].serial {
    jobs[0].deadline == others[0].deadline
      and jobs[0].left <= others[0].left
      and is_no_more_than(jobs[1..], others[1..])
  } else {
    is_no_more_than(jobs, others[1..]) and every job in jobs { job.serial != others[0].serial }
  }
}

pub proof fn more_work_leaves_less(jobs: [Pending], others: [Pending], more: Int, less: Int) {
  require in_order(jobs), in_order(others), is_no_more_than(jobs, others), less <= more
  decreases others.size
  claim is_no_more_than(after_work(jobs, more), after_work(others, less))

  if others.size > 0 and less > 0 {
    spec rest = max(less - others[0].left, 0)
    if jobs.size == 0 or jobs[0].serial != others[0].serial {
      more_work_leaves_less(jobs, others[1..], more, rest)
    } else if more >= jobs[0].left {
      more_work_leaves_less(jobs[1..], others[1..], more - jobs[0].left, rest)
    }
  }
}

pub proof fn work_keeps_order(jobs: [Pending], energy: Int) {
  require in_order(jobs)
  claim in_order(after_work(jobs, energy))

  if jobs.size > 0 and energy >= jobs[0].left { work_keeps_order(jobs[1..], energy - jobs[0].left) }
}

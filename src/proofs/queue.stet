// Lemmas about the order of jobs.

part of queue

pub proof fn adding_keeps_order(jobs: [Pending], job: Pending) {
  require in_order(jobs), every other in jobs { other.serial < job.serial }
  claim in_order(with_job(jobs, job))
  claim is_permutation(with_job(jobs, job), jobs + [job])
}

pub proof fn work_keeps_order(jobs: [Pending], energy: Int) {
  require in_order(jobs)
  claim in_order(after_work(jobs, energy))

  if jobs.size > 0 and energy >= jobs[0].left { work_keeps_order(jobs[1..], energy - jobs[0].left) }
}

spec fn Queue.waiting(self, kind: Kind) -> [Pending] {
  if kind == :critical { @critical.items() } else { @routine.items() }
}

pub spec fn Kind.other(self) -> Kind {
  if self == :critical { :routine } else { :critical }
}

proof fn root_is_first(queue: Queue, kind: Kind) {
  claim queue.waiting(kind).first() == hopeful(queue.jobs, queue.pace, kind).first()
}

proof fn root_stays_hopeful(queue: Queue, added: Pending, heap: [Pending]) {
  spec before = queue.waiting(added.kind)

  require not is_hopeless(added, queue.pace)
  require is_heap(heap, comes_first), is_permutation(heap, before + [added])

  claim are_waiting(heap, added.kind, queue.pace)

  // No two jobs tie, so the root is either the new job or the old root.
  if heap[0] != added {
    prove before.has(heap[0]) and heap.has(before[0])
    prove not comes_first(heap[0], before[0]) and not comes_first(before[0], heap[0])
    prove queue.jobs.has(heap[0]) and queue.jobs.has(before[0])
    prove heap[0] == before[0]
  }
}

pub proof fn work_adds_up(jobs: [Pending], pace: Pace, kind: Kind, first: Int, second: Int) {
  require first >= 0, second >= 0
  claim after_hopeful_work(after_hopeful_work(jobs, pace, kind, first), pace, kind, second)
    == after_hopeful_work(jobs, pace, kind, first + second)

  if jobs.size > 0 {
    if not is_hopeful(jobs[0], pace, kind) {
      work_adds_up(jobs[1..], pace, kind, first, second)
    } else if first >= jobs[0].left {
      work_adds_up(jobs[1..], pace, kind, first - jobs[0].left, second)
    }
  }
}

// A kind's hopeful jobs are served as if the others weren't there.
pub proof fn work_passes_over_others(jobs: [Pending], pace: Pace, kind: Kind, energy: Int) {
  spec rest = after_hopeful_work(jobs, pace, kind, energy)
  claim hopeful(rest, pace, kind) == after_work(hopeful(jobs, pace, kind), energy)
  claim hopeful(rest, pace, kind.other()) == hopeful(jobs, pace, kind.other())
  claim hopeless(rest, pace) == hopeless(jobs, pace)

  if jobs.size > 0 {
    if not is_hopeful(jobs[0], pace, kind) {
      work_passes_over_others(jobs[1..], pace, kind, energy)
    } else {
      prove hopeful(jobs, pace, kind) == [jobs[0]] + hopeful(jobs[1..], pace, kind)
      work_passes_over_others(jobs[1..], pace, kind, energy - jobs[0].left)
    }
  }
}

pub proof fn backlog_splits(jobs: [Pending], pace: Pace) {
  claim backlog_of(jobs)
    == backlog_of(hopeful(jobs, pace, :critical))
      + backlog_of(hopeful(jobs, pace, :routine))
      + backlog_of(hopeless(jobs, pace))
}

pub proof fn only_hopeless_are_left(jobs: [Pending], pace: Pace) {
  require backlog_of(hopeful(jobs, pace, :critical)) == 0
  require backlog_of(hopeful(jobs, pace, :routine)) == 0
  claim every job in jobs { is_hopeless(job, pace) }
}

pub proof fn work_shrinks_backlog(jobs: [Pending], energy: Int) {
  require 0 <= energy <= backlog_of(jobs)
  claim backlog_of(after_work(jobs, energy)) == backlog_of(jobs) - energy
}

pub proof fn hopeful_work_keeps_order(jobs: [Pending], pace: Pace, kind: Kind, energy: Int) {
  require in_order(jobs)
  claim in_order(after_hopeful_work(jobs, pace, kind, energy))

  if jobs.size > 0 {
    if not is_hopeful(jobs[0], pace, kind) {
      hopeful_work_keeps_order(jobs[1..], pace, kind, energy)
    } else {
      hopeful_work_keeps_order(jobs[1..], pace, kind, energy - jobs[0].left)
    }
  }
}

pub proof fn hopeful_are_in_order(jobs: [Pending], pace: Pace, kind: Kind) {
  require in_order(jobs)
  claim in_order(hopeful(jobs, pace, kind))

  if jobs.size > 0 { hopeful_are_in_order(jobs[1..], pace, kind) }
}

// Work on a kind's first hopeful job changes no other.
proof fn work_changes_one_job(jobs: [Pending], pace: Pace, kind: Kind, job: Pending, energy: Int) {
  require hopeful(jobs, pace, kind).first() == job, 0 <= energy <= job.left
  claim is_permutation(
    after_hopeful_work(jobs, pace, kind, energy) + [job],
    jobs + after_work([job], energy),
  )

  if not is_hopeful(jobs[0], pace, kind) {
    work_changes_one_job(jobs[1..], pace, kind, job, energy)
  }
}

// So the same change to the heap's root keeps it in step with the list.
proof fn root_works(queue: Queue, kind: Kind, energy: Int) {
  spec waiting = queue.waiting(kind)

  require waiting.size > 0, 0 <= energy <= waiting[0].left

  spec jobs = after_hopeful_work(queue.jobs, queue.pace, kind, energy)
  spec others = waiting[1..] + queue.waiting(kind.other()) + queue.aside.items()
  claim is_permutation(after_work([waiting[0]], energy) + others, jobs)
  claim in_order(jobs) and backlog_of(jobs) == queue.backlog() - energy

  work_changes_one_job(queue.jobs, queue.pace, kind, waiting[0], energy)
  hopeful_work_keeps_order(queue.jobs, queue.pace, kind, energy)
}

// And they stay in step when jobs then move from that heap to the one aside.
proof fn heaps_match_after_work(
  queue: Queue,
  kind: Kind,
  energy: Int,
  waiting: [Pending],
  aside: [Pending],
) {
  spec before = queue.waiting(kind)

  require before.size > 0, 0 <= energy <= before[0].left

  spec rest = after_work([before[0]], energy) + before[1..]

  require is_permutation(waiting + aside, rest + queue.aside.items())

  spec jobs = after_hopeful_work(queue.jobs, queue.pace, kind, energy)
  spec other = queue.waiting(kind.other())
  claim is_permutation(waiting + other + aside, jobs)
  claim is_permutation(other + waiting + aside, jobs)

  root_works(queue, kind, energy)
}

// If the first job of all is hopeless, it has been set aside, and comes first there too.
proof fn aside_is_first(queue: Queue) {
  claim if queue.jobs.first() is some(job) and is_hopeless(job, queue.pace) {
    queue.aside.items().first() == job
  }
}

pub proof fn skipped_jobs_are_due(jobs: [Pending], job: Pending, now: Int) {
  require job.deadline <= now
  claim due_after(not_before(jobs, job), now) == due_after(jobs, now)

  if jobs.size > 0 { skipped_jobs_are_due(jobs[1..], job, now) }
}

pub proof fn hopeful_can_finish(jobs: [Pending], pace: Pace, kind: Kind) {
  spec kept = jobs.filter(job => job.left <= pace.power * (job.deadline - pace.now))
  claim hopeful(kept, pace, kind) == hopeful(jobs, pace, kind) and hopeless(kept, pace).size == 0

  if jobs.size > 0 { hopeful_can_finish(jobs[1..], pace, kind) }
}

// No job is there twice, so each one that's kept is a different one of the `others`.
proof fn no_more_are_kept(jobs: [Pending], others: [Pending]) {
  require in_order(jobs)
  claim also_in(jobs, others).size <= others.size

  spec kept = also_in(jobs, others)
  pigeonhole(kept, job => job.serial, others.map(job => job.serial))
}

spec fn listed(jobs: [Pending], keys: Set<JobKey>) -> [Pending] {
  jobs.filter(job => keys.has(job.key()))
}

// Keeping the listed jobs in each heap keeps the heaps in step with the list.
proof fn listed_are_kept(
  queue: Queue,
  others: [Pending],
  keys: Set<JobKey>,
  critical: [Pending],
  routine: [Pending],
  aside: [Pending],
) {
  require every job: Pending { keys.has(job.key()) == has_job(others, job) }
  require is_permutation(critical, listed(queue.critical.items(), keys))
  require is_permutation(routine, listed(queue.routine.items(), keys))
  require is_permutation(aside, listed(queue.aside.items(), keys))

  spec kept = also_in(queue.jobs, others)
  claim is_permutation(critical + routine + aside, kept) and in_order(kept)
  claim every job in critical { job.kind == :critical }
  claim every job in routine { job.kind == :routine }
  claim every job in aside { is_hopeless(job, queue.pace) }
}

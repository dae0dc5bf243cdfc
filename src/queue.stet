// Unfinished jobs, earliest deadline first.

part proofs/queue

must only panic explicitly

import ./units { Energy, PositiveEnergy, Tick }

// `id` is the caller's, and may repeat. `serial` counts the jobs as they're submitted, and settles
// ties between deadlines.
pub data Pending { deadline: Tick, serial: Int, id: Int, left: PositiveEnergy }

pub type Queue {
  heap: Heap<Pending> = Heap(),

  // The same jobs as a plain list, in the order that they run.
  pub readonly jobs: ProofOnly<List<Pending>> = proof_only([]),
}
  claim is_heap(@heap.items(), comes_first)
  claim is_permutation(@heap.items(), @jobs) and in_order(@jobs)

pub fn comes_first(a: Pending, b: Pending) -> Bool {
  a.deadline < b.deadline or (a.deadline == b.deadline and a.serial < b.serial)
}

pub fn Queue.new() -> Queue {
  claim result.size() == 0 and result.backlog() == 0 and result.jobs.size == 0

  Queue {}
}

pub fn Queue.size(self) -> Size {
  claim result == @jobs.size

  @heap.size
}

pub fn Queue.first(self) -> Pending? {
  claim result == @jobs.first()

  @heap.unordered().first()
}

pub fn Queue.add(edit self, job: Pending) {
  proved require every other in @jobs { other.serial < job.serial }
  claim @size() == (old self).size() + 1 and @backlog() == (old self).backlog() + job.left
  claim @jobs == with_job(old @jobs, job)

  proof adding_keeps_order(@jobs, job)
  @heap.push(job, comes_first)
  @jobs = proof_only(with_job(@jobs, job))
}

// Spends energy on the first job, and removes the job if that finishes it.
pub fn Queue.work(edit self, energy: Energy) {
  require @first() is some(job) and energy <= job.left
  claim @backlog() == (old self).backlog() - energy
  claim @jobs == after_work(old @jobs, energy)

  // Without this step the proof only just passes.
  proof work_keeps_order(@jobs, energy)
  proof root_is_first(self)
  job = @heap.unordered()[0]
  if energy == job.left {
    _ = @heap.pop(comes_first)
  } else {
    _ = @heap.replace_first(Pending { ..job, left: job.left - energy }, comes_first)
  }

  @jobs = proof_only(after_work(@jobs, energy))
}

// Spends energy on each job in turn, until either runs out.
pub fn Queue.work_through(edit self, energy: Energy) {
  claim @jobs == after_work(old @jobs, energy)

  var left = energy
  while left > 0 and @first() is some(job) {
    invariant after_work(@jobs, left) == after_work(old @jobs, energy)
    decreases left

    share = min(left, job.left)
    @work(share)
    left -= share
  }
}

// Removes and returns the first job if its deadline has come.
pub fn Queue.pop_due(edit self, now: Tick) -> Pending? {
  claim if result is some(job) {
    job.deadline <= now
      and old @jobs == [job] + @jobs
      and @size() == (old self).size() - 1
      and @backlog() == (old self).backlog() - job.left
  } else {
    identical(self, old self) and @all_due_after(now)
  }

  if (try @first()).deadline > now { return none }
  proof root_is_first(self)
  @jobs = proof_only(@jobs[1..])
  @heap.pop(comes_first)
}

// The energy that the jobs still need.
pub spec fn Queue.backlog(self) -> Int { backlog_of(@jobs) }

pub spec fn backlog_of(jobs: [Pending]) -> Int { jobs.sum(job => job.left) }

pub spec fn Queue.all_due_after(self, now: Int) -> Bool {
  every job in @jobs { job.deadline > now }
}

// They're ordered by deadline and then by arrival, and none is there twice.
pub spec fn in_order(jobs: [Pending]) -> Bool {
  opaque
  every j in 0..jobs.size {
    every i in 0..j { runs_before(jobs[i], jobs[j]) }
  }
}

pub spec fn runs_before(a: Pending, b: Pending) -> Bool {
  if a.deadline == b.deadline {
    a.serial < b.serial
  } else {
    a.deadline < b.deadline and a.serial != b.serial
  }
}

// A new job goes behind all those that are due no later.
pub spec fn with_job(jobs: [Pending], job: Pending) -> [Pending] {
  opaque
  at = jobs.find_where(other => other.deadline > job.deadline) else jobs.size
  jobs[..at] + [job] + jobs[at..]
}

// What's left of the jobs once `energy` has been spent on each in turn.
pub spec fn after_work(jobs: [Pending], energy: Int) -> [Pending] {
  opaque

  claim is_no_more_than(result, jobs)

  if jobs.size == 0 or energy <= 0 { return jobs }
  job = jobs[0]
  if energy >= job.left { return after_work(jobs[1..], energy - job.left) }
  [Pending { ..job, left: job.left - energy }] + jobs[1..]
}

pub spec fn due_after(jobs: [Pending], now: Int) -> [Pending] {
  jobs.filter(job => job.deadline > now)
}

// Each of `jobs` is also one of the `others`, where it has at least as much left to do.
pub spec fn is_no_more_than(jobs: [Pending], others: [Pending]) -> Bool {
  opaque
  every job in jobs {
    any other in others {
      other.serial == job.serial and other.deadline == job.deadline and job.left <= other.left
    }
  }
}

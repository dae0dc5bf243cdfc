// Unfinished jobs, earliest deadline first.

must only panic explicitly

import ./units { Energy, PositiveEnergy, Tick }

// `id` is the caller's, and may repeat. `serial` counts the jobs as they're submitted, and settles
// ties between deadlines.
pub data Pending { deadline: Tick, serial: Int, id: Int, left: PositiveEnergy }

pub type Queue { heap: Heap<Pending> = Heap() }
  claim is_heap(@heap.items(), comes_first)

fn comes_first(a: Pending, b: Pending) -> Bool {
  a.deadline < b.deadline or (a.deadline == b.deadline and a.serial < b.serial)
}

pub fn Queue.new() -> Queue {
  claim result.size() == 0 and result.backlog() == 0

  Queue {}
}

pub fn Queue.size(self) -> Size { @heap.size }

pub fn Queue.first(self) -> Pending? { @heap.unordered().first() }

pub fn Queue.add(edit self, job: Pending) {
  claim @size() == (old self).size() + 1 and @backlog() == (old self).backlog() + job.left

  @heap.push(job, comes_first)
}

// Spends energy on the first job, and removes the job if that finishes it.
pub fn Queue.work(edit self, energy: Energy) {
  require @first() is some(job) and energy <= job.left
  claim @backlog() == (old self).backlog() - energy

  job = @heap.unordered()[0]
  if energy == job.left {
    _ = @heap.pop(comes_first)
  } else {
    _ = @heap.replace_first(Pending { ..job, left: job.left - energy }, comes_first)
  }
}

// Spends energy on each job in turn, until either runs out.
pub fn Queue.work_through(edit self, energy: Energy) {
  var left = energy
  while left > 0 and @first() is some(job) {
    decreases left

    share = min(left, job.left)
    @work(share)
    left -= share
  }
}

// Removes and returns the first job if its deadline has come.
pub fn Queue.pop_due(edit self, now: Tick) -> Pending? {
  claim if result is some(job) {
    job.deadline <= now
      and @size() == (old self).size() - 1
      and @backlog() == (old self).backlog() - job.left
  } else {
    identical(self, old self) and @all_due_after(now)
  }

  if (try @first()).deadline > now { return none }
  @heap.pop(comes_first)
}

// The energy that the jobs still need.
pub spec fn Queue.backlog(self) -> Int { @heap.items().sum(job => job.left) }

pub spec fn Queue.all_due_after(self, now: Int) -> Bool {
  every job in @heap.items() { job.deadline > now }
}

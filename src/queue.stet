// Unfinished jobs of each kind, earliest deadline first, with those that can no longer finish kept
// out of the others' way.

part proofs/queue

must only panic explicitly

import ./fixed_heap { FixedHeap }
import ./units { Energy, PositiveEnergy, Tick, max_tick }

pub type Kind = critical | routine

// `id` is the caller's, and may repeat. `serial` counts the jobs as they're submitted, and settles
// ties between deadlines.
pub data Pending { deadline: Tick, serial: Int, id: Int, left: PositiveEnergy, kind: Kind }

// The tick that's beginning, and the most that jobs can use in a tick.
pub data Pace { now: Tick, power: PositiveEnergy }

pub type Queue {
  pub readonly pace: Pace,

  // A job that becomes hopeless stays in its kind's heap until it comes first there, so that no
  // tick has to look at the jobs behind. It's then set aside for good, where both kinds are
  // together.
  critical: Heap<Pending> = Heap(),
  routine: Heap<Pending> = Heap(),
  aside: FixedHeap,

  // The jobs of all three as a plain list, by deadline and then by arrival.
  pub readonly jobs: ProofOnly<List<Pending>> = proof_only([]),
}
  claim are_waiting(@critical.items(), :critical, @pace)
  claim are_waiting(@routine.items(), :routine, @pace)
  claim is_permutation(@critical.items() + @routine.items() + @aside.items(), @jobs)
  claim in_order(@jobs)
  claim every job in @aside.items() { is_hopeless(job, @pace) }
  claim @aside.room() >= @jobs.size

pub fn comes_first(a: Pending, b: Pending) -> Bool {
  a.deadline < b.deadline or (a.deadline == b.deadline and a.serial < b.serial)
}

fn can_finish(job: Pending, pace: Pace) -> Bool {
  claim result == not is_hopeless(job, pace)

  job.left <= i128(pace.power) * (job.deadline - pace.now)
}

// The last tick that can begin without the job being hopeless, if it gets nothing until then.
pub fn Pending.latest_start(self, power: PositiveEnergy) -> Int {
  claim result < @deadline
  claim every now: Tick { (now > result) == is_hopeless(self, Pace { now, power }) }

  @deadline - @left.ceil_div(power)
}

pub fn Queue.new(power: PositiveEnergy) -> Queue {
  claim result.size() == 0 and result.backlog() == 0 and result.jobs.size == 0
  claim result.pace == Pace { now: 0, power }

  Queue { pace: Pace { now: 0, power }, aside: FixedHeap.new() }
}

pub fn Queue.size(self) -> Size {
  claim result == @jobs.size

  @critical.size + @routine.size + @aside.size
}

pub fn Queue.first_hopeful(self, kind: Kind) -> Pending? {
  claim result == hopeful(@jobs, @pace, kind).first()

  proof root_is_first(self, kind)
  waiting = if kind == :critical { @critical } else { @routine }
  waiting.unordered().first()
}

// All of a kind's hopeful jobs, and perhaps some of its hopeless ones.
pub fn Queue.unordered(self, kind: Kind) -> [Pending] {
  claim every job in hopeful(@jobs, @pace, kind) { result.has(job) }
  claim every job in result { job.kind == kind and @jobs.has(job) }

  if kind == :critical { @critical.unordered() } else { @routine.unordered() }
}

pub fn Queue.add(edit self, job: Pending) {
  proved require every other in @jobs { other.serial < job.serial }
  claim @size() == (old self).size() + 1 and @backlog() == (old self).backlog() + job.left
  claim @jobs == with_job(old @jobs, job) and @pace == old @pace

  proof adding_keeps_order(@jobs, job)
  @aside.make_room(@size() + 1)
  if can_finish(job, @pace) {
    edit waiting = if job.kind == :critical { @critical } else { @routine }
    waiting.push(job, comes_first)
    proof root_stays_hopeful(old self, job, waiting.items())
  } else {
    @aside.push(job)
  }

  @jobs = proof_only(with_job(@jobs, job))
}

// Drops the jobs that `other` doesn't have. `keys` is only room to work in, and is overwritten.
pub fn Queue.keep_only(edit self, other: Queue, edit keys: Set<JobKey>) {
  claim @jobs == also_in(old @jobs, other.jobs) and @pace == old @pace
  claim @jobs.size <= other.jobs.size

  proof no_more_are_kept(@jobs, other.jobs)
  other.list_keys(edit keys)
  keep_listed(edit @critical, keys)
  keep_listed(edit @routine, keys)
  @aside.retain(job => keys.has(job.key()))
  proof listed_are_kept(
    old self,
    other.jobs,
    keys,
    @critical.items(),
    @routine.items(),
    @aside.items(),
  )
  @jobs = proof_only(also_in(@jobs, other.jobs))
  set_aside(edit @critical, edit @aside, @pace, proof_only(:critical))
  set_aside(edit @routine, edit @aside, @pace, proof_only(:routine))
}

// What tells a job from the others, however much it has left.
pub type JobKey = (Tick, Int)

fn Pending.key(self) -> JobKey { (@deadline, @serial) }

fn Queue.list_keys(self, edit keys: Set<JobKey>) {
  claim every job: Pending { keys.has(job.key()) == has_job(@jobs, job) }

  keys.clear()
  add_keys(edit keys, @critical.unordered())
  add_keys(edit keys, @routine.unordered())
  add_keys(edit keys, @aside.unordered())
}

fn add_keys(edit keys: Set<JobKey>, jobs: [Pending]) {
  claim every job: Pending {
    keys.has(job.key()) == ((old keys).has(job.key()) or has_job(jobs, job))
  }

  for job in jobs { keys.add(job.key()) }
}

fn keep_listed(edit waiting: Heap<Pending>, keys: Set<JobKey>) {
  proved require is_heap(waiting.items(), comes_first)
  claim is_heap(waiting.items(), comes_first)
  claim is_permutation(waiting.items(), listed((old waiting).items(), keys))

  waiting.retain(job => keys.has(job.key()), comes_first)
}

// Spends energy on a kind's first hopeful job, and removes the job if that finishes it.
pub fn Queue.work(edit self, kind: Kind, energy: Energy) {
  proved require @first_hopeful(kind) is some(job) and energy <= job.left
  claim @backlog() == (old self).backlog() - energy
  claim @jobs == after_hopeful_work(old @jobs, @pace, kind, energy) and @pace == old @pace

  proof root_works(self, kind, energy)
  match kind {
    :critical => work_on_first(edit @critical, edit @aside, @pace, energy, proof_only(kind))
    :routine => work_on_first(edit @routine, edit @aside, @pace, energy, proof_only(kind))
  }

  @jobs = proof_only(after_hopeful_work(@jobs, @pace, kind, energy))

  // Without this, it takes a long search to show that the heaps still match the list.
  spec waiting = if kind == :critical { @critical.items() } else { @routine.items() }
  proof heaps_match_after_work(old self, kind, energy, waiting, @aside.items())
}

fn work_on_first(
  edit waiting: Heap<Pending>,
  edit aside: FixedHeap,
  pace: Pace,
  energy: Energy,
  kind: ProofOnly<Kind>,
) {
  spec jobs = (old waiting).items()

  proved require are_waiting(waiting.items(), kind, pace)
  proved require waiting.size > 0 and energy <= waiting.items()[0].left
  proved require waiting.size + aside.size <= aside.room()
  proved require every job in aside.items() { is_hopeless(job, pace) }

  spec rest = after_work([jobs[0]], energy) + jobs[1..]
  claim are_waiting(waiting.items(), kind, pace) and aside.room() == (old aside).room()
  claim is_permutation(waiting.items() + aside.items(), rest + (old aside).items())
  claim every job in aside.items() { is_hopeless(job, pace) }

  job = waiting.unordered()[0]
  if energy == job.left {
    _ = waiting.pop(comes_first)
  } else {
    _ = waiting.replace_first(Pending { ..job, left: job.left - energy }, comes_first)
  }

  prove is_permutation(waiting.items(), rest)
  set_aside(edit waiting, edit aside, pace, kind)
}

// Gives a kind's hopeful jobs as much of the energy as they can use, and returns the rest.
pub inline fn Queue.spend_on(edit self, kind: Kind, energy: Energy) -> Energy {
  spec used = min(energy, backlog_of(hopeful(old @jobs, old @pace, kind)))
  claim result == energy - used
  claim @jobs == after_hopeful_work(old @jobs, @pace, kind, used) and @pace == old @pace

  var left = energy
  while left > 0 and @first_hopeful(kind) is some(job) {
    invariant @jobs == after_hopeful_work(old @jobs, @pace, kind, energy - left)
    invariant @backlog() == (old self).backlog() - (energy - left)
    decreases left

    share = min(left, job.left)
    proof work_adds_up(old @jobs, @pace, kind, energy - left, share)
    @work(kind, share)
    left -= share
  }

  proof {
    work_passes_over_others(old @jobs, @pace, kind, energy - left)
    backlog_splits(old @jobs, @pace)
    backlog_splits(@jobs, @pace)
  }

  left
}

// Moves on to the next tick. Any energy that the hopeful jobs had no use for goes to the first
// hopeless one, which is returned. That needs more than a tick's power, so it takes it all.
pub inline fn Queue.end_tick(edit self, for_hopeless: Energy) -> Pending? {
  proved require @pace.now < max_tick
  proved require for_hopeless <= @pace.power and @all_due_after(@pace.now)
  proved require for_hopeless == 0 or every job in @jobs { is_hopeless(job, @pace) }
  claim result == if for_hopeless > 0 { (old @jobs).first() } else { none }
  claim @jobs == after_work(old @jobs, for_hopeless) and @pace.follows(old @pace)

  proof aside_is_first(self)
  served = if for_hopeless > 0 { @aside.first() } else { none }
  if served is some(job) {
    @aside.replace_first(Pending { ..job, left: job.left - for_hopeless })
  }

  proof work_keeps_order(@jobs, for_hopeless)
  @jobs = proof_only(after_work(@jobs, for_hopeless))
  prove is_permutation(@critical.items() + @routine.items() + @aside.items(), @jobs)
  @pace.now += 1
  set_aside(edit @critical, edit @aside, @pace, proof_only(:critical))
  set_aside(edit @routine, edit @aside, @pace, proof_only(:routine))
  served
}

// Moves jobs aside until the first waiting one is hopeful.
inline fn set_aside(
  edit waiting: Heap<Pending>,
  edit aside: FixedHeap,
  pace: Pace,
  kind: ProofOnly<Kind>,
) {
  spec jobs = (old waiting).items() + (old aside).items()

  proved require is_heap(waiting.items(), comes_first) and waiting.size + aside.size <= aside.room()
  proved require every job in aside.items() { is_hopeless(job, pace) }
  proved require every job in waiting.items() { job.kind == kind }
  claim are_waiting(waiting.items(), kind, pace) and aside.room() == (old aside).room()
  claim is_permutation(waiting.items() + aside.items(), jobs)
  claim every job in aside.items() { is_hopeless(job, pace) }

  while waiting.unordered().first() is some(job) and not can_finish(job, pace) {
    // No job is lost or repeated on the way, and only hopeless ones are moved.
    invariant is_permutation(waiting.items() + aside.items(), jobs)
      and every other in aside.items() { is_hopeless(other, pace) }
    decreases waiting.size

    aside.push(job)
    _ = waiting.pop(comes_first)
  }
}

// Removes and returns the first job if its deadline has come. Such a job is hopeless.
pub fn Queue.pop_due(edit self) -> Pending? {
  claim @pace == old @pace
  claim if result is some(job) {
    job.deadline <= @pace.now
      and old @jobs == [job] + @jobs
      and @size() == (old self).size() - 1
      and @backlog() == (old self).backlog() - job.left
  } else {
    identical(self, old self) and @all_due_after(@pace.now)
  }

  proof aside_is_first(self)
  job = try @aside.first()
  if job.deadline > @pace.now { return none }
  @aside.pop()
  @jobs = proof_only(@jobs[1..])
  job
}

// Drops the jobs that come before one that's due, and returns whether that one is here too.
pub fn Queue.skip_to(edit self, job: Pending) -> Bool {
  proved require job.deadline <= @pace.now
  claim result == has_job(old @jobs, job)
  claim @jobs == not_before(old @jobs, job) and @pace == old @pace

  while @aside.first() is some(other) and comes_first(other, job) {
    invariant @pace == old @pace and not_before(@jobs, job) == not_before(old @jobs, job)
    invariant has_job(@jobs, job) == has_job(old @jobs, job)
    decreases @size()

    proof aside_is_first(self)
    _ = @pop_due()
  }

  proof aside_is_first(self)
  prove every other in @jobs { not comes_first(other, job) }
  prove not_before(@jobs, job) == @jobs
  @aside.first() is some(other) and not comes_first(job, other)
}

// This is inlined, since it's called in every tick and seldom has anything to drop.
pub inline fn Queue.drop_due(edit self) {
  claim @jobs == due_after(old @jobs, @pace.now) and @pace == old @pace

  while @pop_due() is not none {
    invariant @pace == old @pace and due_after(@jobs, @pace.now) == due_after(old @jobs, @pace.now)
    decreases @size()
  }
}

pub spec fn Pace.follows(self, earlier: Pace) -> Bool {
  @now == earlier.now + 1 and @power == earlier.power
}

// The job needs more than the power could give it in the ticks that it has left, this one included.
pub spec fn is_hopeless(job: Pending, pace: Pace) -> Bool {
  opaque
  job.left > pace.power * (job.deadline - pace.now)
}

// They're a heap of one kind, whose first job is hopeful.
spec fn are_waiting(jobs: [Pending], kind: Kind, pace: Pace) -> Bool {
  opaque
  is_heap(jobs, comes_first)
    and every job in jobs { job.kind == kind }
    and (jobs.size == 0 or not is_hopeless(jobs[0], pace))
}

pub spec fn is_hopeful(job: Pending, pace: Pace, kind: Kind) -> Bool {
  job.kind == kind and not is_hopeless(job, pace)
}

pub spec fn hopeful(jobs: [Pending], pace: Pace, kind: Kind) -> [Pending] {
  jobs.filter(job => is_hopeful(job, pace, kind))
}

pub spec fn hopeless(jobs: [Pending], pace: Pace) -> [Pending] {
  jobs.filter(job => is_hopeless(job, pace))
}

// The energy that the jobs still need.
pub spec fn Queue.backlog(self) -> Int { backlog_of(@jobs) }

pub spec fn backlog_of(jobs: [Pending]) -> Int { jobs.sum(job => job.left) }

pub spec fn Queue.all_due_after(self, now: Int) -> Bool {
  every job in @jobs { job.deadline > now }
}

// They're ordered by deadline and then by arrival, and none is there twice.
pub spec fn in_order(jobs: [Pending]) -> Bool {
  opaque
  every j in 0..jobs.size {
    every i in 0..j { runs_before(jobs[i], jobs[j]) }
  }
}

pub spec fn runs_before(a: Pending, b: Pending) -> Bool {
  if a.deadline == b.deadline {
    a.serial < b.serial
  } else {
    a.deadline < b.deadline and a.serial != b.serial
  }
}

// A new job goes behind all those that are due no later.
pub spec fn with_job(jobs: [Pending], job: Pending) -> [Pending] {
  opaque
  at = jobs.find_where(other => other.deadline > job.deadline) else jobs.size
  jobs[..at] + [job] + jobs[at..]
}

// What's left of the jobs once `energy` has been spent on each in turn.
pub spec fn after_work(jobs: [Pending], energy: Int) -> [Pending] {
  opaque

  claim is_no_more_than(result, jobs) and result.size <= jobs.size

  if jobs.size == 0 or energy <= 0 { return jobs }
  job = jobs[0]
  if energy >= job.left { return after_work(jobs[1..], energy - job.left) }
  [Pending { ..job, left: job.left - energy }] + jobs[1..]
}

// The same, passing over the hopeless jobs and those of the other kind.
pub spec fn after_hopeful_work(jobs: [Pending], pace: Pace, kind: Kind, energy: Int) -> [Pending] {
  opaque

  claim is_no_more_than(result, jobs) and result.size <= jobs.size

  if jobs.size == 0 or energy <= 0 { return jobs }
  job = jobs[0]
  if not is_hopeful(job, pace, kind) {
    return [job] + after_hopeful_work(jobs[1..], pace, kind, energy)
  }

  if energy >= job.left {
    return after_hopeful_work(jobs[1..], pace, kind, energy - job.left)
  }

  [Pending { ..job, left: job.left - energy }] + jobs[1..]
}

// It's among them, however much it has left there.
pub spec fn has_job(jobs: [Pending], job: Pending) -> Bool {
  any other in jobs {
    other.serial == job.serial and other.deadline == job.deadline
  }
}

pub spec fn also_in(jobs: [Pending], others: [Pending]) -> [Pending] {
  jobs.filter(job => has_job(others, job))
}

pub spec fn not_before(jobs: [Pending], job: Pending) -> [Pending] {
  jobs.filter(other => not comes_first(other, job))
}

pub spec fn due_after(jobs: [Pending], now: Int) -> [Pending] {
  jobs.filter(job => job.deadline > now)
}

// Each of `jobs` is also one of the `others`, where it has at least as much left to do.
pub spec fn is_no_more_than(jobs: [Pending], others: [Pending]) -> Bool {
  opaque
  every job in jobs {
    any other in others {
      other == Pending { ..job, left: other.left } and job.left <= other.left
    }
  }
}

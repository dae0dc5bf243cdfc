// The device with unlimited sunlight. It's imaginary, and its only use is to give a miss its cause:
// no real job's work depends on it.
//
// It gets the same jobs as the real device and serves them in the same order, but it works at full
// power in every tick. So a job that it misses too lacked time, and not energy.
//
// It has one limit. A job that has really finished can still be waiting here, behind large ones
// that really starved. Its deadline may be years off, so keeping every such job would take memory
// without end. They're all dropped whenever a new job leaves more than twice as many waiting here
// as have ever really waited at once. Until then every cause is exact. Afterward, a miss can get
// the other cause, if that turned on the dropped jobs' work.

part proofs/unlimited_device

must only panic explicitly

import ./queue {
  JobKey, Pace, Pending, Queue, after_hopeful_work, after_work, also_in, backlog_of, due_after,
  has_job, hopeful, is_hopeless, not_before, with_job,
}
import ./units { PositiveEnergy, max_tick }

pub type UnlimitedDevice {
  pub readonly queue: Queue,

  // The most jobs that have waited at once on the real device.
  pub readonly most_pending: Size = 0,

  // Room for `keep_only` to work in, so that it needn't allocate each time.
  keys_to_keep: Set<JobKey> = Set(),
}
  claim @queue.jobs.size <= 2 * @most_pending

pub fn UnlimitedDevice.new(power: PositiveEnergy) -> UnlimitedDevice {
  claim result.queue.jobs.size == 0 and result.most_pending == 0
  claim result.queue.pace == Pace { now: 0, power }

  UnlimitedDevice { queue: Queue.new(power) }
}

// Takes a job that has just been added to `ready`, the real device's queue. This, `tick` and
// `drop_due` are inlined, since as calls they'd add a few percent to a live scheduler's work.
pub inline fn UnlimitedDevice.add(edit self, job: Pending, ready: Queue) {
  proved require every other in @queue.jobs { other.serial < job.serial }
  claim @most_pending == max(old @most_pending, ready.jobs.size) and @queue.pace == old @queue.pace

  // It loses only jobs that are no longer pending, and only if it would have too many.
  spec all = with_job(old @queue.jobs, job)
  claim @queue.jobs == if all.size > 2 * @most_pending { also_in(all, ready.jobs) } else { all }

  @queue.add(job)
  @most_pending = max(@most_pending, ready.size())

  // This drops more than half of the jobs that it goes through, so it takes little time for each.
  if @queue.size() > 2 * @most_pending { @queue.keep_only(ready, edit @keys_to_keep) }
}

// Runs a whole tick, in which there's energy for all of the power.
pub inline fn UnlimitedDevice.tick(edit self) {
  proved require @queue.pace.now < max_tick
  proved require @queue.all_due_after(@queue.pace.now)

  // Without these repeats, a project that imports the package takes half as long again to prove.
  claim @queue.jobs == after_unlimited_work(old @queue.jobs, old @queue.pace)
  claim @queue.pace.follows(old @queue.pace)

  tick_queue(edit @queue)
}

// Don't fold this into `tick`. An inline function's guards are proved again at each call, and a
// project that imports the package can then fail to prove these.
fn tick_queue(edit waiting: Queue) {
  proved require waiting.pace.now < max_tick
  proved require waiting.all_due_after(waiting.pace.now)
  claim waiting.jobs == after_unlimited_work(old waiting.jobs, old waiting.pace)
  claim waiting.pace.follows(old waiting.pace)

  for_routine = waiting.spend_on(:critical, waiting.pace.power)
  for_hopeless = waiting.spend_on(:routine, for_routine)
  proof full_power_is_spent(old waiting.jobs, waiting.pace, for_routine, for_hopeless, waiting.jobs)
  _ = waiting.end_tick(for_hopeless)
}

// Whether it misses a job that the real device has just missed. It drops the jobs before that one,
// so ask about a tick's misses in their order, and then call `drop_due`.
pub fn UnlimitedDevice.misses_too(edit self, job: Pending) -> Bool {
  proved require job.deadline <= @queue.pace.now
  claim result == has_job(old @queue.jobs, job)
  claim @queue.jobs == not_before(old @queue.jobs, job) and @queue.pace == old @queue.pace

  @queue.skip_to(job)
}

pub inline fn UnlimitedDevice.drop_due(edit self) {
  claim @queue.jobs == due_after(old @queue.jobs, @queue.pace.now)
  claim @queue.pace == old @queue.pace

  @queue.drop_due()
}

// The hopeful critical jobs get all the power that they can use, then the hopeful routine ones do,
// and the hopeless jobs get the rest.
pub spec fn after_unlimited_work(jobs: [Pending], pace: Pace) -> [Pending] {
  opaque

  claim result.size <= jobs.size

  critical = min(pace.power, backlog_of(hopeful(jobs, pace, :critical)))
  routine = min(pace.power - critical, backlog_of(hopeful(jobs, pace, :routine)))
  rest = after_hopeful_work(jobs, pace, :critical, critical)
  after_work(after_hopeful_work(rest, pace, :routine, routine), pace.power - critical - routine)
}

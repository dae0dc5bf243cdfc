// Lemmas about the accounts: the events add up to the work that leaves the queue, and each job ends
// once.

part of sunwise

proof fn work_events_add_up(jobs: [Pending], energy: Int) {
  require 0 <= energy <= backlog_of(jobs)
  claim energy_given(work_events(jobs, energy)) == energy
    and energy_missed(work_events(jobs, energy)) == 0

  if jobs.size > 0 and energy >= jobs[0].left {
    work_events_add_up(jobs[1..], energy - jobs[0].left)
  }
}

proof fn miss_events_add_up(jobs: [Pending], unlimited: [Pending], funds: Funds, now: Int) {
  claim energy_given(miss_events(jobs, unlimited, funds, now)) == 0
  claim energy_missed(miss_events(jobs, unlimited, funds, now))
    == backlog_of(jobs) - backlog_of(due_after(jobs, now))

  if jobs.size > 0 { miss_events_add_up(jobs[1..], unlimited, funds, now) }
}

proof fn events_add_up(
  earlier: [Event],
  jobs: [Pending],
  unlimited: [Pending],
  energy: Int,
  funds: Funds,
  now: Int,
) {
  require 0 <= energy <= backlog_of(jobs)

  spec unfinished = after_work(jobs, energy)
  spec events = earlier + work_events(jobs, energy) + miss_events(unfinished, unlimited, funds, now)
  claim energy_given(events) == energy_given(earlier) + energy
  claim backlog_of(due_after(unfinished, now)) + energy_missed(events)
    == backlog_of(jobs) + energy_missed(earlier) - energy

  work_events_add_up(jobs, energy)
  queue.work_shrinks_backlog(jobs, energy)
  miss_events_add_up(unfinished, unlimited, funds, now)
}

proof fn accounts_after_adding(
  accepted: [Job],
  events: [Event],
  jobs: [Pending],
  job: Job,
  added: Pending,
) {
  require accounts_for(accepted, events, jobs), added.id == job.id, added.left == job.energy
  claim accounts_for(accepted + [job], events, with_job(jobs, added))
}

proof fn work_keeps_account(id: Int, events: [Event], jobs: [Pending], energy: Int) {
  spec later = events + work_events(jobs, energy)

  decreases jobs.size

  claim job_count(id, later, after_work(jobs, energy)) == job_count(id, events, jobs)
  claim job_energy(id, later, after_work(jobs, energy)) == job_energy(id, events, jobs)

  if jobs.size > 0 and energy >= jobs[0].left {
    work_keeps_account(id, events, jobs[1..], energy - jobs[0].left)
  }
}

proof fn accounts_after_work(accepted: [Job], events: [Event], jobs: [Pending], energy: Int) {
  require accounts_for(accepted, events, jobs)

  spec later = events + work_events(jobs, energy)
  claim accounts_for(accepted, later, after_work(jobs, energy))

  prove every id: Int {
    job_count(id, later, after_work(jobs, energy)) == job_count(id, events, jobs)
      and job_energy(id, later, after_work(jobs, energy)) == job_energy(id, events, jobs)
  } by {
    work_keeps_account(id, events, jobs, energy)
  }
}

proof fn account_splits(id: Int, events: [Event], jobs: [Pending], pace: Pace, kind: Kind) {
  claim job_count(id, events, jobs)
    == job_count(id, events, hopeful(jobs, pace, kind))
      + job_count(id, [], hopeful(jobs, pace, kind.other()))
      + job_count(id, [], hopeless(jobs, pace))
  claim job_energy(id, events, jobs)
    == job_energy(id, events, hopeful(jobs, pace, kind))
      + job_energy(id, [], hopeful(jobs, pace, kind.other()))
      + job_energy(id, [], hopeless(jobs, pace))

  if jobs.size > 0 { account_splits(id, events, jobs[1..], pace, kind) }
}

proof fn accounts_after_hopeful_work(
  accepted: [Job],
  events: [Event],
  jobs: [Pending],
  pace: Pace,
  kind: Kind,
  energy: Int,
) {
  require accounts_for(accepted, events, jobs)

  spec later = events + work_events(hopeful(jobs, pace, kind), energy)
  spec rest = after_hopeful_work(jobs, pace, kind, energy)
  claim accounts_for(accepted, later, rest)

  queue.work_passes_over_others(jobs, pace, kind, energy)
  prove every id: Int {
    job_count(id, later, rest) == job_count(id, events, jobs)
      and job_energy(id, later, rest) == job_energy(id, events, jobs)
  } by {
    work_keeps_account(id, events, hopeful(jobs, pace, kind), energy)
    account_splits(id, events, jobs, pace, kind)
    account_splits(id, later, rest, pace, kind)
  }
}

proof fn misses_keep_account(
  id: Int,
  events: [Event],
  jobs: [Pending],
  unlimited: [Pending],
  funds: Funds,
  now: Int,
) {
  spec later = events + miss_events(jobs, unlimited, funds, now)

  decreases jobs.size

  claim job_count(id, later, due_after(jobs, now)) == job_count(id, events, jobs)
  claim job_energy(id, later, due_after(jobs, now)) == job_energy(id, events, jobs)

  if jobs.size > 0 {
    misses_keep_account(id, events, jobs[1..], unlimited, funds, now)
  }
}

proof fn accounts_after_misses(
  accepted: [Job],
  events: [Event],
  jobs: [Pending],
  unlimited: [Pending],
  funds: Funds,
  now: Int,
) {
  require accounts_for(accepted, events, jobs)

  spec later = events + miss_events(jobs, unlimited, funds, now)
  claim accounts_for(accepted, later, due_after(jobs, now))

  prove every id: Int {
    job_count(id, later, due_after(jobs, now)) == job_count(id, events, jobs)
      and job_energy(id, later, due_after(jobs, now)) == job_energy(id, events, jobs)
  } by {
    misses_keep_account(id, events, jobs, unlimited, funds, now)
  }
}

proof fn lazy_work_adds_up(start: Scheduler, harvest: Energy) {
  spec events = start.history + start.lazy_work(harvest)
  claim energy_given(events) == energy_given(start.history) + start.energy_to_use(harvest)
  claim energy_missed(events) == energy_missed(start.history)
  claim accounts_for(start.accepted, events, start.after_lazy_work(harvest))

  spec pace = start.ready.pace
  spec critical = start.critical_energy(harvest)
  spec routine = start.routine_energy(harvest)
  spec halfway = start.after_critical_work(harvest)
  spec so_far = start.history + work_events(start.hopeful(:critical), critical)
  work_events_add_up(start.hopeful(:critical), critical)
  work_events_add_up(start.hopeful(:routine), routine)
  queue.work_passes_over_others(start.ready.jobs, pace, :critical, critical)
  prove events == so_far + work_events(hopeful(halfway, pace, :routine), routine)
  accounts_after_hopeful_work(
    start.accepted, start.history, start.ready.jobs, pace, :critical, critical,
  )
  accounts_after_hopeful_work(start.accepted, so_far, halfway, pace, :routine, routine)
}

// The plain rules for a whole tick keep the accounts.
proof fn tick_adds_up(start: Scheduler, harvest: Energy, jobs: [Pending], events: [Event]) {
  require jobs == due_after(start.unfinished(harvest), start.now() + 1)
  require events == start.history + start.next_events(harvest)

  spec used = start.energy_to_use(harvest)
  spec hopeless_energy = start.hopeless_energy(harvest)

  claim energy_given(events) == energy_given(start.history) + used + hopeless_energy
  claim backlog_of(jobs) + energy_missed(events)
    == start.backlog() + energy_missed(start.history) - used - hopeless_energy
  claim accounts_for(start.accepted, events, jobs)

  spec rest = start.after_lazy_work(harvest)
  spec worked = start.history + start.lazy_work(harvest)
  spec unfinished = start.unfinished(harvest)
  spec unlimited = start.unlimited_unfinished()
  spec funds = start.next_funds(harvest)
  spill_goes_to_first(start, harvest)
  prove work_events(start.hopeless(), hopeless_energy) == work_events(rest, hopeless_energy)
  lazy_work_adds_up(start, harvest)
  events_add_up(worked, rest, unlimited, hopeless_energy, funds, start.now() + 1)

  accounts_after_work(start.accepted, worked, rest, hopeless_energy)
  accounts_after_misses(
    start.accepted,
    worked + work_events(rest, hopeless_energy),
    unfinished,
    unlimited,
    funds,
    start.now() + 1,
  )
}

// Lemmas about a tick.

part of sunwise

// Once a job gets less than it needs, the ones behind it get nothing.
proof fn nothing_for_later_jobs(
  jobs: [Pending],
  limits: Limits,
  forecast: Forecast,
  available: Int,
  power: Int,
  deadline: Int,
) {
  require every job in jobs { job.deadline >= deadline }
  require power <= 0 or available <= lazy.reserve_at(limits, forecast, forecast.now + 1, deadline)
  claim lazy_energy(jobs, limits, forecast, available, power) == 0

  if jobs.size > 0 {
    // Its reserve is at least as large.
    lazy.reserve_grows(limits, forecast, forecast.now + 1, deadline, jobs[0].deadline)
    nothing_for_later_jobs(jobs[1..], limits, forecast, available, power, deadline)
  }
}

// What the first job gets is the whole of the tick's work, unless it finishes.
proof fn first_job_runs(
  jobs: [Pending],
  limits: Limits,
  forecast: Forecast,
  available: Int,
  power: Int,
  energy: Int,
) {
  require jobs.size > 0, in_order(jobs)

  spec spare = available - lazy.reserve_at(limits, forecast, forecast.now + 1, jobs[0].deadline)

  require energy == min(min(spare, power), jobs[0].left)

  claim lazy_energy(jobs, limits, forecast, available, power)
    == if energy < jobs[0].left {
      max(energy, 0)
    } else {
      energy + lazy_energy(
        after_work(jobs, energy),
        limits,
        forecast,
        available - energy,
        power - energy,
      )
    }

  spec share = max(energy, 0)
  if energy < jobs[0].left {
    nothing_for_later_jobs(
      jobs[1..],
      limits,
      forecast,
      available - share,
      power - share,
      jobs[0].deadline,
    )
  }
}

proof fn no_misses(jobs: [Pending], unlimited: [Pending], funds: Funds, now: Int) {
  require every job in jobs { job.deadline > now }
  claim miss_events(jobs, unlimited, funds, now).size == 0
}

// The causes of later misses don't depend on the jobs before `first`.
proof fn first_is_missed(
  first: Pending,
  later: [Pending],
  unlimited: [Pending],
  funds: Funds,
  now: Int,
) {
  require every job in later { queue.runs_before(first, job) }
  claim miss_events(later, unlimited, funds, now)
    == miss_events(later, queue.not_before(unlimited, first), funds, now)

  if later.size > 0 { first_is_missed(first, later[1..], unlimited, funds, now) }
}

proof fn work_events_add_up(jobs: [Pending], energy: Int) {
  require 0 <= energy <= backlog_of(jobs)
  claim energy_given(work_events(jobs, energy)) == energy
    and energy_missed(work_events(jobs, energy)) == 0

  if jobs.size > 0 and energy >= jobs[0].left {
    work_events_add_up(jobs[1..], energy - jobs[0].left)
  }
}

proof fn miss_events_add_up(jobs: [Pending], unlimited: [Pending], funds: Funds, now: Int) {
  claim energy_given(miss_events(jobs, unlimited, funds, now)) == 0
  claim energy_missed(miss_events(jobs, unlimited, funds, now))
    == backlog_of(jobs) - backlog_of(due_after(jobs, now))

  if jobs.size > 0 { miss_events_add_up(jobs[1..], unlimited, funds, now) }
}

proof fn events_add_up(
  earlier: [Event],
  jobs: [Pending],
  unlimited: [Pending],
  energy: Int,
  funds: Funds,
  now: Int,
) {
  require 0 <= energy <= backlog_of(jobs)

  spec unfinished = after_work(jobs, energy)
  spec events = earlier + work_events(jobs, energy) + miss_events(unfinished, unlimited, funds, now)
  claim energy_given(events) == energy_given(earlier) + energy
  claim backlog_of(due_after(unfinished, now)) + energy_missed(events)
    == backlog_of(jobs) + energy_missed(earlier) - energy

  work_events_add_up(jobs, energy)
  queue.work_shrinks_backlog(jobs, energy)
  miss_events_add_up(unfinished, unlimited, funds, now)
}

proof fn accounts_after_adding(
  accepted: [Job],
  events: [Event],
  jobs: [Pending],
  job: Job,
  added: Pending,
) {
  require accounts_for(accepted, events, jobs), added.id == job.id, added.left == job.energy
  claim accounts_for(accepted + [job], events, with_job(jobs, added))
}

proof fn work_keeps_account(id: Int, events: [Event], jobs: [Pending], energy: Int) {
  spec later = events + work_events(jobs, energy)

  decreases jobs.size

  claim job_count(id, later, after_work(jobs, energy)) == job_count(id, events, jobs)
  claim job_energy(id, later, after_work(jobs, energy)) == job_energy(id, events, jobs)

  if jobs.size > 0 and energy >= jobs[0].left {
    work_keeps_account(id, events, jobs[1..], energy - jobs[0].left)
  }
}

proof fn accounts_after_work(accepted: [Job], events: [Event], jobs: [Pending], energy: Int) {
  require accounts_for(accepted, events, jobs)

  spec later = events + work_events(jobs, energy)
  claim accounts_for(accepted, later, after_work(jobs, energy))

  prove every id: Int {
    job_count(id, later, after_work(jobs, energy)) == job_count(id, events, jobs)
      and job_energy(id, later, after_work(jobs, energy)) == job_energy(id, events, jobs)
  } by {
    work_keeps_account(id, events, jobs, energy)
  }
}

proof fn account_splits(id: Int, events: [Event], jobs: [Pending], pace: Pace, kind: Kind) {
  claim job_count(id, events, jobs)
    == job_count(id, events, hopeful(jobs, pace, kind))
      + job_count(id, [], hopeful(jobs, pace, kind.other()))
      + job_count(id, [], hopeless(jobs, pace))
  claim job_energy(id, events, jobs)
    == job_energy(id, events, hopeful(jobs, pace, kind))
      + job_energy(id, [], hopeful(jobs, pace, kind.other()))
      + job_energy(id, [], hopeless(jobs, pace))

  if jobs.size > 0 { account_splits(id, events, jobs[1..], pace, kind) }
}

proof fn accounts_after_hopeful_work(
  accepted: [Job],
  events: [Event],
  jobs: [Pending],
  pace: Pace,
  kind: Kind,
  energy: Int,
) {
  require accounts_for(accepted, events, jobs)

  spec later = events + work_events(hopeful(jobs, pace, kind), energy)
  spec rest = after_hopeful_work(jobs, pace, kind, energy)
  claim accounts_for(accepted, later, rest)

  queue.work_passes_over_others(jobs, pace, kind, energy)
  prove every id: Int {
    job_count(id, later, rest) == job_count(id, events, jobs)
      and job_energy(id, later, rest) == job_energy(id, events, jobs)
  } by {
    work_keeps_account(id, events, hopeful(jobs, pace, kind), energy)
    account_splits(id, events, jobs, pace, kind)
    account_splits(id, later, rest, pace, kind)
  }
}

proof fn misses_keep_account(
  id: Int,
  events: [Event],
  jobs: [Pending],
  unlimited: [Pending],
  funds: Funds,
  now: Int,
) {
  spec later = events + miss_events(jobs, unlimited, funds, now)

  decreases jobs.size

  claim job_count(id, later, due_after(jobs, now)) == job_count(id, events, jobs)
  claim job_energy(id, later, due_after(jobs, now)) == job_energy(id, events, jobs)

  if jobs.size > 0 {
    misses_keep_account(id, events, jobs[1..], unlimited, funds, now)
  }
}

proof fn accounts_after_misses(
  accepted: [Job],
  events: [Event],
  jobs: [Pending],
  unlimited: [Pending],
  funds: Funds,
  now: Int,
) {
  require accounts_for(accepted, events, jobs)

  spec later = events + miss_events(jobs, unlimited, funds, now)
  claim accounts_for(accepted, later, due_after(jobs, now))

  prove every id: Int {
    job_count(id, later, due_after(jobs, now)) == job_count(id, events, jobs)
      and job_energy(id, later, due_after(jobs, now)) == job_energy(id, events, jobs)
  } by {
    misses_keep_account(id, events, jobs, unlimited, funds, now)
  }
}

proof fn sources_after_adding(jobs: [Pending], accepted: [Job], job: Job, added: Pending) {
  require come_from(jobs, accepted), added == job.as_pending(added.serial)
  claim come_from(with_job(jobs, added), accepted + [job])
}

proof fn sources_after_work(jobs: [Pending], rest: [Pending], accepted: [Job]) {
  require come_from(jobs, accepted), queue.is_no_more_than(rest, jobs)
  claim come_from(rest, accepted)
}

proof fn lazy_work_adds_no_job(start: Scheduler, harvest: Energy) {
  spec rest = start.after_lazy_work(harvest)
  claim come_from(rest, start.accepted)
  claim every job in rest { job.serial < start.submitted and job.deadline > start.now() }

  spec halfway = start.after_critical_work(harvest)
  prove every job in halfway { job.serial < start.submitted and job.deadline > start.now() }
  sources_after_work(start.ready.jobs, halfway, start.accepted)
}

proof fn tick_adds_no_job(start: Scheduler, harvest: Energy) {
  spec jobs = due_after(start.unfinished(harvest), start.now() + 1)
  spec unlimited = due_after(start.unlimited_unfinished(), start.now() + 1)
  claim come_from(jobs, start.accepted)
  claim every job in jobs { job.serial < start.submitted }
  claim every job in unlimited { job.serial < start.submitted }
  claim jobs.size <= start.unlimited.most_pending

  // Without these steps, the proof can fail in a project that imports the package.
  spec rest = start.after_lazy_work(harvest)
  lazy_work_adds_no_job(start, harvest)
  sources_after_work(rest, start.unfinished(harvest), start.accepted)
  unlimited_device.unlimited_work_adds_no_job(
    start.unlimited.queue.jobs, start.unlimited.queue.pace, start.submitted,
  )
}

proof fn work_is_for_jobs(jobs: [Pending], energy: Int) {
  claim every event in work_events(jobs, energy) {
    event is :ran(work) and any job in jobs { job.id == work.id }
  }

  if jobs.size > 0 and energy >= jobs[0].left { work_is_for_jobs(jobs[1..], energy - jobs[0].left) }
}

proof fn work_is_for_ready_jobs(start: Scheduler, harvest: Energy) {
  claim every event in start.next_work(harvest) {
    event is :ran(work) and any job in start.ready.jobs { job.id == work.id }
  }

  work_is_for_jobs(start.hopeful(:critical), start.critical_energy(harvest))
  work_is_for_jobs(start.hopeful(:routine), start.routine_energy(harvest))
  work_is_for_jobs(start.hopeless(), start.energy_to_spare(harvest))
}

proof fn misses_are_due(jobs: [Pending], unlimited: [Pending], funds: Funds, now: Int) {
  claim every event in miss_events(jobs, unlimited, funds, now) {
    event is :missed(miss) and any job in jobs {
      job.id == miss.id and job.deadline <= now and (miss.lacked == :time or not unlimited.has(job))
    }
  }

  claim every event in miss_events(jobs, unlimited, funds, now) {
    if event is :missed(miss) and miss.lacked == :energy {
      any job in jobs {
        job.id == miss.id and job.left == miss.energy_left and not funds.can_pay(job)
      }
    }
  }

  if jobs.size > 0 { misses_are_due(jobs[1..], unlimited, funds, now) }
}

// The jobs get all that they can use, unless what's left fits in the store.
proof fn nothing_is_held_back(
  jobs: [Pending],
  limits: Limits,
  forecast: Forecast,
  available: Int,
  power: Int,
) {
  require power >= 0

  spec used = lazy_energy(jobs, limits, forecast, available, power)
  claim used <= power
  claim used == min(power, backlog_of(jobs)) or available - used <= limits.capacity

  if jobs.size > 0 {
    spec spare = available - lazy.reserve_at(limits, forecast, forecast.now + 1, jobs[0].deadline)
    spec share = max(min(min(spare, power), jobs[0].left), 0)
    nothing_is_held_back(jobs[1..], limits, forecast, available - share, power - share)
  }
}

// Each kind's work comes off its own hopeful jobs.
proof fn lazy_work_shrinks_backlog(start: Scheduler, harvest: Energy) {
  spec pace = start.ready.pace
  spec rest = start.after_lazy_work(harvest)
  spec critical = start.critical_energy(harvest)
  spec routine = start.routine_energy(harvest)
  claim backlog_of(hopeful(rest, pace, :critical))
    == backlog_of(start.hopeful(:critical)) - critical
  claim backlog_of(hopeful(rest, pace, :routine)) == backlog_of(start.hopeful(:routine)) - routine
  claim hopeless(rest, pace) == start.hopeless()

  queue.work_passes_over_others(start.ready.jobs, pace, :critical, critical)
  queue.work_passes_over_others(start.after_critical_work(harvest), pace, :routine, routine)
  queue.work_shrinks_backlog(start.hopeful(:critical), critical)
  queue.work_shrinks_backlog(start.hopeful(:routine), routine)
}

// Each kind gets all that it can use, unless what it leaves fits in the store.
proof fn neither_kind_is_held_back(start: Scheduler, harvest: Energy) {
  spec critical = start.critical_energy(harvest)
  spec routine = start.routine_energy(harvest)
  spec overflow = start.store.charge + harvest - start.capacity
  claim critical + routine <= start.power
  claim critical == min(start.power, backlog_of(start.hopeful(:critical))) or overflow <= critical
  claim routine == min(start.power - critical, backlog_of(start.hopeful(:routine)))
    or overflow <= critical + routine

  nothing_is_held_back(
    start.hopeful(:critical),
    start.limits(:critical),
    start.forecast,
    start.balance(:critical) + harvest,
    start.power,
  )
  nothing_is_held_back(
    start.hopeful(:routine),
    start.limits(:routine),
    start.forecast,
    start.balance(:routine) + harvest - critical,
    start.power - critical,
  )
}

// Sunlight is only left over once all the jobs are hopeless, and then the first can use it all.
proof fn leftover_goes_to_first(start: Scheduler, harvest: Energy) {
  spec used = start.energy_to_use(harvest)
  spec spare = start.energy_to_spare(harvest)
  spec rest = start.after_lazy_work(harvest)
  spec leftover = min(start.store.charge + harvest - used - start.capacity, start.power - used)

  claim if leftover > 0 { rest == start.hopeless() }
  claim if leftover > 0 and rest.size > 0 { spare == leftover < rest[0].left } else { spare == 0 }
  claim backlog_of(rest) == start.backlog() - used and used <= start.power

  neither_kind_is_held_back(start, harvest)
  lazy_work_shrinks_backlog(start, harvest)
  queue.backlog_splits(start.ready.jobs, start.ready.pace)
  queue.backlog_splits(rest, start.ready.pace)
  if leftover > 0 {
    prove hopeful(rest, start.ready.pace, :critical).size == 0
    prove hopeful(rest, start.ready.pace, :routine).size == 0
    prove rest == hopeless(rest, start.ready.pace)
    if rest.size > 0 {
      prove is_hopeless(rest[0], start.ready.pace) and rest[0].deadline > start.ready.pace.now
      prove rest[0].left > start.power
    }
  }
}

proof fn lazy_work_adds_up(start: Scheduler, harvest: Energy) {
  spec events = start.history + start.lazy_work(harvest)
  claim energy_given(events) == energy_given(start.history) + start.energy_to_use(harvest)
  claim energy_missed(events) == energy_missed(start.history)
  claim accounts_for(start.accepted, events, start.after_lazy_work(harvest))

  spec pace = start.ready.pace
  spec critical = start.critical_energy(harvest)
  spec routine = start.routine_energy(harvest)
  spec halfway = start.after_critical_work(harvest)
  spec so_far = start.history + work_events(start.hopeful(:critical), critical)
  work_events_add_up(start.hopeful(:critical), critical)
  work_events_add_up(start.hopeful(:routine), routine)
  queue.work_passes_over_others(start.ready.jobs, pace, :critical, critical)
  prove events == so_far + work_events(hopeful(halfway, pace, :routine), routine)
  accounts_after_hopeful_work(
    start.accepted, start.history, start.ready.jobs, pace, :critical, critical,
  )
  accounts_after_hopeful_work(start.accepted, so_far, halfway, pace, :routine, routine)
}

// The plain rules for a whole tick keep the accounts.
proof fn tick_adds_up(
  start: Scheduler,
  harvest: Energy,
  jobs: [Pending],
  unlimited: [Pending],
  events: [Event],
) {
  require jobs == due_after(start.unfinished(harvest), start.now() + 1)
  require unlimited == due_after(start.unlimited_unfinished(), start.now() + 1)
  require events == start.history + start.next_events(harvest)

  spec used = start.energy_to_use(harvest)
  spec spare = start.energy_to_spare(harvest)

  claim energy_given(events) == energy_given(start.history) + used + spare
  claim backlog_of(jobs) + energy_missed(events)
    == start.backlog() + energy_missed(start.history) - used - spare
  claim accounts_for(start.accepted, events, jobs) and come_from(jobs, start.accepted)
  claim every job in jobs { job.serial < start.submitted }
  claim every job in unlimited { job.serial < start.submitted }
  claim jobs.size <= start.unlimited.most_pending

  spec rest = start.after_lazy_work(harvest)
  spec worked = start.history + start.lazy_work(harvest)
  spec unfinished = start.unfinished(harvest)
  spec unlimited_unfinished = start.unlimited_unfinished()
  spec funds = start.next_funds(harvest)
  leftover_goes_to_first(start, harvest)
  prove work_events(start.hopeless(), spare) == work_events(rest, spare)
  lazy_work_adds_up(start, harvest)
  events_add_up(worked, rest, unlimited_unfinished, spare, funds, start.now() + 1)

  accounts_after_work(start.accepted, worked, rest, spare)
  accounts_after_misses(
    start.accepted,
    worked + work_events(rest, spare),
    unfinished,
    unlimited_unfinished,
    funds,
    start.now() + 1,
  )
  tick_adds_no_job(start, harvest)
}

// The invariants of a tick's two loops. They're proved again for each closure that has claims about
// its events, even when the package is imported, so they're opaque and each step is one lemma.

// What the first hopeful job of a kind among `jobs` may have, once others have had `used`.
spec fn Scheduler.offer(self, kind: Kind, jobs: [Pending], harvest: Energy, used: Int) -> Int {
  job = hopeful(jobs, @ready.pace, kind).first() else return 0
  reserve = lazy.reserve_at(@limits(kind), @forecast, @forecast.now + 1, job.deadline)
  max(min(min(@balance(kind) + harvest - reserve, @power) - used, job.left), 0)
}

// The same for all of that kind's hopeful jobs together.
spec fn Scheduler.whole_offer(
  self,
  kind: Kind,
  jobs: [Pending],
  harvest: Energy,
  used: Int,
) -> Int {
  rest = hopeful(jobs, @ready.pace, kind)
  lazy_energy(rest, @limits(kind), @forecast, @balance(kind) + harvest - used, @power - used)
}

spec fn Scheduler.is_next_share(
  self,
  next: Share?,
  jobs: [Pending],
  harvest: Energy,
  used: Int,
) -> Bool {
  opaque

  kind = if @offer(:critical, jobs, harvest, used) > 0 { Kind.critical } else { Kind.routine }
  share = next else return @offer(kind, jobs, harvest, used) == 0
  share.job.kind == kind
    and hopeful(jobs, @ready.pace, kind).first() == share.job
    and share.energy == @offer(kind, jobs, harvest, used)
}

// From `start`, the jobs have had `used` so far, which left `jobs` and `events`.
spec fn is_partway_through_work(
  start: Scheduler,
  harvest: Energy,
  used: Int,
  jobs: [Pending],
  events: [Event],
) -> Bool {
  opaque

  claim if used == 0 and jobs == start.ready.jobs and events == start.history { result }

  // The scheduler is valid between jobs.
  claim if result { jobs.size <= start.unlimited.most_pending }
  claim if result {
    come_from(jobs, start.accepted) and accounts_for(start.accepted, events, jobs)
  }

  claim if result {
    every job in jobs {
      job.serial < start.submitted and job.deadline > start.forecast.now
    }
  }

  // This is what each kind has yet to get.
  turn = start.critical_energy(harvest)
  critical = max(turn - used, 0)
  routine = start.energy_to_use(harvest) - used - critical

  pace = start.ready.pace
  in_order(jobs)
    and jobs.size <= start.unlimited.most_pending
    and come_from(jobs, start.accepted)
    and accounts_for(start.accepted, events, jobs)
    and every job in jobs {
      job.serial < start.submitted and job.deadline > start.forecast.now
    }
    and critical == start.whole_offer(:critical, jobs, harvest, min(used, turn))
    and routine == start.whole_offer(:routine, jobs, harvest, max(used, turn))
    and after_hopeful_work(
      after_hopeful_work(jobs, pace, :critical, critical),
      pace,
      :routine,
      routine,
    ) == start.after_lazy_work(harvest)
    and events
        + work_events(hopeful(jobs, pace, :critical), critical)
        + work_events(hopeful(jobs, pace, :routine), routine)
      == start.history + start.lazy_work(harvest)
}

// A kind's work is its first job's, and then the same again for what that leaves.
proof fn offer_is_taken(start: Scheduler, kind: Kind, jobs: [Pending], harvest: Energy, used: Int) {
  require in_order(jobs)

  spec pace = start.ready.pace
  spec waiting = hopeful(jobs, pace, kind)
  spec energy = start.offer(kind, jobs, harvest, used)
  spec total = start.whole_offer(kind, jobs, harvest, used)
  spec rest = after_hopeful_work(jobs, pace, kind, energy)
  claim if energy == 0 or energy < waiting[0].left { total == energy }
  claim total == energy + start.whole_offer(kind, rest, harvest, used + energy)
  claim in_order(rest) and hopeful(rest, pace, kind.other()) == hopeful(jobs, pace, kind.other())
  claim after_hopeful_work(rest, pace, kind, total - energy)
    == after_hopeful_work(jobs, pace, kind, total)
  claim if energy > 0 {
    work_events(waiting, total)
      == [Event.ran(Work { id: waiting[0].id, energy, is_finished: energy == waiting[0].left })]
        + work_events(hopeful(rest, pace, kind), total - energy)
  }

  spec limits = start.limits(kind)
  spec available = start.balance(kind) + harvest - used
  spec power = start.power - used
  queue.hopeful_work_keeps_order(jobs, pace, kind, energy)
  queue.hopeful_are_in_order(jobs, pace, kind)
  queue.work_passes_over_others(jobs, pace, kind, energy)
  if waiting.first() is some(job) {
    spec reserve = lazy.reserve_at(limits, start.forecast, start.forecast.now + 1, job.deadline)
    first_job_runs(
      waiting,
      limits,
      start.forecast,
      available,
      power,
      min(min(available - reserve, power), job.left),
    )
    if 0 < energy < job.left {
      prove in_order(after_work(waiting, energy))
      nothing_for_later_jobs(
        after_work(waiting, energy),
        limits,
        start.forecast,
        available - energy,
        power - energy,
        job.deadline,
      )
    }
  }

  queue.work_adds_up(jobs, pace, kind, energy, total - energy)
}

// A routine job is only asked once the critical ones have had all that they'll get.
proof fn kinds_take_turns(
  start: Scheduler,
  harvest: Energy,
  used: Int,
  jobs: [Pending],
  events: [Event],
) {
  require is_partway_through_work(start, harvest, used, jobs, events)
  claim in_order(jobs)
  claim (start.offer(:critical, jobs, harvest, used) > 0) == (used < start.critical_energy(harvest))

  offer_is_taken(start, :critical, jobs, harvest, min(used, start.critical_energy(harvest)))
}

proof fn work_goes_on(
  start: Scheduler,
  harvest: Energy,
  used: Int,
  jobs: [Pending],
  events: [Event],
  share: Share,
) {
  require is_partway_through_work(start, harvest, used, jobs, events)
  require start.is_next_share(share, jobs, harvest, used)

  spec job = share.job
  spec energy = share.energy
  claim hopeful(jobs, start.ready.pace, job.kind).first() == job and energy <= job.left
  claim is_partway_through_work(
    start,
    harvest,
    used + energy,
    after_hopeful_work(jobs, start.ready.pace, job.kind, energy),
    events + [Event.ran(Work { id: job.id, energy, is_finished: energy == job.left })],
  )
  claim if job.kind == :routine and energy < job.left {
    start.energy_to_use(harvest) == used + energy
  }

  kinds_take_turns(start, harvest, used, jobs, events)
  spec pace = start.ready.pace
  spec rest = after_hopeful_work(jobs, pace, job.kind, energy)
  prove every other in rest {
    other.serial < start.submitted and other.deadline > start.forecast.now
  }

  sources_after_work(jobs, rest, start.accepted)
  accounts_after_hopeful_work(start.accepted, events, jobs, pace, job.kind, energy)
  if job.kind == :critical {
    offer_is_taken(start, :critical, jobs, harvest, used)
  } else {
    // The critical jobs have nothing more to get, before or after.
    prove after_hopeful_work(jobs, pace, :critical, 0) == jobs
      and after_hopeful_work(rest, pace, :critical, 0) == rest
    offer_is_taken(start, :routine, jobs, harvest, used)
  }
}

proof fn work_ends(start: Scheduler, harvest: Energy, used: Int, jobs: [Pending], events: [Event]) {
  require is_partway_through_work(start, harvest, used, jobs, events)
  require start.is_next_share(none, jobs, harvest, used) or used == start.energy_to_use(harvest)

  claim used == start.energy_to_use(harvest)
  claim jobs == start.after_lazy_work(harvest) and jobs.size <= start.unlimited.most_pending
  claim events == start.history + start.lazy_work(harvest)
  claim come_from(jobs, start.accepted) and accounts_for(start.accepted, events, jobs)
  claim every job in jobs {
    job.serial < start.submitted and job.deadline > start.forecast.now
  }

  kinds_take_turns(start, harvest, used, jobs, events)
  offer_is_taken(start, :routine, jobs, harvest, used)
}

// What `end_tick` does with the leftover sunlight is the hopeless jobs' work by the plain rules.
proof fn leftover_is_spent(
  start: Scheduler,
  harvest: Energy,
  used: Int,
  jobs: [Pending],
  leftover: Int,
) {
  require used == start.energy_to_use(harvest)
  require jobs == start.after_lazy_work(harvest)
  require leftover
    == min(max(start.store.charge + harvest - used - start.capacity, 0), start.power - used)

  spec spare = start.energy_to_spare(harvest)
  spec events = work_events(start.hopeless(), spare)
  spec could_use = min(start.power, start.backlog())
  claim leftover == 0 or every job in jobs { is_hopeless(job, start.ready.pace) }
  claim after_work(jobs, leftover) == start.unfinished(harvest)
  claim if leftover > 0 and jobs.first() is some(job) {
    spare == leftover
      and events == [Event.ran(Work { id: job.id, energy: leftover, is_finished: false })]
  } else {
    spare == 0 and events.size == 0
  }

  claim used + spare <= could_use
  claim used + spare == could_use or start.store.charge + harvest - used - spare <= start.capacity

  leftover_goes_to_first(start, harvest)
}

spec data Dropping { ready: List<Pending>, unlimited: List<Pending>, history: List<Event> }

// Dropping the rest of the jobs that are due gives the same as dropping them all from `start`.
spec fn Dropping.ends_as(self, start: Dropping, funds: Funds, now: Int) -> Bool {
  opaque

  due_after(@ready, now) == due_after(start.ready, now)
    and due_after(@unlimited, now) == due_after(start.unlimited, now)
    and @history + miss_events(@ready, @unlimited, funds, now)
      == start.history + miss_events(start.ready, start.unlimited, funds, now)
}

proof fn dropping_goes_on(
  start: Dropping,
  funds: Funds,
  now: Int,
  job: Pending,
  rest: [Pending],
  unlimited: [Pending],
  history: [Event],
) {
  require Dropping { ready: [job] + rest, unlimited, history }.ends_as(start, funds, now)
  require in_order([job] + rest), job.deadline <= now

  spec miss = Miss {
    id: job.id,
    energy_left: job.left,
    lacked: if has_job(unlimited, job) or funds.can_pay(job) { :time } else { :energy },
  }

  claim Dropping {
    ready: rest,
    unlimited: queue.not_before(unlimited, job),
    history: history + [Event.missed(miss)],
  }.ends_as(start, funds, now)

  queue.skipped_jobs_are_due(unlimited, job, now)
  first_is_missed(job, rest, unlimited, funds, now)
}

proof fn dropping_ends(
  start: Dropping,
  funds: Funds,
  now: Int,
  ready: [Pending],
  unlimited: [Pending],
  history: [Event],
) {
  require Dropping { ready, unlimited, history }.ends_as(start, funds, now),
    every job in ready { job.deadline > now }
  claim ready == due_after(start.ready, now)
  claim due_after(unlimited, now) == due_after(start.unlimited, now)
  claim history == start.history + miss_events(start.ready, start.unlimited, funds, now)

  no_misses(ready, unlimited, funds, now)
}

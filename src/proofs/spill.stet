// Lemmas about spill: no job is held back from energy that the store can't keep, and what the
// hopeful jobs leave of it goes to the first hopeless one.

part of sunwise

// The jobs get all that they can use, unless what's left fits in the store.
proof fn nothing_is_held_back(
  jobs: [Pending],
  limits: Limits,
  forecast: Forecast,
  available: Int,
  power: Int,
) {
  require power >= 0

  spec used = lazy_energy(jobs, limits, forecast, available, power)
  claim used <= power
  claim used == min(power, backlog_of(jobs)) or available - used <= limits.capacity

  if jobs.size > 0 {
    spec above_reserve =
      available - lazy.reserve_at(limits, forecast, forecast.now + 1, jobs[0].deadline)
    spec share = max(min(min(above_reserve, power), jobs[0].left), 0)
    nothing_is_held_back(jobs[1..], limits, forecast, available - share, power - share)
  }
}

// Each kind's work comes off its own hopeful jobs.
proof fn lazy_work_shrinks_backlog(start: Scheduler, harvest: Energy) {
  spec pace = start.ready.pace
  spec rest = start.after_lazy_work(harvest)
  spec critical = start.critical_energy(harvest)
  spec routine = start.routine_energy(harvest)
  claim backlog_of(hopeful(rest, pace, :critical))
    == backlog_of(start.hopeful(:critical)) - critical
  claim backlog_of(hopeful(rest, pace, :routine)) == backlog_of(start.hopeful(:routine)) - routine
  claim hopeless(rest, pace) == start.hopeless()

  queue.work_passes_over_others(start.ready.jobs, pace, :critical, critical)
  queue.work_passes_over_others(start.after_critical_work(harvest), pace, :routine, routine)
  queue.work_shrinks_backlog(start.hopeful(:critical), critical)
  queue.work_shrinks_backlog(start.hopeful(:routine), routine)
}

// Each kind gets all that it can use, unless what it leaves fits in the store.
proof fn neither_kind_is_held_back(start: Scheduler, harvest: Energy) {
  spec critical = start.critical_energy(harvest)
  spec routine = start.routine_energy(harvest)
  spec overflow = start.store.charge + harvest - start.next_capacity
  claim critical + routine <= start.power
  claim critical == min(start.power, backlog_of(start.hopeful(:critical))) or overflow <= critical
  claim routine == min(start.power - critical, backlog_of(start.hopeful(:routine)))
    or overflow <= critical + routine

  nothing_is_held_back(
    start.hopeful(:critical),
    start.limits(:critical),
    start.forecast,
    start.balance(:critical) + harvest,
    start.power,
  )
  nothing_is_held_back(
    start.hopeful(:routine),
    start.limits(:routine),
    start.forecast,
    start.balance(:routine) + harvest - critical,
    start.power - critical,
  )
}

// Sunlight is only left over once all the jobs are hopeless, and then the first can use it all.
proof fn spill_goes_to_first(start: Scheduler, harvest: Energy) {
  spec used = start.energy_to_use(harvest)
  spec hopeless_energy = start.hopeless_energy(harvest)
  spec rest = start.after_lazy_work(harvest)
  spec for_hopeless =
    min(start.store.charge + harvest - used - start.next_capacity, start.power - used)

  claim if for_hopeless > 0 { rest == start.hopeless() }
  claim if for_hopeless > 0 and rest.size > 0 {
    hopeless_energy == for_hopeless < rest[0].left
  } else {
    hopeless_energy == 0
  }

  claim backlog_of(rest) == start.backlog() - used and used <= start.power

  neither_kind_is_held_back(start, harvest)
  lazy_work_shrinks_backlog(start, harvest)
  queue.backlog_splits(start.ready.jobs, start.ready.pace)
  queue.backlog_splits(rest, start.ready.pace)
  if for_hopeless > 0 {
    prove hopeful(rest, start.ready.pace, :critical).size == 0
    prove hopeful(rest, start.ready.pace, :routine).size == 0
    prove rest == hopeless(rest, start.ready.pace)
    if rest.size > 0 {
      prove is_hopeless(rest[0], start.ready.pace) and rest[0].deadline > start.ready.pace.now
      prove rest[0].left > start.power
    }
  }
}

// What `end_tick` does with `for_hopeless` is the hopeless jobs' work by the plain rules. They get
// all of it, unless there's no such job.
proof fn spill_is_spent(
  start: Scheduler,
  harvest: Energy,
  used: Int,
  jobs: [Pending],
  for_hopeless: Int,
) {
  require used == start.energy_to_use(harvest)
  require jobs == start.after_lazy_work(harvest)
  require for_hopeless
    == min(max(start.store.charge + harvest - used - start.next_capacity, 0), start.power - used)

  spec hopeless_energy = start.hopeless_energy(harvest)
  spec events = work_events(start.hopeless(), hopeless_energy)
  spec could_use = min(start.power, start.backlog())
  claim for_hopeless == 0 or every job in jobs { is_hopeless(job, start.ready.pace) }
  claim after_work(jobs, for_hopeless) == start.unfinished(harvest)
  claim if for_hopeless > 0 and jobs.first() is some(job) {
    hopeless_energy == for_hopeless
      and events == [Event.ran(Work { id: job.id, energy: for_hopeless, is_finished: false })]
  } else {
    hopeless_energy == 0 and events.size == 0
  }

  claim used + hopeless_energy <= could_use
  claim used + hopeless_energy == could_use
    or start.store.charge + harvest - used - hopeless_energy <= start.next_capacity

  spill_goes_to_first(start, harvest)
}

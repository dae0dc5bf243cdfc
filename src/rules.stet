// The plain rules that the scheduler's claims compare it with. They work on lists of jobs in order
// of urgency, and none of this is ever run.

part of sunwise

spec fn Job.as_pending(self, serial: Int) -> Pending {
  Pending { deadline: @deadline, serial, id: @id, left: @energy, kind: @kind }
}

spec fn of_kind(jobs: [Pending], kind: Kind) -> [Pending] { jobs.filter(job => job.kind == kind) }

spec fn Scheduler.hopeful(self, kind: Kind) -> [Pending] { hopeful(@ready.jobs, @ready.pace, kind) }

spec fn Scheduler.hopeless(self) -> [Pending] { hopeless(@ready.jobs, @ready.pace) }

// What `start_time` returns.
spec fn Scheduler.predicted_start(self, deadline: Tick, kind: Kind) -> Tick? {
  lazy.first_above_reserve(@limits(kind), @forecast, @balance(kind), @now(), deadline)
}

// A job's predicted start, unless it will be hopeless as that tick begins.
spec fn Scheduler.start_of(self, job: Pending) -> Tick? {
  start = try @predicted_start(job.deadline, job.kind)
  if is_hopeless(job, Pace { now: start, power: @power }) { none } else { start }
}

// One of the jobs starts then, and none starts sooner. If it's none, none of them starts at all.
spec fn Scheduler.is_earliest_start(self, next: Tick?, jobs: [Pending]) -> Bool {
  (next is none or any job in jobs { @start_of(job) == next }) and every job in jobs {
    if @start_of(job) is some(start) { next is some(tick) and tick <= start }
  }
}

// What a kind's hopeful jobs get in the next tick, once other jobs have had `spent`.
spec fn Scheduler.energy_for(self, kind: Kind, harvest: Energy, spent: Int) -> Int {
  available = @balance(kind) + harvest - spent
  lazy_energy(@hopeful(kind), @limits(kind), @forecast, available, @power - spent)
}

spec fn Scheduler.critical_energy(self, harvest: Energy) -> Int {
  @energy_for(:critical, harvest, 0)
}

spec fn Scheduler.routine_energy(self, harvest: Energy) -> Int {
  @energy_for(:routine, harvest, @critical_energy(harvest))
}

// What the hopeful jobs get in the next tick, all together.
spec fn Scheduler.energy_to_use(self, harvest: Energy) -> Int {
  @critical_energy(harvest) + @routine_energy(harvest)
}

// What the hopeless jobs then get: the energy that would be spilled, within the power that's left.
spec fn Scheduler.hopeless_energy(self, harvest: Energy) -> Int {
  used = @energy_to_use(harvest)
  would_spill = max(@store.charge + harvest - used - @next_capacity, 0)
  min(min(would_spill, @power - used), backlog_of(@hopeless()))
}

// Each job in turn takes what it needs of the power that's left, and of the energy that's above its
// reserve.
spec fn lazy_energy(
  jobs: [Pending],
  limits: Limits,
  forecast: Forecast,
  available: Int,
  power: Int,
) -> Int {
  opaque

  claim 0 <= result <= backlog_of(jobs)

  if jobs.size == 0 { return 0 }
  above_reserve = available - lazy.reserve_at(limits, forecast, forecast.now + 1, jobs[0].deadline)
  share = max(min(min(above_reserve, power), jobs[0].left), 0)
  share + lazy_energy(jobs[1..], limits, forecast, available - share, power - share)
}

// What the store holds at the end of the next tick.
spec fn Scheduler.next_charge(self, harvest: Energy) -> Int {
  min(@store.charge + harvest - @energy_to_use(harvest), @next_capacity)
}

spec fn Scheduler.next_funds(self, harvest: Energy) -> Funds {
  Funds { charge: @next_charge(harvest), emergency_charge: @emergency_charge }
}

spec fn Scheduler.after_critical_work(self, harvest: Energy) -> [Pending] {
  after_hopeful_work(@ready.jobs, @ready.pace, :critical, @critical_energy(harvest))
}

// What's left of the jobs once the hopeful ones have had their shares of the next tick.
spec fn Scheduler.after_lazy_work(self, harvest: Energy) -> [Pending] {
  rest = @after_critical_work(harvest)
  after_hopeful_work(rest, @ready.pace, :routine, @routine_energy(harvest))
}

// What's left of the jobs after the next tick's work. The hopeless ones get energy only once the
// hopeful ones have all finished.
spec fn Scheduler.unfinished(self, harvest: Energy) -> [Pending] {
  after_work(@after_lazy_work(harvest), @hopeless_energy(harvest))
}

// The same on the device with unlimited sunlight.
spec fn Scheduler.unlimited_unfinished(self) -> [Pending] {
  after_unlimited_work(@unlimited.queue.jobs, @unlimited.queue.pace)
}

spec fn Scheduler.lazy_work(self, harvest: Energy) -> [Event] {
  work_events(@hopeful(:critical), @critical_energy(harvest))
    + work_events(@hopeful(:routine), @routine_energy(harvest))
}

spec fn Scheduler.next_work(self, harvest: Energy) -> [Event] {
  @lazy_work(harvest) + work_events(@hopeless(), @hopeless_energy(harvest))
}

// What the next tick reports.
pub spec fn Scheduler.next_events(self, harvest: Energy) -> [Event] {
  @next_work(harvest)
    + miss_events(@unfinished(harvest), @unlimited_unfinished(), @next_funds(harvest), @now() + 1)
}

// What's reported as `energy` is spent on each job in turn.
spec fn work_events(jobs: [Pending], energy: Int) -> [Event] {
  opaque
  if jobs.size == 0 or energy <= 0 { return [] }
  job = jobs[0]
  if energy < job.left {
    return [:ran(Work { id: job.id, energy, is_finished: false })]
  }

  [Event.ran(Work { id: job.id, energy: job.left, is_finished: true })]
    + work_events(jobs[1..], energy - job.left)
}

// What's reported of the unfinished jobs whose deadline has come. A miss lacks time if the job is
// among those that the device with `unlimited` sunlight leaves unfinished, or if the store can pay
// for the rest of it.
spec fn miss_events(jobs: [Pending], unlimited: [Pending], funds: Funds, now: Int) -> [Event] {
  opaque
  if jobs.size == 0 { return [] }
  job = jobs[0]
  rest = miss_events(jobs[1..], unlimited, funds, now)
  if job.deadline > now { return rest }
  lacked = if has_job(unlimited, job) or funds.can_pay(job) { Lack.time } else { Lack.energy }
  [Event.missed(Miss { id: job.id, energy_left: job.left, lacked })] + rest
}

// What's in the store, and how much of that is only for critical jobs.
spec data Funds { charge: Int, emergency_charge: Int }

spec fn Funds.can_pay(self, job: Pending) -> Bool {
  job.left <= if job.kind == :critical { @charge } else { @charge - @emergency_charge }
}

spec fn come_from(pending: [Pending], accepted: [Job]) -> Bool {
  opaque
  every job in pending {
    any source in accepted {
      source.id == job.id and source.deadline == job.deadline and source.kind == job.kind
    }
  }
}

// For each id, the jobs that were accepted are those that have ended and those that are pending,
// and their energy is what they were given, what they missed and what they still need.
spec fn accounts_for(accepted: [Job], events: [Event], pending: [Pending]) -> Bool {
  opaque

  every id: Int {
    accepted.count(job => job.id == id) == job_count(id, events, pending)
      and accepted.sum(job => if job.id == id { Int(job.energy) } else { 0 })
        == job_energy(id, events, pending)
  }
}

spec fn job_count(id: Int, events: [Event], pending: [Pending]) -> Int {
  events.count(event => event.ends(id)) + pending.count(job => job.id == id)
}

spec fn job_energy(id: Int, events: [Event], pending: [Pending]) -> Int {
  events.sum(event => if event.id() == id { event.amount() } else { 0 })
    + pending.sum(job => if job.id == id { Int(job.left) } else { 0 })
}

spec fn Event.id(self) -> Int {
  match self {
    :ran(work) => work.id
    :missed(miss) => miss.id
  }
}

spec fn Event.amount(self) -> Int {
  match self {
    :ran(work) => work.energy
    :missed(miss) => miss.energy_left
  }
}

spec fn Event.ends(self, id: Int) -> Bool {
  match self {
    :ran(work) => work.id == id and work.is_finished
    :missed(miss) => miss.id == id
  }
}

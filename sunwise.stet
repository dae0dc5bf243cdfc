// A deadline scheduler for a device that lives on a solar panel. It delays each job for as long as
// the stored and forecast energy allow, so that there's charge left for urgent jobs, and starts one
// sooner when a full store would waste sunlight.

pub module

part src/replay, src/rules, src/promises, src/guarantee
part src/proofs/accounts, src/proofs/sources, src/proofs/spill, src/proofs/work_loop
part src/proofs/miss_loop, src/proofs/replay, src/proofs/kinds, src/proofs/starts

must only panic explicitly

import ./src/forecast { Forecast, guessed_days }
import ./src/lazy { Balance, Limits, ReserveCache }
import ./src/queue {
  Pace, Pending, Queue, after_hopeful_work, after_work, also_in, backlog_of, due_after, has_job,
  hopeful, hopeless, in_order, is_hopeless, with_job,
}
import ./src/store
import ./src/units { max_energy, max_tick }
import ./src/unlimited_device { UnlimitedDevice, after_unlimited_work }

pub type Energy = units.Energy
pub type PositiveEnergy = units.PositiveEnergy
pub type Tick = units.Tick
pub type SlotCount = forecast.SlotCount
pub type SlotTicks = forecast.SlotTicks
pub type Days = forecast.Days
pub type Store = store.Store

// A job is `:critical` or `:routine`. Critical jobs go first, and only they can spend the emergency
// charge.
pub type Kind = queue.Kind

pub data Config {
  capacity: Energy,
  initial_charge: Energy = 0,

  // The most that jobs can use in one tick, all together.
  power: PositiveEnergy,

  // A day is `slots` slots of `slot_ticks` ticks each, and the forecast has an entry for each slot.
  slot_ticks: SlotTicks,
  slots: SlotCount = 24,

  // An entry of the forecast is the mean of its slot's days, up to this many. Each later day moves
  // it by one part in this many, and by at least one unit, so a long memory needs a fine unit.
  memory_days: Days = 4,

  // A forecast to start from: for each slot, the harvest in one of its ticks.
  guess: List<Energy> = [],

  // The charge that routine jobs leave in the store. The store may start below it.
  emergency_charge: Energy = 0,
}
  where initial_charge <= capacity
    and emergency_charge <= capacity
    and (guess.is_empty() or guess.size == slots)

// A job can use the ticks before its deadline, and not that tick itself. It's *hopeless* once it
// needs more than full power could give it in those. The id is only reported back, so it needn't be
// unique.
pub data Job { id: Int, energy: PositiveEnergy, deadline: Tick, kind: Kind = :routine }

pub type Event = ran(Work) | missed(Miss)

// A job's share of one tick.
pub data Work { id: Int, energy: PositiveEnergy, is_finished: Bool }

// A job that was dropped at its deadline, when it still needed `energy_left`.
pub data Miss { id: Int, energy_left: PositiveEnergy, lacked: Lack }

// A job lacked time if a device with unlimited sunlight would have missed it too, or if the store
// ends its last tick with enough for the rest of it, as when it waited too long on a low forecast.
// A routine job can't count the emergency charge toward that. Otherwise it lacked energy, and
// enough sunlight would have saved it. To keep memory bounded, a job that has really finished may
// count as finished on that device too, as src/unlimited_device.stet explains.
pub type Lack = time | energy

pub data TooLate { deadline: Tick, now: Tick }

TooLate is Shown {
  fn text(self) -> Text {
    "a job that's due by tick {@deadline} can't be submitted at tick {@now}"
  }
}

pub data CapacityTooSmall { capacity: Int, emergency_charge: Energy }

CapacityTooSmall is Shown {
  fn text(self) -> Text {
    "a capacity of {@capacity} can't hold the emergency charge of {@emergency_charge}"
  }
}

pub data CapacityTooLarge { capacity: Int }

CapacityTooLarge is Shown {
  fn text(self) -> Text {
    "a capacity of {@capacity} is above the largest, which is {max_energy}"
  }
}

pub type Scheduler {
  pub readonly store: Store,

  // The capacity from the next tick on, which every decision goes by. `store.capacity` is that of
  // the last tick, and only `book_tick` brings it up to date. Until then the store may hold more
  // than this, so that the next tick's jobs can use the excess.
  next_capacity: Energy,
  power: PositiveEnergy,
  emergency_charge: Energy,
  forecast: Forecast,
  critical_reserves: ReserveCache,
  routine_reserves: ReserveCache,
  ready: Queue,

  // The same jobs under unlimited sunlight, which gives each miss its cause.
  unlimited: UnlimitedDevice,
  submitted: Int,

  // Every job and every event so far, for the proofs. They take no memory.
  accepted: ProofOnly<List<Job>>,
  history: ProofOnly<List<Event>>,
}
  claim @store.harvested <= @forecast.now * max_energy
  claim @emergency_charge <= @next_capacity
  claim @critical_reserves.is_right(Limits { capacity: @next_capacity, power: @power }, @forecast)
  claim @routine_reserves.is_right(
    Limits { capacity: @next_capacity - @emergency_charge, power: @power },
    @forecast,
  )
  claim every job in @ready.jobs { job.serial < @submitted }
  claim every job in @unlimited.queue.jobs { job.serial < @submitted }
  claim @ready.pace == Pace { now: @forecast.now, power: @power }
  claim @unlimited.queue.pace == @ready.pace and @unlimited.queue.all_due_after(@forecast.now)
  claim @ready.all_due_after(@forecast.now) and come_from(@ready.jobs, @accepted)
  // Each job is either pending or has ended exactly once, and its energy adds up.
  claim accounts_for(@accepted, @history, @ready.jobs)
  // The jobs that it holds don't grow with time, or with those that have ended.
  claim @ready.jobs.size <= @unlimited.most_pending

pub fn Scheduler.new(config: Config) -> Scheduler {
  claim result.now() == 0 and result.backlog() == 0 and result.events().size == 0
  claim result.jobs().size == 0 and result.unlimited.most_pending == 0
  claim result.forecast.slot_ticks == config.slot_ticks
    and result.forecast.expected.size == config.slots
  claim every slot, expected in result.forecast.expected {
    expected == (config.guess.get(slot) else 0)
  }

  claim result.forecast.memory_days == config.memory_days
  claim every slot, days in result.forecast.days_seen { days == guessed_days(config.guess, slot) }

  claim result.store.capacity == config.capacity and result.power == config.power
  claim result.next_capacity == config.capacity
    and result.emergency_charge == config.emergency_charge
  claim result.store.charge == config.initial_charge
  claim result.store.initial_charge == config.initial_charge
  claim result.store.harvested == 0 and result.store.used == 0 and result.store.spilled == 0

  Scheduler {
    store: Store.new(config.capacity, config.initial_charge),
    next_capacity: config.capacity,
    power: config.power,
    emergency_charge: config.emergency_charge,
    forecast: Forecast.new(config.slots, config.slot_ticks, config.memory_days, config.guess),
    critical_reserves: ReserveCache.new(),
    routine_reserves: ReserveCache.new(),
    ready: Queue.new(config.power),
    unlimited: UnlimitedDevice.new(config.power),
    submitted: 0,
    accepted: proof_only([]),
    history: proof_only([]),
  }
}

// The tick that runs next.
pub fn Scheduler.now(self) -> Tick { @forecast.now }

// How many jobs have neither finished nor been missed.
pub fn Scheduler.pending(self) -> Size {
  claim result == @ready.jobs.size

  @ready.size()
}

// What has been learned so far: for each slot of the day, the harvest in one of its ticks.
pub fn Scheduler.expected_harvest(self) -> [Energy] { @forecast.expected }

// When a job of this kind with this deadline would start, if the forecast came true and no other
// job ran first. It's none if no energy that it may spend is expected by then. Each tick decides
// afresh, so a job starts sooner or later than this if the sunlight is more or less than expected.
pub fn Scheduler.start_time(self, deadline: Tick, kind: Kind = :routine) -> Tick? {
  spec kept = if kind == :routine { @emergency_charge } else { 0 }

  claim if result is some(start) { @now() <= start < deadline }
  claim lazy.is_start_time(result, @limits(kind), @forecast, @balance(kind), deadline)
  claim result == @predicted_start(deadline, kind)
  claim (result is none)
    == (deadline <= @now() or lazy.balance_by(@forecast, @store.charge, deadline) <= kept)
  claim if result is some(start) {
    if @store.charge <= @next_capacity {
      lazy.waiting_is_free(@limits(kind), @forecast, @balance(kind), start, deadline)
    } else {
      start == @now()
    }
  }

  claim never allocates
  claim terminates

  lazy.start_time(@limits(kind), @forecast, @balance(kind), deadline)
}

// The earliest predicted start of any job that won't be hopeless as that tick begins, or none if
// there's no such job. If a kind's most urgent job won't start, this goes through that kind's jobs.
pub fn Scheduler.next_start(self) -> Tick? {
  claim @is_earliest_start(result, @ready.jobs)
  claim never allocates
  claim terminates

  critical = @next_start_of(:critical) else return @next_start_of(:routine)
  routine = @next_start_of(:routine) else return critical
  min(critical, routine)
}

// A later deadline never starts sooner, so this is the start of the most urgent job that has one.
fn Scheduler.next_start_of(self, kind: Kind) -> Tick? {
  claim @is_earliest_start(result, @hopeful(kind))

  // This is only a shortcut. The first job usually starts, and then the rest needn't be searched.
  first = try @ready.first_hopeful(kind)
  if @start_time(first.deadline, kind) is some(start) and start <= first.latest_start(@power) {
    proof most_urgent_starts_first(self, kind, first)
    return start
  }

  job = try @most_urgent_that_starts(kind)
  proof most_urgent_starts_first(self, kind, job)
  @start_time(job.deadline, kind)
}

// This goes through all of a kind's jobs, since their heap puts only the first in its place.
fn Scheduler.most_urgent_that_starts(self, kind: Kind) -> Pending? {
  claim if result is some(job) { @hopeful(kind).has(job) and @start_of(job) is not none }
  claim every other in @hopeful(kind) {
    @start_of(other) is none or (result is some(job) and job.deadline <= other.deadline)
  }

  var soonest: Pending? = none
  jobs = @ready.unordered(kind)
  for at, job in jobs {
    // `soonest` will start, and no job so far that will is due before it.
    invariant if soonest is some(best) { jobs.has(best) and @start_of(best) is not none }
    invariant every other in jobs[..at] {
      @start_of(other) is none or (soonest is some(best) and best.deadline <= other.deadline)
    }

    if soonest is some(best) and best.deadline <= job.deadline { continue }
    if @will_start(job) { soonest = job }
  }

  soonest
}

// This is quicker than finding its start time, since it asks about just one tick.
fn Scheduler.will_start(self, job: Pending) -> Bool {
  claim result == (@start_of(job) is not none)

  latest = job.latest_start(@power)
  latest >= @now()
    and lazy.starts_by(@limits(job.kind), @forecast, @balance(job.kind), latest, job.deadline)
}

// Adds a job that's ready from now on.
pub fn Scheduler.submit(edit self, job: Job) fails TooLate {
  claim fails == (job.deadline <= @now())
  claim if fails TooLate { deadline, now } { deadline == job.deadline and now == @now() }
  claim if fails { identical(self, old self) }
  claim if succeeds { @backlog() == (old self).backlog() + job.energy }
  claim if succeeds {
    @ready.jobs == with_job(old @ready.jobs, job.as_pending(old @submitted))
  }

  // The device with unlimited sunlight gets the job too, and keeps within its limit.
  spec all = with_job(old @unlimited.queue.jobs, job.as_pending(old @submitted))
  claim if succeeds {
    @unlimited.queue.jobs
      == if all.size > 2 * @unlimited.most_pending { also_in(all, @ready.jobs) } else { all }
  }

  claim @now() == (old self).now() and identical(@store, old @store)
  claim identical(@forecast, old @forecast) and @power == old @power
  claim @next_capacity == old @next_capacity and @emergency_charge == old @emergency_charge
  claim @events() == (old self).events()
  claim if succeeds { @jobs() == (old self).jobs() + [job] }
  claim @unlimited.most_pending == max(old @unlimited.most_pending, @pending())

  if job.deadline <= @now() { fail TooLate { deadline: job.deadline, now: @now() } }
  pending = Pending {
    deadline: job.deadline,
    serial: @submitted,
    id: job.id,
    left: job.energy,
    kind: job.kind,
  }

  proof accounts_after_adding(@accepted, @history, @ready.jobs, job, pending)
  proof sources_after_adding(@ready.jobs, @accepted, job, pending)
  @accepted = proof_only(@accepted + [job])
  @ready.add(pending)
  @unlimited.add(pending, @ready)
  @submitted += 1
}

// Changes the capacity from the next tick on, and predicted starts follow it at once. If the store
// holds more than that, the excess is like sunlight on a full store: that tick's jobs may use it,
// and the rest is spilled. This takes any Int, so that a wild reading is refused and doesn't panic.
pub fn Scheduler.set_capacity(edit self, capacity: Int) fails CapacityTooSmall | CapacityTooLarge {
  claim fails == (capacity < @emergency_charge or capacity > max_energy)
  claim if fails CapacityTooSmall { capacity: refused, emergency_charge } {
    refused == capacity and emergency_charge == @emergency_charge and capacity < emergency_charge
  }

  claim if fails CapacityTooLarge { capacity: refused } {
    refused == capacity and capacity > max_energy
  }

  claim if succeeds { @next_capacity == capacity }
  claim if fails or capacity == old @next_capacity { identical(self, old self) }

  // Nothing else changes, and the type's claims keep the saved reserves right.
  claim identical(self, Scheduler {
    ..old self,
    next_capacity: @next_capacity,
    critical_reserves: @critical_reserves,
    routine_reserves: @routine_reserves,
  })

  claim never allocates
  claim terminates

  if capacity < @emergency_charge {
    fail CapacityTooSmall { capacity, emergency_charge: @emergency_charge }
  }

  if capacity > max_energy { fail CapacityTooLarge { capacity } }
  if capacity == @next_capacity { return }
  @next_capacity = capacity

  // The saved reserves were for the old capacity.
  @critical_reserves = ReserveCache.new()
  @routine_reserves = ReserveCache.new()
}

// Runs one tick, in which the panel gave `harvest`. It reports each job that ran: the critical
// ones, then the routine ones, and a hopeless one last. Then it reports each one that has run out
// of ticks. It allocates nothing, unless `report` does.
pub inline fn Scheduler.tick(edit self, harvest: Energy, report: fn(Event)) {
  require @now() < max_tick

  spec could_use = min(old @power, (old self).backlog())
  spec total = (old self).energy_to_use(harvest) + (old self).hopeless_energy(harvest)

  claim @now() == (old self).now() + 1 and @store.harvested == old @store.harvested + harvest
  claim @store.capacity == @next_capacity and @power == old @power
  claim @next_capacity == old @next_capacity and @emergency_charge == old @emergency_charge
  claim @store.initial_charge == old @store.initial_charge and @jobs() == (old self).jobs()
  claim 0 <= @store.used - old @store.used <= could_use
  claim @unlimited.most_pending == old @unlimited.most_pending

  // The reserves come from the forecast as it was before this tick. The tick's own harvest counts
  // only as energy to spend, and it's all that the forecast then learns from.
  claim @store.used == old @store.used + total
  claim @forecast.follows(old @forecast, harvest)

  // The store ends up as it would have without the hopeless jobs.
  claim @store.charge == (old self).next_charge(harvest)

  // Sunlight is spilled only if the store is full, and the jobs have had all that they could use.
  claim if @store.spilled != old @store.spilled {
    @store.charge == @next_capacity and @store.used - old @store.used == could_use
  }

  // No job outlives its deadline, and one that isn't finished stays until then.
  claim @ready.all_due_after(@now())
  claim @ready.jobs == due_after((old self).unfinished(harvest), @now())

  // The device with unlimited sunlight does the same whatever the harvest.
  claim @unlimited.queue.jobs == due_after((old self).unlimited_unfinished(), @now())

  claim @events() == (old self).events() + (old self).next_events(harvest)

  // The events add up to the store's accounts, and to the work that left the queue.
  claim energy_given(@events()) == energy_given((old self).events()) + total
  claim @backlog() + energy_missed(@events())
    == (old self).backlog() + energy_missed((old self).events()) - total

  var used = @run_jobs(harvest, report)

  // A hopeless job gets only the energy that would be spilled, within the power that's left.
  would_spill = max(@store.charge + harvest - used - @next_capacity, 0)
  for_hopeless = min(would_spill, @power - used)
  proof spill_is_spent(old self, harvest, used, @ready.jobs, for_hopeless)
  if @ready.end_tick(for_hopeless) is some(job) {
    used += for_hopeless
    tell(:ran(Work { id: job.id, energy: for_hopeless, is_finished: false }), edit @history, report)
  }

  prove @history == old @history + (old self).next_work(harvest)
  @unlimited.tick()
  store.book_tick(edit @store, harvest, used, @next_capacity)

  // This comes after the work, so that the reserves came from earlier ticks alone.
  @forecast.observe(harvest)
  proof lazy.cache_stays_right(
    @critical_reserves,
    (old self).limits(:critical),
    old @forecast,
    @forecast,
    harvest,
  )
  proof lazy.cache_stays_right(
    @routine_reserves,
    (old self).limits(:routine),
    old @forecast,
    @forecast,
    harvest,
  )
  drop_missed(edit @ready, edit @unlimited, @store.charge, @emergency_charge, edit @history, report)
  proof tick_adds_up(old self, harvest, @ready.jobs, @history)
  proof tick_adds_no_job(old self, harvest, @ready.jobs, @unlimited.queue.jobs)
}

// Gives each hopeful job in turn the energy that's above its reserve, and returns the total.
fn Scheduler.run_jobs(edit self, harvest: Energy, report: fn(Event)) -> Energy {
  // These have their own lines, since `stet add` only uses a short claim to remove a guard.
  claim result <= @store.charge + harvest
  claim result <= @power

  claim result == (old self).energy_to_use(harvest)
  claim @ready.jobs == (old self).after_lazy_work(harvest)
  claim @history == old @history + (old self).lazy_work(harvest)

  var used: Energy = 0
  while @next_share(harvest, used) is some(Share { job, energy }) {
    // The jobs have kept within both the energy and the power.
    invariant used <= min(@store.charge + harvest, @power)

    // The queue and the events are those of the plain rules, as far as `used` has got.
    invariant is_partway_through_work(old self, harvest, used, @ready.jobs, @history)
    decreases @power - used

    proof work_goes_on(old self, harvest, used, @ready.jobs, @history, Share { job, energy })
    @ready.work(job.kind, energy)
    used += energy
    tell(:ran(Work { id: job.id, energy, is_finished: energy == job.left }), edit @history, report)

    // This only saves asking for another share. A job that's left unfinished stops the rest of its
    // kind, since a later deadline never has a smaller reserve. After a routine job, that's all of
    // them. After a critical one, a routine job that's due sooner may still run.
    if job.kind == :routine and energy < job.left { break }
  }

  proof work_ends(old self, harvest, used, @ready.jobs, @history)
  used
}

data Share { job: Pending, energy: PositiveEnergy }

// The job that runs next, once others have had `used` in this tick, and what it gets.
inline fn Scheduler.next_share(edit self, harvest: Energy, used: Energy) -> Share? {
  claim (old self).is_next_share(result, @ready.jobs, harvest, used)

  @first_share(:critical, harvest, used) else @first_share(:routine, harvest, used)
}

// It's none if the kind has no hopeful job, or if its first has to wait.
inline fn Scheduler.first_share(edit self, kind: Kind, harvest: Energy, used: Energy) -> Share? {
  job = try @ready.first_hopeful(kind)

  // With `kind` here, the compiler would set up each kind's reserve even in a tick without its
  // jobs.
  limits = @limits(job.kind)
  edit reserves = if kind == :critical { @critical_reserves } else { @routine_reserves }
  reserve = reserves.after_this_tick(limits, @forecast, job.deadline)
  energy = min(min(@balance(kind) + harvest - reserve, @power) - used, job.left)
  if energy > 0 { Share { job, energy } } else { none }
}

// This takes only some fields, since a Scheduler isn't valid while it has jobs that are due.
fn drop_missed(
  edit ready: Queue,
  edit unlimited: UnlimitedDevice,
  charge: Energy,
  emergency_charge: Energy,
  edit history: ProofOnly<List<Event>>,
  report: fn(Event),
) {
  spec now = old ready.pace.now
  spec funds = Funds { charge, emergency_charge }

  proved require unlimited.queue.pace == ready.pace
  claim ready.pace == old ready.pace and unlimited.queue.pace == ready.pace
  claim ready.jobs == due_after(old ready.jobs, now)
  claim unlimited.queue.jobs == due_after(old unlimited.queue.jobs, now)
  claim history == old history + miss_events(old ready.jobs, old unlimited.queue.jobs, funds, now)

  spec start = Dropping { ready: ready.jobs, unlimited: unlimited.queue.jobs, history }
  while ready.pop_due() is some(job) {
    invariant Dropping { ready: ready.jobs, unlimited: unlimited.queue.jobs, history }.ends_as(
      start, funds, now,
    )
    decreases ready.size()

    proof dropping_goes_on(start, funds, now, job, ready.jobs, unlimited.queue.jobs, history)
    is_missed_too = unlimited.misses_too(job)
    could_pay = job.left <= charge - off_limits(job.kind, emergency_charge)
    lacked = if is_missed_too or could_pay { Lack.time } else { Lack.energy }
    tell(:missed(Miss { id: job.id, energy_left: job.left, lacked }), edit history, report)
  }

  proof dropping_ends(start, funds, now, ready.jobs, unlimited.queue.jobs, history)
  unlimited.drop_due()
}

inline fn tell(event: Event, edit history: ProofOnly<List<Event>>, report: fn(Event)) {
  history = proof_only(history + [event])
  report(event)
}

// The charge that a job of this kind has to leave in the store.
fn off_limits(kind: Kind, emergency_charge: Energy) -> Energy {
  if kind == :critical { 0 } else { emergency_charge }
}

// A job is scheduled as if the store were only the part that it may spend.
fn Scheduler.limits(self, kind: Kind) -> Limits {
  claim result.power == @power
  claim result.capacity
    == if kind == :critical { @next_capacity } else { @next_capacity - @emergency_charge }

  Limits { capacity: @next_capacity - off_limits(kind, @emergency_charge), power: @power }
}

fn Scheduler.balance(self, kind: Kind) -> Balance {
  claim result == if kind == :critical { @store.charge } else { @store.charge - @emergency_charge }

  @store.charge - off_limits(kind, @emergency_charge)
}

// The energy that the pending jobs still need.
pub spec fn Scheduler.backlog(self) -> Int { @ready.backlog() }

// All the jobs that `submit` has accepted so far, in order.
pub spec fn Scheduler.jobs(self) -> [Job] { @accepted }

// All the events that ticks have reported so far, in order.
pub spec fn Scheduler.events(self) -> [Event] { @history }

pub spec fn energy_given(events: [Event]) -> Int {
  events.sum(event => if event is :ran(work) { Int(work.energy) } else { 0 })
}

pub spec fn energy_missed(events: [Event]) -> Int {
  events.sum(event => if event is :missed(miss) { Int(miss.energy_left) } else { 0 })
}

// The rule of lazy scheduling (Moser, Brunelli, Thiele and Benini, 2007), in whole ticks.
//
// A job's *reserve* at a tick is the least charge with which the device, given the forecast
// sunlight, could do as much work from then until the job's deadline as it could with a full store.
// The job may only spend what's above its reserve. Charge below it loses nothing by waiting, so
// it's kept for more urgent jobs. Going backward from 0 at the deadline,
//
//     reserve(tick) = clamp(reserve(tick + 1) + power - expected(tick), 0, capacity)
//
// The upper limit is what starts a job sooner when the store fills. Unlike the paper's formula,
// this also holds when the panel gives more than the device can use.

part proofs/lazy

must only panic explicitly

import ./forecast { Forecast, SlotTicks, same_next_day }
import ./units { Energy, PositiveEnergy, Tick, max_energy }

pub data Limits { capacity: Energy, power: PositiveEnergy }

// The charge that a job may spend. It's negative if the store is below what the job has to leave in
// it, and sunlight then makes up the difference first.
pub type Balance = Int where -max_energy <= it <= max_energy

// The formula above, one tick at a time.
pub spec fn reserve_at(limits: Limits, forecast: Forecast, tick: Int, deadline: Int) -> Int {
  carried_back(limits, forecast, tick, deadline, 0)
}

// The reserve at `from`, if the one at `to` is `later`.
spec fn carried_back(limits: Limits, forecast: Forecast, from: Int, to: Int, later: Int) -> Int {
  opaque

  decreases to - from
  claim if 0 <= later <= limits.capacity { 0 <= result <= limits.capacity }

  if from >= to { return later }
  next = carried_back(limits, forecast, from + 1, to, later)
  within(next + limits.power - forecast.expected_at(from), 0, limits.capacity)
}

spec fn within(n: Int, low: Int, high: Int) -> Int { max(low, min(n, high)) }

// The work that a device which never holds back would get done in the ticks from..to.
spec fn most_work(limits: Limits, forecast: Forecast, balance: Int, from: Int, to: Int) -> Int {
  decreases to - from

  if from >= to { return 0 }
  available = balance + forecast.expected_at(from)
  used = within(available, 0, limits.power)
  used + most_work(limits, forecast, min(available - used, limits.capacity), from + 1, to)
}

// The formula gives the right reserve. Charge above it allows no more work by the deadline, and
// each unit that's missing below it loses a unit of work.
pub proof fn reserve_is_just_enough(
  limits: Limits,
  forecast: Forecast,
  charge: Int,
  from: Int,
  deadline: Int,
) {
  require 0 <= charge <= limits.capacity
  decreases deadline - from
  claim most_work(limits, forecast, limits.capacity, from, deadline)
      - most_work(limits, forecast, charge, from, deadline)
    == max(reserve_at(limits, forecast, from, deadline) - charge, 0)

  if from < deadline {
    spec gain = forecast.expected_at(from) - limits.power
    reserve_is_just_enough(
      limits,
      forecast,
      within(charge + gain, 0, limits.capacity),
      from + 1,
      deadline,
    )
    reserve_is_just_enough(
      limits,
      forecast,
      within(limits.capacity + gain, 0, limits.capacity),
      from + 1,
      deadline,
    )
  }
}

// Returns the reserve at the start of the tick `from`. It reads the table at most twice, however
// far off the deadline is.
pub fn reserve(limits: Limits, forecast: Forecast, from: Tick, deadline: Tick) -> Energy {
  claim result <= limits.capacity
  claim result == reserve_at(limits, forecast, from, deadline)

  if from >= deadline { return 0 }

  // Every day has the same forecast, so the odd ticks at the end are like those at the start.
  day_ticks = forecast.day_ticks()
  days = (deadline - from) / day_ticks
  odd_ticks = (deadline - from) % day_ticks
  after_days = span(limits, forecast, from, from + odd_ticks).apply(0)
  if days == 0 { return after_days }

  day = span(limits, forecast, from, from + day_ticks)
  proof whole_days(limits, forecast, day, from, days, odd_ticks)
  Energy((i128(days - 1) * day.shortfall + day.apply(after_days)).clamp(day.low, day.high))
}

// The reserve at the end of the current slot, for the deadline that was last asked about. The table
// only changes when a slot ends, and `from` then changes too, so this can't go stale. Use each
// cache with just one forecast and one set of limits.
pub type ReserveCache { from: Tick = 0, deadline: Tick = 0, reserve: Energy = 0 }

pub fn ReserveCache.new() -> ReserveCache { ReserveCache {} }

// What's saved is either right, or for a slot that has ended and so can't be asked about again.
pub spec fn ReserveCache.is_right(self, limits: Limits, forecast: Forecast) -> Bool {
  opaque
  @from <= forecast.now + forecast.ticks_left
    and (@from <= forecast.now or @reserve == reserve_at(limits, forecast, @from, @deadline))
}

// Returns the reserve at the end of the current tick, usually without reading the whole table.
pub fn ReserveCache.after_this_tick(
  edit self,
  limits: Limits,
  forecast: Forecast,
  deadline: Tick,
) -> Energy {
  proved require @is_right(limits, forecast)
  claim result <= limits.capacity
  claim result == reserve_at(limits, forecast, forecast.now + 1, deadline)
  claim @is_right(limits, forecast)

  next = forecast.now + 1
  if next >= deadline { return 0 }

  from = min(forecast.now + forecast.ticks_left, deadline)
  if from != @from or deadline != @deadline {
    self = ReserveCache { from, deadline, reserve: reserve(limits, forecast, from, deadline) }
  }

  proof {
    carried_in_two(limits, forecast, next, from, deadline, 0)
    carried_steadily(
      limits,
      forecast,
      next,
      from - next,
      forecast.expected[forecast.slot],
      @reserve,
    )
  }

  in_slot = shortfall(limits, from - next, forecast.expected[forecast.slot])
  (@reserve + in_slot).clamp(0, limits.capacity)
}

// Returns the first tick in which there would be energy above the reserve, if the forecast came
// true and nothing were spent until then. Returns none if there'd be no energy by the deadline.
pub fn start_time(limits: Limits, forecast: Forecast, balance: Balance, deadline: Tick) -> Tick? {
  claim if result is some(start) { forecast.now <= start < deadline }
  claim is_start_time(result, limits, forecast, balance, deadline)
  claim (result is none)
    == (deadline <= forecast.now or balance_by(forecast, balance, deadline) <= 0)

  // Waiting until then spills nothing, and allows as much work as starting now would.
  claim if result is some(start) and balance <= limits.capacity {
    waiting_is_free(limits, forecast, balance, start, deadline)
  }

  total_so_far = forecast.total_before(forecast.now)

  // What's above the reserve never shrinks as time passes, so bisection finds where it begins.
  var low: Tick = forecast.now, high: Tick = deadline
  while low < high {
    invariant forecast.now <= low and high <= deadline
    invariant every tick in forecast.now..low {
      not is_above_reserve(limits, forecast, balance, tick, deadline)
    }

    invariant high == deadline or is_above_reserve(limits, forecast, balance, high, deadline)
    decreases high - low

    tick = low + (high - low) / 2
    available = forecast.total_before(tick + 1) - total_so_far + balance
    if available > reserve(limits, forecast, tick + 1, deadline) {
      high = tick
    } else {
      proof within_reserve_earlier(limits, forecast, balance, tick, deadline)
      low = tick + 1
    }
  }

  proof if low < deadline {
    start_needs_energy(limits, forecast, balance, low, deadline)
    if balance <= limits.capacity { waits_for_free(limits, forecast, balance, low, deadline) }
  } else if forecast.now < deadline {
    start_needs_energy(limits, forecast, balance, deadline - 1, deadline)
  }

  if low < deadline { low } else { none }
}

// Whether the start time is no later than this tick.
pub fn starts_by(
  limits: Limits,
  forecast: Forecast,
  balance: Balance,
  tick: Tick,
  deadline: Tick,
) -> Bool {
  require forecast.now <= tick < deadline
  claim result == any start in forecast.now..=tick {
    is_above_reserve(limits, forecast, balance, start, deadline)
  }

  available = forecast.total_before(tick + 1) - forecast.total_before(forecast.now) + balance
  has_started = available > reserve(limits, forecast, tick + 1, deadline)
  proof if not has_started {
    within_reserve_earlier(limits, forecast, balance, tick, deadline)
  }

  has_started
}

// It's the first tick with energy above the reserve, or none if there's no such tick.
pub spec fn is_start_time(
  start: Tick?,
  limits: Limits,
  forecast: Forecast,
  balance: Int,
  deadline: Int,
) -> Bool {
  if start is some(tick) and not is_above_reserve(limits, forecast, balance, tick, deadline) {
    return false
  }

  every tick in forecast.now..(start else deadline) {
    not is_above_reserve(limits, forecast, balance, tick, deadline)
  }
}

// The first tick with energy above the reserve, of those in from..deadline.
pub spec fn first_above_reserve(
  limits: Limits,
  forecast: Forecast,
  balance: Int,
  from: Tick,
  deadline: Tick,
) -> Tick? {
  opaque

  decreases deadline - from
  claim if result is some(start) {
    from <= start < deadline and is_above_reserve(limits, forecast, balance, start, deadline)
  }

  claim every tick in from..(result else deadline) {
    not is_above_reserve(limits, forecast, balance, tick, deadline)
  }

  if from >= deadline { return none }
  if is_above_reserve(limits, forecast, balance, from, deadline) { return from }
  first_above_reserve(limits, forecast, balance, from + 1, deadline)
}

// The balance at the start of a tick, if the forecast came true and nothing were spent or spilled.
pub spec fn balance_by(forecast: Forecast, balance: Int, tick: Int) -> Int {
  balance + forecast.expected_between(forecast.now, tick)
}

// By the end of this tick, that balance would be above the reserve.
pub spec fn is_above_reserve(
  limits: Limits,
  forecast: Forecast,
  balance: Int,
  tick: Int,
  deadline: Int,
) -> Bool {
  balance_by(forecast, balance, tick + 1) > reserve_at(limits, forecast, tick + 1, deadline)
}

pub spec fn waiting_is_free(
  limits: Limits,
  forecast: Forecast,
  balance: Int,
  start: Int,
  deadline: Int,
) -> Bool {
  saved = balance_by(forecast, balance, start)
  saved <= limits.capacity
    and most_work(limits, forecast, saved, start, deadline)
      == most_work(limits, forecast, balance, forecast.now, deadline)
}

// How the reserve at the start of some ticks follows from the one at their end. Any number of the
// steps above make a single step of the same shape.
data Span { shortfall: Shortfall, low: Energy, high: Energy } where low <= high

// What running at full power takes beyond the harvest. More than the capacity, either way, has the
// same effect as the capacity does.
type Shortfall = Int where -max_energy <= it <= max_energy

fn Span.apply(self, reserve: Energy) -> Energy { (reserve + @shortfall).clamp(@low, @high) }

spec fn Span.stands_for(self, limits: Limits, forecast: Forecast, from: Int, to: Int) -> Bool {
  @high <= limits.capacity and every later in 0..=limits.capacity {
    carried_back(limits, forecast, from, to, later) == within(later + @shortfall, @low, @high)
  }
}

fn span(limits: Limits, forecast: Forecast, from: Tick, to: Tick) -> Span {
  require from <= to
  claim result.stands_for(limits, forecast, from, to)

  capacity = limits.capacity
  var so_far = Span { shortfall: 0, low: 0, high: capacity }
  spec var left: Int = to - from
  forecast.each_part(from, to, (ticks, expected) => {
    // The span covers the parts that have been visited.
    invariant so_far.stands_for(limits, forecast, from, to - left)

    spec done = to - left
    spec earlier = so_far
    prove done + ticks <= to and forecast.is_steady(done, done + ticks, expected)
    added = shortfall(limits, ticks, expected)
    so_far = Span {
      shortfall: (so_far.shortfall + added).clamp(-capacity, capacity),
      low: so_far.apply(0),
      high: so_far.apply(capacity),
    }

    proof span_grows(limits, forecast, earlier, so_far, from, done, ticks, expected)
    spec left -= ticks

    // Once the two meet, later ticks make no difference.
    so_far.low < so_far.high
  })

  proof if so_far.low == so_far.high {
    span_is_settled(limits, forecast, so_far, from, to - left, to)
  }

  so_far
}

fn shortfall(limits: Limits, ticks: Tick, expected: Energy) -> Shortfall {
  Shortfall((i128(ticks) * (limits.power - expected)).clamp(-limits.capacity, limits.capacity))
}

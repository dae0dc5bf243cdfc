// Lemmas about reserves.

part of lazy

proof fn carried_in_two(
  limits: Limits,
  forecast: Forecast,
  from: Int,
  middle: Int,
  to: Int,
  later: Int,
) {
  require from <= middle <= to
  claim carried_back(limits, forecast, from, to, later) == carried_back(
    limits,
    forecast,
    from,
    middle,
    carried_back(limits, forecast, middle, to, later),
  )
}

// Ticks that all expect the same harvest can be taken in one step.
proof fn carried_steadily(
  limits: Limits,
  forecast: Forecast,
  from: Int,
  ticks: Int,
  expected: Int,
  later: Int,
) {
  require ticks >= 0,
    0 <= later <= limits.capacity,
    forecast.is_steady(from, from + ticks, expected)
  decreases ticks
  claim carried_back(limits, forecast, from, from + ticks, later)
    == within(later + ticks * (limits.power - expected), 0, limits.capacity)

  if ticks > 0 {
    carried_steadily(limits, forecast, from + 1, ticks - 1, expected, later)
  }
}

proof fn span_grows(
  limits: Limits,
  forecast: Forecast,
  before: Span,
  after: Span,
  from: Int,
  to: Int,
  ticks: Int,
  expected: Int,
) {
  spec capacity = limits.capacity
  spec added = within(ticks * (limits.power - expected), -capacity, capacity)

  require from <= to, ticks >= 0, before.stands_for(limits, forecast, from, to)
  require forecast.is_steady(to, to + ticks, expected)
  require after.shortfall == within(before.shortfall + added, -capacity, capacity)
  require after.low == before.apply(0), after.high == before.apply(capacity)

  claim after.stands_for(limits, forecast, from, to + ticks)

  prove every later in 0..=capacity {
    carried_back(limits, forecast, from, to + ticks, later)
      == within(later + after.shortfall, after.low, after.high)
  } by {
    carried_in_two(limits, forecast, from, to, to + ticks, later)
    carried_steadily(limits, forecast, to, ticks, expected, later)
  }
}

proof fn span_is_settled(
  limits: Limits,
  forecast: Forecast,
  span: Span,
  from: Int,
  middle: Int,
  to: Int,
) {
  require from <= middle <= to,
    span.low == span.high,
    span.stands_for(limits, forecast, from, middle)
  claim span.stands_for(limits, forecast, from, to)

  prove every later in 0..=limits.capacity {
    carried_back(limits, forecast, from, to, later) == span.low
  } by {
    carried_in_two(limits, forecast, from, middle, to, later)
  }
}

proof fn carried_a_day_later(limits: Limits, forecast: Forecast, from: Int, to: Int) {
  require from >= 0
  decreases to - from

  spec day = forecast.day_ticks()
  claim reserve_at(limits, forecast, from + day, to + day) == reserve_at(limits, forecast, from, to)

  if from < to {
    same_next_day(forecast, from)
    carried_a_day_later(limits, forecast, from + 1, to)
  }
}

// After the first, each whole day adds the same shortfall, until the reserve reaches a limit.
proof fn whole_days(
  limits: Limits,
  forecast: Forecast,
  day: Span,
  from: Int,
  days: Int,
  odd_ticks: Int,
) {
  spec length = forecast.day_ticks()

  require from >= 0,
    days >= 1,
    odd_ticks >= 0,
    day.stands_for(limits, forecast, from, from + length)
  decreases days

  spec first =
    within(reserve_at(limits, forecast, from, from + odd_ticks) + day.shortfall, day.low, day.high)
  claim reserve_at(limits, forecast, from, from + days * length + odd_ticks)
    == within(first + (days - 1) * day.shortfall, day.low, day.high)

  spec sooner = from + (days - 1) * length + odd_ticks
  carried_in_two(limits, forecast, from, from + length, sooner + length, 0)
  carried_a_day_later(limits, forecast, from, sooner)
  if days > 1 { whole_days(limits, forecast, day, from, days - 1, odd_ticks) }
}

pub proof fn cache_stays_right(
  cache: ReserveCache,
  limits: Limits,
  before: Forecast,
  after: Forecast,
  harvest: Energy,
) {
  require cache.is_right(limits, before), after.follows(before, harvest)
  claim cache.is_right(limits, after)
}

proof fn within_reserve_earlier(
  limits: Limits,
  forecast: Forecast,
  balance: Balance,
  tick: Int,
  deadline: Int,
) {
  require forecast.now <= tick < deadline,
    not is_above_reserve(limits, forecast, balance, tick, deadline)
  decreases tick
  claim every earlier in forecast.now..=tick {
    not is_above_reserve(limits, forecast, balance, earlier, deadline)
  }

  if tick > forecast.now {
    within_reserve_earlier(limits, forecast, balance, tick - 1, deadline)
  }
}

proof fn start_needs_energy(
  limits: Limits,
  forecast: Forecast,
  balance: Balance,
  tick: Int,
  deadline: Int,
) {
  require forecast.now <= tick < deadline
  claim if is_above_reserve(limits, forecast, balance, tick, deadline) {
    balance_by(forecast, balance, deadline) > 0
  }

  claim if not is_above_reserve(limits, forecast, balance, deadline - 1, deadline) {
    balance_by(forecast, balance, deadline) <= 0
  }
}

proof fn waits_for_free(
  limits: Limits,
  forecast: Forecast,
  balance: Balance,
  start: Int,
  deadline: Int,
) {
  require forecast.now <= start < deadline, balance <= limits.capacity
  require every tick in forecast.now..start {
    not is_above_reserve(limits, forecast, balance, tick, deadline)
  }

  decreases start
  claim waiting_is_free(limits, forecast, balance, start, deadline)

  if start > forecast.now {
    waits_for_free(limits, forecast, balance, start - 1, deadline)
    spec saved = balance_by(forecast, balance, start)
    reserve_is_just_enough(limits, forecast, max(saved, 0), start, deadline)
  }
}

// A later deadline never has a smaller reserve.
pub proof fn reserve_grows(limits: Limits, forecast: Forecast, from: Int, sooner: Int, later: Int) {
  require sooner <= later
  decreases sooner - from
  claim reserve_at(limits, forecast, from, sooner) <= reserve_at(limits, forecast, from, later)

  if from < sooner { reserve_grows(limits, forecast, from + 1, sooner, later) }
}

// A job never waits for more charge than it has the ticks to spend.
pub proof fn reserve_can_be_spent(limits: Limits, forecast: Forecast, from: Int, deadline: Int) {
  require from <= deadline
  decreases deadline - from
  claim reserve_at(limits, forecast, from, deadline) <= limits.power * (deadline - from)

  if from < deadline { reserve_can_be_spent(limits, forecast, from + 1, deadline) }
}

// Learns how much sunlight to expect at each time of day. It also keeps the time, since each tick
// gives it exactly one measurement.

part proofs/forecast

must only panic explicitly

import ./units { Energy, Tick, max_energy, max_tick }

// Together these keep the length of a day within a Tick.
pub type SlotCount = Int where 1 <= it <= 1 << 20
pub type SlotTicks = Int where 1 <= it <= 1 << 40

pub type Days = Int where 1 <= it <= max_tick

pub type Forecast {
  // The harvest that's expected in one tick of each slot of the day. Slot 0 begins at tick 0.
  pub readonly expected: List<Energy>,
  pub readonly slot_ticks: SlotTicks,
  pub readonly now: Tick,

  // The slot that `now` is in, and how many of its ticks haven't been measured yet.
  pub readonly slot: Size,
  pub readonly ticks_left: SlotTicks,
  slot_harvest: i128,

  // How many days the current slot has had, up to `memory_days`. The slots end in turn, so one
  // count serves them all, and it goes up when the last of them ends.
  first_days: Tick,

  // Each slot's total over its first `memory_days` days.
  first_totals: List<i128>,
  pub readonly memory_days: Days,

  // The harvest of each tick so far.
  pub readonly past: ProofOnly<List<Energy>>,

  // Each slot's days: its guess, if there is one, and then its mean on each day that it has ended.
  pub readonly days_seen: ProofOnly<List<List<Energy>>>,
}
  claim @slot < @expected.size <= 1 << 20 and @ticks_left <= @slot_ticks
  claim 0 <= @slot_harvest <= (@slot_ticks - @ticks_left) * max_energy
  claim @slot == slot_of(@now, @slot_ticks, @expected.size)
  claim @ticks_left == @slot_ticks - @now % @slot_ticks
  claim @past.size == @now and @slot_harvest == @past[@now - @now % @slot_ticks..].sum()
  claim @days_seen.size == @expected.size and @first_totals.size == @expected.size
  // The slots before the current one have ended today, so they've had a day that `first_days`
  // doesn't count yet.
  claim every slot, days in @days_seen {
    @first_days == min(days.size - Int(slot < @slot), @memory_days)
      and (days.size > @memory_days or @first_totals[slot] == days.sum())
  }
  // Until a slot has more days than the memory, its entry is their mean, rounded down.
  claim every slot, days in @days_seen {
    if 1 <= days.size <= @memory_days { @expected[slot] == days.sum() / days.size }
  }

// With no `guess`, a slot expects nothing until it has been seen. A guess counts as one day's
// measurements.
pub fn Forecast.new(
  slots: SlotCount,
  slot_ticks: SlotTicks,
  memory_days: Days,
  guess: [Energy],
) -> Forecast {
  require guess.is_empty() or guess.size == slots
  claim result.now == 0 and result.slot_ticks == slot_ticks and result.expected.size == slots
  claim every slot, expected in result.expected { expected == (guess.get(slot) else 0) }
  claim every slot, days in result.days_seen { days == guessed_days(guess, slot) }
  claim result.memory_days == memory_days

  expected = if guess.is_empty() { List<Energy>.filled(slots, 0) } else { copy guess }
  Forecast {
    expected,
    slot_ticks,
    now: 0,
    slot: 0,
    ticks_left: slot_ticks,
    slot_harvest: 0,
    first_days: if guess.is_empty() { 0 } else { 1 },
    first_totals: expected.map(entry => i128(entry)),
    memory_days,
    past: proof_only([]),
    days_seen: proof_only(range_list(0, slots).map(slot => guessed_days(guess, slot))),
  }
}

// Takes the harvest of the tick `now`, and moves on to the next. The table changes only when a slot
// ends.
pub fn Forecast.observe(edit self, harvest: Energy) {
  require @now < max_tick
  claim @follows(old self, harvest)

  proof next_tick(@now, @slot_ticks, @expected.size)
  @now += 1
  @past = proof_only(@past + [harvest])
  @slot_harvest += harvest
  if @ticks_left > 1 {
    @ticks_left -= 1
    return
  }

  mean = Energy(@slot_harvest / @slot_ticks)
  @days_seen = proof_only(@days_seen.with_item_at(@slot, @days_seen[@slot] + [mean]))
  if @first_days < @memory_days {
    @first_totals[@slot] += mean
    @expected[@slot] = Energy(@first_totals[@slot] / (@first_days + 1))
  } else {
    @expected[@slot] = blend(@expected[@slot], mean, @memory_days)
  }

  @slot_harvest = 0
  @ticks_left = @slot_ticks
  @slot += 1
  if @slot == @expected.size {
    @slot = 0
    @first_days = min(@first_days + 1, @memory_days)
  }
}

// This is `earlier`, one tick on. If that ended a slot, the mean of what was just measured in it is
// its latest day. Unless that's one of its first days, the entry has moved toward that mean. No
// other entry has changed.
pub spec fn Forecast.follows(self, earlier: Forecast, harvest: Energy) -> Bool {
  if @now != earlier.now + 1 or @past != earlier.past + [harvest] { return false }
  if @slot_ticks != earlier.slot_ticks or @expected.size != earlier.expected.size { return false }
  if @memory_days != earlier.memory_days { return false }
  if earlier.ticks_left > 1 {
    return @ticks_left == earlier.ticks_left - 1
      and @expected == earlier.expected
      and @days_seen == earlier.days_seen
  }

  slot = earlier.slot
  mean = @past[@now - @slot_ticks..].sum() / @slot_ticks
  is_first = earlier.days_seen[slot].size < @memory_days
  (is_first or moves_toward(earlier.expected[slot], @expected[slot], mean))
    and @expected == earlier.expected.with_item_at(slot, @expected[slot])
    and @days_seen == earlier.days_seen.with_item_at(slot, earlier.days_seen[slot] + [mean])
}

pub spec fn guessed_days(guess: [Energy], slot: Int) -> List<Energy> {
  if guess.get(slot) is some(entry) { [entry] } else { [] }
}

spec fn slot_of(tick: Int, slot_ticks: Int, slots: Int) -> Int {
  if slot_ticks < 1 or slots < 1 { 0 } else { tick / slot_ticks % slots }
}

spec fn moves_toward(from: Int, to: Int, goal: Int) -> Bool {
  from < to <= goal or goal <= to < from or from == to == goal
}

pub spec fn Forecast.slot_at(self, tick: Int) -> Int { slot_of(tick, @slot_ticks, @expected.size) }

// The harvest that the table, as it is now, gives for one tick.
pub spec fn Forecast.expected_at(self, tick: Int) -> Int { @expected.get(@slot_at(tick)) else 0 }

pub spec fn Forecast.expected_between(self, from: Int, to: Int) -> Int {
  range_list(from, to).sum(tick => @expected_at(tick))
}

// Every tick in from..to expects the same harvest.
pub spec fn Forecast.is_steady(self, from: Int, to: Int, harvest: Int) -> Bool {
  every tick in from..to { @expected_at(tick) == harvest }
}

pub fn Forecast.day_ticks(self) -> Tick {
  claim result >= 1 and result == @expected.size * @slot_ticks

  @expected.size * @slot_ticks
}

// The harvest that the table, as it is now, gives for the ticks 0..end.
pub fn Forecast.total_before(self, end: Tick) -> i128 {
  claim 0 <= result <= i128(end) * max_energy
  claim result == @expected_between(0, end)

  proof total_by_slots(self, end)

  // Without this, it takes a long search to show that the sums fit.
  proof totals_are_bounded(self, end)
  whole_slots = end / @slot_ticks
  days = whole_slots / @expected.size
  slot = whole_slots % @expected.size
  by_slot = sum_of(@expected) * days + sum_of(@expected[..slot])
  by_slot * @slot_ticks + i128(@expected[slot]) * (end % @slot_ticks)
}

fn sum_of(amounts: [Energy]) -> i128 {
  claim 0 <= result <= i128(amounts.size) * max_energy
  claim result == amounts.sum()

  var total: i128 = 0
  for amount in amounts { total += amount }

  total
}

// Splits the ticks in from..to at the ends of slots. It gives `visit` each part's length and the
// harvest that's expected in one tick of it, in order, for as long as `visit` returns true.
pub fn Forecast.each_part(self, from: Tick, to: Tick, visit: fn(SlotTicks, Energy) -> Bool) {
  var slot = from / @slot_ticks % @expected.size
  var in_slot: SlotTicks = @slot_ticks - from % @slot_ticks
  var left = to - from
  while left > 0 {
    invariant if left > 0 {
      slot == @slot_at(to - left) and in_slot == @slot_ticks - (to - left) % @slot_ticks
    }

    decreases left

    ticks = min(in_slot, left)
    if not visit(ticks, @expected[slot]) { return }
    left -= ticks
    in_slot = @slot_ticks
    slot = if slot + 1 == @expected.size { 0 } else { slot + 1 }
  }
}

// Moves an estimate toward a measurement. The step is rounded up, or the estimate would stall short
// of it, and a panel under snow would be expected to give a trickle forever.
fn blend(estimate: Energy, measured: Energy, weight: Days) -> Energy {
  claim min(estimate, measured) <= result <= max(estimate, measured)
  claim if estimate != measured { result != estimate }

  step = (measured - estimate).abs().ceil_div(weight)
  if measured > estimate { estimate + step } else { estimate - step }
}

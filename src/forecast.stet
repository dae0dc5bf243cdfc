// Learns how much sunlight to expect at each time of day. It also keeps the time, since each tick
// gives it exactly one measurement.

must only panic explicitly

import ./units { Energy, Tick, max_energy, max_tick }

// Together these keep the length of a day within a Tick.
pub type SlotCount = Int where 1 <= it <= 1 << 20
pub type SlotTicks = Int where 1 <= it <= 1 << 40

pub type Days = Int where 1 <= it <= max_tick

pub type Forecast {
  // The harvest that's expected in one tick of each slot of the day. Slot 0 begins at tick 0.
  pub readonly expected: List<Energy>,
  pub readonly slot_ticks: SlotTicks,
  pub readonly now: Tick,

  // The slot that `now` is in, and how many of its ticks haven't been measured yet.
  pub readonly slot: Size,
  pub readonly ticks_left: SlotTicks,
  slot_harvest: i128,

  // Today counts for one part in `weight`, which grows by one each day until it's `memory_days`.
  weight: Days,
  memory_days: Days,
}
  claim @slot < @expected.size <= 1 << 20 and @ticks_left <= @slot_ticks
  claim 0 <= @slot_harvest <= (@slot_ticks - @ticks_left) * max_energy

// With no `guess`, a slot expects nothing until it has been seen. A guess counts as one day's
// measurements.
pub fn Forecast.new(
  slots: SlotCount,
  slot_ticks: SlotTicks,
  memory_days: Days,
  guess: [Energy],
) -> Forecast {
  require guess.is_empty() or guess.size == slots
  claim result.now == 0

  Forecast {
    expected: if guess.is_empty() { List<Energy>.filled(slots, 0) } else { copy guess },
    slot_ticks,
    now: 0,
    slot: 0,
    ticks_left: slot_ticks,
    slot_harvest: 0,
    weight: if guess.is_empty() { 1 } else { min(2, memory_days) },
    memory_days,
  }
}

// Takes the harvest of the tick `now`, and moves on to the next. The table changes only when a slot
// ends.
pub fn Forecast.observe(edit self, harvest: Energy) {
  require @now < max_tick
  claim @now == old @now + 1

  @now += 1
  @slot_harvest += harvest
  if @ticks_left > 1 {
    @ticks_left -= 1
    return
  }

  @expected[@slot] = blend(@expected[@slot], Energy(@slot_harvest / @slot_ticks), @weight)
  @slot_harvest = 0
  @ticks_left = @slot_ticks
  @slot += 1
  if @slot == @expected.size {
    @slot = 0
    @weight = min(@weight + 1, @memory_days)
  }
}

pub fn Forecast.day_ticks(self) -> Tick {
  claim result >= 1

  @expected.size * @slot_ticks
}

// The harvest that the table, as it is now, gives for the ticks 0..end.
pub fn Forecast.total_before(self, end: Tick) -> i128 {
  claim 0 <= result <= i128(end) * max_energy

  whole_slots = end / @slot_ticks
  days = whole_slots / @expected.size
  slot = whole_slots % @expected.size
  by_slot = sum_of(@expected) * days + sum_of(@expected[..slot])
  by_slot * @slot_ticks + i128(@expected[slot]) * (end % @slot_ticks)
}

fn sum_of(amounts: [Energy]) -> i128 {
  claim 0 <= result <= i128(amounts.size) * max_energy

  var total: i128 = 0
  for amount in amounts { total += amount }

  total
}

// Splits the ticks in from..to at the ends of slots. It gives `visit` each part's length and the
// harvest that's expected in one tick of it, in order, for as long as `visit` returns true.
pub fn Forecast.each_part(self, from: Tick, to: Tick, visit: fn(SlotTicks, Energy) -> Bool) {
  var slot = from / @slot_ticks % @expected.size
  var in_slot: SlotTicks = @slot_ticks - from % @slot_ticks
  var left = to - from
  while left > 0 {
    decreases left

    ticks = min(in_slot, left)
    if not visit(ticks, @expected[slot]) { return }
    left -= ticks
    in_slot = @slot_ticks
    slot = if slot + 1 == @expected.size { 0 } else { slot + 1 }
  }
}

// Moves an estimate toward a measurement. The step is rounded up, or the estimate would stall short
// of it, and a panel under snow would be expected to give a trickle forever.
fn blend(estimate: Energy, measured: Energy, weight: Days) -> Energy {
  claim min(estimate, measured) <= result <= max(estimate, measured)
  claim if estimate != measured { result != estimate }

  step = (measured - estimate).abs().ceil_div(weight)
  if measured > estimate { estimate + step } else { estimate - step }
}

// Lemmas about slots and days.

part of forecast

proof fn next_tick(tick: Int, slot_ticks: Int, slots: Int) {
  require tick >= 0, slot_ticks >= 1, slots >= 1

  spec slot = slot_of(tick, slot_ticks, slots)
  claim if tick % slot_ticks + 1 < slot_ticks {
    (tick + 1) % slot_ticks == tick % slot_ticks + 1
      and slot_of(tick + 1, slot_ticks, slots) == slot
  } else {
    (tick + 1) % slot_ticks == 0
      and slot_of(tick + 1, slot_ticks, slots) == if slot + 1 == slots { 0 } else { slot + 1 }
  }
}

// The sum of one tick from each of the first `count` slots, going round the table.
spec fn slots_total(entries: [Energy], count: Int) -> Int {
  if entries.size == 0 or count < 0 { return 0 }
  entries.sum() * (count / entries.size) + entries[..count % entries.size].sum()
}

proof fn one_more_slot(entries: [Energy], count: Int) {
  require entries.size >= 1, count >= 0
  claim slots_total(entries, count + 1)
    == slots_total(entries, count) + entries[count % entries.size]

  // Unless this is the table's last slot, the next one is in the same day.
  if count % entries.size + 1 < entries.size {
    division_is_unique(count + 1, entries.size, count / entries.size, count % entries.size + 1)
  }
}

proof fn total_by_slots(forecast: Forecast, end: Int) {
  require end >= 0
  decreases end

  spec length = forecast.slot_ticks
  claim forecast.expected_between(0, end)
    == slots_total(forecast.expected, end / length) * length
      + forecast.expected_at(end) * (end % length)

  if end > 0 {
    spec last = end - 1
    total_by_slots(forecast, last)
    prove forecast.expected_between(0, end)
      == forecast.expected_between(0, last) + forecast.expected_at(last)
    if last % length + 1 == length { one_more_slot(forecast.expected, last / length) }
  }
}

proof fn slots_total_is_bounded(entries: [Energy], count: Int) {
  require entries.size >= 1, count >= 0
  decreases count
  claim 0 <= slots_total(entries, count) <= count * max_energy

  if count > 0 {
    slots_total_is_bounded(entries, count - 1)
    one_more_slot(entries, count - 1)
  }
}

proof fn totals_are_bounded(forecast: Forecast, end: Int) {
  require end >= 0
  claim 0 <= slots_total(forecast.expected, end / forecast.slot_ticks) <= end * max_energy
  claim 0 <= forecast.expected_between(0, end) <= end * max_energy

  slots_total_is_bounded(forecast.expected, end / forecast.slot_ticks)
}

pub proof fn same_next_day(forecast: Forecast, tick: Int) {
  require tick >= 0

  spec slots = forecast.expected.size
  spec length = forecast.slot_ticks
  claim forecast.expected_at(tick + slots * length) == forecast.expected_at(tick)

  // That's one more whole day, and the same slot.
  division_is_unique(tick / length + slots, slots, tick / length / slots + 1, tick / length % slots)
}

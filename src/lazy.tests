import random
import ./units { max_tick }

fn table_of(expected: [Energy], slot_ticks: SlotTicks = 1) -> Forecast {
  Forecast.new(expected.size, slot_ticks, 1, expected)
}

test "in the dark, the reserve is what full power would take, up to a full store" {
  limits = Limits { capacity: 35, power: 10 }
  expect [0, 1, 2, 3, 4, 5].map(from => reserve(limits, table_of([0]), from, 5))
    == [35, 35, 30, 20, 10, 0]
}

test "sun that comes after a dark spell doesn't pay for it" {
  limits = Limits { capacity: 100, power: 10 }
  expect reserve(limits, table_of([0, 0, 500, 0]), 0, 4) == 20
  expect reserve(limits, table_of([500, 0, 0, 0]), 0, 4) == 0
}

test "the farthest deadline and the largest amounts are worked out exactly" {
  limits = Limits { capacity: max_energy, power: max_energy }
  expect reserve(limits, table_of([0], 1 << 40), 0, max_tick) == max_energy
  expect reserve(limits, table_of([max_energy]), 0, max_tick) == 0

  // This falls short by 1 in each day of four ticks.
  almost = table_of([max_energy, max_energy - 1, max_energy, max_energy])
  expect reserve(limits, almost, 0, max_tick) == max_tick / 4
}

// The definition, one tick at a time.
fn plain_reserve(limits: Limits, forecast: Forecast, from: Tick, deadline: Tick) -> Int {
  var needed = 0
  for tick in reverse from..deadline {
    expected = forecast.expected[tick / forecast.slot_ticks % forecast.expected.size]
    needed = (needed + limits.power - expected).clamp(0, limits.capacity)
  }

  needed
}

test "it agrees with the definition on every small table" {
  for code in 0..5 * 5 * 5 {
    for slot_ticks in 1..=2 {
      forecast = table_of([code % 5, code / 5 % 5, code / 25], slot_ticks)
      for capacity in [0, 1, 3, 7, 40] {
        limits = Limits { capacity, power: 2 }
        for from in 0..6 {
          for deadline in from..26 {
            expect reserve(limits, forecast, from, deadline)
              == plain_reserve(limits, forecast, from, deadline)
          }
        }
      }
    }
  }
}

test "it agrees with the definition on amounts of any size" (
  limits: Limits,
  first: Energy,
  rest: List<Energy>,
  slot_ticks: u8,
  from: u16,
  ticks: u8,
) {
  forecast = table_of([first] + rest, Int(slot_ticks) % 5 + 1)
  deadline = Int(from) + ticks
  expect reserve(limits, forecast, from, deadline)
    == plain_reserve(limits, forecast, from, deadline)
}

test "the cache stays right as the table learns and the deadline changes" {
  var rng = random.new(1)
  for _ in 0..300 {
    limits = Limits { capacity: rng.below(60), power: 1 + rng.below(6) }
    var forecast = Forecast.new(1 + rng.below(4), 1 + rng.below(5), 2, [])
    var cache = ReserveCache.new(), deadline = 0
    for now in 0..80 {
      if deadline <= now or rng.chance(0.1) { deadline = now + 1 + rng.below(50) }
      expect cache.after_this_tick(limits, forecast, deadline)
        == plain_reserve(limits, forecast, now + 1, deadline)
      forecast.observe(rng.below(10))
    }
  }
}

// How the table is learned from the days that have passed.

import sunwise { Config, Energy, Scheduler }
import ./runs { device }

// The table's one entry after each day, where a day has the same sun in all of its ticks.
fn entries_after(config: Config, days: [Energy]) -> List<Energy> {
  var scheduler = Scheduler.new(config), entries = List<Energy>()
  for harvest in days {
    for _ in 0..config.slot_ticks {
      scheduler.tick(harvest, _ => {})
    }

    entries.push(scheduler.expected_harvest()[0])
  }

  entries
}

test "with a long memory, the first days count equally in any order" {
  config = Config { ..device(), memory_days: 365 }
  dark_last = List<Energy>.filled_by(150, day => if day < 100 { 50 } else { 0 })
  dark_by_turns = List<Energy>.filled_by(150, day => if day % 3 == 2 { 0 } else { 50 })
  expect entries_after(config, dark_last).last() == 33
  expect entries_after(config, dark_last.reversed()).last() == 33
  expect entries_after(config, dark_by_turns).last() == 33
}

test "a guess is the first of the four days, and the fifth moves the entry by a quarter" {
  expect entries_after(Config { ..device(), guess: [10] }, [13, 12, 12, 20]) == [11, 11, 11, 14]
}

test "a long memory fades much sooner in a coarse unit than in a fine one" {
  config = Config { ..device(), memory_days: 365 }
  dark = List<Energy>.filled(50, 0)
  coarse = entries_after(config, List<Energy>.filled(365, 50) + dark)
  expect (coarse[364], coarse[365], coarse[414]) == (50, 49, 0)

  fine = entries_after(config, List<Energy>.filled(365, 50_000) + dark)
  expect (fine[364], fine[365], fine[414]) == (50_000, 49_863, 43_565)
}

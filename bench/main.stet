// Times a year of one-second ticks, and a flood of jobs.

import random
import sunwise { Config, Energy, PlannedJob, replay }

const day = 86_400

fn sunlight(days: Int) -> List<Energy> {
  List<Energy>.filled_by(days * day, tick => {
    is_snowed_on = tick / day % 20 >= 16
    if is_snowed_on { 0 } else { max(18_000 - (tick % day - day / 2).abs(), 0) }
  })
}

// One job arrives every `gap` ticks. Together they need about as much as the sun gives.
fn jobs(ticks: Int, gap: Int, longest_wait: Int) -> List<PlannedJob> {
  var rng = random.new(1)
  List.filled_by(ticks / gap, index => {
    release = index * gap
    deadline = release + 1 + rng.below(longest_wait)
    PlannedJob { release, deadline, energy: 1 + rng.below(6000 * gap) }
  })
}

fn time(name: Str, trace: [Energy], planned: [PlannedJob]) {
  config = Config { capacity: 2_000_000_000, power: 10_000, slots: 48, slot_ticks: day / 48 }
  start = Clock.monotonic()
  report = replay(config, planned, trace)
  elapsed = Clock.monotonic() - start

  finished = report.outcomes.count(outcome => outcome is :finished(_))
  Console.print("{name}: {finished} of {planned.size} jobs finished, {report.store.used} used")
  Console.print("  {elapsed.ms()} ms, or {elapsed.micros() * 1000 / trace.size} ns a tick")
}

fn main() {
  year = sunlight(365)
  time("a year, with a job each minute", year, jobs(year.size, 60, 3600))
  time("a year, with a job each day", year, jobs(year.size, day, 7 * day))

  month = year[..30 * day]
  time("a month, with a job each second", month, jobs(month.size, 1, 30 * day))
}

// Twelve days of a frost sensor, with snow on its panel for four of them. A tick is a minute, and
// energy is in millijoules.

import sunwise { Config, Energy, Event, Job, Kind, Scheduler, Tick }

const day_ticks = 24 * 60

const device = Config {
  capacity: 20_000,
  initial_charge: 12_000,
  emergency_charge: 4800,  // Two alarms come between the snowfall and the thaw.
  power: 600,
  slot_ticks: 60,
}

// How much of a clear day's light reaches the panel on each day, in percent.
const weather = [100, 90, 60, 100, 40, 2, 0, 0, 3, 70, 100, 90]

table Task | energy: Int | minutes: Int | kind: Kind {
  reading  | 40          | 5            | :routine
  upload   | 9000        | 20 * 60      | :routine
  alarm    | 2400        | 10           | :critical
}

fn Task.job_at(self, now: Tick) -> Job {
  Job { id: Int(self), energy: @energy, deadline: now + @minutes, kind: @kind }
}

// The scheduler isn't told about any of these in advance.
fn tasks_at(day: Int, minute: Int) -> List<Task> {
  var tasks = List<Task>()
  if minute % 30 == 0 { tasks.push(:reading) }
  if minute == 3 * 60 { tasks.push(:upload) }
  if minute == 5 * 60 and day % 3 == 0 { tasks.push(:alarm) }
  tasks
}

// The light rises from 7:00 to noon, and is gone by 17:00.
fn sunlight(day: Int, minute: Int) -> Energy {
  max(300 - (minute - 12 * 60).abs(), 0) * weather[day] / 400
}

fn clock(tick: Tick) -> Text {
  "{(tick % day_ticks / 60).zero_pad(2)}:{(tick % 60).zero_pad(2)}"
}

// Real firmware would give a job its energy here. This only says how the larger jobs ended.
fn news(event: Event, now: Tick) -> Text? {
  match event {
    :ran(work) => {
      task = Task.all[work.id]
      if work.is_finished and task != :reading { "{task} done at {clock(now)}" } else { none }
    }
    :missed(miss) => {
      task = Task.all[miss.id]
      if task != :reading { "{task} lacked {miss.lacked}" } else { none }
    }
  }
}

fn main() {
  var scheduler = Scheduler.new(device)

  Console.print("day   sun  charge  readings")
  for day, percent in weather {
    var lines = List<Text>(), readings = 0
    for minute in 0..day_ticks {
      now = scheduler.now()
      for task in tasks_at(day, minute) { scheduler.submit(task.job_at(now)) }

      scheduler.tick(sunlight(day, minute), event => {
        if event is :ran(work) and work.is_finished and work.id == Int(Task.reading) {
          readings += 1
        }

        if news(event, now) is some(line) { lines.push(line) }
      })
    }

    columns = [
      "{day + 1}".pad_start(3),
      "{percent}%".pad_start(4),
      "{scheduler.store.charge}".pad_start(6),
      "{readings}/48".pad_start(8),
      lines.join(", "),
    ]
    Console.print(columns.join("  "))
  }

  store = scheduler.store
  stored = store.charge - store.initial_charge
  Console.print(
    "{store.harvested} harvested = {stored} stored + {store.used} used + {store.spilled} spilled"
  )
}

// The next start, which a device may sleep until.

import sunwise { Config, Kind, PlannedJob }
import ./runs { finished, missed, needs, run, scheduler_with }

const device = Config { capacity: 100, power: 10, slots: 1, slot_ticks: 60 }

test "a job that gets no energy in time doesn't hide the start of the one behind it" {
  kind = each(Kind.all)
  config = Config { ..device, slots: 2, slot_ticks: 5, guess: [0, 10] }
  jobs = [PlannedJob { ..needs(10, 5), kind }, PlannedJob { ..needs(10, 10), kind }]
  trace: List<sunwise.Energy> = [0, 0, 0, 0, 0, 10]
  var scheduler = scheduler_with(config, jobs)
  for harvest in trace {
    expect scheduler.next_start() == 5
    scheduler.tick(harvest, _ => {})
  }

  expect run(config, jobs, trace).events == [(4, missed(0, 10, :energy)), (5, finished(1, 10))]
}

const low = Config { ..device, initial_charge: 10, guess: [0] }

test "a job that will be hopeless by its predicted start has no next start" {
  scheduler = scheduler_with(low, [needs(30, 10)])
  expect scheduler.next_start() is none
  expect scheduler.start_time(10) == 9
  expect run(low, [needs(30, 10)], [0; 10]).events == [(9, missed(0, 30, :energy))]
}

test "the next start is then that of a job behind it, even one with the same deadline" {
  deadline = each(20, 10)
  jobs = [needs(30, 10), needs(10, deadline)]
  expect scheduler_with(low, jobs).next_start() == deadline - 1
  expect run(low, jobs, [0; 20]).events.filter(entry => entry.1 is :ran(_))
    == [(deadline - 1, finished(1, 10))]
}

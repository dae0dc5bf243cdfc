// A scheduler's memory doesn't grow with time, or with jobs that have ended.

import sim
import sunwise { Config, Job, Kind, Scheduler }

const device = Config { capacity: 100, initial_charge: 100, power: 10, slots: 1, slot_ticks: 60 }

// Each minute brings an upload that the sun can't pay for, and then a reading with no real
// deadline. With unlimited sunlight, the uploads would leave no power for any reading.
fn run_minutes(
  edit scheduler: Scheduler,
  minutes: Int,
  upload_kind: Kind,
  is_deadline_fixed: Bool,
) {
  var starved_uploads = 0, finished_readings = 0
  for _ in 0..minutes {
    now = scheduler.now()
    deadline = if is_deadline_fixed { 1 << 61 } else { now + (1 << 40) }
    scheduler.submit(Job { id: 0, energy: 600, deadline: now + 60, kind: upload_kind })
    scheduler.submit(Job { id: 1, energy: 1, deadline })
    for _ in 0..60 {
      scheduler.tick(5, event => match event {
        :ran(work) => finished_readings += Int(work.id == 1 and work.is_finished)
        :missed(miss) => starved_uploads += Int(miss.id == 0 and miss.lacked == :energy)
      })
    }
  }

  expect starved_uploads == minutes and finished_readings == minutes
}

test "readings that finish while uploads starve take no more memory after the first day" {
  upload_kind = each(Kind.all)
  is_deadline_fixed = each(true, false)
  var scheduler = Scheduler.new(device)
  run_minutes(edit scheduler, 1440, upload_kind, is_deadline_fixed)
  added = sim.bytes_allocated(() => {
    run_minutes(edit scheduler, 3 * 1440, upload_kind, is_deadline_fixed)
  })

  expect added == 0
}

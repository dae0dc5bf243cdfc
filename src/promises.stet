// What must never happen, stated without the rules. `tick` is proved to report `next_events`.

part of sunwise

// No job is given up while it has a tick left, and none runs once its deadline has come.
pub proof fn deadlines_are_kept(scheduler: Scheduler, harvest: Energy) {
  claim every event in scheduler.next_events(harvest) {
    any job in scheduler.jobs() {
      job.id == event.id() and match event {
        :ran(_) => job.deadline > scheduler.now()
        :missed(_) => job.deadline == scheduler.now() + 1
      }
    }
  }

  spec used = scheduler.energy_to_use(harvest)
  spec rest = after_hopeful_work(scheduler.ready.jobs, scheduler.ready.pace, used)
  work_is_for_jobs(scheduler.hopeful(), used)
  work_is_for_jobs(scheduler.hopeless(), scheduler.energy_to_spare(harvest))
  sources_after_work(scheduler.ready.jobs, rest, scheduler.accepted)
  sources_after_work(rest, scheduler.unfinished(harvest), scheduler.accepted)
  prove every job in scheduler.unfinished(harvest) { job.deadline > scheduler.now() }
  misses_are_due(
    scheduler.unfinished(harvest),
    scheduler.unfinished_anyway(),
    scheduler.next_charge(harvest),
    scheduler.now() + 1,
  )
}

// Given ample sunlight, the real device does just what the one with full power does. So that one is
// what unlimited energy would do, and a device that has always had plenty never blames energy.
pub proof fn ample_sunlight_is_enough(scheduler: Scheduler, harvest: Energy) {
  require harvest >= scheduler.store.capacity + scheduler.power
  require scheduler.ready.jobs == scheduler.with_full_power.jobs
  claim scheduler.unfinished(harvest) == scheduler.unfinished_anyway()
  claim every event in scheduler.next_events(harvest) {
    event is not :missed(Miss { lacked: :energy, .. })
  }

  nothing_is_held_back(
    scheduler.hopeful(),
    scheduler.limits(),
    scheduler.forecast,
    scheduler.store.charge + harvest,
    scheduler.power,
  )
  leftover_goes_to_first(scheduler, harvest)
  prove scheduler.energy_to_use(harvest) == min(scheduler.power, backlog_of(scheduler.hopeful()))
  work_is_for_jobs(scheduler.hopeful(), scheduler.energy_to_use(harvest))
  work_is_for_jobs(scheduler.hopeless(), scheduler.energy_to_spare(harvest))
  spec unfinished = scheduler.unfinished(harvest)
  misses_are_due(unfinished, unfinished, scheduler.next_charge(harvest), scheduler.now() + 1)
}

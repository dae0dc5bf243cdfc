// What must never happen, stated without the rules. `tick` is proved to report `next_events`.

part of sunwise

// No job is given up while it has a tick left, and none runs once its deadline has come.
pub proof fn deadlines_are_kept(scheduler: Scheduler, harvest: Energy) {
  claim every event in scheduler.next_events(harvest) {
    any job in scheduler.jobs() {
      job.id == event.id() and match event {
        :ran(_) => job.deadline > scheduler.now()
        :missed(_) => job.deadline == scheduler.now() + 1
      }
    }
  }

  spec used = scheduler.energy_to_use(harvest)
  work_is_for_jobs(scheduler.ready.jobs, used)
  sources_after_work(scheduler.ready.jobs, scheduler.accepted, used)
  misses_are_due(
    after_work(scheduler.ready.jobs, used),
    after_work(scheduler.with_full_power.jobs, scheduler.power),
    scheduler.next_charge(harvest),
    scheduler.now() + 1,
  )
}

// Given ample sunlight, the real device does just what the one with full power does. So that one is
// what unlimited energy would do, and a device that has always had plenty never blames energy.
pub proof fn ample_sunlight_is_enough(scheduler: Scheduler, harvest: Energy) {
  require harvest >= scheduler.store.capacity + scheduler.power
  require scheduler.ready.jobs == scheduler.with_full_power.jobs
  claim scheduler.unfinished(harvest) == scheduler.unfinished_anyway()
  claim every event in scheduler.next_events(harvest) {
    event is not :missed(Miss { lacked: :energy, .. })
  }

  spec jobs = scheduler.ready.jobs
  nothing_is_held_back(
    jobs,
    scheduler.limits(),
    scheduler.forecast,
    scheduler.store.charge + harvest,
    scheduler.power,
  )
  work_is_for_jobs(jobs, scheduler.energy_to_use(harvest))
  spec unfinished = after_work(jobs, scheduler.power)
  misses_are_due(unfinished, unfinished, scheduler.next_charge(harvest), scheduler.now() + 1)
}

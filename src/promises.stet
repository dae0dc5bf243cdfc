// The harms that a tick must never do. `tick` is proved to follow the plain rules in rules.stet,
// such as `next_events` and `next_charge`, and these claims show that those rules do no such harm.

part of sunwise

// No job is given up while it has a tick left, and none runs once its deadline has come.
pub proof fn deadlines_are_kept(scheduler: Scheduler, harvest: Energy) {
  claim every event in scheduler.next_events(harvest) {
    any job in scheduler.jobs() {
      job.id == event.id() and match event {
        :ran(_) => job.deadline > scheduler.now()
        :missed(_) => job.deadline == scheduler.now() + 1
      }
    }
  }

  work_is_for_ready_jobs(scheduler, harvest)
  next_work_adds_no_job(scheduler, harvest)
  misses_are_due(
    scheduler.unfinished(harvest),
    scheduler.unlimited_unfinished(),
    scheduler.next_funds(harvest),
    scheduler.now() + 1,
  )
}

// Given ample sunlight, the real device does just what the device with unlimited sunlight does. So
// that one is true to its name, and a device that has always had plenty never blames energy.
pub proof fn ample_sunlight_is_enough(scheduler: Scheduler, harvest: Energy) {
  require harvest >= scheduler.next_capacity + scheduler.power
  require scheduler.ready.jobs == scheduler.unlimited.queue.jobs
  claim scheduler.unfinished(harvest) == scheduler.unlimited_unfinished()
  claim every event in scheduler.next_events(harvest) {
    event is not :missed(Miss { lacked: :energy, .. })
  }

  neither_kind_is_held_back(scheduler, harvest)
  spill_goes_to_first(scheduler, harvest)
  work_is_for_ready_jobs(scheduler, harvest)
  spec unfinished = scheduler.unfinished(harvest)
  misses_are_due(unfinished, unfinished, scheduler.next_funds(harvest), scheduler.now() + 1)
}

// Take away the jobs that can no longer finish, and the store and the others fare just the same.
pub proof fn hopeless_jobs_cost_nothing(scheduler: Scheduler, without: Scheduler, harvest: Energy) {
  require identical(without.store, scheduler.store) and without.power == scheduler.power
  require identical(without.forecast, scheduler.forecast)
    and without.next_capacity == scheduler.next_capacity
  require without.emergency_charge == scheduler.emergency_charge
  require without.ready.jobs == scheduler.ready.jobs.filter(job => {
    job.left <= scheduler.power * (job.deadline - scheduler.now())
  })

  claim scheduler.next_charge(harvest) == without.next_charge(harvest)
  claim without.next_work(harvest).is_prefix_of(scheduler.next_work(harvest))

  // Any more work comes from sunlight that neither the store nor another job had a use for.
  claim if scheduler.next_work(harvest) != without.next_work(harvest) {
    scheduler.next_charge(harvest) == scheduler.next_capacity
      and without.unfinished(harvest).size == 0
  }

  // The two have the same hopeful jobs of each kind.
  queue.hopeful_can_finish(scheduler.ready.jobs, scheduler.ready.pace, :critical)
  queue.hopeful_can_finish(scheduler.ready.jobs, scheduler.ready.pace, :routine)
  prove without.hopeful(:critical) == scheduler.hopeful(:critical)
  prove without.hopeful(:routine) == scheduler.hopeful(:routine) and without.hopeless().size == 0
  prove without.critical_energy(harvest) == scheduler.critical_energy(harvest)
  prove without.energy_to_use(harvest) == scheduler.energy_to_use(harvest)
  spill_goes_to_first(without, harvest)
}

// Nobody is sent to buy a larger panel by a miss that the store could have paid for.
pub proof fn stored_energy_is_never_blamed(scheduler: Scheduler, harvest: Energy) {
  claim every event in scheduler.next_events(harvest) {
    if event is :missed(miss) and miss.lacked == :energy {
      any job in scheduler.unfinished(harvest) {
        job.id == miss.id
          and job.left == miss.energy_left
          and job.left > match job.kind {
            :critical => scheduler.next_charge(harvest)
            :routine => scheduler.next_charge(harvest) - scheduler.emergency_charge
          }
      }
    }
  }

  work_is_for_ready_jobs(scheduler, harvest)
  misses_are_due(
    scheduler.unfinished(harvest),
    scheduler.unlimited_unfinished(),
    scheduler.next_funds(harvest),
    scheduler.now() + 1,
  )
}

// Routine work never spends the emergency charge.
pub proof fn emergency_charge_is_kept(scheduler: Scheduler, harvest: Energy) {
  require scheduler.next_charge(harvest) < scheduler.emergency_charge

  // If a tick ends with less, every routine job still needs all that it did, and none was told to
  // run.
  claim of_kind(scheduler.unfinished(harvest), :routine) == of_kind(scheduler.ready.jobs, :routine)
  claim every event in scheduler.next_work(harvest) {
    any job in scheduler.ready.jobs { job.id == event.id() and job.kind == :critical }
  }

  spec critical = scheduler.critical_energy(harvest)
  routine_work_is_from_the_rest(scheduler, harvest)
  prove scheduler.routine_energy(harvest) == 0 and scheduler.hopeless_energy(harvest) <= 0
  other_kind_is_untouched(scheduler.ready.jobs, scheduler.ready.pace, :critical, critical)
  work_is_for_jobs(scheduler.hopeful(:critical), critical)
}

// If the next tick's harvest is as expected, a job that isn't hopeless runs in it exactly if it's
// the next start.
pub proof fn next_start_is_true(scheduler: Scheduler, next: Tick?, harvest: Energy) {
  require scheduler.is_earliest_start(next, scheduler.ready.jobs)
  require harvest == scheduler.forecast.expected_at(scheduler.now())
  claim (next == scheduler.now()) == (scheduler.energy_to_use(harvest) > 0)

  // The routine jobs have the tick to themselves unless a critical one runs.
  kind_runs_at_its_start(scheduler, :critical, harvest)
  kind_runs_at_its_start(scheduler, :routine, harvest)
}

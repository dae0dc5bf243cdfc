// What's true between the ticks of a replay.

part of sunwise

spec fn is_by_release(jobs: [PlannedJob], order: [Size]) -> Bool {
  order.size == jobs.size
    and every id in order { id < jobs.size }
    and every id in 0..jobs.size { order.has(id) }
    and every j in 0..order.size {
      every i in 0..j {
        order[i] != order[j] and release_of(jobs, order[i]) <= release_of(jobs, order[j])
      }
    }
}

spec fn release_of(jobs: [PlannedJob], id: Int) -> Int { jobs.get(id)?.release else 0 }

// The first `released` jobs have a release of at most `latest`, and the rest of at least `next`.
spec fn splits_at(
  jobs: [PlannedJob],
  order: [Size],
  released: Int,
  latest: Int,
  next: Int,
) -> Bool {
  0 <= released <= order.size and every at, id in order {
    if at < released { release_of(jobs, id) <= latest } else { release_of(jobs, id) >= next }
  }
}

// Each of the first `released` jobs was accepted once or else refused, and no other job was.
spec fn are_released(
  jobs: [PlannedJob],
  order: [Size],
  released: Int,
  accepted: [Job],
  outcomes: [Outcome],
) -> Bool {
  every job in accepted { job.is_one_of(jobs) } and every at, id in order {
    jobs.get(id) is some(job)
      and if job.release < job.deadline {
        times_accepted(accepted, id) == Int(at < released)
      } else {
        times_accepted(accepted, id) == 0
          and outcomes.get(id) == if at < released { Outcome.missed(:time) } else { Outcome.open }
      }
  }
}

spec fn recorded(outcomes: [Outcome], events: [Event], now: Tick) -> [Outcome] {
  claim result.size == outcomes.size

  event = events.last() else return outcomes
  earlier = recorded(outcomes, events[..events.size - 1], now)
  id = event.id()
  if 0 <= id < outcomes.size and event.ends(id) {
    earlier.with_item_at(id, event.outcome_at(now))
  } else {
    earlier
  }
}

spec fn has_recorded(
  before: [Outcome],
  after: [Outcome],
  earlier: [Event],
  seen: [Event],
  now: Tick,
) -> Bool {
  opaque

  claim if seen == earlier and after == before { result }

  earlier.is_prefix_of(seen) and after == recorded(before, seen[earlier.size..], now)
}

proof fn recording_goes_on(
  before: [Outcome],
  after: [Outcome],
  earlier: [Event],
  seen: [Event],
  now: Tick,
  event: Event,
) {
  require has_recorded(before, after, earlier, seen, now)
  claim has_recorded(before, recorded(after, [event], now), earlier, seen + [event], now)
}

spec fn Event.outcome_at(self, now: Tick) -> Outcome {
  if self is :missed(miss) { :missed(miss.lacked) } else { :finished(now) }
}

proof fn recorded_for_job(outcomes: [Outcome], events: [Event], now: Tick, id: Int) {
  require 0 <= id < outcomes.size

  spec outcome = recorded(outcomes, events, now)[id]
  claim if any event in events { event.ends(id) } {
    any event in events { event.ends(id) and outcome == event.outcome_at(now) }
  } else {
    outcome == outcomes[id]
  }

  if events.size > 0 {
    recorded_for_job(outcomes, events[..events.size - 1], now, id)
  }
}

proof fn job_is_recorded(
  jobs: [PlannedJob],
  scheduler: Scheduler,
  harvest: Energy,
  outcomes: [Outcome],
  id: Int,
) {
  require 0 <= id < jobs.size, outcomes.size == jobs.size
  require every job in scheduler.jobs() { job.is_one_of(jobs) }

  spec now = scheduler.now()
  spec events = scheduler.next_events(harvest)
  spec outcome = recorded(outcomes, events, now)[id]
  claim if times_accepted(scheduler.jobs(), id) == 0 { outcome == outcomes[id] }
  claim if is_reported(id, jobs[id], outcomes[id], scheduler.events(), now)
      and (times_accepted(scheduler.jobs(), id) == 0
        or (jobs[id].release <= now and jobs[id].release < jobs[id].deadline)) {
    is_reported(id, jobs[id], outcome, scheduler.events() + events, now + 1)
  }

  deadlines_are_kept(scheduler, harvest)
  recorded_for_job(outcomes, events, now, id)
}

proof fn tick_is_recorded(
  jobs: [PlannedJob],
  order: [Size],
  released: Int,
  scheduler: Scheduler,
  harvest: Energy,
  outcomes: [Outcome],
) {
  spec now = scheduler.now()

  require is_by_release(jobs, order), splits_at(jobs, order, released, now, now)
  require are_released(jobs, order, released, scheduler.jobs(), outcomes)
  require are_reported(jobs, outcomes, scheduler.events(), now)

  spec events = scheduler.next_events(harvest)
  spec later = recorded(outcomes, events, now)
  claim are_released(jobs, order, released, scheduler.jobs(), later)
  claim are_reported(jobs, later, scheduler.events() + events, now + 1)

  prove every id in order {
    if jobs[id].release < jobs[id].deadline {
      is_reported(id, jobs[id], later[id], scheduler.events() + events, now + 1)
    } else {
      later[id] == outcomes[id]
    }
  } by {
    job_is_recorded(jobs, scheduler, harvest, outcomes, id)
  }
}

// A job that was accepted and hasn't ended is pending, so its deadline hasn't come.
proof fn unended_job_has_time(scheduler: Scheduler, id: Int) {
  claim if times_accepted(scheduler.jobs(), id) > 0
      and every event in scheduler.events() { not event.ends(id) } {
    any job in scheduler.jobs() { job.id == id and job.deadline > scheduler.now() }
  }

  prove times_accepted(scheduler.jobs(), id)
    == job_count(id, scheduler.events(), scheduler.ready.jobs)
}

proof fn outcomes_are_timely(
  jobs: [PlannedJob],
  order: [Size],
  released: Int,
  scheduler: Scheduler,
  outcomes: [Outcome],
) {
  spec now = scheduler.now()

  require is_by_release(jobs, order), splits_at(jobs, order, released, now - 1, now)
  require are_released(jobs, order, released, scheduler.jobs(), outcomes)
  require are_reported(jobs, outcomes, scheduler.events(), now)

  claim every id, outcome in outcomes { outcome.is_timely(jobs[id], now) }

  prove every id in order { outcomes[id].is_timely(jobs[id], now) } by {
    unended_job_has_time(scheduler, id)
  }
}

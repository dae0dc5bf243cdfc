// Why critical jobs that the emergency charge covers can't be lost, whatever the weather, the
// forecast, the capacity and the routine jobs. None of this is ever run.

part of sunwise

// What the critical jobs need, all together.
pub spec fn critical_cost(jobs: [PlannedJob]) -> Int {
  jobs.sum(job => if job.kind == :critical { Int(job.energy) } else { 0 })
}

// The critical work that can only be done in the ticks from..to.
spec fn critical_demand(jobs: [PlannedJob], from: Int, to: Int) -> Int {
  jobs.sum(job => {
    if job.kind == :critical and from <= job.release and job.deadline <= to {
      Int(job.energy)
    } else {
      0
    }
  })
}

// No span of ticks has more critical work than full power could do in it. That's so of any critical
// jobs that could all finish by themselves.
pub spec fn critical_jobs_fit(jobs: [PlannedJob], power: Int) -> Bool {
  opaque
  every from: Int {
    every to: Int {
      to < from or critical_demand(jobs, from, to) <= power * (to - from)
    }
  }
}

spec fn needed_by(jobs: [Pending], end: Int) -> Int {
  jobs.sum(job => if job.deadline <= end { Int(job.left) } else { 0 })
}

spec fn Scheduler.critical_jobs(self) -> [Pending] { of_kind(@ready.jobs, :critical) }

spec fn Scheduler.has_time_until(self, end: Int, coming: [PlannedJob]) -> Bool {
  needed_by(@critical_jobs(), end) + critical_demand(coming, @now(), end) <= @power * (end - @now())
}

// There's the charge and the time for all the critical jobs, both pending and `coming`.
pub spec fn Scheduler.covers(self, coming: [PlannedJob]) -> Bool {
  opaque
  backlog_of(@critical_jobs()) + critical_cost(coming) <= min(@store.charge, @emergency_charge)
    and critical_jobs_fit(coming, @power)
    and every end: Int { end < @now() or @has_time_until(end, coming) }
}

// While that's so, a tick misses only routine jobs.
pub proof fn covered_jobs_are_not_missed(
  scheduler: Scheduler,
  harvest: Energy,
  coming: [PlannedJob],
) {
  require scheduler.covers(coming), every job in coming { job.release > scheduler.now() }
  claim every event in scheduler.next_events(harvest) {
    if event is :missed(miss) {
      any job in scheduler.jobs() { job.id == miss.id and job.kind == :routine }
    }
  }

  spec unfinished = scheduler.unfinished(harvest)
  spec funds = scheduler.next_funds(harvest)
  no_covered_job_falls_due(scheduler, harvest, coming)
  work_is_for_ready_jobs(scheduler, harvest)
  sources_after_work(scheduler.after_lazy_work(harvest), unfinished, scheduler.accepted)
  misses_are_due(unfinished, scheduler.unlimited_unfinished(), funds, scheduler.now() + 1)
}

// And it's still so after the tick.
pub proof fn tick_keeps_cover(
  before: Scheduler,
  after: Scheduler,
  harvest: Energy,
  coming: [PlannedJob],
) {
  require before.covers(coming), every job in coming { job.release > before.now() }
  require after.power == before.power, after.emergency_charge == before.emergency_charge
  require after.now() == before.now() + 1, after.store.charge == before.next_charge(harvest)
  require after.ready.jobs == due_after(before.unfinished(harvest), after.now())
  claim after.covers(coming)

  spec energy = before.critical_energy(harvest)
  covered_jobs_work_in_turn(before, harvest, coming)
  no_covered_job_falls_due(before, harvest, coming)
  queue.work_shrinks_backlog(before.critical_jobs(), energy)
  routine_work_is_from_the_rest(before, harvest)
  prove every end: Int { end < after.now() or after.has_time_until(end, coming) } by {
    if end >= after.now() { tick_leaves_time(before, harvest, coming, end) }
  }
}

// It's so of a new scheduler, under the conditions that the README gives.
pub proof fn cover_begins(scheduler: Scheduler, jobs: [PlannedJob]) {
  require scheduler.backlog() == 0, critical_jobs_fit(jobs, scheduler.power)
  require critical_cost(jobs) <= min(scheduler.store.charge, scheduler.emergency_charge)
  claim scheduler.covers(jobs)
}

// It's still so once the first of the coming jobs has been submitted, or refused as too late.
pub proof fn arrival_keeps_cover(
  before: Scheduler,
  after: Scheduler,
  job: Job,
  coming: [PlannedJob],
) {
  require before.covers(coming)
  require coming.first() == PlannedJob {
    release: before.now(),
    deadline: job.deadline,
    energy: job.energy,
    kind: job.kind,
  }

  require after.power == before.power, after.emergency_charge == before.emergency_charge
  require after.now() == before.now(), after.store.charge == before.store.charge

  spec added = job.as_pending(before.submitted)

  require after.ready.jobs
    == if job.deadline > before.now() {
      with_job(before.ready.jobs, added)
    } else {
      before.ready.jobs
    }

  claim after.covers(coming[1..])
  claim job.kind == :routine or job.deadline > before.now()

  prove before.has_time_until(before.now(), coming)
  prove job.kind == :routine or job.deadline > before.now()
  later_jobs_fit(coming, before.power)
  adding_adds_its_need(before.ready.jobs, added, 0)
  prove every end: Int { end < after.now() or after.has_time_until(end, coming[1..]) } by {
    prove end < before.now() or before.has_time_until(end, coming)
    adding_adds_its_need(before.ready.jobs, added, end)
  }
}

// A job that's past its deadline and wasn't missed has finished.
pub proof fn unmissed_job_has_finished(scheduler: Scheduler, id: Int) {
  require any job in scheduler.jobs() { job.id == id }
  require every job in scheduler.jobs() { job.id != id or job.deadline <= scheduler.now() }
  require every event in scheduler.events() {
    if event is :missed(miss) { miss.id != id }
  }

  claim has_finished(scheduler.events(), id)

  unended_job_has_time(scheduler, id)
}

pub spec fn has_finished(events: [Event], id: Int) -> Bool {
  any event in events { event is :ran(work) and work.id == id and work.is_finished }
}

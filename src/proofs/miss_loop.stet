// The invariant of the loop in `drop_missed`, and its lemmas. As in work_loop.stet, it's opaque and
// each step is one lemma, for the sake of `stet add`.

part of sunwise

spec data Dropping { ready: List<Pending>, unlimited: List<Pending>, history: List<Event> }

// Dropping the rest of the jobs that are due gives the same as dropping them all from `start`.
spec fn Dropping.ends_as(self, start: Dropping, funds: Funds, now: Int) -> Bool {
  opaque

  due_after(@ready, now) == due_after(start.ready, now)
    and due_after(@unlimited, now) == due_after(start.unlimited, now)
    and @history + miss_events(@ready, @unlimited, funds, now)
      == start.history + miss_events(start.ready, start.unlimited, funds, now)
}

proof fn no_misses(jobs: [Pending], unlimited: [Pending], funds: Funds, now: Int) {
  require every job in jobs { job.deadline > now }
  claim miss_events(jobs, unlimited, funds, now).size == 0
}

// The causes of later misses don't depend on the jobs before `first`.
proof fn first_is_missed(
  first: Pending,
  later: [Pending],
  unlimited: [Pending],
  funds: Funds,
  now: Int,
) {
  require every job in later { queue.runs_before(first, job) }
  claim miss_events(later, unlimited, funds, now)
    == miss_events(later, queue.not_before(unlimited, first), funds, now)

  if later.size > 0 { first_is_missed(first, later[1..], unlimited, funds, now) }
}

proof fn dropping_goes_on(
  start: Dropping,
  funds: Funds,
  now: Int,
  job: Pending,
  rest: [Pending],
  unlimited: [Pending],
  history: [Event],
) {
  require Dropping { ready: [job] + rest, unlimited, history }.ends_as(start, funds, now)
  require in_order([job] + rest), job.deadline <= now

  spec miss = Miss {
    id: job.id,
    energy_left: job.left,
    lacked: if has_job(unlimited, job) or funds.can_pay(job) { :time } else { :energy },
  }

  claim Dropping {
    ready: rest,
    unlimited: queue.not_before(unlimited, job),
    history: history + [Event.missed(miss)],
  }.ends_as(start, funds, now)

  queue.skipped_jobs_are_due(unlimited, job, now)
  first_is_missed(job, rest, unlimited, funds, now)
}

proof fn dropping_ends(
  start: Dropping,
  funds: Funds,
  now: Int,
  ready: [Pending],
  unlimited: [Pending],
  history: [Event],
) {
  require Dropping { ready, unlimited, history }.ends_as(start, funds, now),
    every job in ready { job.deadline > now }
  claim ready == due_after(start.ready, now)
  claim due_after(unlimited, now) == due_after(start.unlimited, now)
  claim history == start.history + miss_events(start.ready, start.unlimited, funds, now)

  no_misses(ready, unlimited, funds, now)
}

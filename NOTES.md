# Notes

## Open questions
tests/tradeoffs.tests has a small case of each of the first three.
- **Should a job that can no longer finish get stored charge?** It does, until its deadline, as in
  plain lazy scheduling. That suits a job whose partial work is worth something, but it can empty
  the store before an alarm. On the demo's day 7, a hopeless upload takes the last 2,291 mJ, which
  would have paid for 57 of the 108 missed readings. The alternative is to give such a job only
  sunlight that would be spilled.
- **Should some charge be kept in case the forecast is too high?** None is. Before a morning that's
  expected to fill the store, a job with days to spare may empty it, and if snow has fallen, an
  alarm is then missed. The alternative is a floor in `Config` that only urgent jobs may go below.
- **Is a tick's own sunlight "past"?** Nothing could keep a full store from spilling without
  reacting to the light as it comes. So how much charge to hold back is decided from earlier ticks
  alone, but the tick's own harvest pays for work, and can start a job even if the store isn't full.
  The alternative is to spend it only from the next tick, unless it would be spilled.
- **Can a job be paused and slowed?** Lazy scheduling needs that, so it's assumed, and a job may get
  as little as one unit in a tick. A job that has to run in one burst can't be declared.

## Rules that must always hold
1. The store is never below empty or above full.
2. No energy appears or vanishes: what was harvested is exactly the change in storage, plus what my
   jobs used, plus what was spilled.
3. No decision depends on sunlight that hasn't come yet.
4. Sunlight is never spilled while one of my ready jobs could be using it.
5. When the forecast is right about every tick, a job that can wait doesn't take charge that an
   urgent one may need: no deadline is missed unless no schedule could have met them all.
6. Every job ends exactly once, as finished by its deadline or as missed, and a miss says truly
   whether it lacked time or energy.
7. No miss lacks energy if the store could pay for the rest of it, or if no amount of sunlight would
   have saved it.

## Other rules
- A job can use the ticks before its deadline, and not that tick itself. It needs at least one unit
  of energy.
- Jobs with the same deadline run in the order they were submitted. In a replay that's by release,
  and then by position in the list.
- A job that can no longer finish still runs until its deadline, and is then dropped. The energy
  that it got counts as used.
- A slot of the forecast expects nothing until it has been seen, unless there's a guess, which
  counts as one day. Its mean is rounded down. The first days count equally, and after that each
  day moves it by one part in `memory_days`, and by at least one unit if they differ.
- Slot 0 begins at tick 0, whatever the time of day. A saved table is a good guess only for a run
  that starts at the same time of day.
- The store has no leak and no charging loss.
- In a replay, a job that's due by its release is missed for lack of time, and a job that the trace
  doesn't settle is `open`.

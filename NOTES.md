# Notes

## Rules that must always hold
1. The store is never below empty or above full.
2. No energy appears or vanishes: what was harvested is exactly the change in storage, plus what my
   jobs used, missed ones included, plus what was spilled.
3. No decision depends on sunlight that hasn't come yet.
4. Sunlight is never spilled while one of my ready jobs, of either kind and hopeless or not, could
   be using it.
5. When the forecast is right about every tick, the capacity stays the same and my jobs are all of
   one kind, a job that can wait doesn't take charge that an urgent one may need: no deadline is
   missed unless no schedule could have met them all. For routine jobs, only schedules that never
   spend the emergency charge count.
6. Every job ends exactly once, as finished by its deadline or as missed, and a miss says truly
   whether it lacked time or energy. It never lacks energy if the store could pay for the rest of
   it, or if the device with unlimited sunlight would miss it too. For a routine job, the store can
   pay only from what's above the emergency charge. There's one limit, for the sake of rule 12: a
   job that has really finished may count as finished on that device too. That happens only once
   more than twice as many jobs would be waiting there as have ever really waited at once.
7. A job that can no longer finish never takes charge that the store could have kept, or power that
   another job would have used.
8. Routine work never spends the emergency charge: a tick in which a routine job runs ends with at
   least that much in the store.
9. If my critical jobs together need no more than the emergency charge, the store starts with that
   much, and they alone could all finish at full power, then they all finish, whatever the weather,
   the forecast and the routine jobs.
10. When I change the capacity, a job that was already waiting gets the same reserve as one of its
    kind and deadline that's submitted afterward.
11. No number that I give `set_capacity` stops my program. One that's refused alters nothing, and
    nor does the same capacity that I last gave.
12. A scheduler's memory doesn't grow with time, or with jobs that have ended. It depends only on
    the table and on the most jobs that have waited at once.
13. If the table comes true and stays as it is, and I submit and change nothing, the next start is
    exactly the first tick in which a job that isn't hopeless runs. It's none only if there's no
    such tick.

## Other rules
- Jobs arrive in the order they were submitted. In a replay that's by release, and then by position
  in the list.
- Misses in the same tick are reported in order of arrival, whatever their kind.
- A tick's own sunlight can start a job even if the store isn't full.
- Only the last capacity that's accepted before a tick counts, so lowering it and raising it again
  between two ticks loses no charge.

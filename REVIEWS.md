# Reviews

Bugs 1 to 3 below have since been fixed, and so have the owner's cases 5 and 9. Rule 8 in NOTES.md
settles case 4, and README.md gives the cost in case 11.

## 2027-01-08, at 156fb51

I tried an optimized build, from a project that imports the package:
- 30,000 random runs and replays against a separate model, with both kinds of job, ties, repeated
  ids, amounts up to 2^60, and capacities that were raised, lowered, repeated and refused. Every
  event, cause, predicted start, account and table agreed.
- Two million tied jobs with a known answer, and the largest table, deadline and amounts together.
- A change of capacity before every tick, with 2 jobs waiting and with a million. Ten years of
  one-second ticks, for memory. The demo and the benchmark.
- Editing the store or the table, and using the scheduler in `tick`'s closure. None compiles.

Unless a case says otherwise, the capacity is 100, the power is 10, there's one slot of 60 ticks,
there's no guess, sun or emergency charge, and jobs are routine and submitted at tick 0.

### Bugs

**1. Memory can grow without end, though at most two jobs are ever waiting.**
- Input: charge 100, and sun 5 in every tick. Every 60 ticks, submit an upload that needs 600 by
  `now + 60`, and then a reading that needs 1 and has no real deadline (2^61).
- Right answer: steady memory. README.md says that it "grows with its table and its waiting jobs,
  and not with time", and a sensor runs for years on little memory.
- What it did: every upload is missed, every reading finishes, and `pending()` is never above 2.
  Yet with one-second ticks, the peak memory is 0.4 MB after a day, 44 MB after a year and 404 MB
  after ten. With uploads of 599 it's still 0.4 MB after ten years. With readings that are due in
  30 days, it levels off at 3.6 MB.

**2. A lone job can have a predicted start and never run, on a right forecast.** This one is minor.
- Input: charge 10 and a guess of 0. One job needs 30 by 10.
- Right answer: README.md says that with a right forecast, "a lone job then first runs at its
  predicted start time". So the prediction and the run should agree.
- What it did: `next_start()` is 9 before tick 0. The job gets nothing in tick 9 or any other, and
  is missed with all 30 left. The charge stays at 10. The rules for `next_start` and for hopeless
  jobs each allow this, so the owner may prefer to narrow the promise.

### For the owner to decide

README.md or NOTES.md allows each of these, but they could hurt.

1. **One bad thermometer reading wipes the charge off the books.** Charge 80. Set 0, run a tick, and
   set 100. All 80 counts as spilled, and a critical job that needs 10 by 5 is then missed for lack
   of energy, though a real battery would still hold the 80. Only an emergency charge limits the
   loss. Should there be a way to correct the charge?
2. **A frost can spill the charge that a waiting job was going to use.** Charge 80. A critical job
   needs 50 by 50, and waits for tick 42. Set 30 before tick 20. It gets 10, 40 is spilled, and it's
   missed with 40 left. Should critical jobs wait when the store can already pay for them?
3. **A thaw can lose a job too, if the forecast is low.** Capacity 30, charge 30, and sun 5 in each
   tick. A critical job needs 55 by 8, and finishes. Set 100 after tick 0, and it's missed with 45
   left, while the store holds 60.
4. **A hopeless job can spend charge that was stored.** Charge 80, and a job needs 500 by 5. Set 30,
   and it gets 10 in the dark. This is the open question in NOTES.md. It's harmless only if the cold
   really destroys that charge.
5. **A capacity above 2^60 panics,** and `catch` doesn't stop it, though a negative one is refused.
   A faulty thermometer could give either. Should it be a failure too?

## 2027-01-08, second review, at 3982aad

The code hasn't changed, so the two bugs above are still open. That review compared the package with
a model of its rules. I tried known answers and other ways to call it, from an importing project:
- 40,000 sets of jobs, a million in all, cut from a valid schedule under a right forecast that was
  guessed or learned. Every job finished. So did every covered critical job in 20,000 replays.
- 20,000 replays again with ample sun, a shorter trace and the list reordered, and 300,000 jobs with
  ties and releases up to 2^61. The outcomes were as promised.
- Native, JavaScript and Wasm builds, which agreed on 5,000 runs with amounts beyond 2^53.
- Copying a running scheduler, a closure that waits, a `Config` from bad JSON, `stet release`,
  `stet prove deps`, the README's figures for the demo, long memories, a restart, and the time that
  predictions take.

The cases have the same defaults as above.

### Bugs

**3. With a long memory, the first days don't count equally.** This one is minor.
- Input: `memory_days` is 365. The sun gives 50 in each tick for 100 days, and then 0 for 50 days.
- Right answer: about 33, in any order, since NOTES.md says that "the first days count equally".
- What it did: the table says 0. With the dark days first it says 50, and with every third day dark
  it says 49. The demo's brightest tick is only 75, so these are likely amounts. With 50,000 in
  place of 50, or three days and the default memory, it's close. If NOTES.md's "by at least one
  unit" is meant for the first days too, the owner may prefer to say so, and warn of this.

### For the owner to decide

README.md or NOTES.md allows each of these, but they could hurt.

6. **A routine job can take the charge that a waiting critical job needs,** even on a right
   forecast. Charge 30. A critical job needs 30 by 10, and a routine one 30 by 3. The routine job
   finishes, and the critical one gets nothing. It's the same with charge 50 and an emergency charge
   of 20. Should charge be held for a critical job that has already been submitted?
7. **A miss can be blamed on time when only charge was short.** Charge 30. A job needs 40 by 5, and
   lacks energy. Add a critical job that needs 20 by 1000, and the first now lacks time, though
   neither ran at all. With charge 60 it finishes. The owner would be led to loosen a deadline, and
   not to add a battery.
8. **A critical job with time to spare can cost a routine one its deadline in full sun.** Charge
   100, and sun 10 in each tick. A critical job needs 50 by 1000, and a routine one 10 by 5. The
   critical job takes ticks 0 to 4, and the routine one is missed with the store full.
9. **`next_start()` can be none though a job is about to start.** Charge 0, two slots of 5 ticks,
   and a right guess of 0 and 10. Two jobs need 10 each, by 5 and by 10. It's none until the first
   is missed, and the second then runs at once, in tick 5. A device can't use it as a wake-up time.
10. **A restart loses the waiting jobs, and can turn day into night.** A scheduler can't be saved as
    JSON, and a new one always begins at slot 0. Capacity 30, charge 0, two slots of 5 ticks, and a
    saved table of 0 and 10. Restart at sunrise, with sun 10 for 5 ticks. A job that needs 50 by 5
    is missed, where with the table turned to match it finishes. Should `Config` take a time of day?
11. **Predictions cost far more than ticks, and README.md doesn't say so.** With 1,440 slots and one
    waiting job, a day of one-second ticks takes 0.02 s. Calling `next_start()` before each makes it
    7 s if the job is due in two days, and 55 s if it's due by 2^61. With 48 slots, those are
    0.3 s and 2 s.

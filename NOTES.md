# Notes

## Open questions
- **Is a tick's own sunlight "past"?** Nothing could keep a full store from spilling without
  reacting to the light as it comes. So the decision for a tick, which is how much charge to hold
  back, is made from earlier ticks alone. The tick's own harvest only pays for work, and is learned
  from afterward.
- **Can a job be paused and slowed?** Lazy scheduling needs that, so it's assumed. A job that has to
  run in one burst can't be declared.
- **Which did a miss lack, if it lacked both, or if the forecast was wrong?** It lacked time if it
  would also have been missed with unlimited energy. Every other miss lacked energy, even one that
  waited because more sun came than was forecast.

## Rules that must always hold
1. The store is never below empty or above full.
2. No energy appears or vanishes: what was harvested is exactly the change in storage, plus what my
   jobs used, plus what was spilled.
3. No decision depends on sunlight that hasn't come yet.
4. Sunlight is never spilled while one of my ready jobs could be using it.
5. A job that can wait doesn't take charge that an urgent one may need. When the forecast is right,
   no deadline is missed unless no schedule could have met them all.
6. Every job ends exactly once, as finished by its deadline or as missed, and a miss says truly
   whether it lacked time or energy.

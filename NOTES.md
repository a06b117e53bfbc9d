# Notes

## Open questions about the spec
- The spec gives no goal. A game is won as soon as a year's frogs will lay 40 clutches. Otherwise it
  ends after seven rainy seasons, or when a season leaves no frogs.
- It doesn't say whether adults live on. They breed once, so next year's eggs come only from this
  year's new frogs.
- It doesn't say when clutches are placed. They can be held back until week 8 of 16. The eggs of a
  clutch that's still in hand then are lost to a cause of their own, "never laid".
- It doesn't say where the first fish come from. They live in a creek that never dries, and in which
  no nest can be laid.

## Rules that must always hold
1. Every egg is accounted for: it's living, or lost to a named cause.
2. No tadpole becomes a frog below the minimum size, however fast its pool dries, even if it's called.
3. Fish reach a new pool only through connected water.
4. I can't lay more clutches than the season gave me, and a refused order costs me nothing.
5. Next year's eggs come from this year's frogs, and a bigger frog never leaves fewer.
6. A tadpole is eaten only by something that's in its pool, and by another tadpole only if that one
   is much bigger.
7. The same seed and the same orders give the same game, and my orders never change the weather.
8. Water and predators follow from the skies and my jobs, and never from what I lay.
9. No fish or larva crosses a dammed channel, and no nest loses eggs by it.
10. I never get more than two jobs in a season, and a refused or mistaken one changes nothing.
11. A call loses no tadpole, and changes nobody's weight.
12. A call leaves alone the other pools, the water, the algae, the predators, my jobs and the
    weather.
13. After a call, every tadpole that the pool had is counted in the answer once, as a new frog or as
    too small to leave.
14. A dig that uses a job always raises the depth that reports show for that pool.

## Other rules
The game's `rules` and `map` pages, in src/guide.stet, give the rules of the marsh and their figures.
Beyond those:
- The first year has ordinary rains. Each three after it have one poor, one ordinary and one very
  heavy season, in some order. The rains tail off after week 10.
- A forecast is right seven times in ten, and otherwise one step too wet or too dry.
- Floods come from rain on ground that's already wet. They bring fish and larvae into a pool, and
  the pool that those came from has no fewer. They never move tadpoles.
- A week goes in this order: rain and floods, grazing, cannibals, larvae, fish, hatching, and leaving
  the water. So a hatchling is safe in the week that it hatches.
- The map gives the algae that a full pool grows. A nearly empty one grows half as much, uneaten
  algae builds up to two weeks' growth, and a dry pool loses it all. A season opens with one week's.
- A cannibal gains half of its meal's weight at once, so its next meal can be bigger.
- The tadpoles' luck comes from the seed too, but is drawn apart from the weather.
- The dry season is 14 rainless weeks. A pool that outlasts it keeps its predators, but tadpoles
  under 200 mg are lost when the season ends, even there.
- The first year starts with fish and larvae in Oxbow.
- Eggs that don't fill a clutch make a small last one, which counts toward the goal.
- Each `lay` order makes one brood. A nest may be laid in a dry pool, with a warning.
- `next WEEKS` stops early at the last chance to lay, and at the end of a season.
- Once no eggs or tadpoles are left, the rest of the season passes with only its floods reported.
- Orders ignore case, and any start of a pool's name will do. In `dam`, so will a start of `creek`
  from `cr`, since `c` is Claypan. A mistaken order, or one that only shows something, changes
  nothing, and no forecast follows a mistake.
- A job is refused if none is left or the season is over, and otherwise if the pool is full or the
  channel's dam will still stand in the coming week. The usual prompt follows.
- Reports round a depth up to whole centimetres, so a pool that's less than 1 cm under its brim is
  full. One that shows 1 cm less can be dug, even if its gauge is full.
- Dug water is ordinary water. A dry pool that's dug starts with no algae or predators, and digging
  never raises a flood.
- A dam can be built on a wet or a dry channel, and ends with the season at the latest. The pool's
  other channels act as usual, and predators that are already in it stay.
- The opening report, and those of weeks 1 to 15, end with the jobs left and the dams that will
  stand in the coming week. Dams are always listed in the order that floods list channels.
- A flood's list of joins leaves out dammed channels, and isn't printed if none is left. After any
  news of fish, each dam that kept a channel closed is said to hold, even in a week that slips by.
- After a job, `look` shows the pools, jobs and dams as they now are, and the past week's news as it
  happened. The forecast and its flood warning ignore dams.
- A call takes no time and no job, and there's no limit on calls. It brings out the pool's tadpoles
  of 200 mg or more, from every brood, as frogs that count like any others. Eggs stay in their foam.
- If the pool still has tadpoles after a call, a second line gives their number and weights, from
  every brood, whether or not any frogs came out. It doesn't count eggs.
- A call that brings out no frogs, as between seasons, changes nothing. The usual prompt follows.
- After a call, `look` counts its frogs in with those that left in the past week. The next report
  doesn't count them again, and leaves out a brood that the call emptied.
- If a call leaves no eggs or tadpoles, the next week is still reported in full before the season
  slips by.

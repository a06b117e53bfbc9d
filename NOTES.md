# Notes

## Rules that must always hold
1. Every egg is accounted for: it's living, or lost to a named cause.
2. No tadpole becomes a frog below the minimum size, however fast its pool dries, even if it's called.
3. Fish reach a new pool only through connected water. No fish or larva crosses a dammed channel,
   and no nest loses eggs by it.
4. I can't lay more clutches than the season gave me, or do more than two jobs in it. A refused or
   mistaken order changes nothing.
5. Frogs breed once, so next year's eggs come only from this year's new frogs. A bigger frog never
   leaves fewer.
6. A tadpole is eaten only by something that's in its pool, and by another tadpole only if that one
   is much bigger.
7. The same seed and the same orders give the same game. My orders never change the weather, and the
   water and predators follow from the skies and my jobs, never from what I lay.
8. A call does nothing but turn one pool's tadpoles into frogs. It loses none and changes nobody's
   weight, and its answer counts each once, as a new frog or as too small to leave.
9. A dig that uses a job always raises the depth that reports show for that pool.

## Other rules
README.md gives the orders. The game's `rules` and `map` pages, in src/guide.stet, give the rules of
the marsh and their figures. These are the rest.

### Years and weather
- The first year has ordinary rains. Each three after it have one poor, one ordinary and one very
  heavy season, in some order. The rains tail off after week 10.
- A forecast is right seven times in ten, and otherwise one step too wet or too dry.
- The dry season is 14 rainless weeks. A pool that outlasts it keeps its predators, but tadpoles
  under 200 mg are lost when the season ends, even there.

### The pools
- Fish come from a creek that never dries, and in which no nest can be laid. The first year also
  starts with fish and larvae in Oxbow.
- Floods come from rain on ground that's already wet. They bring fish and larvae into a pool, and
  the pool that those came from has no fewer. They never move tadpoles.
- A week goes in this order: rain and floods, grazing, cannibals, larvae, fish, hatching, and leaving
  the water. So a hatchling is safe in the week that it hatches.
- The map gives the algae that a full pool grows. A nearly empty one grows half as much, uneaten
  algae builds up to two weeks' growth, and a dry pool loses it all. A season opens with one week's.
- A cannibal gains half of its meal's weight at once, so its next meal can be bigger.
- The tadpoles' luck is drawn apart from the weather, though both come from the seed.

### Orders
- Orders ignore case, and any start of a pool's name will do. In `dam`, so will a start of `creek`
  from `cr`, since `c` is Claypan. The prompt follows every answer while the game goes on, except
  the answer to a mistake.
- Clutches can be held back until week 8 of 16. The eggs that are still in hand then are lost to a
  cause of their own, "never laid".
- Eggs that don't fill a clutch make a small last one, which counts toward the goal.
- Each `lay` order makes one brood. A nest may be laid in a dry pool, with a warning.
- `next WEEKS` stops early at the last chance to lay, and at the end of a season.
- A job is refused if none is left or the season is over, and otherwise if the pool is full or the
  channel's dam will still stand in the coming week. A channel can be dammed whether it's wet or dry.

### Reports
- Reports round a depth up to whole centimetres, so a pool that's less than 1 cm under its brim is
  full. One that shows 1 cm less can be dug, even if its gauge is full.
- The opening report, and those of weeks 1 to 15, end with the jobs left and the dams that will
  stand in the coming week. Dams are always listed in the order that floods list channels.
- A flood's list of joins leaves out dammed channels, and isn't printed if none is left. After any
  news of fish, each dam that kept a channel closed is said to hold, even in a week that slips by.
- After a job or a call, `look` shows the pools, jobs and dams as they now are, and the past week's
  news as it happened, with any called frogs counted among those that left. The next report doesn't
  count those frogs again, and leaves out a brood that the call emptied.
- Once a week ends with no eggs or tadpoles left, the rest of the season slips by with only its
  floods reported. So if a call takes the last of them, the next week is still reported in full.

# Notes

## Open questions about the spec
- The spec gives no goal. A game is won as soon as a year's frogs will lay 40 clutches. Otherwise it
  ends after seven rainy seasons, or when a season leaves no frogs.
- It doesn't say whether adults live on. They breed once, so next year's eggs come only from this
  year's new frogs.
- It doesn't say when clutches are placed. They can be held back until week 8 of 16. The eggs of a
  clutch that's still in hand then are lost to a cause of their own, "never laid".
- It doesn't say where the first fish come from. They live in a creek that never dries, and in which
  no nest can be laid.
- It doesn't say whether tadpoles can wait out the dry season. Any that are under 200 mg when the
  season ends are lost, even in a pool that never dries. The alternative is to let those live on.

## Rules that must always hold
1. Every egg is accounted for: it's living, or lost to a named cause.
2. No tadpole becomes a frog below the minimum size, however fast its pool dries.
3. Fish reach a new pool only through connected water.
4. I can't lay more clutches than the season gave me, and a refused order costs me nothing.
5. Next year's eggs come from this year's frogs, and a bigger frog never leaves fewer.
6. A tadpole is eaten only by something that's in its pool, and by another tadpole only if that one
   is much bigger.
7. The same seed and the same orders give the same game, and my orders never change the weather.

## Other rules
The game's `rules` and `map` pages, in src/guide.stet, give the rules of the marsh and their figures.
Beyond those:
- The first year has ordinary rains. Each three after it have one poor, one ordinary and one very
  heavy season, in some order. The rains tail off after week 10.
- A forecast is right seven times in ten, and otherwise one step too wet or too dry.
- Floods come from rain on ground that's already wet. They bring fish and larvae into a pool, and
  the pool that those came from has no fewer. They never move tadpoles.
- A week goes in this order: rain and floods, grazing, cannibals, larvae, fish, hatching, and leaving
  the water. So a hatchling is safe in the week that it hatches.
- The map gives the algae that a full pool grows. A nearly empty one grows half as much, uneaten
  algae builds up to two weeks' growth, and a dry pool loses it all. A season opens with one week's.
- A cannibal gains half of its meal's weight at once, so its next meal can be bigger.
- The tadpoles' luck comes from the seed too, but is drawn apart from the weather.
- The dry season is 14 rainless weeks. A pool that outlasts it keeps its predators.
- The first year starts with fish and larvae in Oxbow.
- Eggs that don't fill a clutch make a small last one, which counts toward the goal.
- Each `lay` order makes one brood. A nest may be laid in a dry pool, with a warning.
- `next WEEKS` stops early at the last chance to lay, and at the end of a season.
- Once no eggs or tadpoles are left, the rest of the season passes with only its floods reported.
- Orders ignore case, and any start of a pool's name will do. A mistaken order, or one that
  only shows something, changes nothing.

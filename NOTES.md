# Notes

## Open questions about the spec
- The spec gives no goal. A game lasts seven rainy seasons, or until no eggs are left, and is judged
  by how many clutches the last frogs leave.
- It doesn't say whether adults live on. They breed once, so next year's eggs come only from this
  year's new frogs.
- It doesn't say when clutches are placed. They can be held back until week 8 of 16. The eggs of a
  clutch that's still in hand then are lost to a cause of their own, "never laid".
- It doesn't say where the first fish come from. They live in a creek that never dries, and in which
  no nest can be laid.

## Rules that must always hold
1. Every egg is accounted for: it's living, or lost to a named cause.
2. No tadpole becomes a frog below the minimum size, however fast its pool dries.
3. Fish reach a new pool only through connected water.
4. I can't lay more clutches than the season gave me, and a refused order costs me nothing.
5. Next year's eggs come from this year's frogs, and a bigger frog never leaves fewer.
6. A tadpole is eaten only by something that's in its pool, and by another tadpole only if that one
   is much bigger.
7. The same seed and the same orders give the same game, and my orders never change the weather.

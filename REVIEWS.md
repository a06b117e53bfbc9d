# Reviews

## 2027-01-07, after `call` was added (8e563e2)
**No bug found.** All of this was tried on the built program:
- 2,000 games of random lays, digs, dams and calls, about 22,000 seasons in all, played a line at a
  time against a separate model. It checked each report's water, floods, predators, jobs and dams,
  each brood's counts, causes of loss and leaving weights, `look` before and after each call, every
  ledger, next year's eggs and the ending. It took the pools' figures and the skies from the game,
  and didn't model growth or who gets eaten. Nothing differed, and nothing panicked.
- The 14 given cases, which match exactly, and README.md's example.
- Orders given twice and between seasons, laying at the last chance, counts from -1 to beyond 64
  bits, `c` and `cr`, tabs, CR LF, bytes that aren't text, and a last line with no newline.
- The largest and smallest seeds, the largest `--years`, a terminal with Ctrl-D and Ctrl-C, input
  and output that fail, and the game's own output as its input.
- Calls as a shortcut, with 40 seeds. Dealing the clutches around all the pools wins 13 games, and
  none if every pool is also called each week. Laying in one pool and calling it each week wins
  none. Well-timed calls weren't measured.

### For the owner to decide
These look deliberate, but could hurt a player.
1. **A call leaves tadpoles under 200 mg in the water, and doesn't say so.** With `--seed 2`, give
   `lay oxbow`, `next 3`, `call oxbow` and `next`. The pool has 9 tadpoles of 64-131 mg, the answer
   is `No frogs come out of Oxbow.`, as for an empty pool, and fish then eat four. The ticket asks
   for all of a pool's tadpoles, but SPEC.md rules out a frog below the minimum size, so leaving
   them seems right. Should the answer say how many stayed?
2. **One Enter too many can end a game, and nothing is saved.** With `--seed 1`, give `next 7` and
   an empty line. The prompt does warn "now or never!", but the empty line loses all 240 eggs, and
   the game. `quit`, Ctrl-D and Ctrl-C also end it at once, and the only way back is to give the
   same seed and every order again. Should the game ask first, or save?
3. **A line has no length limit.** `call` and 200 MB of one-letter words got the right answer, but
   took 2 s and 2.1 GB. That matters only if the game is ever fed by strangers.

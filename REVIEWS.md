# Reviews

The owner has answered the five questions in the two reviews of 2027-01-07. A call now says how many
tadpoles stayed, and a dig is refused if the pool shows the depth of its brim. The empty line, the
lack of saving, the unlimited line and the shared luck stay as they are.

## 2027-01-07, after `call` was added (8e563e2)
**No bug found.** All of this was tried on the built program:
- 2,000 games of random lays, digs, dams and calls, about 22,000 seasons in all, played a line at a
  time against a separate model. It checked each report's water, floods, predators, jobs and dams,
  each brood's counts, causes of loss and leaving weights, `look` before and after each call, every
  ledger, next year's eggs and the ending. It took the pools' figures and the skies from the game,
  and didn't model growth or who gets eaten. Nothing differed, and nothing panicked.
- The 14 given cases, which match exactly, and README.md's example.
- Orders given twice and between seasons, laying at the last chance, counts from -1 to beyond 64
  bits, `c` and `cr`, tabs, CR LF, bytes that aren't text, and a last line with no newline.
- The largest and smallest seeds, the largest `--years`, a terminal with Ctrl-D and Ctrl-C, input
  and output that fail, and the game's own output as its input.
- Calls as a shortcut, with 40 seeds. Dealing the clutches around all the pools wins 13 games, and
  none if every pool is also called each week. Laying in one pool and calling it each week wins
  none. Well-timed calls weren't measured.

### For the owner to decide
These look deliberate, but could hurt a player.
1. **A call leaves tadpoles under 200 mg in the water, and doesn't say so.** With `--seed 2`, give
   `lay oxbow`, `next 3`, `call oxbow` and `next`. The pool has 9 tadpoles of 64-131 mg, the answer
   is `No frogs come out of Oxbow.`, as for an empty pool, and fish then eat four. The ticket asks
   for all of a pool's tadpoles, but SPEC.md rules out a frog below the minimum size, so leaving
   them seems right. Should the answer say how many stayed?
2. **One Enter too many can end a game, and nothing is saved.** With `--seed 1`, give `next 7` and
   an empty line. The prompt does warn "now or never!", but the empty line loses all 240 eggs, and
   the game. `quit`, Ctrl-D and Ctrl-C also end it at once, and the only way back is to give the
   same seed and every order again. Should the game ask first, or save?
3. **A line has no length limit.** `call` and 200 MB of one-letter words got the right answer, but
   took 2 s and 2.1 GB. That matters only if the game is ever fed by strangers.

## 2027-01-07, a second look (7f8322a)
**No bug found.** This looked where the review above didn't, on the built program:
- Growth, starvation, who gets eaten and the weather. 3,000 games of random orders, about 24,000
  seasons, matched a model that rolls the same dice: each week's sky, algae, weights, losses and
  frogs, the forecasts, and each year's results. The model was written from the code, so it can't
  show that a rule is the wrong one. No line was over 79 columns.
- "A game without calls goes exactly as before." 1,000 games of random orders and mistakes printed
  the same bytes as the game from before `call` (094ec27).
- The model's weather for 3,000 seeds. Years 2-4 and 5-7 always had one of each outlook, and 70% of
  forecasts were right.
- Timed calls, with 400 seeds and the clutches dealt around all the pools. No calls won 87 games.
  Calling each pool that had fish, or was forecast to get them, won 70, and calling only those with
  four or more won 84. So neither way of timing them is a shortcut.
- A game of 2,000 years (0.4 s), replaying a seed that the game chose, odd and repeated options, a
  byte order mark, and orders with words swapped or added.

### For the owner to decide
1. **A call changes the later luck of other pools.** With `--seed 9`, give `lay hoofprint`,
   `lay oxbow 5`, `next 3` and `next 16`, and Oxbow ends with 10 frogs. Add `call hoofprint` before
   the last order, and it ends with 4, though no channel joins the two. The call itself leaves Oxbow
   alone, as the ticket asks, and over 255 seeds it made no real difference to the mean (13.2 frogs
   without, 13.5 with). But it can mislead a player who replays a seed to see what a call was worth.
   Should each pool have its own luck?
2. **A dig can use a job on a pool that looks full.** With `--seed 7`, give `next 5`, `dig lily` and
   `look`. Lily shows a full gauge, 85 cm and 17 weeks both before and after, and a job is gone. It
   was 5 mm under its brim, so NOTES.md allows the dig. Should it be refused as already full?

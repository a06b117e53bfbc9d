# Before the Puddles Dry

A terminal game. Your frogs have six clutches of eggs and a marsh of seven pools. The shallow pools
are warm and safe until they dry, and the deep ones last but fill with dragonfly larvae and fish.
Choose where and when to lay, follow each brood week by week, and bring the frogs up to 40 clutches
within seven years. Bigger frogs leave more eggs.

## Playing

    stet build
    tmp/main

`--seed N` repeats a game's weather and luck. All pools share one run of luck, so a lay or a call in
one can change who is later eaten in another. `--years N` changes the time allowed. The game reads
one order from each line, and ends with its input. Nothing is saved.

| Order | What it does |
|-|-|
| `lay POOL [COUNT]` | Lays clutches in a pool. `l s 2` is short for `lay sedge 2` |
| `dig POOL` | Uses a job to add 10 cm of water to a pool, up to its brim, even if it's dry |
| `dam PLACE PLACE` | Uses a job to close the channel between two pools, or Oxbow and `creek`, for the next two weeks |
| `call POOL` | Calls a pool's tadpoles of 200 mg or more ashore at once, as frogs |
| `next [WEEKS]`, or an empty line | Lets weeks pass |
| `look`, `ledger`, `history` | Show this week's pools, this year's eggs, and the years so far |
| `map`, `rules`, `help` | Explain the pools, the rules and the orders |
| `quit` | Stops |

The frogs have two jobs each season, and unused ones don't carry over. A `dig` or a `dam` uses one
at once, and takes no time. A dig is refused, and costs nothing, if the pool already shows the depth
of its brim. Dug water is ordinary water, and never raises a flood. No flood joins a dammed channel,
but a pool's other channels act as usual, and the predators that it has stay.

A `call` takes no time and no job, and you can give as many as you like. It's a way to settle for
smaller frogs before the fish come. They come from every brood in the pool, keep the weight that
they had as tadpoles, and count like any others. No frog can weigh less than 200 mg, so smaller
tadpoles stay in the water, as eggs stay in their foam. If any tadpoles stay, the answer says how
many, and what they weigh.

For example,

    printf 'lay hoofprint\nlay claypan 3\nlay lily 2\nnext 5\n' | tmp/main --seed 11

ends with this report:

    -- Week 5 of 16: no rain --

    Pool       Water                 Lasts    Algae   Predators
    Hoofprint  [        ]    dry
    Rut        [        ]    dry
    Claypan    [        ]    dry
      #2: None left in the water. Lost: 14 stranded in a dried pool.
    Wallow     [        ]    dry
    Sedge      [~       ]   3 cm    1 week   15.0 g   1 larva
    Lily       [~~      ]  13 cm   3 weeks    7.0 g   1 larva
      #3: 77 tadpoles of 138-489 mg. 1 frog of 556 mg hopped out!
          Lost: 1 eaten by bigger tadpoles, 1 eaten by dragonfly larvae.
    Oxbow      [~~~~    ]  55 cm  11 weeks   28.0 g   13 larvae, 4 fish
    Jobs left (dig or dam): 2

    Week 6 forecast: steady rain.

## What's proved
These rules are proved of the figures that the game keeps. Reading your orders, and printing its
reports, ledgers and answers, are only tested.

- **Eggs.** Every egg that a season gives is in hand, in a nest, a tadpole, a frog, or lost to a
  named cause, and the ledger counts each under that heading. When the season ends, each is a frog
  or lost.
- **Causes.** In any week, a brood loses tadpoles to fish or larvae only if its own pool has them,
  once that week's flood has passed. A dry pool strands all of its tadpoles, and no other pool
  strands any or dries a nest. A flood takes half of each nest in the pools that it joins, rounded
  down, and no others. Only the last week loses any to the dry season. That tadpoles starve only
  when algae is short, and how long foam lasts, are only tested.
- **Frogs.** No frog weighs less than 200 mg, and no tadpole's weight is rounded up as it becomes
  one. No tadpole of 200 mg or more is stranded, or lost to the dry season.
- **Algae.** A pool's tadpoles never eat more than it has, and grazing adds no more to their total
  weight than they ate. That it's all taken from the pool is only tested.
- **Fish.** In every step of a game, fish appear in a pool only if a flooded channel joins it to
  the creek, or to a pool that already had fish. None spread between seasons, and a dry pool has no
  fish or larvae. The proof takes the list of channels as given.
- **Laying.** An order to lay is refused exactly when it asks for more clutches than are in hand,
  and then it changes nothing. Otherwise it uses just that many, and all of their eggs go into one
  new brood in the pool that was chosen.
- **Jobs.** Each new year has two, and nothing else brings any. A job is refused exactly when none
  is left, the season is over, the pool is less than 1 cm under its brim, or the channel's dam will
  stand in the coming week. Otherwise it uses one, and adds 10 cm to the chosen pool, up to its
  brim, or dams the chosen channel for two weeks. It leaves alone the rest of the marsh, the week,
  the weather, the luck, the algae, the broods and the past week's flood. A dig that uses a job
  always raises the pool's depth in whole centimetres, which is the figure that reports use.
- **Dams.** No flood joins a dammed channel. In a week's flood, a pool gains no more fish or larvae
  than its other open channels can bring, and a nest loses eggs only if one of those is open. A dam
  has a week less to stand after each week, and none lasts into the next season.
- **Calls.** A call turns just the chosen pool's tadpoles of 200 mg or more into frogs, in every
  brood, and smaller ones stay as they were. None is lost or changes weight. A call leaves alone the
  nests, the other pools' broods, the water, the algae, the predators, the jobs, the dams, the week,
  the weather and the luck. The new frogs and the tadpoles that are then found in the pool add up to
  all that it had, and those tadpoles are under 200 mg. That the answer prints both is only tested.
- **Next year.** A new season has just the eggs of the last one's frogs: one for each frog, and one
  more for each 150 mg that it weighed over 200. So a bigger frog is never good for fewer.
- **Cannibals.** A tadpole swallows only one of at most a third of its weight at that moment. Eaters
  fatten as they hunt, but even before the hunt, the pool had one of at least twice the victim's
  weight.
- **Cannibals, over a whole week.** A brood loses any to them only if its pool ends the week with a
  tadpole or a new frog at least three times as heavy as the brood's smallest was when the week
  began. That isn't proved if the eater may have died too: when fish or larvae took any tadpole from
  the pool that week, or the dry season did. Nor is it proved how many are eaten.
- **Weather.** Each year's outlook, skies and forecasts depend only on the seed and the year. The
  water, floods and predators follow from the skies and the jobs, in each week and across the dry
  season, whatever has been laid. The code that answers orders can't read a clock or any chance but
  the seed's.
- **Orders that change nothing.** `look`, `ledger`, `history`, `map`, `rules`, `help`, a line that
  isn't understood, a refused `lay`, `dig` or `dam`, and a `call` to a pool with no tadpole of 200
  mg or more each leave the whole game exactly as it was.

## What's only tested
- What the weather is like, that two seeds keep the weather that they have now, and that a seed
  repeats a game of several years.
- That the tadpoles' luck and the weather draw different numbers. It's proved only that
  src/streams.stet gives each use a different stream.
- How pools fill and dry, how algae grows, when floods come, and how larvae collect.
- Nests, growth, starvation, hurrying, how many tadpoles the predators take, and that larvae can't
  catch big ones.
- How many weeks `next` lets pass, and when a game is won or lost.
- Reading orders, and all that's printed. test/run.sh plays whole games through the built program,
  and checks the printed ledgers and frog weights. src/floods.tests checks, in 40 games, that each
  arrival of fish is printed, with a flood that joins that pool to the creek or to one with fish.
  src/report.tests reads each brood's and each pool's figures back from 20 seasons of reports.
  src/jobs.tests checks the answers to random jobs, and the reports of jobs and dams, in 40 games.
  In 20 more, it checks that a dig uses a job just when the pool's row then shows it deeper.
  src/calls.tests checks the answers to random calls, and that each frog is counted once, in 30. In
  generated games, it checks that a call's answer counts each tadpole that `look` showed there once.
  src/transcripts/ has eleven games with jobs and ten with calls, which have to be printed exactly.
- The `map` and `rules` pages. The drawing is compared with the real channels, and each figure in
  the rules is measured in the game. The rules have to warn of every cause of loss. The pools'
  descriptions are checked only where they name a flood or say that fish can't come.
- The balance, in games without jobs or calls. In src/balance.tests, laying in one pool never wins,
  dealing the clutches around blindly sometimes does, and choosing with care usually does.

Indexes and arithmetic that aren't proved safe are checked at run time. The proofs don't rule out
such a check failing.

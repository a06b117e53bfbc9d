# Before the Puddles Dry

This is a terminal game about where frogs should lay their eggs. Your frogs start with six clutches
and a marsh of seven pools. The shallow pools are warm and safe until they dry, and the deep ones
last but fill with dragonfly larvae and fish. You choose where and when to lay, and follow each
brood week by week. The frogs that survive lay next year's eggs, and bigger frogs lay more.

You win as soon as a year's frogs will lay 40 clutches. The game also ends after seven years, or
when a season leaves no frogs.

## Playing

The game is written in Stet. To build it and play, run these commands in this folder:

    stet build
    tmp/main

`--seed N` repeats a game's weather and luck. All pools share one run of luck, so a lay or a call in
one can change who is later eaten in another. `--years N` changes the time allowed. The game reads
one order from each line, and ends with its input. Nothing is saved.

| Order | What it does |
|-|-|
| `lay POOL [COUNT]` | Lays clutches in a pool. `l s 2` is short for `lay sedge 2` |
| `dig POOL` | Uses a job to add 10 cm of water to a pool, up to its brim, even if it's dry |
| `dam PLACE PLACE` | Uses a job to close the channel between two pools, or Oxbow and `creek`, for the next two weeks |
| `call POOL` | Calls a pool's tadpoles of 200 mg or more ashore at once, as frogs |
| `next [WEEKS]`, or an empty line | Lets weeks pass |
| `look`, `ledger`, `history` | Show this week's pools, this year's eggs, and the years so far |
| `map`, `rules`, `help` | Explain the pools, the rules and the orders |
| `quit` | Stops |

The frogs have two jobs each season, and unused ones don't carry over. A `dig` or a `dam` uses one
at once, and takes no time. A dig is refused, and costs nothing, if the pool already shows the depth
of its brim. Dug water is ordinary water, and never raises a flood. No flood joins a dammed channel,
but a pool's other channels act as usual, and the predators that it has stay.

A `call` takes no time and no job, and you can give as many as you like. It's a way to settle for
smaller frogs before the fish come. They come from every brood in the pool, keep the weight that
they had as tadpoles, and count like any others. No frog can weigh less than 200 mg, so smaller
tadpoles stay in the water, as eggs stay in their foam. If any tadpoles stay, the answer says how
many, and what they weigh.

For example, this game lays six clutches in three pools and lets five weeks pass:

    printf 'lay hoofprint\nlay claypan 3\nlay lily 2\nnext 5\n' | tmp/main --seed 11

It ends with this report:

    -- Week 5 of 16: no rain --

    Pool       Water                 Lasts    Algae   Predators
    Hoofprint  [        ]    dry
    Rut        [        ]    dry
    Claypan    [        ]    dry
      #2: None left in the water. Lost: 14 stranded in a dried pool.
    Wallow     [        ]    dry
    Sedge      [~       ]   3 cm    1 week   15.0 g   1 larva
    Lily       [~~      ]  13 cm   3 weeks    7.0 g   1 larva
      #3: 77 tadpoles of 138-489 mg. 1 frog of 556 mg hopped out!
          Lost: 1 eaten by bigger tadpoles, 1 eaten by dragonfly larvae.
    Oxbow      [~~~~    ]  55 cm  11 weeks   28.0 g   13 larvae, 4 fish
    Jobs left (dig or dam): 2

    Week 6 forecast: steady rain.

## What's proved

These rules are proved of the figures that the game keeps, and not of the words that it prints.

- **Eggs.** Every egg is in hand, in a nest, a tadpole, a frog, or lost to a named cause, and the
  ledger counts it under that heading. When a season ends, each is a frog or lost.
- **Frogs.** No frog weighs less than 200 mg, and no tadpole of that weight is stranded or lost to
  the dry season. Each frog leaves one egg for next year, and one more for each 150 mg over 200.
- **Eating.** Tadpoles never eat more algae than their pool has. Fish and larvae take them only in a
  pool that has those predators. A cannibal swallows only one of at most a third of its weight.
- **Floods.** Fish reach a new pool only by a flooded channel, from the creek or a pool with fish. A
  flood takes half of each nest in the pools it joins, rounded down, and joins no dammed channel.
- **Laying.** A lay is refused just when it asks for more clutches than are in hand. Otherwise those
  clutches make one new brood in the chosen pool.
- **Jobs.** Each year has two. A job is refused just when none is left, the season is over, the pool
  is full or the channel is already dammed. Otherwise it does what the table above says.
- **Calls.** A call turns just the chosen pool's tadpoles of 200 mg or more into frogs. It loses
  none, changes nobody's weight, and leaves the rest of the season as it was.
- **Harmless orders.** A mistake, a refused order, and an order that only shows something each leave
  the whole game as it was.
- **Weather.** It depends only on the seed and the year. The water and the predators follow from the
  skies and your jobs, whatever you lay.

Indexes and arithmetic that aren't proved safe are checked as the game runs, and the proofs don't
rule out such a check failing.

## What's only tested

- Reading your orders is only tested, and so is all that the game prints. That includes whether the
  `map` and `rules` pages match the real channels and figures.
- The marsh's ways are tested: what the weather is like, how pools fill and dry, when floods come,
  how algae grows and is used up, and how larvae collect.
- So are the broods' ways: how long foam lasts, how tadpoles grow, starve and hurry out, how many of
  them are eaten, and that big ones are safe from larvae.
- Whole games are tested for how many weeks `next` lets pass, when a game is won or lost, that a
  seed repeats it, and that its luck doesn't follow its weather.
- The balance is tested in games without jobs or calls. Laying in one pool never wins, dealing the
  clutches around blindly sometimes does, and choosing with care usually does.

## Changing it

`stet prove` proves the claims, and `stet test --scripts` runs the tests. SPEC.md is the brief, and
NOTES.md has the rules that it and this page leave out.

src/main.stet reads each line, and src/session.stet carries it out on the game in src/game.stet.
Most of the rules are in src/season/, src/marsh.stet and src/brood.stet. The answers to orders are
worded in src/answers.stet, and the weekly report in src/report.stet. Each file in src/transcripts/
is an example game that the tests replay and compare exactly, so a new example is just a new file.

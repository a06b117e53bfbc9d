# Before the Puddles Dry

A terminal game. Your frogs have six clutches of eggs and a marsh of seven pools. The shallow pools
are warm and safe until they dry, and the deep ones last but fill with dragonfly larvae and fish.
Choose where and when to lay, follow each brood week by week, and bring the frogs up to 40 clutches
within seven years. Bigger frogs leave more eggs.

## Playing

    stet build
    tmp/main

`--seed N` repeats a game's weather and luck, and `--years N` changes the time allowed. The game
reads one order from each line, and ends with its input. Nothing is saved.

| Order | What it does |
|-|-|
| `lay POOL [COUNT]` | Lays clutches in a pool. `l s 2` is short for `lay sedge 2` |
| `next [WEEKS]`, or an empty line | Lets weeks pass |
| `look`, `ledger`, `history` | Show this week's pools, this year's eggs, and the years so far |
| `map`, `rules`, `help` | Explain the pools, the rules and the orders |
| `quit` | Stops |

For example,

    printf 'lay hoofprint\nlay claypan 3\nlay lily 2\nnext 5\n' | tmp/main --seed 11

ends with this report:

    -- Week 5 of 16: no rain --

    Pool       Water                 Lasts    Algae   Predators
    Hoofprint  [        ]    dry
    Rut        [        ]    dry
    Claypan    [        ]    dry
      #2: None left in the water. Lost: 14 stranded in a dried pool.
    Wallow     [        ]    dry
    Sedge      [~       ]   3 cm    1 week   15.0 g   1 larva
    Lily       [~~      ]  13 cm   3 weeks    7.0 g   1 larva
      #3: 77 tadpoles of 138-489 mg. 1 frog of 556 mg hopped out!
          Lost: 1 eaten by bigger tadpoles, 1 eaten by dragonfly larvae.
    Oxbow      [~~~~    ]  55 cm  11 weeks   28.0 g   13 larvae, 4 fish

    Week 6 forecast: steady rain.

## What's proved
- Every egg that a season gives is in hand, in a nest, a tadpole, a frog, or lost to a named cause,
  and the ledger's figures add up to them all. When the season ends, each is a frog or lost.
- No frog weighs less than 200 mg, and no tadpole's weight is rounded up as it becomes one.
- Fish appear in a pool only in a week when a flooded channel joins it to the creek, or to a pool
  that already had fish. None spread between seasons, and a dry pool has no fish or larvae.
- An order to lay is refused exactly when it asks for more clutches than are in hand, and then it
  changes nothing. Otherwise it uses just that many, in the pool that was chosen.
- A new season has just the eggs that were counted for the last one's frogs. Each frog is good for
  at least one, and a bigger frog never for fewer. Adding them up is only tested.
- A hunt loses no tadpole to fish or larvae unless the pool has them, and a tadpole swallows only
  one of at most a third of its weight. Giving each brood its own tadpoles' fates is only tested.

## What's only tested
- The weather, that a seed repeats its game, and that orders don't change the weather.
- How pools fill and dry, when floods come, and how larvae collect.
- Nests, growth, starvation, hurrying, and how many tadpoles the predators take.
- Reading orders, and all that's printed. test/run.sh plays whole games through the built program,
  and checks the printed ledgers and frog weights.
- The balance. In src/balance.tests, laying in one pool never wins, dealing the clutches around
  blindly sometimes does, and choosing with care usually does.

Indexes and arithmetic that aren't proved safe are checked at run time, as is the rule that
tadpoles can't eat more algae than their pool has.

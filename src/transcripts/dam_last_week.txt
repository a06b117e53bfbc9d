# A dam ends with the season, whose last report has no jobs.
$ puddles --seed 219 --years 1
BEFORE THE PUDDLES DRY (seed 219)

The rains have come, and your frogs are ready to whip up their foam nests.
Shallow pools are warm and safe, until they dry. Deep ones last, and fill with
hungry mouths. Bring the frogs up to 40 clutches within 1 year.

Try "lay sedge 2", then press Enter to let a week pass. See also "map", "rules"
and "help".

======== Year 1 of 1 ========
The frogs have 240 eggs in 6 clutches to lay. The signs point to ordinary
rains. Fish lasted the dry season in Oxbow.

-- The first rains have filled the pools --

Pool       Water                 Lasts    Algae   Predators
Hoofprint  [~~~~~~~~]  14 cm   3 weeks    6.0 g
Rut        [~~~~~~~~]  19 cm   4 weeks    6.5 g
Claypan    [~~~~~~~~]  22 cm   4 weeks   13.0 g
Wallow     [~~~~~~  ]  22 cm   5 weeks    7.0 g
Sedge      [~~~~    ]  22 cm   5 weeks    7.5 g
Lily       [~~~~    ]  33 cm   7 weeks   10.0 g
Oxbow      [~~~~~~  ]  74 cm  15 weeks   14.0 g   8 larvae, 4 fish
Jobs left (dig or dam): 2

Week 1 forecast: showers. 6 clutches to lay by week 8.
> next 7

-- Week 1 of 16: steady rain --

Pool       Water                 Lasts    Algae   Predators
Hoofprint  [~~~~~~~~]  14 cm   3 weeks   12.0 g
Rut        [~~~~~~~~]  19 cm   4 weeks   13.0 g
Claypan    [~~~~~~~~]  24 cm   4 weeks   25.7 g
Wallow     [~~~~~~~ ]  25 cm   5 weeks   13.2 g
Sedge      [~~~~~   ]  26 cm   6 weeks   13.3 g
Lily       [~~~~    ]  40 cm   8 weeks   17.4 g
Oxbow      [~~~~~~~ ]  85 cm  17 weeks   26.4 g   9 larvae, 4 fish
Jobs left (dig or dam): 2

-- Week 2 of 16: no rain --

Pool       Water                 Lasts    Algae   Predators
Hoofprint  [~~~~~   ]   9 cm   2 weeks   12.0 g
Rut        [~~~~~~  ]  14 cm   3 weeks   13.0 g
Claypan    [~~~~~~  ]  18 cm   3 weeks   26.0 g
Wallow     [~~~~~   ]  20 cm   4 weeks   14.0 g
Sedge      [~~~~    ]  21 cm   5 weeks   15.0 g
Lily       [~~~~    ]  35 cm   7 weeks   20.0 g
Oxbow      [~~~~~~  ]  80 cm  16 weeks   28.0 g   10 larvae, 4 fish
Jobs left (dig or dam): 2

-- Week 3 of 16: showers --

Pool       Water                 Lasts    Algae   Predators
Hoofprint  [~~~~~   ]   8 cm   2 weeks   12.0 g
Rut        [~~~~~~  ]  12 cm   3 weeks   13.0 g
Claypan    [~~~~~   ]  15 cm   3 weeks   26.0 g
Wallow     [~~~~~   ]  18 cm   4 weeks   14.0 g
Sedge      [~~~~    ]  20 cm   5 weeks   15.0 g
Lily       [~~~~    ]  35 cm   7 weeks   20.0 g
Oxbow      [~~~~~~  ]  81 cm  17 weeks   28.0 g   11 larvae, 4 fish
Jobs left (dig or dam): 2

-- Week 4 of 16: showers --

Pool       Water                 Lasts    Algae   Predators
Hoofprint  [~~~~    ]   7 cm   2 weeks   12.0 g
Rut        [~~~~~   ]  10 cm   2 weeks   13.0 g
Claypan    [~~~~    ]  12 cm   2 weeks   26.0 g
Wallow     [~~~~    ]  16 cm   4 weeks   14.0 g
Sedge      [~~~~    ]  18 cm   4 weeks   15.0 g
Lily       [~~~~    ]  34 cm   7 weeks   20.0 g
Oxbow      [~~~~~~  ]  82 cm  17 weeks   28.0 g   12 larvae, 4 fish
Jobs left (dig or dam): 2

-- Week 5 of 16: a storm --

Pool       Water                 Lasts    Algae   Predators
Hoofprint  [~~~~~~~~]  14 cm   3 weeks   12.0 g   1 larva
Rut        [~~~~~~~~]  19 cm   4 weeks   13.0 g   1 larva
Claypan    [~~~~~~~~]  22 cm   4 weeks   26.0 g   1 larva
Wallow     [~~~~~~~ ]  27 cm   6 weeks   14.0 g   1 larva
Sedge      [~~~~~~  ]  30 cm   7 weeks   15.0 g   1 larva
Lily       [~~~~~   ]  53 cm  11 weeks   20.0 g   1 larva
Oxbow      [~~~~~~~~] 109 cm  22 weeks   28.0 g   13 larvae, 4 fish
Jobs left (dig or dam): 2

-- Week 6 of 16: steady rain --

Pool       Water                 Lasts    Algae   Predators
Hoofprint  [~~~~~~~~]  14 cm   3 weeks   12.0 g   2 larvae
Rut        [~~~~~~~~]  19 cm   4 weeks   13.0 g   2 larvae
Claypan    [~~~~~~~~]  24 cm   4 weeks   26.0 g   2 larvae
Wallow     [~~~~~~~~]  30 cm   6 weeks   14.0 g   2 larvae
Sedge      [~~~~~~  ]  33 cm   8 weeks   15.0 g   2 larvae
Lily       [~~~~~~  ]  60 cm  12 weeks   20.0 g   2 larvae
Oxbow      [~~~~~~~~] 110 cm  22 weeks   28.0 g   14 larvae, 4 fish
Jobs left (dig or dam): 2

-- Week 7 of 16: steady rain --

Pool       Water                 Lasts    Algae   Predators
Hoofprint  [~~~~~~~~]  14 cm   3 weeks   12.0 g   3 larvae
Rut        [~~~~~~~~]  19 cm   4 weeks   13.0 g   3 larvae
Claypan    [~~~~~~~~]  25 cm   5 weeks   26.0 g   3 larvae
Wallow     [~~~~~~~~]  33 cm   7 weeks   14.0 g   3 larvae
Sedge      [~~~~~~~ ]  37 cm   9 weeks   15.0 g   3 larvae
Lily       [~~~~~~~ ]  67 cm  14 weeks   20.0 g   3 larvae
Oxbow      [~~~~~~~~] 110 cm  22 weeks   28.0 g   15 larvae, 4 fish
Jobs left (dig or dam): 2

Week 8 forecast: a storm (flood). 6 clutches to lay now or never!
> lay lily 6
Brood #1: 240 eggs in foam at Lily.

Week 8 forecast: a storm (flood).
> next 8

-- Week 8 of 16: steady rain --

Pool       Water                 Lasts    Algae   Predators
Hoofprint  [~~~~~~~~]  14 cm   3 weeks   12.0 g   3 larvae
Rut        [~~~~~~~~]  19 cm   4 weeks   13.0 g   4 larvae
Claypan    [~~~~~~~~]  25 cm   5 weeks   26.0 g   4 larvae
Wallow     [~~~~~~~~]  33 cm   7 weeks   14.0 g   4 larvae
Sedge      [~~~~~~~ ]  40 cm   9 weeks   15.0 g   4 larvae
Lily       [~~~~~~~ ]  74 cm  15 weeks   20.0 g   4 larvae
  #1: 240 tadpoles of 15-25 mg.
Oxbow      [~~~~~~~~] 110 cm  22 weeks   28.0 g   16 larvae, 4 fish
Jobs left (dig or dam): 2

-- Week 9 of 16: showers --

Pool       Water                 Lasts    Algae   Predators
Hoofprint  [~~~~~~~~]  13 cm   3 weeks   12.0 g   3 larvae
Rut        [~~~~~~~~]  17 cm   4 weeks   13.0 g   5 larvae
Claypan    [~~~~~~~~]  22 cm   4 weeks   26.0 g   5 larvae
Wallow     [~~~~~~~~]  31 cm   7 weeks   14.0 g   5 larvae
Sedge      [~~~~~~~ ]  39 cm   9 weeks   15.0 g   5 larvae
Lily       [~~~~~~~ ]  74 cm  15 weeks    9.4 g   5 larvae
  #1: 232 tadpoles of 36-74 mg. Lost: 8 eaten by dragonfly larvae.
Oxbow      [~~~~~~~~] 110 cm  22 weeks   28.0 g   17 larvae, 4 fish
Jobs left (dig or dam): 2

-- Week 10 of 16: no rain --

Pool       Water                 Lasts    Algae   Predators
Hoofprint  [~~~~~   ]   8 cm   2 weeks   12.0 g   3 larvae
Rut        [~~~~~~  ]  12 cm   3 weeks   13.0 g   6 larvae
Claypan    [~~~~~~  ]  16 cm   3 weeks   26.0 g   6 larvae
Wallow     [~~~~~~~ ]  26 cm   6 weeks   14.0 g   6 larvae
Sedge      [~~~~~~  ]  34 cm   8 weeks   15.0 g   6 larvae
Lily       [~~~~~~~ ]  69 cm  14 weeks    3.5 g   6 larvae
  #1: 224 tadpoles of 63-153 mg. Lost: 8 eaten by dragonfly larvae.
Oxbow      [~~~~~~~~] 105 cm  21 weeks   28.0 g   18 larvae, 4 fish
Jobs left (dig or dam): 2

-- Week 11 of 16: steady rain --

Pool       Water                 Lasts    Algae   Predators
Hoofprint  [~~~~~~~~]  14 cm   3 weeks   12.0 g   3 larvae
Rut        [~~~~~~~ ]  15 cm   3 weeks   13.0 g   6 larvae
Claypan    [~~~~~~  ]  18 cm   3 weeks   26.0 g   7 larvae
Wallow     [~~~~~~~~]  29 cm   6 weeks   14.0 g   7 larvae
Sedge      [~~~~~~~ ]  38 cm   9 weeks   15.0 g   7 larvae
Lily       [~~~~~~~~]  76 cm  16 weeks    0.1 g   7 larvae
  #1: 211 tadpoles of 78-221 mg. Lost: 13 eaten by dragonfly larvae.
Oxbow      [~~~~~~~~] 110 cm  22 weeks   28.0 g   19 larvae, 4 fish
Jobs left (dig or dam): 2

-- Week 12 of 16: steady rain --

Pool       Water                 Lasts    Algae   Predators
Hoofprint  [~~~~~~~~]  14 cm   3 weeks   12.0 g   3 larvae
Rut        [~~~~~~~~]  18 cm   4 weeks   13.0 g   6 larvae
Claypan    [~~~~~~~ ]  20 cm   4 weeks   26.0 g   8 larvae
Wallow     [~~~~~~~~]  32 cm   7 weeks   14.0 g   8 larvae
Sedge      [~~~~~~~~]  41 cm  10 weeks   15.0 g   8 larvae
Lily       [~~~~~~~~]  83 cm  17 weeks    0.1 g   8 larvae
  #1: 199 tadpoles of 83-269 mg. Lost: 12 eaten by dragonfly larvae.
Oxbow      [~~~~~~~~] 110 cm  22 weeks   28.0 g   20 larvae, 4 fish
Jobs left (dig or dam): 2

-- Week 13 of 16: steady rain --

Pool       Water                 Lasts    Algae   Predators
Hoofprint  [~~~~~~~~]  14 cm   3 weeks   12.0 g   3 larvae
Rut        [~~~~~~~~]  19 cm   4 weeks   13.0 g   6 larvae
Claypan    [~~~~~~~~]  22 cm   4 weeks   26.0 g   9 larvae
Wallow     [~~~~~~~~]  33 cm   7 weeks   14.0 g   9 larvae
Sedge      [~~~~~~~~]  45 cm  10 weeks   15.0 g   9 larvae
Lily       [~~~~~~~~]  85 cm  17 weeks    0.1 g   9 larvae
  #1: 184 tadpoles of 88-332 mg.
      Lost: 2 eaten by bigger tadpoles, 13 eaten by dragonfly larvae.
Oxbow      [~~~~~~~~] 110 cm  22 weeks   28.0 g   21 larvae, 4 fish
Jobs left (dig or dam): 2

-- Week 14 of 16: steady rain --

Pool       Water                 Lasts    Algae   Predators
Hoofprint  [~~~~~~~~]  14 cm   3 weeks   12.0 g   3 larvae
Rut        [~~~~~~~~]  19 cm   4 weeks   13.0 g   6 larvae
Claypan    [~~~~~~~~]  24 cm   4 weeks   26.0 g   10 larvae
Wallow     [~~~~~~~~]  33 cm   7 weeks   14.0 g   9 larvae
Sedge      [~~~~~~~~]  46 cm  11 weeks   15.0 g   10 larvae
Lily       [~~~~~~~~]  85 cm  17 weeks    0.1 g   10 larvae
  #1: 164 tadpoles of 96-454 mg.
      Lost: 9 eaten by bigger tadpoles, 11 eaten by dragonfly larvae.
Oxbow      [~~~~~~~~] 110 cm  22 weeks   28.0 g   22 larvae, 4 fish
Jobs left (dig or dam): 2

-- Week 15 of 16: no rain --

Pool       Water                 Lasts    Algae   Predators
Hoofprint  [~~~~~   ]   9 cm   2 weeks   12.0 g   3 larvae
Rut        [~~~~~~  ]  14 cm   3 weeks   13.0 g   6 larvae
Claypan    [~~~~~~  ]  18 cm   3 weeks   26.0 g   11 larvae
Wallow     [~~~~~~~ ]  28 cm   6 weeks   14.0 g   9 larvae
Sedge      [~~~~~~~~]  42 cm  10 weeks   15.0 g   11 larvae
Lily       [~~~~~~~~]  80 cm  16 weeks    0.1 g   11 larvae
  #1: 112 tadpoles of 102-345 mg. 35 frogs of 352-606 mg hurried out!
      Lost: 11 eaten by bigger tadpoles, 6 eaten by dragonfly larvae.
Oxbow      [~~~~~~~~] 105 cm  21 weeks   28.0 g   23 larvae, 4 fish
Jobs left (dig or dam): 2

Week 16 forecast: showers.
> dam lily oxbow
Dammed: Lily to Oxbow, through week 16.

Week 16 forecast: showers.
> next

-- Week 16 of 16: showers --

Pool       Water                 Lasts    Algae   Predators
Hoofprint  [~~~~~   ]   8 cm   2 weeks   12.0 g   3 larvae
Rut        [~~~~~~  ]  12 cm   3 weeks   13.0 g   6 larvae
Claypan    [~~~~~   ]  15 cm   3 weeks   26.0 g   12 larvae
Wallow     [~~~~~~~ ]  26 cm   6 weeks   14.0 g   9 larvae
Sedge      [~~~~~~~ ]  40 cm   9 weeks   15.0 g   12 larvae
Lily       [~~~~~~~~]  80 cm  16 weeks    0.1 g   12 larvae
  #1: None left in the water. 75 frogs of 202-453 mg hurried out!
      Lost: 11 eaten by dragonfly larvae, 26 too small when the dry season
      came.
Oxbow      [~~~~~~~~] 106 cm  22 weeks   28.0 g   24 larvae, 4 fish

======== The dry season ends year 1 ========

Of this year's 240 eggs:
   110  left the water as frogs
    22  eaten by bigger tadpoles
    82  eaten by dragonfly larvae
    26  too small when the dry season came

Pool  Eggs  Frogs  Mean size  Next year's eggs
Lily   240    110     336 mg               169

The new frogs will lay 169 eggs in 5 clutches. The goal is 40 clutches.

Year               Eggs  Frogs  Next year's clutches
1, ordinary rains   240    110                     5

Your time is up. The frogs live on, but short of the 40 clutches that would
fill the marsh.
To play the same weather again, use --seed 219.

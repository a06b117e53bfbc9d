# The week after the last tadpoles are called is reported in full.
$ puddles --seed 59 --years 2
BEFORE THE PUDDLES DRY (seed 59)

The rains have come, and your frogs are ready to whip up their foam nests.
Shallow pools are warm and safe, until they dry. Deep ones last, and fill with
hungry mouths. Bring the frogs up to 40 clutches within 2 years.

Try "lay sedge 2", then press Enter to let a week pass. See also "map", "rules"
and "help".

======== Year 1 of 2 ========
The frogs have 240 eggs in 6 clutches to lay. The signs point to ordinary
rains. Fish lasted the dry season in Oxbow.

-- The first rains have filled the pools --

Pool       Water                 Lasts    Algae   Predators
Hoofprint  [~~~~~~~~]  14 cm   3 weeks    6.0 g
Rut        [~~~~~~~~]  19 cm   4 weeks    6.5 g
Claypan    [~~~~~~~~]  22 cm   4 weeks   13.0 g
Wallow     [~~~~~~  ]  22 cm   5 weeks    7.0 g
Sedge      [~~~~    ]  22 cm   5 weeks    7.5 g
Lily       [~~~~    ]  33 cm   7 weeks   10.0 g
Oxbow      [~~~~~~  ]  74 cm  15 weeks   14.0 g   8 larvae, 4 fish
Jobs left (dig or dam): 2

Week 1 forecast: no rain. 6 clutches to lay by week 8.
> lay hoofprint 5
Brood #1: 200 eggs in foam at Hoofprint.

Week 1 forecast: no rain. 1 clutch to lay by week 8.
> lay rut
Brood #2: 40 eggs in foam at Rut.

Week 1 forecast: no rain.
> next 5

-- Week 1 of 16: no rain --

Pool       Water                 Lasts    Algae   Predators
Hoofprint  [~~~~~   ]   9 cm   2 weeks   10.8 g
  #1: 200 tadpoles of 15-25 mg.
Rut        [~~~~~~  ]  14 cm   3 weeks   12.1 g
  #2: 40 tadpoles of 15-25 mg.
Claypan    [~~~~~~  ]  16 cm   3 weeks   23.7 g
Wallow     [~~~~~   ]  17 cm   4 weeks   12.3 g
Sedge      [~~~~    ]  18 cm   4 weeks   12.7 g
Lily       [~~~     ]  28 cm   6 weeks   16.6 g
Oxbow      [~~~~~~  ]  69 cm  14 weeks   25.4 g   9 larvae, 4 fish
Jobs left (dig or dam): 2

-- Week 2 of 16: no rain --

Pool       Water                 Lasts    Algae   Predators
Hoofprint  [~~      ]   3 cm    1 week    0.1 g
  #1: 200 tadpoles of 47-95 mg.
Rut        [~~~~    ]   9 cm   2 weeks   10.4 g
  #2: 40 tadpoles of 49-102 mg.
Claypan    [~~~~    ]  10 cm   2 weeks   26.0 g
Wallow     [~~~     ]  12 cm   3 weeks   14.0 g
Sedge      [~~~     ]  13 cm   3 weeks   15.0 g
Lily       [~~~     ]  23 cm   5 weeks   20.0 g
Oxbow      [~~~~~   ]  64 cm  13 weeks   28.0 g   10 larvae, 4 fish
Jobs left (dig or dam): 2

-- Week 3 of 16: no rain --

Pool       Water                 Lasts    Algae   Predators
Hoofprint  [        ]    dry
  #1: None left in the water. Lost: 200 stranded in a dried pool.
Rut        [~~      ]   4 cm    1 week    8.4 g
  #2: 25 tadpoles of 98-195 mg. 15 frogs of 201-257 mg hurried out!
Claypan    [~~      ]   4 cm    1 week   26.0 g
Wallow     [~~      ]   7 cm   2 weeks   14.0 g
Sedge      [~~      ]   9 cm   2 weeks   15.0 g
Lily       [~~      ]  18 cm   4 weeks   20.0 g
Oxbow      [~~~~~   ]  59 cm  12 weeks   28.0 g   11 larvae, 4 fish
Jobs left (dig or dam): 2

-- Week 4 of 16: steady rain --

Pool       Water                 Lasts    Algae   Predators
Hoofprint  [~~~~    ]   7 cm   2 weeks    4.4 g
Rut        [~~~     ]   7 cm   2 weeks    9.1 g
  #2: 20 tadpoles of 169-348 mg. 5 frogs of 350-403 mg hurried out!
Claypan    [~~      ]   6 cm    1 week   26.0 g
Wallow     [~~~     ]  10 cm   2 weeks   14.0 g
Sedge      [~~~     ]  12 cm   3 weeks   15.0 g
Lily       [~~~     ]  25 cm   5 weeks   20.0 g
Oxbow      [~~~~~~  ]  70 cm  14 weeks   28.0 g   12 larvae, 4 fish
Jobs left (dig or dam): 2

-- Week 5 of 16: a storm --
A flood joins Oxbow to the creek, Lily to Oxbow, Wallow to Lily and Claypan to
Sedge.
Fish have swum into Lily!

Pool       Water                 Lasts    Algae   Predators
Hoofprint  [~~~~~~~~]  14 cm   3 weeks   10.4 g
Rut        [~~~~~~~~]  18 cm   4 weeks    8.9 g   1 larva
  #2: 17 tadpoles of 273-458 mg. 3 frogs of 512-660 mg hopped out!
Claypan    [~~~~~~  ]  16 cm   3 weeks   26.0 g   2 larvae
Wallow     [~~~~~~  ]  21 cm   5 weeks   14.0 g   2 larvae
Sedge      [~~~~~   ]  24 cm   6 weeks   15.0 g   2 larvae
Lily       [~~~~~   ]  44 cm   9 weeks   20.0 g   6 larvae, 2 fish
Oxbow      [~~~~~~~~]  97 cm  20 weeks   28.0 g   14 larvae, 6 fish
Jobs left (dig or dam): 2

Week 6 forecast: steady rain.
> call rut
Called out of Rut: 17 frogs of 273-458 mg.

Week 6 forecast: steady rain.
> next

-- Week 6 of 16: steady rain --

Pool       Water                 Lasts    Algae   Predators
Hoofprint  [~~~~~~~~]  14 cm   3 weeks   12.0 g
Rut        [~~~~~~~~]  19 cm   4 weeks   13.0 g   2 larvae
Claypan    [~~~~~~  ]  18 cm   3 weeks   26.0 g   3 larvae
Wallow     [~~~~~~  ]  24 cm   5 weeks   14.0 g   3 larvae
Sedge      [~~~~~   ]  27 cm   6 weeks   15.0 g   3 larvae
Lily       [~~~~~   ]  51 cm  11 weeks   20.0 g   7 larvae, 2 fish
Oxbow      [~~~~~~~~] 108 cm  22 weeks   28.0 g   15 larvae, 6 fish
Jobs left (dig or dam): 2

No eggs or tadpoles are left, and the rest of the season slips by.
Week 9: A flood joins Oxbow to the creek, Lily to Oxbow, Wallow to Lily and
        Claypan to Sedge. Fish have swum into Wallow!

======== The dry season ends year 1 ========

Of this year's 240 eggs:
    40  left the water as frogs
   200  stranded in a dried pool

Pool       Eggs  Frogs  Mean size  Next year's eggs
Hoofprint   200      0          -                 0
Rut          40     40     334 mg                63

The new frogs will lay 63 eggs in 2 clutches. The goal is 40 clutches.

Press Enter to wait for the next rains.
> call rut
No frogs come out of Rut.

Press Enter to wait for the next rains.
> next

======== Year 2 of 2 ========
The frogs have 63 eggs in 2 clutches to lay. The signs point to ordinary rains.
Fish lasted the dry season in Oxbow.

-- The first rains have filled the pools --

Pool       Water                 Lasts    Algae   Predators
Hoofprint  [~~~~~~~~]  14 cm   3 weeks    6.0 g
Rut        [~~~~~~~~]  19 cm   4 weeks    6.5 g
Claypan    [~~~~~~~~]  22 cm   4 weeks   13.0 g
Wallow     [~~~~~~  ]  22 cm   5 weeks    7.0 g
Sedge      [~~~~    ]  22 cm   5 weeks    7.5 g
Lily       [~~~~    ]  33 cm   7 weeks   10.0 g
Oxbow      [~~~~    ]  49 cm  10 weeks   14.0 g   30 larvae, 10 fish
Jobs left (dig or dam): 2

Week 1 forecast: steady rain. 2 clutches to lay by week 8.

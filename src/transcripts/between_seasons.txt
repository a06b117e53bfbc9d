# There are no jobs between seasons, and an unused one doesn't carry over.
$ puddles --seed 11 --years 2
BEFORE THE PUDDLES DRY (seed 11)

The rains have come, and your frogs are ready to whip up their foam nests.
Shallow pools are warm and safe, until they dry. Deep ones last, and fill with
hungry mouths. Bring the frogs up to 40 clutches within 2 years.

Try "lay sedge 2", then press Enter to let a week pass. See also "map", "rules"
and "help".

======== Year 1 of 2 ========
The frogs have 240 eggs in 6 clutches to lay. The signs point to ordinary
rains. Fish lasted the dry season in Oxbow.

-- The first rains have filled the pools --

Pool       Water                 Lasts    Algae   Predators
Hoofprint  [~~~~~~~~]  14 cm   3 weeks    6.0 g
Rut        [~~~~~~~~]  19 cm   4 weeks    6.5 g
Claypan    [~~~~~~~~]  22 cm   4 weeks   13.0 g
Wallow     [~~~~~~  ]  22 cm   5 weeks    7.0 g
Sedge      [~~~~    ]  22 cm   5 weeks    7.5 g
Lily       [~~~~    ]  33 cm   7 weeks   10.0 g
Oxbow      [~~~~~~  ]  74 cm  15 weeks   14.0 g   8 larvae, 4 fish
Jobs left (dig or dam): 2

Week 1 forecast: no rain. 6 clutches to lay by week 8.
> lay lily 2
Brood #1: 80 eggs in foam at Lily.

Week 1 forecast: no rain. 4 clutches to lay by week 8.
> lay claypan 4
Brood #2: 160 eggs in foam at Claypan.

Week 1 forecast: no rain.
> dig oxbow
Dug: Oxbow has 84 cm, and lasts 17 weeks.

Week 1 forecast: no rain.
> next 16

-- Week 1 of 16: no rain --

Pool       Water                 Lasts    Algae   Predators
Hoofprint  [~~~~~   ]   9 cm   2 weeks   10.8 g
Rut        [~~~~~~  ]  14 cm   3 weeks   12.1 g
Claypan    [~~~~~~  ]  16 cm   3 weeks   23.7 g
  #2: 160 tadpoles of 15-25 mg.
Wallow     [~~~~~   ]  17 cm   4 weeks   12.3 g
Sedge      [~~~~    ]  18 cm   4 weeks   12.7 g
Lily       [~~~     ]  28 cm   6 weeks   16.6 g
  #1: 80 tadpoles of 15-25 mg.
Oxbow      [~~~~~~  ]  79 cm  16 weeks   26.0 g   9 larvae, 4 fish
Jobs left (dig or dam): 1

-- Week 2 of 16: no rain --

Pool       Water                 Lasts    Algae   Predators
Hoofprint  [~~      ]   3 cm    1 week   12.0 g
Rut        [~~~~    ]   9 cm   2 weeks   13.0 g
Claypan    [~~~~    ]  10 cm   2 weeks   16.3 g
  #2: 160 tadpoles of 46-96 mg.
Wallow     [~~~     ]  12 cm   3 weeks   14.0 g
Sedge      [~~~     ]  13 cm   3 weeks   15.0 g
Lily       [~~~     ]  23 cm   5 weeks   16.5 g
  #1: 80 tadpoles of 36-73 mg.
Oxbow      [~~~~~~  ]  74 cm  15 weeks   28.0 g   10 larvae, 4 fish
Jobs left (dig or dam): 1

-- Week 3 of 16: no rain --

Pool       Water                 Lasts    Algae   Predators
Hoofprint  [        ]    dry
Rut        [~~      ]   4 cm    1 week   13.0 g
Claypan    [~~      ]   4 cm    1 week    7.7 g
  #2: 137 tadpoles of 90-199 mg. 23 frogs of 201-231 mg hurried out!
Wallow     [~~      ]   7 cm   2 weeks   14.0 g
Sedge      [~~      ]   9 cm   2 weeks   15.0 g
Lily       [~~      ]  18 cm   4 weeks   15.0 g
  #1: 80 tadpoles of 63-149 mg.
Oxbow      [~~~~~~  ]  69 cm  14 weeks   28.0 g   11 larvae, 4 fish
Jobs left (dig or dam): 1

-- Week 4 of 16: showers --

Pool       Water                 Lasts    Algae   Predators
Hoofprint  [        ]    dry
Rut        [~       ]   2 cm    1 week   13.0 g
Claypan    [~       ]   1 cm    1 week    0.1 g
  #2: 54 tadpoles of 126-199 mg. 83 frogs of 202-336 mg hurried out!
Wallow     [~~      ]   5 cm    1 week   14.0 g
Sedge      [~~      ]   7 cm   2 weeks   15.0 g
Lily       [~~      ]  18 cm   4 weeks   12.7 g
  #1: 80 tadpoles of 98-270 mg.
Oxbow      [~~~~~~  ]  70 cm  14 weeks   28.0 g   12 larvae, 4 fish
Jobs left (dig or dam): 1

-- Week 5 of 16: no rain --

Pool       Water                 Lasts    Algae   Predators
Hoofprint  [        ]    dry
Rut        [        ]    dry
Claypan    [        ]    dry
  #2: None left in the water. Lost: 54 stranded in a dried pool.
Wallow     [        ]    dry
Sedge      [~       ]   3 cm    1 week   15.0 g   1 larva
Lily       [~~      ]  13 cm   3 weeks    7.8 g   1 larva
  #1: 80 tadpoles of 142-462 mg.
Oxbow      [~~~~~   ]  65 cm  13 weeks   28.0 g   13 larvae, 4 fish
Jobs left (dig or dam): 1

-- Week 6 of 16: showers --

Pool       Water                 Lasts    Algae   Predators
Hoofprint  [        ]    dry
Rut        [        ]    dry
Claypan    [        ]    dry
Wallow     [        ]    dry
Sedge      [~       ]   1 cm    1 week   15.0 g   2 larvae
Lily       [~~      ]  12 cm   3 weeks    0.0 g   2 larvae
  #1: 56 tadpoles of 194-482 mg. 21 frogs of 514-817 mg hopped out!
      Lost: 3 eaten by bigger tadpoles.
Oxbow      [~~~~~   ]  66 cm  14 weeks   28.0 g   14 larvae, 4 fish
Jobs left (dig or dam): 1

-- Week 7 of 16: showers --

Pool       Water                 Lasts    Algae   Predators
Hoofprint  [        ]    dry
Rut        [        ]    dry
Claypan    [        ]    dry
Wallow     [        ]    dry
Sedge      [        ]    dry
Lily       [~~      ]  12 cm   3 weeks    0.0 g   3 larvae
  #1: 42 tadpoles of 210-483 mg. 14 frogs of 501-572 mg hopped out!
Oxbow      [~~~~~   ]  67 cm  14 weeks   28.0 g   15 larvae, 4 fish
Jobs left (dig or dam): 1

-- Week 8 of 16: showers --

Pool       Water                 Lasts    Algae   Predators
Hoofprint  [        ]    dry
Rut        [        ]    dry
Claypan    [        ]    dry
Wallow     [        ]    dry
Sedge      [        ]    dry
Lily       [~~      ]  11 cm   3 weeks    0.0 g   4 larvae
  #1: 30 tadpoles of 247-480 mg. 11 frogs of 506-622 mg hopped out!
      Lost: 1 eaten by dragonfly larvae.
Oxbow      [~~~~~   ]  68 cm  14 weeks   28.0 g   16 larvae, 4 fish
Jobs left (dig or dam): 1

-- Week 9 of 16: steady rain --

Pool       Water                 Lasts    Algae   Predators
Hoofprint  [~~~~    ]   7 cm   2 weeks    4.4 g
Rut        [~~      ]   3 cm    1 week    3.8 g
Claypan    [~       ]   2 cm    1 week    7.0 g
Wallow     [~       ]   3 cm    1 week    3.8 g
Sedge      [~       ]   4 cm    1 week    4.0 g
Lily       [~~      ]  18 cm   4 weeks    0.0 g   5 larvae
  #1: 9 tadpoles of 324-427 mg. 21 frogs of 500-685 mg hopped out!
Oxbow      [~~~~~~  ]  79 cm  16 weeks   28.0 g   17 larvae, 4 fish
Jobs left (dig or dam): 1

-- Week 10 of 16: showers --

Pool       Water                 Lasts    Algae   Predators
Hoofprint  [~~~~    ]   6 cm    1 week    8.6 g
Rut        [~       ]   1 cm    1 week    7.2 g
Claypan    [        ]    dry
Wallow     [~       ]   1 cm    1 week    7.4 g
Sedge      [~       ]   2 cm    1 week    7.9 g
Lily       [~~      ]  18 cm   4 weeks    4.4 g   6 larvae
  #1: 4 tadpoles of 428-465 mg. 5 frogs of 532-575 mg hopped out!
Oxbow      [~~~~~~  ]  80 cm  16 weeks   28.0 g   18 larvae, 4 fish
Jobs left (dig or dam): 1

-- Week 11 of 16: showers --

Pool       Water                 Lasts    Algae   Predators
Hoofprint  [~~~     ]   5 cm    1 week   12.0 g
Rut        [        ]    dry
Claypan    [        ]    dry
Wallow     [        ]    dry
Sedge      [~       ]   1 cm    1 week   11.7 g
Lily       [~~      ]  17 cm   4 weeks    9.6 g   7 larvae
  #1: None left in the water. 4 frogs of 560-616 mg hopped out!
Oxbow      [~~~~~~  ]  81 cm  17 weeks   28.0 g   19 larvae, 4 fish
Jobs left (dig or dam): 1

No eggs or tadpoles are left, and the rest of the season slips by.

======== The dry season ends year 1 ========

Of this year's 240 eggs:
   182  left the water as frogs
     3  eaten by bigger tadpoles
     1  eaten by dragonfly larvae
    54  stranded in a dried pool

Pool     Eggs  Frogs  Mean size  Next year's eggs
Claypan   160    106     253 mg               106
Lily       80     76     581 mg               242

The new frogs will lay 348 eggs in 9 clutches. The goal is 40 clutches.

Press Enter to wait for the next rains.
> dig oxbow
The frogs have no jobs left this season.

Press Enter to wait for the next rains.
> dam lily oxbow
The frogs have no jobs left this season.

Press Enter to wait for the next rains.
> next

======== Year 2 of 2 ========
The frogs have 348 eggs in 9 clutches to lay. The signs point to ordinary
rains. Fish lasted the dry season in Oxbow.

-- The first rains have filled the pools --

Pool       Water                 Lasts    Algae   Predators
Hoofprint  [~~~~~~~~]  14 cm   3 weeks    6.0 g
Rut        [~~~~~~~~]  19 cm   4 weeks    6.5 g
Claypan    [~~~~~~~~]  22 cm   4 weeks   13.0 g
Wallow     [~~~~~~  ]  22 cm   5 weeks    7.0 g
Sedge      [~~~~    ]  22 cm   5 weeks    7.5 g
Lily       [~~~~    ]  33 cm   7 weeks   10.0 g
Oxbow      [~~~~    ]  48 cm  10 weeks   14.0 g   30 larvae, 4 fish
Jobs left (dig or dam): 2

Week 1 forecast: steady rain. 9 clutches to lay by week 8.

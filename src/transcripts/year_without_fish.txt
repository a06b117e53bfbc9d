# The second year opens with no fish in any pool.
$ puddles --seed 1 --years 2
BEFORE THE PUDDLES DRY (seed 1)

The rains have come, and your frogs are ready to whip up their foam nests.
Shallow pools are warm and safe, until they dry. Deep ones last, and fill with
hungry mouths. Bring the frogs up to 40 clutches within 2 years.

Try "lay sedge 2", then press Enter to let a week pass. See also "map", "rules"
and "help".

======== Year 1 of 2 ========
The frogs have 240 eggs in 6 clutches to lay. The signs point to ordinary
rains. Fish lasted the dry season in Oxbow.

-- The first rains have filled the pools --

Pool       Water                 Lasts    Algae   Predators
Hoofprint  [~~~~~~~~]  14 cm   3 weeks    6.0 g
Rut        [~~~~~~~~]  19 cm   4 weeks    6.5 g
Claypan    [~~~~~~~~]  22 cm   4 weeks   13.0 g
Wallow     [~~~~~~  ]  22 cm   5 weeks    7.0 g
Sedge      [~~~~    ]  22 cm   5 weeks    7.5 g
Lily       [~~~~    ]  33 cm   7 weeks   10.0 g
Oxbow      [~~~~~~  ]  74 cm  15 weeks   14.0 g   8 larvae, 4 fish
Jobs left (dig or dam): 2

Week 1 forecast: showers. 6 clutches to lay by week 8.
> lay claypan 2
Brood #1: 80 eggs in foam at Claypan.

Week 1 forecast: showers. 4 clutches to lay by week 8.
> lay lily 4
Brood #2: 160 eggs in foam at Lily.

Week 1 forecast: showers.
> next 16

-- Week 1 of 16: no rain --

Pool       Water                 Lasts    Algae   Predators
Hoofprint  [~~~~~   ]   9 cm   2 weeks   10.8 g
Rut        [~~~~~~  ]  14 cm   3 weeks   12.1 g
Claypan    [~~~~~~  ]  16 cm   3 weeks   23.7 g
  #1: 80 tadpoles of 15-25 mg.
Wallow     [~~~~~   ]  17 cm   4 weeks   12.3 g
Sedge      [~~~~    ]  18 cm   4 weeks   12.7 g
Lily       [~~~     ]  28 cm   6 weeks   16.6 g
  #2: 160 tadpoles of 15-25 mg.
Oxbow      [~~~~~~  ]  69 cm  14 weeks   25.4 g   9 larvae, 4 fish
Jobs left (dig or dam): 2

-- Week 2 of 16: no rain --

Pool       Water                 Lasts    Algae   Predators
Hoofprint  [~~      ]   3 cm    1 week   12.0 g
Rut        [~~~~    ]   9 cm   2 weeks   13.0 g
Claypan    [~~~~    ]  10 cm   2 weeks   21.2 g
  #1: 80 tadpoles of 46-96 mg.
Wallow     [~~~     ]  12 cm   3 weeks   14.0 g
Sedge      [~~~     ]  13 cm   3 weeks   15.0 g
Lily       [~~~     ]  23 cm   5 weeks   13.1 g
  #2: 160 tadpoles of 35-72 mg.
Oxbow      [~~~~~   ]  64 cm  13 weeks   28.0 g   10 larvae, 4 fish
Jobs left (dig or dam): 2

-- Week 3 of 16: no rain --

Pool       Water                 Lasts    Algae   Predators
Hoofprint  [        ]    dry
Rut        [~~      ]   4 cm    1 week   13.0 g
Claypan    [~~      ]   4 cm    1 week   18.0 g
  #1: 73 tadpoles of 90-197 mg. 7 frogs of 200-230 mg hurried out!
Wallow     [~~      ]   7 cm   2 weeks   14.0 g
Sedge      [~~      ]   9 cm   2 weeks   15.0 g
Lily       [~~      ]  18 cm   4 weeks    9.2 g
  #2: 160 tadpoles of 60-147 mg.
Oxbow      [~~~~~   ]  59 cm  12 weeks   28.0 g   11 larvae, 4 fish
Jobs left (dig or dam): 2

-- Week 4 of 16: no rain --

Pool       Water                 Lasts    Algae   Predators
Hoofprint  [        ]    dry
Rut        [        ]    dry
Claypan    [        ]    dry
  #1: None left in the water. Lost: 73 stranded in a dried pool.
Wallow     [~       ]   2 cm    1 week   14.0 g
Sedge      [~       ]   4 cm    1 week   15.0 g
Lily       [~~      ]  13 cm   3 weeks    0.6 g
  #2: 160 tadpoles of 92-267 mg.
Oxbow      [~~~~    ]  54 cm  11 weeks   28.0 g   12 larvae, 4 fish
Jobs left (dig or dam): 2

-- Week 5 of 16: no rain --

Pool       Water                 Lasts    Algae   Predators
Hoofprint  [        ]    dry
Rut        [        ]    dry
Claypan    [        ]    dry
Wallow     [        ]    dry
Sedge      [        ]    dry
Lily       [~       ]   8 cm   2 weeks    0.1 g   1 larva
  #2: 158 tadpoles of 92-293 mg. Lost: 1 starved, 1 eaten by dragonfly larvae.
Oxbow      [~~~~    ]  49 cm  10 weeks   28.0 g   13 larvae, 4 fish
Jobs left (dig or dam): 2

-- Week 6 of 16: no rain --

Pool       Water                 Lasts    Algae   Predators
Hoofprint  [        ]    dry
Rut        [        ]    dry
Claypan    [        ]    dry
Wallow     [        ]    dry
Sedge      [        ]    dry
Lily       [~       ]   3 cm    1 week    0.1 g   2 larvae
  #2: 82 tadpoles of 96-198 mg. 64 frogs of 202-342 mg hurried out!
      Lost: 9 starved, 1 eaten by bigger tadpoles, 2 eaten by dragonfly larvae.
Oxbow      [~~~~    ]  44 cm   9 weeks   28.0 g   14 larvae, 4 fish
Jobs left (dig or dam): 2

-- Week 7 of 16: no rain --

Pool       Water                 Lasts    Algae   Predators
Hoofprint  [        ]    dry
Rut        [        ]    dry
Claypan    [        ]    dry
Wallow     [        ]    dry
Sedge      [        ]    dry
Lily       [        ]    dry
  #2: None left in the water. Lost: 82 stranded in a dried pool.
Oxbow      [~~~     ]  39 cm   8 weeks   28.0 g   15 larvae, 4 fish
Jobs left (dig or dam): 2

No eggs or tadpoles are left, and the rest of the season slips by.

======== The dry season ends year 1 ========

Of this year's 240 eggs:
    71  left the water as frogs
    10  starved
     1  eaten by bigger tadpoles
     3  eaten by dragonfly larvae
   155  stranded in a dried pool

Pool     Eggs  Frogs  Mean size  Next year's eggs
Claypan    80      7     210 mg                 7
Lily      160     64     248 mg                64

The new frogs will lay 71 eggs in 2 clutches. The goal is 40 clutches.

Press Enter to wait for the next rains.
> lay rut
You don't have that many clutches.

Press Enter to wait for the next rains.
> next 5

======== Year 2 of 2 ========
The frogs have 71 eggs in 2 clutches to lay. The signs point to very heavy
rains. The only fish are in the creek.

-- The first rains have filled the pools --

Pool       Water                 Lasts    Algae   Predators
Hoofprint  [~~~~~~~~]  14 cm   3 weeks    6.0 g
Rut        [~~~~~~~~]  19 cm   4 weeks    6.5 g
Claypan    [~~~~~~~~]  22 cm   4 weeks   13.0 g
Wallow     [~~~~~~  ]  22 cm   5 weeks    7.0 g
Sedge      [~~~~    ]  22 cm   5 weeks    7.5 g
Lily       [~~~~    ]  33 cm   7 weeks   10.0 g
Oxbow      [~~~~    ]  44 cm   9 weeks   14.0 g
Jobs left (dig or dam): 2

Week 1 forecast: steady rain. 2 clutches to lay by week 8.

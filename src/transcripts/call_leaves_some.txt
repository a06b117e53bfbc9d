# The tadpoles that stay are counted after the frogs, and at each later call.
$ puddles --seed 11
BEFORE THE PUDDLES DRY (seed 11)

The rains have come, and your frogs are ready to whip up their foam nests.
Shallow pools are warm and safe, until they dry. Deep ones last, and fill with
hungry mouths. Bring the frogs up to 40 clutches within 7 years.

Try "lay sedge 2", then press Enter to let a week pass. See also "map", "rules"
and "help".

======== Year 1 of 7 ========
The frogs have 240 eggs in 6 clutches to lay. The signs point to ordinary
rains. Fish lasted the dry season in Oxbow.

-- The first rains have filled the pools --

Pool       Water                 Lasts    Algae   Predators
Hoofprint  [~~~~~~~~]  14 cm   3 weeks    6.0 g
Rut        [~~~~~~~~]  19 cm   4 weeks    6.5 g
Claypan    [~~~~~~~~]  22 cm   4 weeks   13.0 g
Wallow     [~~~~~~  ]  22 cm   5 weeks    7.0 g
Sedge      [~~~~    ]  22 cm   5 weeks    7.5 g
Lily       [~~~~    ]  33 cm   7 weeks   10.0 g
Oxbow      [~~~~~~  ]  74 cm  15 weeks   14.0 g   8 larvae, 4 fish
Jobs left (dig or dam): 2

Week 1 forecast: no rain. 6 clutches to lay by week 8.
> lay hoofprint
Brood #1: 40 eggs in foam at Hoofprint.

Week 1 forecast: no rain. 5 clutches to lay by week 8.
> lay claypan 3
Brood #2: 120 eggs in foam at Claypan.

Week 1 forecast: no rain. 2 clutches to lay by week 8.
> lay lily 2
Brood #3: 80 eggs in foam at Lily.

Week 1 forecast: no rain.
> next 5

-- Week 1 of 16: no rain --

Pool       Water                 Lasts    Algae   Predators
Hoofprint  [~~~~~   ]   9 cm   2 weeks   10.8 g
  #1: 40 tadpoles of 15-25 mg.
Rut        [~~~~~~  ]  14 cm   3 weeks   12.1 g
Claypan    [~~~~~~  ]  16 cm   3 weeks   23.7 g
  #2: 120 tadpoles of 15-25 mg.
Wallow     [~~~~~   ]  17 cm   4 weeks   12.3 g
Sedge      [~~~~    ]  18 cm   4 weeks   12.7 g
Lily       [~~~     ]  28 cm   6 weeks   16.6 g
  #3: 80 tadpoles of 15-25 mg.
Oxbow      [~~~~~~  ]  69 cm  14 weeks   25.4 g   9 larvae, 4 fish
Jobs left (dig or dam): 2

-- Week 2 of 16: no rain --

Pool       Water                 Lasts    Algae   Predators
Hoofprint  [~~      ]   3 cm    1 week    9.1 g
  #1: 40 tadpoles of 62-112 mg.
Rut        [~~~~    ]   9 cm   2 weeks   13.0 g
Claypan    [~~~~    ]  10 cm   2 weeks   18.7 g
  #2: 120 tadpoles of 46-96 mg.
Wallow     [~~~     ]  12 cm   3 weeks   14.0 g
Sedge      [~~~     ]  13 cm   3 weeks   15.0 g
Lily       [~~~     ]  23 cm   5 weeks   16.5 g
  #3: 80 tadpoles of 36-74 mg.
Oxbow      [~~~~~   ]  64 cm  13 weeks   28.0 g   10 larvae, 4 fish
Jobs left (dig or dam): 2

-- Week 3 of 16: no rain --

Pool       Water                 Lasts    Algae   Predators
Hoofprint  [        ]    dry
  #1: None left in the water. Lost: 40 stranded in a dried pool.
Rut        [~~      ]   4 cm    1 week   13.0 g
Claypan    [~~      ]   4 cm    1 week   14.0 g
  #2: 105 tadpoles of 90-199 mg. 15 frogs of 201-231 mg hurried out!
Wallow     [~~      ]   7 cm   2 weeks   14.0 g
Sedge      [~~      ]   9 cm   2 weeks   15.0 g
Lily       [~~      ]  18 cm   4 weeks   14.8 g
  #3: 80 tadpoles of 62-154 mg.
Oxbow      [~~~~~   ]  59 cm  12 weeks   28.0 g   11 larvae, 4 fish
Jobs left (dig or dam): 2

-- Week 4 of 16: showers --

Pool       Water                 Lasts    Algae   Predators
Hoofprint  [        ]    dry
Rut        [~       ]   2 cm    1 week   13.0 g
Claypan    [~       ]   1 cm    1 week    4.6 g
  #2: 14 tadpoles of 152-194 mg. 91 frogs of 200-414 mg hurried out!
Wallow     [~~      ]   5 cm    1 week   14.0 g
Sedge      [~~      ]   7 cm   2 weeks   15.0 g
Lily       [~~      ]  18 cm   4 weeks   12.4 g
  #3: 80 tadpoles of 95-282 mg.
Oxbow      [~~~~~   ]  60 cm  12 weeks   28.0 g   12 larvae, 4 fish
Jobs left (dig or dam): 2

-- Week 5 of 16: no rain --

Pool       Water                 Lasts    Algae   Predators
Hoofprint  [        ]    dry
Rut        [        ]    dry
Claypan    [        ]    dry
  #2: None left in the water. Lost: 14 stranded in a dried pool.
Wallow     [        ]    dry
Sedge      [~       ]   3 cm    1 week   15.0 g   1 larva
Lily       [~~      ]  13 cm   3 weeks    7.0 g   1 larva
  #3: 77 tadpoles of 138-489 mg. 1 frog of 556 mg hopped out!
      Lost: 1 eaten by bigger tadpoles, 1 eaten by dragonfly larvae.
Oxbow      [~~~~    ]  55 cm  11 weeks   28.0 g   13 larvae, 4 fish
Jobs left (dig or dam): 2

Week 6 forecast: steady rain.
> call lily
Called out of Lily: 57 frogs of 203-489 mg.
Too small to leave: 20 tadpoles of 138-197 mg. A frog needs 200 mg.

Week 6 forecast: steady rain.
> call lily
No frogs come out of Lily.
Too small to leave: 20 tadpoles of 138-197 mg. A frog needs 200 mg.

Week 6 forecast: steady rain.
> ledger

Of this year's 240 eggs:
    20  swimming as tadpoles
   164  left the water as frogs
     1  eaten by bigger tadpoles
     1  eaten by dragonfly larvae
    54  stranded in a dried pool

Week 6 forecast: steady rain.

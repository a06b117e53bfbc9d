# A drying pool is dug, and look shows it with the week's news.
$ puddles --seed 11
BEFORE THE PUDDLES DRY (seed 11)

The rains have come, and your frogs are ready to whip up their foam nests.
Shallow pools are warm and safe, until they dry. Deep ones last, and fill with
hungry mouths. Bring the frogs up to 40 clutches within 7 years.

Try "lay sedge 2", then press Enter to let a week pass. See also "map", "rules"
and "help".

======== Year 1 of 7 ========
The frogs have 240 eggs in 6 clutches to lay. The signs point to ordinary
rains. Fish lasted the dry season in Oxbow.

-- The first rains have filled the pools --

Pool       Water                 Lasts    Algae   Predators
Hoofprint  [~~~~~~~~]  14 cm   3 weeks    6.0 g
Rut        [~~~~~~~~]  19 cm   4 weeks    6.5 g
Claypan    [~~~~~~~~]  22 cm   4 weeks   13.0 g
Wallow     [~~~~~~  ]  22 cm   5 weeks    7.0 g
Sedge      [~~~~    ]  22 cm   5 weeks    7.5 g
Lily       [~~~~    ]  33 cm   7 weeks   10.0 g
Oxbow      [~~~~~~  ]  74 cm  15 weeks   14.0 g   8 larvae, 4 fish
Jobs left (dig or dam): 2

Week 1 forecast: no rain. 6 clutches to lay by week 8.
> lay claypan 2
Brood #1: 80 eggs in foam at Claypan.

Week 1 forecast: no rain. 4 clutches to lay by week 8.
> next 3

-- Week 1 of 16: no rain --

Pool       Water                 Lasts    Algae   Predators
Hoofprint  [~~~~~   ]   9 cm   2 weeks   10.8 g
Rut        [~~~~~~  ]  14 cm   3 weeks   12.1 g
Claypan    [~~~~~~  ]  16 cm   3 weeks   23.7 g
  #1: 80 tadpoles of 15-25 mg.
Wallow     [~~~~~   ]  17 cm   4 weeks   12.3 g
Sedge      [~~~~    ]  18 cm   4 weeks   12.7 g
Lily       [~~~     ]  28 cm   6 weeks   16.6 g
Oxbow      [~~~~~~  ]  69 cm  14 weeks   25.4 g   9 larvae, 4 fish
Jobs left (dig or dam): 2

-- Week 2 of 16: no rain --

Pool       Water                 Lasts    Algae   Predators
Hoofprint  [~~      ]   3 cm    1 week   12.0 g
Rut        [~~~~    ]   9 cm   2 weeks   13.0 g
Claypan    [~~~~    ]  10 cm   2 weeks   21.2 g
  #1: 80 tadpoles of 47-94 mg.
Wallow     [~~~     ]  12 cm   3 weeks   14.0 g
Sedge      [~~~     ]  13 cm   3 weeks   15.0 g
Lily       [~~~     ]  23 cm   5 weeks   20.0 g
Oxbow      [~~~~~   ]  64 cm  13 weeks   28.0 g   10 larvae, 4 fish
Jobs left (dig or dam): 2

-- Week 3 of 16: no rain --

Pool       Water                 Lasts    Algae   Predators
Hoofprint  [        ]    dry
Rut        [~~      ]   4 cm    1 week   13.0 g
Claypan    [~~      ]   4 cm    1 week   18.2 g
  #1: 74 tadpoles of 92-199 mg. 6 frogs of 201-221 mg hurried out!
Wallow     [~~      ]   7 cm   2 weeks   14.0 g
Sedge      [~~      ]   9 cm   2 weeks   15.0 g
Lily       [~~      ]  18 cm   4 weeks   20.0 g
Oxbow      [~~~~~   ]  59 cm  12 weeks   28.0 g   11 larvae, 4 fish
Jobs left (dig or dam): 2

Week 4 forecast: no rain. 4 clutches to lay by week 8.
> dig claypan
Dug: Claypan has 14 cm, and lasts 3 weeks.

Week 4 forecast: no rain. 4 clutches to lay by week 8.
> look

-- Week 3 of 16: no rain --

Pool       Water                 Lasts    Algae   Predators
Hoofprint  [        ]    dry
Rut        [~~      ]   4 cm    1 week   13.0 g
Claypan    [~~~~~   ]  14 cm   3 weeks   18.2 g
  #1: 74 tadpoles of 92-199 mg. 6 frogs of 201-221 mg hurried out!
Wallow     [~~      ]   7 cm   2 weeks   14.0 g
Sedge      [~~      ]   9 cm   2 weeks   15.0 g
Lily       [~~      ]  18 cm   4 weeks   20.0 g
Oxbow      [~~~~~   ]  59 cm  12 weeks   28.0 g   11 larvae, 4 fish
Jobs left (dig or dam): 1

Week 4 forecast: no rain. 4 clutches to lay by week 8.
> next 2

-- Week 4 of 16: showers --

Pool       Water                 Lasts    Algae   Predators
Hoofprint  [        ]    dry
Rut        [~       ]   2 cm    1 week   13.0 g
Claypan    [~~~~    ]  11 cm   2 weeks   14.6 g
  #1: 61 tadpoles of 156-346 mg. 13 frogs of 350-406 mg hurried out!
Wallow     [~~      ]   5 cm    1 week   14.0 g
Sedge      [~~      ]   7 cm   2 weeks   15.0 g
Lily       [~~      ]  18 cm   4 weeks   20.0 g
Oxbow      [~~~~~   ]  60 cm  12 weeks   28.0 g   12 larvae, 4 fish
Jobs left (dig or dam): 1

-- Week 5 of 16: no rain --

Pool       Water                 Lasts    Algae   Predators
Hoofprint  [        ]    dry
Rut        [        ]    dry
Claypan    [~~      ]   5 cm    1 week    8.8 g   1 larva
  #1: None left in the water. 61 frogs of 248-651 mg hurried out!
Wallow     [        ]    dry
Sedge      [~       ]   3 cm    1 week   15.0 g   1 larva
Lily       [~~      ]  13 cm   3 weeks   20.0 g   1 larva
Oxbow      [~~~~    ]  55 cm  11 weeks   28.0 g   13 larvae, 4 fish
Jobs left (dig or dam): 1

Week 6 forecast: steady rain. 4 clutches to lay by week 8.
> ledger

Of this year's 240 eggs:
   160  not yet laid
    80  left the water as frogs

Week 6 forecast: steady rain. 4 clutches to lay by week 8.

# Nothing is laid, so the frogs die out.
$ puddles --seed 1
BEFORE THE PUDDLES DRY (seed 1)

The rains have come, and your frogs are ready to whip up their foam nests.
Shallow pools are warm and safe, until they dry. Deep ones last, and fill with
hungry mouths. Bring the frogs up to 40 clutches within 7 years.

Try "lay sedge 2", then press Enter to let a week pass. See also "map", "rules"
and "help".

======== Year 1 of 7 ========
The frogs have 240 eggs in 6 clutches to lay. The signs point to ordinary
rains. Fish lasted the dry season in Oxbow.

-- The first rains have filled the pools --

Pool       Water                 Lasts    Algae   Predators
Hoofprint  [~~~~~~~~]  14 cm   3 weeks    6.0 g
Rut        [~~~~~~~~]  19 cm   4 weeks    6.5 g
Claypan    [~~~~~~~~]  22 cm   4 weeks   13.0 g
Wallow     [~~~~~~  ]  22 cm   5 weeks    7.0 g
Sedge      [~~~~    ]  22 cm   5 weeks    7.5 g
Lily       [~~~~    ]  33 cm   7 weeks   10.0 g
Oxbow      [~~~~~~  ]  74 cm  15 weeks   14.0 g   8 larvae, 4 fish
Jobs left (dig or dam): 2

Week 1 forecast: showers. 6 clutches to lay by week 8.
> next 99

-- Week 1 of 16: no rain --

Pool       Water                 Lasts    Algae   Predators
Hoofprint  [~~~~~   ]   9 cm   2 weeks   10.8 g
Rut        [~~~~~~  ]  14 cm   3 weeks   12.1 g
Claypan    [~~~~~~  ]  16 cm   3 weeks   23.7 g
Wallow     [~~~~~   ]  17 cm   4 weeks   12.3 g
Sedge      [~~~~    ]  18 cm   4 weeks   12.7 g
Lily       [~~~     ]  28 cm   6 weeks   16.6 g
Oxbow      [~~~~~~  ]  69 cm  14 weeks   25.4 g   9 larvae, 4 fish
Jobs left (dig or dam): 2

-- Week 2 of 16: no rain --

Pool       Water                 Lasts    Algae   Predators
Hoofprint  [~~      ]   3 cm    1 week   12.0 g
Rut        [~~~~    ]   9 cm   2 weeks   13.0 g
Claypan    [~~~~    ]  10 cm   2 weeks   26.0 g
Wallow     [~~~     ]  12 cm   3 weeks   14.0 g
Sedge      [~~~     ]  13 cm   3 weeks   15.0 g
Lily       [~~~     ]  23 cm   5 weeks   20.0 g
Oxbow      [~~~~~   ]  64 cm  13 weeks   28.0 g   10 larvae, 4 fish
Jobs left (dig or dam): 2

-- Week 3 of 16: no rain --

Pool       Water                 Lasts    Algae   Predators
Hoofprint  [        ]    dry
Rut        [~~      ]   4 cm    1 week   13.0 g
Claypan    [~~      ]   4 cm    1 week   26.0 g
Wallow     [~~      ]   7 cm   2 weeks   14.0 g
Sedge      [~~      ]   9 cm   2 weeks   15.0 g
Lily       [~~      ]  18 cm   4 weeks   20.0 g
Oxbow      [~~~~~   ]  59 cm  12 weeks   28.0 g   11 larvae, 4 fish
Jobs left (dig or dam): 2

-- Week 4 of 16: no rain --

Pool       Water                 Lasts    Algae   Predators
Hoofprint  [        ]    dry
Rut        [        ]    dry
Claypan    [        ]    dry
Wallow     [~       ]   2 cm    1 week   14.0 g
Sedge      [~       ]   4 cm    1 week   15.0 g
Lily       [~~      ]  13 cm   3 weeks   20.0 g
Oxbow      [~~~~    ]  54 cm  11 weeks   28.0 g   12 larvae, 4 fish
Jobs left (dig or dam): 2

-- Week 5 of 16: no rain --

Pool       Water                 Lasts    Algae   Predators
Hoofprint  [        ]    dry
Rut        [        ]    dry
Claypan    [        ]    dry
Wallow     [        ]    dry
Sedge      [        ]    dry
Lily       [~       ]   8 cm   2 weeks   20.0 g   1 larva
Oxbow      [~~~~    ]  49 cm  10 weeks   28.0 g   13 larvae, 4 fish
Jobs left (dig or dam): 2

-- Week 6 of 16: no rain --

Pool       Water                 Lasts    Algae   Predators
Hoofprint  [        ]    dry
Rut        [        ]    dry
Claypan    [        ]    dry
Wallow     [        ]    dry
Sedge      [        ]    dry
Lily       [~       ]   3 cm    1 week   20.0 g   2 larvae
Oxbow      [~~~~    ]  44 cm   9 weeks   28.0 g   14 larvae, 4 fish
Jobs left (dig or dam): 2

-- Week 7 of 16: no rain --

Pool       Water                 Lasts    Algae   Predators
Hoofprint  [        ]    dry
Rut        [        ]    dry
Claypan    [        ]    dry
Wallow     [        ]    dry
Sedge      [        ]    dry
Lily       [        ]    dry
Oxbow      [~~~     ]  39 cm   8 weeks   28.0 g   15 larvae, 4 fish
Jobs left (dig or dam): 2

Week 8 forecast: no rain. 6 clutches to lay now or never!
>

-- Week 8 of 16: showers --
It's too late to lay your last 240 eggs.

Pool       Water                 Lasts    Algae   Predators
Hoofprint  [        ]    dry
Rut        [        ]    dry
Claypan    [        ]    dry
Wallow     [        ]    dry
Sedge      [        ]    dry
Lily       [        ]    dry
Oxbow      [~~~     ]  40 cm   8 weeks   28.0 g   16 larvae, 4 fish
Jobs left (dig or dam): 2

No eggs or tadpoles are left, and the rest of the season slips by.

======== The dry season ends year 1 ========

Of this year's 240 eggs:
   240  never laid

Year               Eggs  Frogs  Next year's clutches
1, ordinary rains   240      0                     0

The rains will come again, but no frog will answer them. The marsh is silent.
To play the same weather again, use --seed 1.
> look

# Eggs stay in their foam through a call, and hatch as usual.
$ puddles --seed 2
BEFORE THE PUDDLES DRY (seed 2)

The rains have come, and your frogs are ready to whip up their foam nests.
Shallow pools are warm and safe, until they dry. Deep ones last, and fill with
hungry mouths. Bring the frogs up to 40 clutches within 7 years.

Try "lay sedge 2", then press Enter to let a week pass. See also "map", "rules"
and "help".

======== Year 1 of 7 ========
The frogs have 240 eggs in 6 clutches to lay. The signs point to ordinary
rains. Fish lasted the dry season in Oxbow.

-- The first rains have filled the pools --

Pool       Water                 Lasts    Algae   Predators
Hoofprint  [~~~~~~~~]  14 cm   3 weeks    6.0 g
Rut        [~~~~~~~~]  19 cm   4 weeks    6.5 g
Claypan    [~~~~~~~~]  22 cm   4 weeks   13.0 g
Wallow     [~~~~~~  ]  22 cm   5 weeks    7.0 g
Sedge      [~~~~    ]  22 cm   5 weeks    7.5 g
Lily       [~~~~    ]  33 cm   7 weeks   10.0 g
Oxbow      [~~~~~~  ]  74 cm  15 weeks   14.0 g   8 larvae, 4 fish
Jobs left (dig or dam): 2

Week 1 forecast: steady rain. 6 clutches to lay by week 8.
> lay wallow
Brood #1: 40 eggs in foam at Wallow.

Week 1 forecast: steady rain. 5 clutches to lay by week 8.
> next 5

-- Week 1 of 16: steady rain --

Pool       Water                 Lasts    Algae   Predators
Hoofprint  [~~~~~~~~]  14 cm   3 weeks   12.0 g
Rut        [~~~~~~~~]  19 cm   4 weeks   13.0 g
Claypan    [~~~~~~~~]  24 cm   4 weeks   25.7 g
Wallow     [~~~~~~~ ]  25 cm   5 weeks   13.2 g
  #1: 40 tadpoles of 15-25 mg.
Sedge      [~~~~~   ]  26 cm   6 weeks   13.3 g
Lily       [~~~~    ]  40 cm   8 weeks   17.4 g
Oxbow      [~~~~~~~ ]  85 cm  17 weeks   26.4 g   9 larvae, 4 fish
Jobs left (dig or dam): 2

-- Week 2 of 16: steady rain --

Pool       Water                 Lasts    Algae   Predators
Hoofprint  [~~~~~~~~]  14 cm   3 weeks   12.0 g
Rut        [~~~~~~~~]  19 cm   4 weeks   13.0 g
Claypan    [~~~~~~~~]  25 cm   5 weeks   26.0 g
Wallow     [~~~~~~~ ]  28 cm   6 weeks   11.9 g
  #1: 40 tadpoles of 45-83 mg.
Sedge      [~~~~~~  ]  29 cm   7 weeks   15.0 g
Lily       [~~~~~   ]  47 cm  10 weeks   20.0 g
Oxbow      [~~~~~~~ ]  96 cm  20 weeks   28.0 g   10 larvae, 4 fish
Jobs left (dig or dam): 2

-- Week 3 of 16: no rain --

Pool       Water                 Lasts    Algae   Predators
Hoofprint  [~~~~~   ]   9 cm   2 weeks   12.0 g
Rut        [~~~~~~  ]  14 cm   3 weeks   13.0 g
Claypan    [~~~~~~~ ]  19 cm   4 weeks   26.0 g
Wallow     [~~~~~~  ]  23 cm   5 weeks   10.8 g
  #1: 40 tadpoles of 86-182 mg.
Sedge      [~~~~~   ]  25 cm   6 weeks   15.0 g
Lily       [~~~~    ]  42 cm   9 weeks   20.0 g
Oxbow      [~~~~~~~ ]  91 cm  19 weeks   28.0 g   11 larvae, 4 fish
Jobs left (dig or dam): 2

-- Week 4 of 16: no rain --

Pool       Water                 Lasts    Algae   Predators
Hoofprint  [~~      ]   3 cm    1 week   12.0 g
Rut        [~~~~    ]   9 cm   2 weeks   13.0 g
Claypan    [~~~~~   ]  13 cm   3 weeks   26.0 g
Wallow     [~~~~~   ]  18 cm   4 weeks    9.0 g
  #1: 40 tadpoles of 136-351 mg.
Sedge      [~~~~    ]  20 cm   5 weeks   15.0 g
Lily       [~~~~    ]  37 cm   8 weeks   20.0 g
Oxbow      [~~~~~~~ ]  86 cm  18 weeks   28.0 g   12 larvae, 4 fish
Jobs left (dig or dam): 2

-- Week 5 of 16: steady rain --

Pool       Water                 Lasts    Algae   Predators
Hoofprint  [~~~~~~  ]  10 cm   2 weeks   12.0 g   1 larva
Rut        [~~~~~~  ]  12 cm   3 weeks   13.0 g   1 larva
Claypan    [~~~~~   ]  15 cm   3 weeks   26.0 g   1 larva
Wallow     [~~~~~~  ]  21 cm   5 weeks    6.2 g   1 larva
  #1: 29 tadpoles of 203-493 mg. 10 frogs of 506-639 mg hopped out!
      Lost: 1 eaten by dragonfly larvae.
Sedge      [~~~~~   ]  24 cm   6 weeks   15.0 g   1 larva
Lily       [~~~~~   ]  44 cm   9 weeks   20.0 g   1 larva
Oxbow      [~~~~~~~~]  97 cm  20 weeks   28.0 g   13 larvae, 4 fish
Jobs left (dig or dam): 2

Week 6 forecast: steady rain. 5 clutches to lay by week 8.
> lay wallow 2
Brood #2: 80 eggs in foam at Wallow.

Week 6 forecast: steady rain. 3 clutches to lay by week 8.
> call wal
Called out of Wallow: 29 frogs of 203-493 mg.

Week 6 forecast: steady rain. 3 clutches to lay by week 8.
> look

-- Week 5 of 16: steady rain --

Pool       Water                 Lasts    Algae   Predators
Hoofprint  [~~~~~~  ]  10 cm   2 weeks   12.0 g   1 larva
Rut        [~~~~~~  ]  12 cm   3 weeks   13.0 g   1 larva
Claypan    [~~~~~   ]  15 cm   3 weeks   26.0 g   1 larva
Wallow     [~~~~~~  ]  21 cm   5 weeks    6.2 g   1 larva
  #1: None left in the water. 39 frogs of 203-639 mg hurried out!
      Lost: 1 eaten by dragonfly larvae.
  #2: 80 eggs in foam.
Sedge      [~~~~~   ]  24 cm   6 weeks   15.0 g   1 larva
Lily       [~~~~~   ]  44 cm   9 weeks   20.0 g   1 larva
Oxbow      [~~~~~~~~]  97 cm  20 weeks   28.0 g   13 larvae, 4 fish
Jobs left (dig or dam): 2

Week 6 forecast: steady rain. 3 clutches to lay by week 8.
> ledger

Of this year's 240 eggs:
   120  not yet laid
    80  in foam nests
    39  left the water as frogs
     1  eaten by dragonfly larvae

Week 6 forecast: steady rain. 3 clutches to lay by week 8.
> next

-- Week 6 of 16: steady rain --

Pool       Water                 Lasts    Algae   Predators
Hoofprint  [~~~~~~~~]  14 cm   3 weeks   12.0 g   2 larvae
Rut        [~~~~~~~ ]  15 cm   3 weeks   13.0 g   2 larvae
Claypan    [~~~~~~  ]  17 cm   3 weeks   26.0 g   2 larvae
Wallow     [~~~~~~  ]  24 cm   5 weeks   12.3 g   2 larvae
  #2: 80 tadpoles of 15-25 mg.
Sedge      [~~~~~   ]  27 cm   6 weeks   15.0 g   2 larvae
Lily       [~~~~~   ]  51 cm  11 weeks   20.0 g   2 larvae
Oxbow      [~~~~~~~~] 108 cm  22 weeks   28.0 g   14 larvae, 4 fish
Jobs left (dig or dam): 2

Week 7 forecast: a storm (flood). 3 clutches to lay by week 8.

# A call that brings out no frogs says that the pool's tadpoles stayed.
$ puddles --seed 2
BEFORE THE PUDDLES DRY (seed 2)

The rains have come, and your frogs are ready to whip up their foam nests.
Shallow pools are warm and safe, until they dry. Deep ones last, and fill with
hungry mouths. Bring the frogs up to 40 clutches within 7 years.

Try "lay sedge 2", then press Enter to let a week pass. See also "map", "rules"
and "help".

======== Year 1 of 7 ========
The frogs have 240 eggs in 6 clutches to lay. The signs point to ordinary
rains. Fish lasted the dry season in Oxbow.

-- The first rains have filled the pools --

Pool       Water                 Lasts    Algae   Predators
Hoofprint  [~~~~~~~~]  14 cm   3 weeks    6.0 g
Rut        [~~~~~~~~]  19 cm   4 weeks    6.5 g
Claypan    [~~~~~~~~]  22 cm   4 weeks   13.0 g
Wallow     [~~~~~~  ]  22 cm   5 weeks    7.0 g
Sedge      [~~~~    ]  22 cm   5 weeks    7.5 g
Lily       [~~~~    ]  33 cm   7 weeks   10.0 g
Oxbow      [~~~~~~  ]  74 cm  15 weeks   14.0 g   8 larvae, 4 fish
Jobs left (dig or dam): 2

Week 1 forecast: steady rain. 6 clutches to lay by week 8.
> lay oxbow
Brood #1: 40 eggs in foam at Oxbow.

Week 1 forecast: steady rain. 5 clutches to lay by week 8.
> next 3

-- Week 1 of 16: steady rain --

Pool       Water                 Lasts    Algae   Predators
Hoofprint  [~~~~~~~~]  14 cm   3 weeks   12.0 g
Rut        [~~~~~~~~]  19 cm   4 weeks   13.0 g
Claypan    [~~~~~~~~]  24 cm   4 weeks   25.7 g
Wallow     [~~~~~~~ ]  25 cm   5 weeks   13.2 g
Sedge      [~~~~~   ]  26 cm   6 weeks   13.3 g
Lily       [~~~~    ]  40 cm   8 weeks   17.4 g
Oxbow      [~~~~~~~ ]  85 cm  17 weeks   26.4 g   9 larvae, 4 fish
  #1: 40 tadpoles of 15-25 mg.
Jobs left (dig or dam): 2

-- Week 2 of 16: steady rain --

Pool       Water                 Lasts    Algae   Predators
Hoofprint  [~~~~~~~~]  14 cm   3 weeks   12.0 g
Rut        [~~~~~~~~]  19 cm   4 weeks   13.0 g
Claypan    [~~~~~~~~]  25 cm   5 weeks   26.0 g
Wallow     [~~~~~~~ ]  28 cm   6 weeks   14.0 g
Sedge      [~~~~~~  ]  29 cm   7 weeks   15.0 g
Lily       [~~~~~   ]  47 cm  10 weeks   20.0 g
Oxbow      [~~~~~~~ ]  96 cm  20 weeks   26.4 g   10 larvae, 4 fish
  #1: 22 tadpoles of 37-66 mg.
      Lost: 10 eaten by dragonfly larvae, 8 eaten by fish.
Jobs left (dig or dam): 2

-- Week 3 of 16: no rain --

Pool       Water                 Lasts    Algae   Predators
Hoofprint  [~~~~~   ]   9 cm   2 weeks   12.0 g
Rut        [~~~~~~  ]  14 cm   3 weeks   13.0 g
Claypan    [~~~~~~~ ]  19 cm   4 weeks   26.0 g
Wallow     [~~~~~~  ]  23 cm   5 weeks   14.0 g
Sedge      [~~~~~   ]  25 cm   6 weeks   15.0 g
Lily       [~~~~    ]  42 cm   9 weeks   20.0 g
Oxbow      [~~~~~~~ ]  91 cm  19 weeks   26.7 g   11 larvae, 4 fish
  #1: 9 tadpoles of 64-131 mg.
      Lost: 7 eaten by dragonfly larvae, 6 eaten by fish.
Jobs left (dig or dam): 2

Week 4 forecast: no rain. 5 clutches to lay by week 8.
> call oxbow
No frogs come out of Oxbow.
Too small to leave: 9 tadpoles of 64-131 mg. A frog needs 200 mg.

Week 4 forecast: no rain. 5 clutches to lay by week 8.
> next

-- Week 4 of 16: no rain --

Pool       Water                 Lasts    Algae   Predators
Hoofprint  [~~      ]   3 cm    1 week   12.0 g
Rut        [~~~~    ]   9 cm   2 weeks   13.0 g
Claypan    [~~~~~   ]  13 cm   3 weeks   26.0 g
Wallow     [~~~~~   ]  18 cm   4 weeks   14.0 g
Sedge      [~~~~    ]  20 cm   5 weeks   15.0 g
Lily       [~~~~    ]  37 cm   8 weeks   20.0 g
Oxbow      [~~~~~~~ ]  86 cm  18 weeks   27.3 g   12 larvae, 4 fish
  #1: 4 tadpoles of 106-230 mg.
      Lost: 1 eaten by dragonfly larvae, 4 eaten by fish.
Jobs left (dig or dam): 2

Week 5 forecast: steady rain. 5 clutches to lay by week 8.

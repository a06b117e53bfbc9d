# A single tadpole that stays is given with its weight.
$ puddles --seed 3
BEFORE THE PUDDLES DRY (seed 3)

The rains have come, and your frogs are ready to whip up their foam nests.
Shallow pools are warm and safe, until they dry. Deep ones last, and fill with
hungry mouths. Bring the frogs up to 40 clutches within 7 years.

Try "lay sedge 2", then press Enter to let a week pass. See also "map", "rules"
and "help".

======== Year 1 of 7 ========
The frogs have 240 eggs in 6 clutches to lay. The signs point to ordinary
rains. Fish lasted the dry season in Oxbow.

-- The first rains have filled the pools --

Pool       Water                 Lasts    Algae   Predators
Hoofprint  [~~~~~~~~]  14 cm   3 weeks    6.0 g
Rut        [~~~~~~~~]  19 cm   4 weeks    6.5 g
Claypan    [~~~~~~~~]  22 cm   4 weeks   13.0 g
Wallow     [~~~~~~  ]  22 cm   5 weeks    7.0 g
Sedge      [~~~~    ]  22 cm   5 weeks    7.5 g
Lily       [~~~~    ]  33 cm   7 weeks   10.0 g
Oxbow      [~~~~~~  ]  74 cm  15 weeks   14.0 g   8 larvae, 4 fish
Jobs left (dig or dam): 2

Week 1 forecast: steady rain. 6 clutches to lay by week 8.
> lay rut
Brood #1: 40 eggs in foam at Rut.

Week 1 forecast: steady rain. 5 clutches to lay by week 8.
> next 4

-- Week 1 of 16: steady rain --

Pool       Water                 Lasts    Algae   Predators
Hoofprint  [~~~~~~~~]  14 cm   3 weeks   12.0 g
Rut        [~~~~~~~~]  19 cm   4 weeks   13.0 g
  #1: 40 tadpoles of 15-25 mg.
Claypan    [~~~~~~~~]  24 cm   4 weeks   25.7 g
Wallow     [~~~~~~~ ]  25 cm   5 weeks   13.2 g
Sedge      [~~~~~   ]  26 cm   6 weeks   13.3 g
Lily       [~~~~    ]  40 cm   8 weeks   17.4 g
Oxbow      [~~~~~~~ ]  85 cm  17 weeks   26.4 g   9 larvae, 4 fish
Jobs left (dig or dam): 2

-- Week 2 of 16: steady rain --

Pool       Water                 Lasts    Algae   Predators
Hoofprint  [~~~~~~~~]  14 cm   3 weeks   12.0 g
Rut        [~~~~~~~~]  19 cm   4 weeks   10.3 g
  #1: 40 tadpoles of 54-100 mg.
Claypan    [~~~~~~~~]  25 cm   5 weeks   26.0 g
Wallow     [~~~~~~~ ]  28 cm   6 weeks   14.0 g
Sedge      [~~~~~~  ]  29 cm   7 weeks   15.0 g
Lily       [~~~~~   ]  47 cm  10 weeks   20.0 g
Oxbow      [~~~~~~~ ]  96 cm  20 weeks   28.0 g   10 larvae, 4 fish
Jobs left (dig or dam): 2

-- Week 3 of 16: showers --

Pool       Water                 Lasts    Algae   Predators
Hoofprint  [~~~~~~~~]  13 cm   3 weeks   12.0 g
Rut        [~~~~~~~~]  17 cm   4 weeks    8.2 g
  #1: 40 tadpoles of 113-244 mg.
Claypan    [~~~~~~~~]  22 cm   4 weeks   26.0 g
Wallow     [~~~~~~~ ]  26 cm   6 weeks   14.0 g
Sedge      [~~~~~   ]  28 cm   7 weeks   15.0 g
Lily       [~~~~~   ]  47 cm  10 weeks   20.0 g
Oxbow      [~~~~~~~~]  97 cm  20 weeks   28.0 g   11 larvae, 4 fish
Jobs left (dig or dam): 2

-- Week 4 of 16: no rain --

Pool       Water                 Lasts    Algae   Predators
Hoofprint  [~~~~~   ]   8 cm   2 weeks   12.0 g
Rut        [~~~~~~  ]  12 cm   3 weeks    4.5 g
  #1: 38 tadpoles of 196-488 mg. 2 frogs of 512-519 mg hopped out!
Claypan    [~~~~~~  ]  16 cm   3 weeks   26.0 g
Wallow     [~~~~~~  ]  21 cm   5 weeks   14.0 g
Sedge      [~~~~    ]  23 cm   6 weeks   15.0 g
Lily       [~~~~    ]  42 cm   9 weeks   20.0 g
Oxbow      [~~~~~~~ ]  92 cm  19 weeks   28.0 g   12 larvae, 4 fish
Jobs left (dig or dam): 2

Week 5 forecast: steady rain. 5 clutches to lay by week 8.
> call rut
Called out of Rut: 37 frogs of 201-488 mg.
Too small to leave: 1 tadpole of 196 mg. A frog needs 200 mg.

Week 5 forecast: steady rain. 5 clutches to lay by week 8.
> look

-- Week 4 of 16: no rain --

Pool       Water                 Lasts    Algae   Predators
Hoofprint  [~~~~~   ]   8 cm   2 weeks   12.0 g
Rut        [~~~~~~  ]  12 cm   3 weeks    4.5 g
  #1: 1 tadpole of 196 mg. 39 frogs of 201-519 mg hurried out!
Claypan    [~~~~~~  ]  16 cm   3 weeks   26.0 g
Wallow     [~~~~~~  ]  21 cm   5 weeks   14.0 g
Sedge      [~~~~    ]  23 cm   6 weeks   15.0 g
Lily       [~~~~    ]  42 cm   9 weeks   20.0 g
Oxbow      [~~~~~~~ ]  92 cm  19 weeks   28.0 g   12 larvae, 4 fish
Jobs left (dig or dam): 2

Week 5 forecast: steady rain. 5 clutches to lay by week 8.

# Those that stay are counted from each brood of the pool, but eggs aren't.
$ puddles --seed 3
BEFORE THE PUDDLES DRY (seed 3)

The rains have come, and your frogs are ready to whip up their foam nests.
Shallow pools are warm and safe, until they dry. Deep ones last, and fill with
hungry mouths. Bring the frogs up to 40 clutches within 7 years.

Try "lay sedge 2", then press Enter to let a week pass. See also "map", "rules"
and "help".

======== Year 1 of 7 ========
The frogs have 240 eggs in 6 clutches to lay. The signs point to ordinary
rains. Fish lasted the dry season in Oxbow.

-- The first rains have filled the pools --

Pool       Water                 Lasts    Algae   Predators
Hoofprint  [~~~~~~~~]  14 cm   3 weeks    6.0 g
Rut        [~~~~~~~~]  19 cm   4 weeks    6.5 g
Claypan    [~~~~~~~~]  22 cm   4 weeks   13.0 g
Wallow     [~~~~~~  ]  22 cm   5 weeks    7.0 g
Sedge      [~~~~    ]  22 cm   5 weeks    7.5 g
Lily       [~~~~    ]  33 cm   7 weeks   10.0 g
Oxbow      [~~~~~~  ]  74 cm  15 weeks   14.0 g   8 larvae, 4 fish
Jobs left (dig or dam): 2

Week 1 forecast: steady rain. 6 clutches to lay by week 8.
> lay wallow
Brood #1: 40 eggs in foam at Wallow.

Week 1 forecast: steady rain. 5 clutches to lay by week 8.
> lay sedge
Brood #2: 40 eggs in foam at Sedge.

Week 1 forecast: steady rain. 4 clutches to lay by week 8.
> next 2

-- Week 1 of 16: steady rain --

Pool       Water                 Lasts    Algae   Predators
Hoofprint  [~~~~~~~~]  14 cm   3 weeks   12.0 g
Rut        [~~~~~~~~]  19 cm   4 weeks   13.0 g
Claypan    [~~~~~~~~]  24 cm   4 weeks   25.7 g
Wallow     [~~~~~~~ ]  25 cm   5 weeks   13.2 g
  #1: 40 tadpoles of 15-25 mg.
Sedge      [~~~~~   ]  26 cm   6 weeks   13.3 g
  #2: 40 tadpoles of 15-25 mg.
Lily       [~~~~    ]  40 cm   8 weeks   17.4 g
Oxbow      [~~~~~~~ ]  85 cm  17 weeks   26.4 g   9 larvae, 4 fish
Jobs left (dig or dam): 2

-- Week 2 of 16: steady rain --

Pool       Water                 Lasts    Algae   Predators
Hoofprint  [~~~~~~~~]  14 cm   3 weeks   12.0 g
Rut        [~~~~~~~~]  19 cm   4 weeks   13.0 g
Claypan    [~~~~~~~~]  25 cm   5 weeks   26.0 g
Wallow     [~~~~~~~ ]  28 cm   6 weeks   11.8 g
  #1: 40 tadpoles of 44-83 mg.
Sedge      [~~~~~~  ]  29 cm   7 weeks   13.1 g
  #2: 40 tadpoles of 39-83 mg.
Lily       [~~~~~   ]  47 cm  10 weeks   20.0 g
Oxbow      [~~~~~~~ ]  96 cm  20 weeks   28.0 g   10 larvae, 4 fish
Jobs left (dig or dam): 2

Week 3 forecast: showers. 4 clutches to lay by week 8.
> lay wallow
Brood #3: 40 eggs in foam at Wallow.

Week 3 forecast: showers. 3 clutches to lay by week 8.
> next 2

-- Week 3 of 16: showers --

Pool       Water                 Lasts    Algae   Predators
Hoofprint  [~~~~~~~~]  13 cm   3 weeks   12.0 g
Rut        [~~~~~~~~]  17 cm   4 weeks   13.0 g
Claypan    [~~~~~~~~]  22 cm   4 weeks   26.0 g
Wallow     [~~~~~~~ ]  26 cm   6 weeks   10.5 g
  #1: 40 tadpoles of 84-182 mg.
  #3: 40 tadpoles of 15-25 mg.
Sedge      [~~~~~   ]  28 cm   7 weeks   12.1 g
  #2: 40 tadpoles of 70-182 mg.
Lily       [~~~~~   ]  47 cm  10 weeks   20.0 g
Oxbow      [~~~~~~~~]  97 cm  20 weeks   28.0 g   11 larvae, 4 fish
Jobs left (dig or dam): 2

-- Week 4 of 16: no rain --

Pool       Water                 Lasts    Algae   Predators
Hoofprint  [~~~~~   ]   8 cm   2 weeks   12.0 g
Rut        [~~~~~~  ]  12 cm   3 weeks   13.0 g
Claypan    [~~~~~~  ]  16 cm   3 weeks   26.0 g
Wallow     [~~~~~~  ]  21 cm   5 weeks    6.4 g
  #1: 40 tadpoles of 137-372 mg.
  #3: 30 tadpoles of 43-84 mg. Lost: 10 eaten by bigger tadpoles.
Sedge      [~~~~    ]  23 cm   6 weeks   10.6 g
  #2: 40 tadpoles of 111-350 mg.
Lily       [~~~~    ]  42 cm   9 weeks   20.0 g
Oxbow      [~~~~~~~ ]  92 cm  19 weeks   28.0 g   12 larvae, 4 fish
Jobs left (dig or dam): 2

Week 5 forecast: steady rain. 3 clutches to lay by week 8.
> lay wallow
Brood #4: 40 eggs in foam at Wallow.

Week 5 forecast: steady rain. 2 clutches to lay by week 8.
> call wallow
Called out of Wallow: 29 frogs of 200-372 mg.
Too small to leave: 41 tadpoles of 43-199 mg. A frog needs 200 mg.

Week 5 forecast: steady rain. 2 clutches to lay by week 8.
> look

-- Week 4 of 16: no rain --

Pool       Water                 Lasts    Algae   Predators
Hoofprint  [~~~~~   ]   8 cm   2 weeks   12.0 g
Rut        [~~~~~~  ]  12 cm   3 weeks   13.0 g
Claypan    [~~~~~~  ]  16 cm   3 weeks   26.0 g
Wallow     [~~~~~~  ]  21 cm   5 weeks    6.4 g
  #1: 11 tadpoles of 137-199 mg. 29 frogs of 200-372 mg hurried out!
  #3: 30 tadpoles of 43-84 mg. Lost: 10 eaten by bigger tadpoles.
  #4: 40 eggs in foam.
Sedge      [~~~~    ]  23 cm   6 weeks   10.6 g
  #2: 40 tadpoles of 111-350 mg.
Lily       [~~~~    ]  42 cm   9 weeks   20.0 g
Oxbow      [~~~~~~~ ]  92 cm  19 weeks   28.0 g   12 larvae, 4 fish
Jobs left (dig or dam): 2

Week 5 forecast: steady rain. 2 clutches to lay by week 8.
> call oxbow
No frogs come out of Oxbow.

Week 5 forecast: steady rain. 2 clutches to lay by week 8.

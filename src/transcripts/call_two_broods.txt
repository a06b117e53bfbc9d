# A call empties both broods of a pool, and a second call finds none.
$ puddles --seed 3
BEFORE THE PUDDLES DRY (seed 3)

The rains have come, and your frogs are ready to whip up their foam nests.
Shallow pools are warm and safe, until they dry. Deep ones last, and fill with
hungry mouths. Bring the frogs up to 40 clutches within 7 years.

Try "lay sedge 2", then press Enter to let a week pass. See also "map", "rules"
and "help".

======== Year 1 of 7 ========
The frogs have 240 eggs in 6 clutches to lay. The signs point to ordinary
rains. Fish lasted the dry season in Oxbow.

-- The first rains have filled the pools --

Pool       Water                 Lasts    Algae   Predators
Hoofprint  [~~~~~~~~]  14 cm   3 weeks    6.0 g
Rut        [~~~~~~~~]  19 cm   4 weeks    6.5 g
Claypan    [~~~~~~~~]  22 cm   4 weeks   13.0 g
Wallow     [~~~~~~  ]  22 cm   5 weeks    7.0 g
Sedge      [~~~~    ]  22 cm   5 weeks    7.5 g
Lily       [~~~~    ]  33 cm   7 weeks   10.0 g
Oxbow      [~~~~~~  ]  74 cm  15 weeks   14.0 g   8 larvae, 4 fish
Jobs left (dig or dam): 2

Week 1 forecast: steady rain. 6 clutches to lay by week 8.
> lay claypan
Brood #1: 40 eggs in foam at Claypan.

Week 1 forecast: steady rain. 5 clutches to lay by week 8.
> lay claypan
Brood #2: 40 eggs in foam at Claypan.

Week 1 forecast: steady rain. 4 clutches to lay by week 8.
> lay lily 4
Brood #3: 160 eggs in foam at Lily.

Week 1 forecast: steady rain.
> next 5

-- Week 1 of 16: steady rain --

Pool       Water                 Lasts    Algae   Predators
Hoofprint  [~~~~~~~~]  14 cm   3 weeks   12.0 g
Rut        [~~~~~~~~]  19 cm   4 weeks   13.0 g
Claypan    [~~~~~~~~]  24 cm   4 weeks   25.7 g
  #1: 40 tadpoles of 15-25 mg.
  #2: 40 tadpoles of 15-25 mg.
Wallow     [~~~~~~~ ]  25 cm   5 weeks   13.2 g
Sedge      [~~~~~   ]  26 cm   6 weeks   13.3 g
Lily       [~~~~    ]  40 cm   8 weeks   17.4 g
  #3: 160 tadpoles of 15-25 mg.
Oxbow      [~~~~~~~ ]  85 cm  17 weeks   26.4 g   9 larvae, 4 fish
Jobs left (dig or dam): 2

-- Week 2 of 16: steady rain --

Pool       Water                 Lasts    Algae   Predators
Hoofprint  [~~~~~~~~]  14 cm   3 weeks   12.0 g
Rut        [~~~~~~~~]  19 cm   4 weeks   13.0 g
Claypan    [~~~~~~~~]  25 cm   5 weeks   21.2 g
  #1: 40 tadpoles of 50-93 mg.
  #2: 40 tadpoles of 46-97 mg.
Wallow     [~~~~~~~ ]  28 cm   6 weeks   14.0 g
Sedge      [~~~~~~  ]  29 cm   7 weeks   15.0 g
Lily       [~~~~~   ]  47 cm  10 weeks   12.9 g
  #3: 160 tadpoles of 37-74 mg.
Oxbow      [~~~~~~~ ]  96 cm  20 weeks   28.0 g   10 larvae, 4 fish
Jobs left (dig or dam): 2

-- Week 3 of 16: showers --

Pool       Water                 Lasts    Algae   Predators
Hoofprint  [~~~~~~~~]  13 cm   3 weeks   12.0 g
Rut        [~~~~~~~~]  17 cm   4 weeks   13.0 g
Claypan    [~~~~~~~~]  22 cm   4 weeks   17.9 g
  #1: 40 tadpoles of 100-219 mg.
  #2: 40 tadpoles of 89-232 mg.
Wallow     [~~~~~~~ ]  26 cm   6 weeks   14.0 g
Sedge      [~~~~~   ]  28 cm   7 weeks   15.0 g
Lily       [~~~~~   ]  47 cm  10 weeks    9.8 g
  #3: 160 tadpoles of 64-153 mg.
Oxbow      [~~~~~~~~]  97 cm  20 weeks   28.0 g   11 larvae, 4 fish
Jobs left (dig or dam): 2

-- Week 4 of 16: no rain --

Pool       Water                 Lasts    Algae   Predators
Hoofprint  [~~~~~   ]   8 cm   2 weeks   12.0 g
Rut        [~~~~~~  ]  12 cm   3 weeks   13.0 g
Claypan    [~~~~~~  ]  16 cm   3 weeks   12.5 g
  #1: 40 tadpoles of 170-449 mg.
  #2: 40 tadpoles of 149-485 mg.
Wallow     [~~~~~~  ]  21 cm   5 weeks   14.0 g
Sedge      [~~~~    ]  23 cm   6 weeks   15.0 g
Lily       [~~~~    ]  42 cm   9 weeks    2.2 g
  #3: 160 tadpoles of 96-280 mg.
Oxbow      [~~~~~~~ ]  92 cm  19 weeks   28.0 g   12 larvae, 4 fish
Jobs left (dig or dam): 2

-- Week 5 of 16: a storm --

Pool       Water                 Lasts    Algae   Predators
Hoofprint  [~~~~~~~~]  14 cm   3 weeks   12.0 g   1 larva
Rut        [~~~~~~~~]  19 cm   4 weeks   13.0 g   1 larva
Claypan    [~~~~~~~~]  25 cm   5 weeks    2.7 g   1 larva
  #1: 13 tadpoles of 281-457 mg. 26 frogs of 501-954 mg hopped out!
      Lost: 1 eaten by bigger tadpoles.
  #2: 24 tadpoles of 234-497 mg. 16 frogs of 503-959 mg hopped out!
Wallow     [~~~~~~~~]  32 cm   7 weeks   14.0 g   1 larva
Sedge      [~~~~~~  ]  35 cm   8 weeks   15.0 g   1 larva
Lily       [~~~~~~  ]  61 cm  13 weeks    0.1 g   1 larva
  #3: 159 tadpoles of 106-357 mg. Lost: 1 eaten by dragonfly larvae.
Oxbow      [~~~~~~~~] 110 cm  22 weeks   28.0 g   13 larvae, 4 fish
Jobs left (dig or dam): 2

Week 6 forecast: no rain.
> CALL C
Called out of Claypan: 37 frogs of 234-497 mg.

Week 6 forecast: no rain.
> call claypan
No frogs come out of Claypan.

Week 6 forecast: no rain.
> look

-- Week 5 of 16: a storm --

Pool       Water                 Lasts    Algae   Predators
Hoofprint  [~~~~~~~~]  14 cm   3 weeks   12.0 g   1 larva
Rut        [~~~~~~~~]  19 cm   4 weeks   13.0 g   1 larva
Claypan    [~~~~~~~~]  25 cm   5 weeks    2.7 g   1 larva
  #1: None left in the water. 39 frogs of 281-954 mg hurried out!
      Lost: 1 eaten by bigger tadpoles.
  #2: None left in the water. 40 frogs of 234-959 mg hurried out!
Wallow     [~~~~~~~~]  32 cm   7 weeks   14.0 g   1 larva
Sedge      [~~~~~~  ]  35 cm   8 weeks   15.0 g   1 larva
Lily       [~~~~~~  ]  61 cm  13 weeks    0.1 g   1 larva
  #3: 159 tadpoles of 106-357 mg. Lost: 1 eaten by dragonfly larvae.
Oxbow      [~~~~~~~~] 110 cm  22 weeks   28.0 g   13 larvae, 4 fish
Jobs left (dig or dam): 2

Week 6 forecast: no rain.
> next

-- Week 6 of 16: no rain --

Pool       Water                 Lasts    Algae   Predators
Hoofprint  [~~~~~   ]   9 cm   2 weeks   12.0 g   2 larvae
Rut        [~~~~~~  ]  14 cm   3 weeks   13.0 g   2 larvae
Claypan    [~~~~~~~ ]  19 cm   4 weeks   14.1 g   2 larvae
Wallow     [~~~~~~~ ]  27 cm   6 weeks   14.0 g   2 larvae
Sedge      [~~~~~~  ]  30 cm   7 weeks   15.0 g   2 larvae
Lily       [~~~~~~  ]  56 cm  12 weeks    0.1 g   2 larvae
  #3: 154 tadpoles of 106-421 mg.
      Lost: 2 eaten by bigger tadpoles, 3 eaten by dragonfly larvae.
Oxbow      [~~~~~~~~] 105 cm  21 weeks   28.0 g   14 larvae, 4 fish
Jobs left (dig or dam): 2

Week 7 forecast: a storm (flood).

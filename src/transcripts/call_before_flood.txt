# Called frogs are in look and the ledger, and not in the next week's report.
$ puddles --seed 2
BEFORE THE PUDDLES DRY (seed 2)

The rains have come, and your frogs are ready to whip up their foam nests.
Shallow pools are warm and safe, until they dry. Deep ones last, and fill with
hungry mouths. Bring the frogs up to 40 clutches within 7 years.

Try "lay sedge 2", then press Enter to let a week pass. See also "map", "rules"
and "help".

======== Year 1 of 7 ========
The frogs have 240 eggs in 6 clutches to lay. The signs point to ordinary
rains. Fish lasted the dry season in Oxbow.

-- The first rains have filled the pools --

Pool       Water                 Lasts    Algae   Predators
Hoofprint  [~~~~~~~~]  14 cm   3 weeks    6.0 g
Rut        [~~~~~~~~]  19 cm   4 weeks    6.5 g
Claypan    [~~~~~~~~]  22 cm   4 weeks   13.0 g
Wallow     [~~~~~~  ]  22 cm   5 weeks    7.0 g
Sedge      [~~~~    ]  22 cm   5 weeks    7.5 g
Lily       [~~~~    ]  33 cm   7 weeks   10.0 g
Oxbow      [~~~~~~  ]  74 cm  15 weeks   14.0 g   8 larvae, 4 fish
Jobs left (dig or dam): 2

Week 1 forecast: steady rain. 6 clutches to lay by week 8.
> lay lily
Brood #1: 40 eggs in foam at Lily.

Week 1 forecast: steady rain. 5 clutches to lay by week 8.
> lay sedge 5
Brood #2: 200 eggs in foam at Sedge.

Week 1 forecast: steady rain.
> next 6

-- Week 1 of 16: steady rain --

Pool       Water                 Lasts    Algae   Predators
Hoofprint  [~~~~~~~~]  14 cm   3 weeks   12.0 g
Rut        [~~~~~~~~]  19 cm   4 weeks   13.0 g
Claypan    [~~~~~~~~]  24 cm   4 weeks   25.7 g
Wallow     [~~~~~~~ ]  25 cm   5 weeks   13.2 g
Sedge      [~~~~~   ]  26 cm   6 weeks   13.3 g
  #2: 200 tadpoles of 15-25 mg.
Lily       [~~~~    ]  40 cm   8 weeks   17.4 g
  #1: 40 tadpoles of 15-25 mg.
Oxbow      [~~~~~~~ ]  85 cm  17 weeks   26.4 g   9 larvae, 4 fish
Jobs left (dig or dam): 2

-- Week 2 of 16: steady rain --

Pool       Water                 Lasts    Algae   Predators
Hoofprint  [~~~~~~~~]  14 cm   3 weeks   12.0 g
Rut        [~~~~~~~~]  19 cm   4 weeks   13.0 g
Claypan    [~~~~~~~~]  25 cm   5 weeks   26.0 g
Wallow     [~~~~~~~ ]  28 cm   6 weeks   14.0 g
Sedge      [~~~~~~  ]  29 cm   7 weeks    5.1 g
  #2: 200 tadpoles of 39-81 mg.
Lily       [~~~~~   ]  47 cm  10 weeks   18.3 g
  #1: 40 tadpoles of 39-73 mg.
Oxbow      [~~~~~~~ ]  96 cm  20 weeks   28.0 g   10 larvae, 4 fish
Jobs left (dig or dam): 2

-- Week 3 of 16: no rain --

Pool       Water                 Lasts    Algae   Predators
Hoofprint  [~~~~~   ]   9 cm   2 weeks   12.0 g
Rut        [~~~~~~  ]  14 cm   3 weeks   13.0 g
Claypan    [~~~~~~~ ]  19 cm   4 weeks   26.0 g
Wallow     [~~~~~~  ]  23 cm   5 weeks   14.0 g
Sedge      [~~~~~   ]  25 cm   6 weeks    0.1 g
  #2: 200 tadpoles of 57-145 mg.
Lily       [~~~~    ]  42 cm   9 weeks   17.5 g
  #1: 40 tadpoles of 70-148 mg.
Oxbow      [~~~~~~~ ]  91 cm  19 weeks   28.0 g   11 larvae, 4 fish
Jobs left (dig or dam): 2

-- Week 4 of 16: no rain --

Pool       Water                 Lasts    Algae   Predators
Hoofprint  [~~      ]   3 cm    1 week   12.0 g
Rut        [~~~~    ]   9 cm   2 weeks   13.0 g
Claypan    [~~~~~   ]  13 cm   3 weeks   26.0 g
Wallow     [~~~~~   ]  18 cm   4 weeks   14.0 g
Sedge      [~~~~    ]  20 cm   5 weeks    0.1 g
  #2: 199 tadpoles of 57-163 mg. Lost: 1 starved.
Lily       [~~~~    ]  37 cm   8 weeks   16.3 g
  #1: 40 tadpoles of 107-267 mg.
Oxbow      [~~~~~~~ ]  86 cm  18 weeks   28.0 g   12 larvae, 4 fish
Jobs left (dig or dam): 2

-- Week 5 of 16: steady rain --

Pool       Water                 Lasts    Algae   Predators
Hoofprint  [~~~~~~  ]  10 cm   2 weeks   12.0 g   1 larva
Rut        [~~~~~~  ]  12 cm   3 weeks   13.0 g   1 larva
Claypan    [~~~~~   ]  15 cm   3 weeks   26.0 g   1 larva
Wallow     [~~~~~~  ]  21 cm   5 weeks   14.0 g   1 larva
Sedge      [~~~~~   ]  24 cm   6 weeks    0.1 g   1 larva
  #2: 197 tadpoles of 60-184 mg. Lost: 1 starved, 1 eaten by dragonfly larvae.
Lily       [~~~~~   ]  44 cm   9 weeks   14.6 g   1 larva
  #1: 39 tadpoles of 152-455 mg. Lost: 1 eaten by dragonfly larvae.
Oxbow      [~~~~~~~~]  97 cm  20 weeks   28.0 g   13 larvae, 4 fish
Jobs left (dig or dam): 2

-- Week 6 of 16: steady rain --

Pool       Water                 Lasts    Algae   Predators
Hoofprint  [~~~~~~~~]  14 cm   3 weeks   12.0 g   2 larvae
Rut        [~~~~~~~ ]  15 cm   3 weeks   13.0 g   2 larvae
Claypan    [~~~~~~  ]  17 cm   3 weeks   26.0 g   2 larvae
Wallow     [~~~~~~  ]  24 cm   5 weeks   14.0 g   2 larvae
Sedge      [~~~~~   ]  27 cm   6 weeks    0.1 g   2 larvae
  #2: 191 tadpoles of 61-240 mg.
      Lost: 1 starved, 2 eaten by bigger tadpoles, 3 eaten by dragonfly larvae.
Lily       [~~~~~   ]  51 cm  11 weeks   12.2 g   2 larvae
  #1: 23 tadpoles of 210-482 mg. 16 frogs of 509-752 mg hopped out!
Oxbow      [~~~~~~~~] 108 cm  22 weeks   28.0 g   14 larvae, 4 fish
Jobs left (dig or dam): 2

Week 7 forecast: a storm (flood).
> call lily
Called out of Lily: 23 frogs of 210-482 mg.

Week 7 forecast: a storm (flood).
> look

-- Week 6 of 16: steady rain --

Pool       Water                 Lasts    Algae   Predators
Hoofprint  [~~~~~~~~]  14 cm   3 weeks   12.0 g   2 larvae
Rut        [~~~~~~~ ]  15 cm   3 weeks   13.0 g   2 larvae
Claypan    [~~~~~~  ]  17 cm   3 weeks   26.0 g   2 larvae
Wallow     [~~~~~~  ]  24 cm   5 weeks   14.0 g   2 larvae
Sedge      [~~~~~   ]  27 cm   6 weeks    0.1 g   2 larvae
  #2: 191 tadpoles of 61-240 mg.
      Lost: 1 starved, 2 eaten by bigger tadpoles, 3 eaten by dragonfly larvae.
Lily       [~~~~~   ]  51 cm  11 weeks   12.2 g   2 larvae
  #1: None left in the water. 39 frogs of 210-752 mg hurried out!
Oxbow      [~~~~~~~~] 108 cm  22 weeks   28.0 g   14 larvae, 4 fish
Jobs left (dig or dam): 2

Week 7 forecast: a storm (flood).
> ledger

Of this year's 240 eggs:
   191  swimming as tadpoles
    39  left the water as frogs
     3  starved
     2  eaten by bigger tadpoles
     5  eaten by dragonfly larvae

Week 7 forecast: a storm (flood).
> next

-- Week 7 of 16: steady rain --

Pool       Water                 Lasts    Algae   Predators
Hoofprint  [~~~~~~~~]  14 cm   3 weeks   12.0 g   3 larvae
Rut        [~~~~~~~~]  18 cm   4 weeks   13.0 g   3 larvae
Claypan    [~~~~~~~ ]  19 cm   4 weeks   26.0 g   3 larvae
Wallow     [~~~~~~~ ]  27 cm   6 weeks   14.0 g   3 larvae
Sedge      [~~~~~~  ]  31 cm   7 weeks    0.1 g   3 larvae
  #2: 181 tadpoles of 61-310 mg.
      Lost: 1 starved, 4 eaten by bigger tadpoles, 5 eaten by dragonfly larvae.
Lily       [~~~~~~  ]  58 cm  12 weeks   20.0 g   3 larvae
Oxbow      [~~~~~~~~] 110 cm  22 weeks   28.0 g   15 larvae, 4 fish
Jobs left (dig or dam): 2

Week 8 forecast: showers.

# A pool that shows the depth of its brim can't be dug, and no job is used.
$ puddles --seed 7
BEFORE THE PUDDLES DRY (seed 7)

The rains have come, and your frogs are ready to whip up their foam nests.
Shallow pools are warm and safe, until they dry. Deep ones last, and fill with
hungry mouths. Bring the frogs up to 40 clutches within 7 years.

Try "lay sedge 2", then press Enter to let a week pass. See also "map", "rules"
and "help".

======== Year 1 of 7 ========
The frogs have 240 eggs in 6 clutches to lay. The signs point to ordinary
rains. Fish lasted the dry season in Oxbow.

-- The first rains have filled the pools --

Pool       Water                 Lasts    Algae   Predators
Hoofprint  [~~~~~~~~]  14 cm   3 weeks    6.0 g
Rut        [~~~~~~~~]  19 cm   4 weeks    6.5 g
Claypan    [~~~~~~~~]  22 cm   4 weeks   13.0 g
Wallow     [~~~~~~  ]  22 cm   5 weeks    7.0 g
Sedge      [~~~~    ]  22 cm   5 weeks    7.5 g
Lily       [~~~~    ]  33 cm   7 weeks   10.0 g
Oxbow      [~~~~~~  ]  74 cm  15 weeks   14.0 g   8 larvae, 4 fish
Jobs left (dig or dam): 2

Week 1 forecast: steady rain. 6 clutches to lay by week 8.
> next 5

-- Week 1 of 16: steady rain --

Pool       Water                 Lasts    Algae   Predators
Hoofprint  [~~~~~~~~]  14 cm   3 weeks   12.0 g
Rut        [~~~~~~~~]  19 cm   4 weeks   13.0 g
Claypan    [~~~~~~~~]  24 cm   4 weeks   25.7 g
Wallow     [~~~~~~~ ]  25 cm   5 weeks   13.2 g
Sedge      [~~~~~   ]  26 cm   6 weeks   13.3 g
Lily       [~~~~    ]  40 cm   8 weeks   17.4 g
Oxbow      [~~~~~~~ ]  85 cm  17 weeks   26.4 g   9 larvae, 4 fish
Jobs left (dig or dam): 2

-- Week 2 of 16: steady rain --

Pool       Water                 Lasts    Algae   Predators
Hoofprint  [~~~~~~~~]  14 cm   3 weeks   12.0 g
Rut        [~~~~~~~~]  19 cm   4 weeks   13.0 g
Claypan    [~~~~~~~~]  25 cm   5 weeks   26.0 g
Wallow     [~~~~~~~ ]  28 cm   6 weeks   14.0 g
Sedge      [~~~~~~  ]  29 cm   7 weeks   15.0 g
Lily       [~~~~~   ]  47 cm  10 weeks   20.0 g
Oxbow      [~~~~~~~ ]  96 cm  20 weeks   28.0 g   10 larvae, 4 fish
Jobs left (dig or dam): 2

-- Week 3 of 16: a storm --
A flood joins Oxbow to the creek, Lily to Oxbow, Wallow to Lily and Claypan to
Sedge.
Fish have swum into Lily!

Pool       Water                 Lasts    Algae   Predators
Hoofprint  [~~~~~~~~]  14 cm   3 weeks   12.0 g
Rut        [~~~~~~~~]  19 cm   4 weeks   13.0 g
Claypan    [~~~~~~~~]  25 cm   5 weeks   26.0 g
Wallow     [~~~~~~~~]  33 cm   7 weeks   14.0 g
Sedge      [~~~~~~~~]  41 cm   9 weeks   15.0 g
Lily       [~~~~~~~ ]  66 cm  14 weeks   20.0 g   3 larvae, 2 fish
Oxbow      [~~~~~~~~] 110 cm  22 weeks   28.0 g   11 larvae, 6 fish
Jobs left (dig or dam): 2

-- Week 4 of 16: showers --

Pool       Water                 Lasts    Algae   Predators
Hoofprint  [~~~~~~~~]  13 cm   3 weeks   12.0 g
Rut        [~~~~~~~~]  17 cm   4 weeks   13.0 g
Claypan    [~~~~~~~~]  22 cm   4 weeks   26.0 g
Wallow     [~~~~~~~~]  31 cm   7 weeks   14.0 g
Sedge      [~~~~~~~ ]  39 cm   9 weeks   15.0 g
Lily       [~~~~~~~ ]  66 cm  14 weeks   20.0 g   3 larvae, 2 fish
Oxbow      [~~~~~~~~] 110 cm  22 weeks   28.0 g   12 larvae, 6 fish
Jobs left (dig or dam): 2

-- Week 5 of 16: a storm --
A flood joins Oxbow to the creek, Lily to Oxbow, Wallow to Lily and Claypan to
Sedge.
Fish have swum into Wallow!

Pool       Water                 Lasts    Algae   Predators
Hoofprint  [~~~~~~~~]  14 cm   3 weeks   12.0 g   1 larva
Rut        [~~~~~~~~]  19 cm   4 weeks   13.0 g   1 larva
Claypan    [~~~~~~~~]  25 cm   5 weeks   26.0 g   2 larvae
Wallow     [~~~~~~~~]  33 cm   7 weeks   14.0 g   2 larvae, 2 fish
Sedge      [~~~~~~~~]  46 cm  11 weeks   15.0 g   2 larvae
Lily       [~~~~~~~~]  85 cm  17 weeks   20.0 g   9 larvae, 4 fish
Oxbow      [~~~~~~~~] 110 cm  22 weeks   28.0 g   14 larvae, 10 fish
Jobs left (dig or dam): 2

Week 6 forecast: steady rain (flood). 6 clutches to lay by week 8.
> dig lily
Lily is already full.

Week 6 forecast: steady rain (flood). 6 clutches to lay by week 8.
> look

-- Week 5 of 16: a storm --
A flood joins Oxbow to the creek, Lily to Oxbow, Wallow to Lily and Claypan to
Sedge.
Fish have swum into Wallow!

Pool       Water                 Lasts    Algae   Predators
Hoofprint  [~~~~~~~~]  14 cm   3 weeks   12.0 g   1 larva
Rut        [~~~~~~~~]  19 cm   4 weeks   13.0 g   1 larva
Claypan    [~~~~~~~~]  25 cm   5 weeks   26.0 g   2 larvae
Wallow     [~~~~~~~~]  33 cm   7 weeks   14.0 g   2 larvae, 2 fish
Sedge      [~~~~~~~~]  46 cm  11 weeks   15.0 g   2 larvae
Lily       [~~~~~~~~]  85 cm  17 weeks   20.0 g   9 larvae, 4 fish
Oxbow      [~~~~~~~~] 110 cm  22 weeks   28.0 g   14 larvae, 10 fish
Jobs left (dig or dam): 2

Week 6 forecast: steady rain (flood). 6 clutches to lay by week 8.

# A pool that shows 1 cm less than its brim can be dug, once.
$ puddles --seed 67
BEFORE THE PUDDLES DRY (seed 67)

The rains have come, and your frogs are ready to whip up their foam nests.
Shallow pools are warm and safe, until they dry. Deep ones last, and fill with
hungry mouths. Bring the frogs up to 40 clutches within 7 years.

Try "lay sedge 2", then press Enter to let a week pass. See also "map", "rules"
and "help".

======== Year 1 of 7 ========
The frogs have 240 eggs in 6 clutches to lay. The signs point to ordinary
rains. Fish lasted the dry season in Oxbow.

-- The first rains have filled the pools --

Pool       Water                 Lasts    Algae   Predators
Hoofprint  [~~~~~~~~]  14 cm   3 weeks    6.0 g
Rut        [~~~~~~~~]  19 cm   4 weeks    6.5 g
Claypan    [~~~~~~~~]  22 cm   4 weeks   13.0 g
Wallow     [~~~~~~  ]  22 cm   5 weeks    7.0 g
Sedge      [~~~~    ]  22 cm   5 weeks    7.5 g
Lily       [~~~~    ]  33 cm   7 weeks   10.0 g
Oxbow      [~~~~~~  ]  74 cm  15 weeks   14.0 g   8 larvae, 4 fish
Jobs left (dig or dam): 2

Week 1 forecast: a storm. 6 clutches to lay by week 8.
> next 4

-- Week 1 of 16: a storm --

Pool       Water                 Lasts    Algae   Predators
Hoofprint  [~~~~~~~~]  14 cm   3 weeks   12.0 g
Rut        [~~~~~~~~]  19 cm   4 weeks   13.0 g
Claypan    [~~~~~~~~]  25 cm   5 weeks   26.0 g
Wallow     [~~~~~~~~]  33 cm   7 weeks   14.0 g
Sedge      [~~~~~~  ]  34 cm   8 weeks   14.0 g
Lily       [~~~~~   ]  52 cm  11 weeks   18.1 g
Oxbow      [~~~~~~~~] 101 cm  21 weeks   27.4 g   9 larvae, 4 fish
Jobs left (dig or dam): 2

-- Week 2 of 16: a storm --
A flood joins Oxbow to the creek, Lily to Oxbow, Wallow to Lily and Claypan to
Sedge.
Fish have swum into Lily!

Pool       Water                 Lasts    Algae   Predators
Hoofprint  [~~~~~~~~]  14 cm   3 weeks   12.0 g
Rut        [~~~~~~~~]  19 cm   4 weeks   13.0 g
Claypan    [~~~~~~~~]  25 cm   5 weeks   26.0 g
Wallow     [~~~~~~~~]  33 cm   7 weeks   14.0 g
Sedge      [~~~~~~~~]  45 cm  10 weeks   15.0 g
Lily       [~~~~~~~ ]  71 cm  15 weeks   20.0 g   3 larvae, 2 fish
Oxbow      [~~~~~~~~] 110 cm  22 weeks   28.0 g   10 larvae, 6 fish
Jobs left (dig or dam): 2

-- Week 3 of 16: a storm --
A high flood joins Oxbow to the creek, Lily to Oxbow, Wallow to Lily, Rut to
Wallow, Sedge to Oxbow and Claypan to Sedge.
Fish have swum into Wallow and Sedge!

Pool       Water                 Lasts    Algae   Predators
Hoofprint  [~~~~~~~~]  14 cm   3 weeks   12.0 g
Rut        [~~~~~~~~]  19 cm   4 weeks   13.0 g
Claypan    [~~~~~~~~]  25 cm   5 weeks   26.0 g
Wallow     [~~~~~~~~]  33 cm   7 weeks   14.0 g   1 larva, 2 fish
Sedge      [~~~~~~~~]  46 cm  11 weeks   15.0 g   3 larvae, 2 fish
Lily       [~~~~~~~~]  85 cm  17 weeks   20.0 g   6 larvae, 4 fish
Oxbow      [~~~~~~~~] 110 cm  22 weeks   28.0 g   12 larvae, 10 fish
Jobs left (dig or dam): 2

-- Week 4 of 16: showers --

Pool       Water                 Lasts    Algae   Predators
Hoofprint  [~~~~~~~~]  13 cm   3 weeks   12.0 g
Rut        [~~~~~~~~]  17 cm   4 weeks   13.0 g
Claypan    [~~~~~~~~]  22 cm   4 weeks   26.0 g
Wallow     [~~~~~~~~]  31 cm   7 weeks   14.0 g   1 larva, 2 fish
Sedge      [~~~~~~~~]  45 cm  10 weeks   15.0 g   3 larvae, 2 fish
Lily       [~~~~~~~~]  85 cm  17 weeks   20.0 g   6 larvae, 4 fish
Oxbow      [~~~~~~~~] 110 cm  22 weeks   28.0 g   13 larvae, 10 fish
Jobs left (dig or dam): 2

Week 5 forecast: showers. 6 clutches to lay by week 8.
> dig lily
Lily is already full.

Week 5 forecast: showers. 6 clutches to lay by week 8.
> next

-- Week 5 of 16: showers --

Pool       Water                 Lasts    Algae   Predators
Hoofprint  [~~~~~~~ ]  12 cm   3 weeks   12.0 g   1 larva
Rut        [~~~~~~~ ]  15 cm   3 weeks   13.0 g   1 larva
Claypan    [~~~~~~~ ]  19 cm   4 weeks   26.0 g   1 larva
Wallow     [~~~~~~~~]  29 cm   6 weeks   14.0 g   2 larvae, 2 fish
Sedge      [~~~~~~~~]  43 cm  10 weeks   15.0 g   4 larvae, 2 fish
Lily       [~~~~~~~~]  84 cm  17 weeks   20.0 g   7 larvae, 4 fish
Oxbow      [~~~~~~~~] 110 cm  22 weeks   28.0 g   14 larvae, 10 fish
Jobs left (dig or dam): 2

Week 6 forecast: showers. 6 clutches to lay by week 8.
> dig lily
Dug: Lily has 85 cm, and lasts 17 weeks.

Week 6 forecast: showers. 6 clutches to lay by week 8.
> dig lily
Lily is already full.

Week 6 forecast: showers. 6 clutches to lay by week 8.
> look

-- Week 5 of 16: showers --

Pool       Water                 Lasts    Algae   Predators
Hoofprint  [~~~~~~~ ]  12 cm   3 weeks   12.0 g   1 larva
Rut        [~~~~~~~ ]  15 cm   3 weeks   13.0 g   1 larva
Claypan    [~~~~~~~ ]  19 cm   4 weeks   26.0 g   1 larva
Wallow     [~~~~~~~~]  29 cm   6 weeks   14.0 g   2 larvae, 2 fish
Sedge      [~~~~~~~~]  43 cm  10 weeks   15.0 g   4 larvae, 2 fish
Lily       [~~~~~~~~]  85 cm  17 weeks   20.0 g   7 larvae, 4 fish
Oxbow      [~~~~~~~~] 110 cm  22 weeks   28.0 g   14 larvae, 10 fish
Jobs left (dig or dam): 1

Week 6 forecast: showers. 6 clutches to lay by week 8.

# A last tadpole is called out when no jobs are left.
$ puddles --seed 37
BEFORE THE PUDDLES DRY (seed 37)

The rains have come, and your frogs are ready to whip up their foam nests.
Shallow pools are warm and safe, until they dry. Deep ones last, and fill with
hungry mouths. Bring the frogs up to 40 clutches within 7 years.

Try "lay sedge 2", then press Enter to let a week pass. See also "map", "rules"
and "help".

======== Year 1 of 7 ========
The frogs have 240 eggs in 6 clutches to lay. The signs point to ordinary
rains. Fish lasted the dry season in Oxbow.

-- The first rains have filled the pools --

Pool       Water                 Lasts    Algae   Predators
Hoofprint  [~~~~~~~~]  14 cm   3 weeks    6.0 g
Rut        [~~~~~~~~]  19 cm   4 weeks    6.5 g
Claypan    [~~~~~~~~]  22 cm   4 weeks   13.0 g
Wallow     [~~~~~~  ]  22 cm   5 weeks    7.0 g
Sedge      [~~~~    ]  22 cm   5 weeks    7.5 g
Lily       [~~~~    ]  33 cm   7 weeks   10.0 g
Oxbow      [~~~~~~  ]  74 cm  15 weeks   14.0 g   8 larvae, 4 fish
Jobs left (dig or dam): 2

Week 1 forecast: a storm. 6 clutches to lay by week 8.
> lay hoofprint
Brood #1: 40 eggs in foam at Hoofprint.

Week 1 forecast: a storm. 5 clutches to lay by week 8.
> lay lily 5
Brood #2: 200 eggs in foam at Lily.

Week 1 forecast: a storm.
> dam lily oxbow
Dammed: Lily to Oxbow, through week 2.

Week 1 forecast: a storm.
> dig sedge
Dug: Sedge has 32 cm, and lasts 8 weeks.

Week 1 forecast: a storm.
> next 5

-- Week 1 of 16: a storm --

Pool       Water                 Lasts    Algae   Predators
Hoofprint  [~~~~~~~~]  14 cm   3 weeks   12.0 g
  #1: 40 tadpoles of 15-25 mg.
Rut        [~~~~~~~~]  19 cm   4 weeks   13.0 g
Claypan    [~~~~~~~~]  25 cm   5 weeks   26.0 g
Wallow     [~~~~~~~~]  33 cm   7 weeks   14.0 g
Sedge      [~~~~~~~~]  44 cm  10 weeks   14.8 g
Lily       [~~~~~   ]  52 cm  11 weeks   18.1 g
  #2: 200 tadpoles of 15-25 mg.
Oxbow      [~~~~~~~~] 101 cm  21 weeks   27.4 g   9 larvae, 4 fish
Jobs left (dig or dam): 0
Dammed: Lily to Oxbow, through week 2.

-- Week 2 of 16: a storm --
A flood joins Oxbow to the creek, Wallow to Lily and Claypan to Sedge.
The dam from Lily to Oxbow holds.

Pool       Water                 Lasts    Algae   Predators
Hoofprint  [~~~~~~~~]  14 cm   3 weeks    9.2 g
  #1: 40 tadpoles of 55-108 mg.
Rut        [~~~~~~~~]  19 cm   4 weeks   13.0 g
Claypan    [~~~~~~~~]  25 cm   5 weeks   26.0 g
Wallow     [~~~~~~~~]  33 cm   7 weeks   14.0 g
Sedge      [~~~~~~~~]  46 cm  11 weeks   15.0 g
Lily       [~~~~~~~ ]  71 cm  15 weeks   11.2 g
  #2: 200 tadpoles of 36-74 mg.
Oxbow      [~~~~~~~~] 110 cm  22 weeks   28.0 g   10 larvae, 6 fish
Jobs left (dig or dam): 0

-- Week 3 of 16: showers --

Pool       Water                 Lasts    Algae   Predators
Hoofprint  [~~~~~~~~]  13 cm   3 weeks    6.8 g
  #1: 40 tadpoles of 116-286 mg.
Rut        [~~~~~~~~]  17 cm   4 weeks   13.0 g
Claypan    [~~~~~~~~]  22 cm   4 weeks   26.0 g
Wallow     [~~~~~~~~]  31 cm   7 weeks   14.0 g
Sedge      [~~~~~~~~]  45 cm  10 weeks   15.0 g
Lily       [~~~~~~~ ]  71 cm  15 weeks    7.2 g
  #2: 200 tadpoles of 62-153 mg.
Oxbow      [~~~~~~~~] 110 cm  22 weeks   28.0 g   11 larvae, 6 fish
Jobs left (dig or dam): 0

-- Week 4 of 16: showers --

Pool       Water                 Lasts    Algae   Predators
Hoofprint  [~~~~~~~ ]  12 cm   3 weeks    2.6 g
  #1: 27 tadpoles of 210-498 mg. 13 frogs of 518-651 mg hopped out!
Rut        [~~~~~~~ ]  15 cm   3 weeks   13.0 g
Claypan    [~~~~~~~ ]  19 cm   4 weeks   26.0 g
Wallow     [~~~~~~~~]  29 cm   6 weeks   14.0 g
Sedge      [~~~~~~~~]  43 cm  10 weeks   15.0 g
Lily       [~~~~~~~ ]  70 cm  14 weeks    0.1 g
  #2: 200 tadpoles of 89-261 mg.
Oxbow      [~~~~~~~~] 110 cm  22 weeks   28.0 g   12 larvae, 6 fish
Jobs left (dig or dam): 0

-- Week 5 of 16: showers --

Pool       Water                 Lasts    Algae   Predators
Hoofprint  [~~~~~~~ ]  11 cm   2 weeks    0.0 g   1 larva
  #1: 1 tadpole of 347 mg. 26 frogs of 361-980 mg hurried out!
Rut        [~~~~~~  ]  13 cm   3 weeks   13.0 g   1 larva
Claypan    [~~~~~~  ]  16 cm   3 weeks   26.0 g   1 larva
Wallow     [~~~~~~~ ]  27 cm   6 weeks   14.0 g   1 larva
Sedge      [~~~~~~~~]  42 cm  10 weeks   15.0 g   1 larva
Lily       [~~~~~~~ ]  70 cm  14 weeks    0.1 g   1 larva
  #2: 199 tadpoles of 90-303 mg. Lost: 1 eaten by dragonfly larvae.
Oxbow      [~~~~~~~~] 110 cm  22 weeks   28.0 g   13 larvae, 6 fish
Jobs left (dig or dam): 0

Week 6 forecast: steady rain.
> call hoofprint
Called out of Hoofprint: 1 frog of 347 mg.

Week 6 forecast: steady rain.
> look

-- Week 5 of 16: showers --

Pool       Water                 Lasts    Algae   Predators
Hoofprint  [~~~~~~~ ]  11 cm   2 weeks    0.0 g   1 larva
  #1: None left in the water. 27 frogs of 347-980 mg hurried out!
Rut        [~~~~~~  ]  13 cm   3 weeks   13.0 g   1 larva
Claypan    [~~~~~~  ]  16 cm   3 weeks   26.0 g   1 larva
Wallow     [~~~~~~~ ]  27 cm   6 weeks   14.0 g   1 larva
Sedge      [~~~~~~~~]  42 cm  10 weeks   15.0 g   1 larva
Lily       [~~~~~~~ ]  70 cm  14 weeks    0.1 g   1 larva
  #2: 199 tadpoles of 90-303 mg. Lost: 1 eaten by dragonfly larvae.
Oxbow      [~~~~~~~~] 110 cm  22 weeks   28.0 g   13 larvae, 6 fish
Jobs left (dig or dam): 0

Week 6 forecast: steady rain.

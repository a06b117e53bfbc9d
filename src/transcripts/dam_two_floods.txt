# Two dams keep fish out of Lily for two weeks, and no longer.
$ puddles --seed 33
BEFORE THE PUDDLES DRY (seed 33)

The rains have come, and your frogs are ready to whip up their foam nests.
Shallow pools are warm and safe, until they dry. Deep ones last, and fill with
hungry mouths. Bring the frogs up to 40 clutches within 7 years.

Try "lay sedge 2", then press Enter to let a week pass. See also "map", "rules"
and "help".

======== Year 1 of 7 ========
The frogs have 240 eggs in 6 clutches to lay. The signs point to ordinary
rains. Fish lasted the dry season in Oxbow.

-- The first rains have filled the pools --

Pool       Water                 Lasts    Algae   Predators
Hoofprint  [~~~~~~~~]  14 cm   3 weeks    6.0 g
Rut        [~~~~~~~~]  19 cm   4 weeks    6.5 g
Claypan    [~~~~~~~~]  22 cm   4 weeks   13.0 g
Wallow     [~~~~~~  ]  22 cm   5 weeks    7.0 g
Sedge      [~~~~    ]  22 cm   5 weeks    7.5 g
Lily       [~~~~    ]  33 cm   7 weeks   10.0 g
Oxbow      [~~~~~~  ]  74 cm  15 weeks   14.0 g   8 larvae, 4 fish
Jobs left (dig or dam): 2

Week 1 forecast: a storm. 6 clutches to lay by week 8.
> next

-- Week 1 of 16: a storm --

Pool       Water                 Lasts    Algae   Predators
Hoofprint  [~~~~~~~~]  14 cm   3 weeks   12.0 g
Rut        [~~~~~~~~]  19 cm   4 weeks   13.0 g
Claypan    [~~~~~~~~]  25 cm   5 weeks   26.0 g
Wallow     [~~~~~~~~]  33 cm   7 weeks   14.0 g
Sedge      [~~~~~~  ]  34 cm   8 weeks   14.0 g
Lily       [~~~~~   ]  52 cm  11 weeks   18.1 g
Oxbow      [~~~~~~~~] 101 cm  21 weeks   27.4 g   9 larvae, 4 fish
Jobs left (dig or dam): 2

Week 2 forecast: a storm (flood). 6 clutches to lay by week 8.
> lay lily 2
Brood #1: 80 eggs in foam at Lily.

Week 2 forecast: a storm (flood). 4 clutches to lay by week 8.
> dam oxbow lily
Dammed: Lily to Oxbow, through week 3.

Week 2 forecast: a storm (flood). 4 clutches to lay by week 8.
> DAM w l
Dammed: Wallow to Lily, through week 3.

Week 2 forecast: a storm (flood). 4 clutches to lay by week 8.
> next

-- Week 2 of 16: a storm --
A flood joins Oxbow to the creek and Claypan to Sedge.
The dam from Lily to Oxbow holds.
The dam from Wallow to Lily holds.

Pool       Water                 Lasts    Algae   Predators
Hoofprint  [~~~~~~~~]  14 cm   3 weeks   12.0 g
Rut        [~~~~~~~~]  19 cm   4 weeks   13.0 g
Claypan    [~~~~~~~~]  25 cm   5 weeks   26.0 g
Wallow     [~~~~~~~~]  33 cm   7 weeks   14.0 g
Sedge      [~~~~~~~~]  45 cm  10 weeks   15.0 g
Lily       [~~~~~~~ ]  71 cm  15 weeks   20.0 g
  #1: 80 tadpoles of 15-25 mg.
Oxbow      [~~~~~~~~] 110 cm  22 weeks   28.0 g   10 larvae, 6 fish
Jobs left (dig or dam): 0
Dammed: Lily to Oxbow, through week 3.
Dammed: Wallow to Lily, through week 3.

Week 3 forecast: a storm (high flood). 4 clutches to lay by week 8.
> ledger

Of this year's 240 eggs:
   160  not yet laid
    80  swimming as tadpoles

Week 3 forecast: a storm (high flood). 4 clutches to lay by week 8.
> next 2

-- Week 3 of 16: a storm --
A high flood joins Oxbow to the creek, Rut to Wallow, Sedge to Oxbow and
Claypan to Sedge.
Fish have swum into Sedge!
The dam from Lily to Oxbow holds.
The dam from Wallow to Lily holds.

Pool       Water                 Lasts    Algae   Predators
Hoofprint  [~~~~~~~~]  14 cm   3 weeks   12.0 g
Rut        [~~~~~~~~]  19 cm   4 weeks   13.0 g
Claypan    [~~~~~~~~]  25 cm   5 weeks   26.0 g
Wallow     [~~~~~~~~]  33 cm   7 weeks   14.0 g
Sedge      [~~~~~~~~]  46 cm  11 weeks   15.0 g   3 larvae, 2 fish
Lily       [~~~~~~~~]  85 cm  17 weeks   16.4 g
  #1: 80 tadpoles of 36-70 mg.
Oxbow      [~~~~~~~~] 110 cm  22 weeks   28.0 g   11 larvae, 8 fish
Jobs left (dig or dam): 0

-- Week 4 of 16: a storm --
A high flood joins Oxbow to the creek, Lily to Oxbow, Wallow to Lily, Rut to
Wallow, Sedge to Oxbow and Claypan to Sedge.
Fish have swum into Claypan and Lily!

Pool       Water                 Lasts    Algae   Predators
Hoofprint  [~~~~~~~~]  14 cm   3 weeks   12.0 g
Rut        [~~~~~~~~]  19 cm   4 weeks   13.0 g
Claypan    [~~~~~~~~]  25 cm   5 weeks   26.0 g   1 larva, 2 fish
Wallow     [~~~~~~~~]  33 cm   7 weeks   14.0 g
Sedge      [~~~~~~~~]  46 cm  11 weeks   15.0 g   6 larvae, 4 fish
Lily       [~~~~~~~~]  85 cm  17 weeks   14.8 g   3 larvae, 2 fish
  #1: 67 tadpoles of 62-149 mg.
      Lost: 5 eaten by dragonfly larvae, 8 eaten by fish.
Oxbow      [~~~~~~~~] 110 cm  22 weeks   28.0 g   13 larvae, 10 fish
Jobs left (dig or dam): 0

Week 5 forecast: a storm (high flood). 4 clutches to lay by week 8.

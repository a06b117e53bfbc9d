# A nest is saved only where no other channel floods its pool.
$ puddles --seed 21
BEFORE THE PUDDLES DRY (seed 21)

The rains have come, and your frogs are ready to whip up their foam nests.
Shallow pools are warm and safe, until they dry. Deep ones last, and fill with
hungry mouths. Bring the frogs up to 40 clutches within 7 years.

Try "lay sedge 2", then press Enter to let a week pass. See also "map", "rules"
and "help".

======== Year 1 of 7 ========
The frogs have 240 eggs in 6 clutches to lay. The signs point to ordinary
rains. Fish lasted the dry season in Oxbow.

-- The first rains have filled the pools --

Pool       Water                 Lasts    Algae   Predators
Hoofprint  [~~~~~~~~]  14 cm   3 weeks    6.0 g
Rut        [~~~~~~~~]  19 cm   4 weeks    6.5 g
Claypan    [~~~~~~~~]  22 cm   4 weeks   13.0 g
Wallow     [~~~~~~  ]  22 cm   5 weeks    7.0 g
Sedge      [~~~~    ]  22 cm   5 weeks    7.5 g
Lily       [~~~~    ]  33 cm   7 weeks   10.0 g
Oxbow      [~~~~~~  ]  74 cm  15 weeks   14.0 g   8 larvae, 4 fish
Jobs left (dig or dam): 2

Week 1 forecast: a storm. 6 clutches to lay by week 8.
> next

-- Week 1 of 16: a storm --

Pool       Water                 Lasts    Algae   Predators
Hoofprint  [~~~~~~~~]  14 cm   3 weeks   12.0 g
Rut        [~~~~~~~~]  19 cm   4 weeks   13.0 g
Claypan    [~~~~~~~~]  25 cm   5 weeks   26.0 g
Wallow     [~~~~~~~~]  33 cm   7 weeks   14.0 g
Sedge      [~~~~~~  ]  34 cm   8 weeks   14.0 g
Lily       [~~~~~   ]  52 cm  11 weeks   18.1 g
Oxbow      [~~~~~~~~] 101 cm  21 weeks   27.4 g   9 larvae, 4 fish
Jobs left (dig or dam): 2

Week 2 forecast: a storm (flood). 6 clutches to lay by week 8.
> lay lily
Brood #1: 40 eggs in foam at Lily.

Week 2 forecast: a storm (flood). 5 clutches to lay by week 8.
> lay oxbow
Brood #2: 40 eggs in foam at Oxbow.

Week 2 forecast: a storm (flood). 4 clutches to lay by week 8.
> dam lily oxbow
Dammed: Lily to Oxbow, through week 3.

Week 2 forecast: a storm (flood). 4 clutches to lay by week 8.
> dam o cr
Dammed: Oxbow to the creek, through week 3.

Week 2 forecast: a storm (flood). 4 clutches to lay by week 8.
> next

-- Week 2 of 16: a storm --
A flood joins Wallow to Lily and Claypan to Sedge.
The dam from Oxbow to the creek holds.
The dam from Lily to Oxbow holds.

Pool       Water                 Lasts    Algae   Predators
Hoofprint  [~~~~~~~~]  14 cm   3 weeks   12.0 g
Rut        [~~~~~~~~]  19 cm   4 weeks   13.0 g
Claypan    [~~~~~~~~]  25 cm   5 weeks   26.0 g
Wallow     [~~~~~~~~]  33 cm   7 weeks   14.0 g
Sedge      [~~~~~~~~]  45 cm  10 weeks   15.0 g
Lily       [~~~~~~~ ]  71 cm  15 weeks   20.0 g
  #1: 20 tadpoles of 16-25 mg. Lost: 20 washed away by a flood.
Oxbow      [~~~~~~~~] 110 cm  22 weeks   28.0 g   10 larvae, 4 fish
  #2: 40 tadpoles of 15-25 mg.
Jobs left (dig or dam): 0
Dammed: Oxbow to the creek, through week 3.
Dammed: Lily to Oxbow, through week 3.

Week 3 forecast: steady rain (flood). 4 clutches to lay by week 8.
> ledger

Of this year's 240 eggs:
   160  not yet laid
    60  swimming as tadpoles
    20  washed away by a flood

Week 3 forecast: steady rain (flood). 4 clutches to lay by week 8.

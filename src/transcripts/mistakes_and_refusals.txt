# Mistaken and refused jobs cost nothing.
$ puddles --seed 11
BEFORE THE PUDDLES DRY (seed 11)

The rains have come, and your frogs are ready to whip up their foam nests.
Shallow pools are warm and safe, until they dry. Deep ones last, and fill with
hungry mouths. Bring the frogs up to 40 clutches within 7 years.

Try "lay sedge 2", then press Enter to let a week pass. See also "map", "rules"
and "help".

======== Year 1 of 7 ========
The frogs have 240 eggs in 6 clutches to lay. The signs point to ordinary
rains. Fish lasted the dry season in Oxbow.

-- The first rains have filled the pools --

Pool       Water                 Lasts    Algae   Predators
Hoofprint  [~~~~~~~~]  14 cm   3 weeks    6.0 g
Rut        [~~~~~~~~]  19 cm   4 weeks    6.5 g
Claypan    [~~~~~~~~]  22 cm   4 weeks   13.0 g
Wallow     [~~~~~~  ]  22 cm   5 weeks    7.0 g
Sedge      [~~~~    ]  22 cm   5 weeks    7.5 g
Lily       [~~~~    ]  33 cm   7 weeks   10.0 g
Oxbow      [~~~~~~  ]  74 cm  15 weeks   14.0 g   8 larvae, 4 fish
Jobs left (dig or dam): 2

Week 1 forecast: no rain. 6 clutches to lay by week 8.
> dig
Name one pool, as in: dig claypan
> dig creek
Name one pool, as in: dig claypan
> dig lily 2
Name one pool, as in: dig claypan
> dam lily
Name both ends of one channel, as in: dam lily oxbow
> dam rut lily
Name both ends of one channel, as in: dam lily oxbow
> dam oxbow c
Name both ends of one channel, as in: dam lily oxbow
> dig hoofprint
Hoofprint is already full.

Week 1 forecast: no rain. 6 clutches to lay by week 8.
> dam c s
Dammed: Claypan to Sedge, through week 2.

Week 1 forecast: no rain. 6 clutches to lay by week 8.
> dam sedge claypan
That channel is already dammed.

Week 1 forecast: no rain. 6 clutches to lay by week 8.
> dig claypan
Dug: Claypan has 25 cm, and lasts 5 weeks.

Week 1 forecast: no rain. 6 clutches to lay by week 8.
> dig claypan
The frogs have no jobs left this season.

Week 1 forecast: no rain. 6 clutches to lay by week 8.
> dam c s
The frogs have no jobs left this season.

Week 1 forecast: no rain. 6 clutches to lay by week 8.
> look

-- The first rains have filled the pools --

Pool       Water                 Lasts    Algae   Predators
Hoofprint  [~~~~~~~~]  14 cm   3 weeks    6.0 g
Rut        [~~~~~~~~]  19 cm   4 weeks    6.5 g
Claypan    [~~~~~~~~]  25 cm   5 weeks   13.0 g
Wallow     [~~~~~~  ]  22 cm   5 weeks    7.0 g
Sedge      [~~~~    ]  22 cm   5 weeks    7.5 g
Lily       [~~~~    ]  33 cm   7 weeks   10.0 g
Oxbow      [~~~~~~  ]  74 cm  15 weeks   14.0 g   8 larvae, 4 fish
Jobs left (dig or dam): 0
Dammed: Claypan to Sedge, through week 2.

Week 1 forecast: no rain. 6 clutches to lay by week 8.

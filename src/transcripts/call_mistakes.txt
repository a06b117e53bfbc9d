# Mistaken calls, and calls to pools without tadpoles, cost nothing.
$ puddles --seed 11
BEFORE THE PUDDLES DRY (seed 11)

The rains have come, and your frogs are ready to whip up their foam nests.
Shallow pools are warm and safe, until they dry. Deep ones last, and fill with
hungry mouths. Bring the frogs up to 40 clutches within 7 years.

Try "lay sedge 2", then press Enter to let a week pass. See also "map", "rules"
and "help".

======== Year 1 of 7 ========
The frogs have 240 eggs in 6 clutches to lay. The signs point to ordinary
rains. Fish lasted the dry season in Oxbow.

-- The first rains have filled the pools --

Pool       Water                 Lasts    Algae   Predators
Hoofprint  [~~~~~~~~]  14 cm   3 weeks    6.0 g
Rut        [~~~~~~~~]  19 cm   4 weeks    6.5 g
Claypan    [~~~~~~~~]  22 cm   4 weeks   13.0 g
Wallow     [~~~~~~  ]  22 cm   5 weeks    7.0 g
Sedge      [~~~~    ]  22 cm   5 weeks    7.5 g
Lily       [~~~~    ]  33 cm   7 weeks   10.0 g
Oxbow      [~~~~~~  ]  74 cm  15 weeks   14.0 g   8 larvae, 4 fish
Jobs left (dig or dam): 2

Week 1 forecast: no rain. 6 clutches to lay by week 8.
> call
Name one pool, as in: call lily
> call creek
Name one pool, as in: call lily
> call lily 2
Name one pool, as in: call lily
> call lily sedge
Name one pool, as in: call lily
> call oxbow
No frogs come out of Oxbow.

Week 1 forecast: no rain. 6 clutches to lay by week 8.
> lay rut
Brood #1: 40 eggs in foam at Rut.

Week 1 forecast: no rain. 5 clutches to lay by week 8.
> call rut
No frogs come out of Rut.

Week 1 forecast: no rain. 5 clutches to lay by week 8.
> ledger

Of this year's 240 eggs:
   200  not yet laid
    40  in foam nests

Week 1 forecast: no rain. 5 clutches to lay by week 8.

# Mistaken lays cost nothing, there is no history yet, and nothing is answered after quit.
$ puddles --seed 5
BEFORE THE PUDDLES DRY (seed 5)

The rains have come, and your frogs are ready to whip up their foam nests.
Shallow pools are warm and safe, until they dry. Deep ones last, and fill with
hungry mouths. Bring the frogs up to 40 clutches within 7 years.

Try "lay sedge 2", then press Enter to let a week pass. See also "map", "rules"
and "help".

======== Year 1 of 7 ========
The frogs have 240 eggs in 6 clutches to lay. The signs point to ordinary
rains. Fish lasted the dry season in Oxbow.

-- The first rains have filled the pools --

Pool       Water                 Lasts    Algae   Predators
Hoofprint  [~~~~~~~~]  14 cm   3 weeks    6.0 g
Rut        [~~~~~~~~]  19 cm   4 weeks    6.5 g
Claypan    [~~~~~~~~]  22 cm   4 weeks   13.0 g
Wallow     [~~~~~~  ]  22 cm   5 weeks    7.0 g
Sedge      [~~~~    ]  22 cm   5 weeks    7.5 g
Lily       [~~~~    ]  33 cm   7 weeks   10.0 g
Oxbow      [~~~~~~  ]  74 cm  15 weeks   14.0 g   8 larvae, 4 fish
Jobs left (dig or dam): 2

Week 1 forecast: steady rain. 6 clutches to lay by week 8.
> hop
That isn't a command. Type help for the list.
> lay
Name one of the pools, or give its first letter, as in: lay sedge 2
> lay creek
Name one of the pools, or give its first letter, as in: lay sedge 2
> lay rut 0
A count has to be a whole number, 1 or more.
> next two
A count has to be a whole number, 1 or more.
> lay rut 7
You don't have that many clutches.

Week 1 forecast: steady rain. 6 clutches to lay by week 8.
> history
No year has ended yet.

Week 1 forecast: steady rain. 6 clutches to lay by week 8.
> l s 2
Brood #1: 80 eggs in foam at Sedge.

Week 1 forecast: steady rain. 4 clutches to lay by week 8.
> ledger

Of this year's 240 eggs:
   160  not yet laid
    80  in foam nests

Week 1 forecast: steady rain. 4 clutches to lay by week 8.
> quit
You leave the marsh to the frogs.
> look

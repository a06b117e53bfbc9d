# The help, map and rules pages are shown.
$ puddles --seed 5
BEFORE THE PUDDLES DRY (seed 5)

The rains have come, and your frogs are ready to whip up their foam nests.
Shallow pools are warm and safe, until they dry. Deep ones last, and fill with
hungry mouths. Bring the frogs up to 40 clutches within 7 years.

Try "lay sedge 2", then press Enter to let a week pass. See also "map", "rules"
and "help".

======== Year 1 of 7 ========
The frogs have 240 eggs in 6 clutches to lay. The signs point to ordinary
rains. Fish lasted the dry season in Oxbow.

-- The first rains have filled the pools --

Pool       Water                 Lasts    Algae   Predators
Hoofprint  [~~~~~~~~]  14 cm   3 weeks    6.0 g
Rut        [~~~~~~~~]  19 cm   4 weeks    6.5 g
Claypan    [~~~~~~~~]  22 cm   4 weeks   13.0 g
Wallow     [~~~~~~  ]  22 cm   5 weeks    7.0 g
Sedge      [~~~~    ]  22 cm   5 weeks    7.5 g
Lily       [~~~~    ]  33 cm   7 weeks   10.0 g
Oxbow      [~~~~~~  ]  74 cm  15 weeks   14.0 g   8 larvae, 4 fish
Jobs left (dig or dam): 2

Week 1 forecast: steady rain. 6 clutches to lay by week 8.
> help

lay POOL [COUNT]   lay a clutch in a pool, or several ("l s 2" will do)
dig POOL           use a job to add water to a pool
dam PLACE PLACE    use a job to close a channel ("dam oxbow creek")
call POOL          call a pool's tadpoles ashore, if they're big enough
next [WEEKS]       let a week pass, or several (so does an empty line)
look               show this week's report again
ledger             show what has become of this year's eggs
history            show how each year went
map                describe the pools, and which floods join them
rules              explain how the marsh works
help               show this list
quit               stop playing

Week 1 forecast: steady rain. 6 clutches to lay by week 8.
> map

  Rut ..... Wallow ===== Lily ===== Oxbow ===== the creek (always has fish)
                                      :
  Hoofprint           Claypan ===== Sedge

  ===== joined by any flood    ..... joined only by a high flood

Pool       Algae a week
Hoofprint  6.0 g  Hot, quick to fill and quick to dry. No fish can get here.
Rut        6.5 g  A warm cart track, far from the fish.
Claypan   13.0 g  Wide, warm and green, but the sun drinks it fast.
Wallow     7.0 g  Left by buffalo. It can sit out a short dry spell.
Sedge      7.5 g  Cool and steady. Only a high flood lets Oxbow in.
Lily      10.0 g  Cold and lasting, one small flood away from Oxbow.
Oxbow     14.0 g  Cold, rich and full of mouths, but some dry seasons empty it.

Week 1 forecast: steady rain. 6 clutches to lay by week 8.
> rules

Nests      A clutch is 40 eggs. Lay by week 8 of 16, or they're lost. A nest
           hatches after a week in water, and its foam can sit out one dry
           week. A flood that joins its pool to another takes half its eggs.
Algae      A pool's tadpoles share its algae, and the big ones take most. With
           plenty, they reach 200 mg about three weeks after hatching, and
           sooner in warm water. In a crowd they stall, and then starve.
Water      "Lasts" is how long a pool would take to dry with no rain. Tadpoles
           become frogs at 500 mg, but settle for 350 mg with two weeks of
           water left, and for 200 mg with one. The season's end hurries them
           too. Any that are smaller can't leave, and die if the pool dries or
           the season ends.
Cannibals  A tadpole can swallow one a third of its weight, and tries more
           often when algae is short. Beware of laying among older broods.
Larvae     Dragonfly larvae gather in a pool after 4 wet weeks, and floods
           bring more. They can't catch a tadpole of 300 mg.
Fish       Fish eat tadpoles of any size, and cross one flooded channel a week.
           Drying kills a pool's fish and larvae.
Next year  A frog of 200 mg is good for one egg, and each 150 mg more adds
           another. Frogs breed only once.
Jobs       The frogs have two jobs a season. Each dig or dam uses one, at
           once, and takes no time. Unused jobs don't carry over.
Digging    A dig adds 10 cm of water to a pool, up to its brim, and never
           raises a flood. A dry pool can be dug, and starts with no algae or
           predators.
Dams       A dam closes one channel for the next two weeks, or until the
           season ends. No flood joins it, so nothing swims through it and no
           nest loses eggs by it. A pool's other channels flood as usual, and
           its predators stay. The forecast's flood warning ignores dams.
Calling    A call brings a pool's tadpoles of 200 mg or more ashore at once,
           as frogs of the weight that they have now. Smaller ones stay in the
           water, and eggs in their foam. A call takes no time and uses no
           job, and you can give as many as you like.

Week 1 forecast: steady rain. 6 clutches to lay by week 8.

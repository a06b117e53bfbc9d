# The frogs win in their second year, after a look at the history of their first.
$ puddles --seed 377
BEFORE THE PUDDLES DRY (seed 377)

The rains have come, and your frogs are ready to whip up their foam nests.
Shallow pools are warm and safe, until they dry. Deep ones last, and fill with
hungry mouths. Bring the frogs up to 40 clutches within 7 years.

Try "lay sedge 2", then press Enter to let a week pass. See also "map", "rules"
and "help".

======== Year 1 of 7 ========
The frogs have 240 eggs in 6 clutches to lay. The signs point to ordinary
rains. Fish lasted the dry season in Oxbow.

-- The first rains have filled the pools --

Pool       Water                 Lasts    Algae   Predators
Hoofprint  [~~~~~~~~]  14 cm   3 weeks    6.0 g
Rut        [~~~~~~~~]  19 cm   4 weeks    6.5 g
Claypan    [~~~~~~~~]  22 cm   4 weeks   13.0 g
Wallow     [~~~~~~  ]  22 cm   5 weeks    7.0 g
Sedge      [~~~~    ]  22 cm   5 weeks    7.5 g
Lily       [~~~~    ]  33 cm   7 weeks   10.0 g
Oxbow      [~~~~~~  ]  74 cm  15 weeks   14.0 g   8 larvae, 4 fish
Jobs left (dig or dam): 2

Week 1 forecast: no rain. 6 clutches to lay by week 8.
> lay hoofprint
Brood #1: 40 eggs in foam at Hoofprint.

Week 1 forecast: no rain. 5 clutches to lay by week 8.
> lay rut
Brood #2: 40 eggs in foam at Rut.

Week 1 forecast: no rain. 4 clutches to lay by week 8.
> lay claypan 2
Brood #3: 80 eggs in foam at Claypan.

Week 1 forecast: no rain. 2 clutches to lay by week 8.
> lay wallow
Brood #4: 40 eggs in foam at Wallow.

Week 1 forecast: no rain. 1 clutch to lay by week 8.
> lay sedge
Brood #5: 40 eggs in foam at Sedge.

Week 1 forecast: no rain.
> next 16

-- Week 1 of 16: no rain --

Pool       Water                 Lasts    Algae   Predators
Hoofprint  [~~~~~   ]   9 cm   2 weeks   10.8 g
  #1: 40 tadpoles of 15-25 mg.
Rut        [~~~~~~  ]  14 cm   3 weeks   12.1 g
  #2: 40 tadpoles of 15-25 mg.
Claypan    [~~~~~~  ]  16 cm   3 weeks   23.7 g
  #3: 80 tadpoles of 15-25 mg.
Wallow     [~~~~~   ]  17 cm   4 weeks   12.3 g
  #4: 40 tadpoles of 15-25 mg.
Sedge      [~~~~    ]  18 cm   4 weeks   12.7 g
  #5: 40 tadpoles of 15-25 mg.
Lily       [~~~     ]  28 cm   6 weeks   16.6 g
Oxbow      [~~~~~~  ]  69 cm  14 weeks   25.4 g   9 larvae, 4 fish
Jobs left (dig or dam): 2

-- Week 2 of 16: no rain --

Pool       Water                 Lasts    Algae   Predators
Hoofprint  [~~      ]   3 cm    1 week    8.9 g
  #1: 40 tadpoles of 61-114 mg.
Rut        [~~~~    ]   9 cm   2 weeks   10.4 g
  #2: 40 tadpoles of 49-104 mg.
Claypan    [~~~~    ]  10 cm   2 weeks   21.1 g
  #3: 80 tadpoles of 47-93 mg.
Wallow     [~~~     ]  12 cm   3 weeks   11.9 g
  #4: 40 tadpoles of 43-84 mg.
Sedge      [~~~     ]  13 cm   3 weeks   12.9 g
  #5: 40 tadpoles of 40-78 mg.
Lily       [~~~     ]  23 cm   5 weeks   20.0 g
Oxbow      [~~~~~   ]  64 cm  13 weeks   28.0 g   10 larvae, 4 fish
Jobs left (dig or dam): 2

-- Week 3 of 16: steady rain --

Pool       Water                 Lasts    Algae   Predators
Hoofprint  [~~~~~~  ]  10 cm   2 weeks    6.3 g
  #1: 40 tadpoles of 128-303 mg.
Rut        [~~~~~~  ]  12 cm   3 weeks    8.6 g
  #2: 40 tadpoles of 98-260 mg.
Claypan    [~~~~    ]  12 cm   2 weeks   17.8 g
  #3: 80 tadpoles of 92-224 mg.
Wallow     [~~~~    ]  15 cm   3 weeks   10.7 g
  #4: 40 tadpoles of 79-187 mg.
Sedge      [~~~     ]  17 cm   4 weeks   11.8 g
  #5: 40 tadpoles of 72-174 mg.
Lily       [~~~     ]  30 cm   6 weeks   20.0 g
Oxbow      [~~~~~~  ]  75 cm  15 weeks   28.0 g   11 larvae, 4 fish
Jobs left (dig or dam): 2

-- Week 4 of 16: showers --

Pool       Water                 Lasts    Algae   Predators
Hoofprint  [~~~~~   ]   9 cm   2 weeks    0.4 g
  #1: 6 tadpoles of 233-335 mg. 34 frogs of 351-698 mg hurried out!
Rut        [~~~~~   ]  10 cm   2 weeks    5.3 g
  #2: 22 tadpoles of 169-338 mg. 18 frogs of 355-566 mg hurried out!
Claypan    [~~~     ]   9 cm   2 weeks   12.3 g
  #3: 55 tadpoles of 156-342 mg. 25 frogs of 351-466 mg hurried out!
Wallow     [~~~~    ]  13 cm   3 weeks    8.8 g
  #4: 40 tadpoles of 127-364 mg.
Sedge      [~~~     ]  15 cm   4 weeks    9.9 g
  #5: 40 tadpoles of 116-337 mg.
Lily       [~~~     ]  30 cm   6 weeks   20.0 g
Oxbow      [~~~~~~  ]  76 cm  16 weeks   28.0 g   12 larvae, 4 fish
Jobs left (dig or dam): 2

-- Week 5 of 16: showers --

Pool       Water                 Lasts    Algae   Predators
Hoofprint  [~~~~~   ]   8 cm   2 weeks    3.4 g   1 larva
  #1: None left in the water. 6 frogs of 398-611 mg hurried out!
Rut        [~~~~    ]   8 cm   2 weeks    5.2 g   1 larva
  #2: 9 tadpoles of 273-347 mg. 13 frogs of 367-615 mg hurried out!
Claypan    [~~      ]   6 cm    1 week    8.1 g   1 larva
  #3: None left in the water. 55 frogs of 248-627 mg hurried out!
Wallow     [~~~     ]  11 cm   3 weeks    5.2 g   1 larva
  #4: 30 tadpoles of 192-499 mg. 10 frogs of 505-669 mg hopped out!
Sedge      [~~~     ]  14 cm   3 weeks    6.8 g   1 larva
  #5: 28 tadpoles of 175-494 mg. 12 frogs of 501-613 mg hopped out!
Lily       [~~~     ]  29 cm   6 weeks   20.0 g   1 larva
Oxbow      [~~~~~~  ]  77 cm  16 weeks   28.0 g   13 larvae, 4 fish
Jobs left (dig or dam): 2

-- Week 6 of 16: no rain --

Pool       Water                 Lasts    Algae   Predators
Hoofprint  [~~      ]   2 cm    1 week    6.9 g   2 larvae
Rut        [~~      ]   3 cm    1 week    6.9 g   2 larvae
  #2: None left in the water. 9 frogs of 425-560 mg hurried out!
Claypan    [        ]    dry
Wallow     [~~      ]   6 cm   2 weeks    1.6 g   2 larvae
  #4: 6 tadpoles of 279-320 mg. 24 frogs of 420-838 mg hurried out!
Sedge      [~~      ]   9 cm   2 weeks    4.5 g   2 larvae
  #5: 4 tadpoles of 260-343 mg. 23 frogs of 353-901 mg hurried out!
      Lost: 1 eaten by bigger tadpoles.
Lily       [~~~     ]  24 cm   5 weeks   20.0 g   2 larvae
Oxbow      [~~~~~~  ]  72 cm  15 weeks   28.0 g   14 larvae, 4 fish
Jobs left (dig or dam): 2

-- Week 7 of 16: showers --

Pool       Water                 Lasts    Algae   Predators
Hoofprint  [~       ]   1 cm    1 week   10.1 g   3 larvae
Rut        [~       ]   1 cm    1 week   10.4 g   3 larvae
Claypan    [        ]    dry
Wallow     [~       ]   4 cm    1 week    4.5 g   3 larvae
  #4: None left in the water. 6 frogs of 397-461 mg hurried out!
Sedge      [~~      ]   8 cm   2 weeks    8.1 g   3 larvae
  #5: None left in the water. 4 frogs of 361-504 mg hurried out!
Lily       [~~~     ]  24 cm   5 weeks   20.0 g   3 larvae
Oxbow      [~~~~~~  ]  73 cm  15 weeks   28.0 g   15 larvae, 4 fish
Jobs left (dig or dam): 2

No eggs or tadpoles are left, and the rest of the season slips by.

======== The dry season ends year 1 ========

Of this year's 240 eggs:
   239  left the water as frogs
     1  eaten by bigger tadpoles

Pool       Eggs  Frogs  Mean size  Next year's eggs
Hoofprint    40     40     479 mg                96
Rut          40     40     469 mg                96
Claypan      80     80     427 mg               158
Wallow       40     40     581 mg               121
Sedge        40     39     553 mg               117

The new frogs will lay 588 eggs in 15 clutches. The goal is 40 clutches.

Press Enter to wait for the next rains.
> history

Year               Eggs  Frogs  Next year's clutches
1, ordinary rains   240    239                    15

Press Enter to wait for the next rains.
>

======== Year 2 of 7 ========
The frogs have 588 eggs in 15 clutches to lay. The signs point to ordinary
rains. Fish lasted the dry season in Oxbow.

-- The first rains have filled the pools --

Pool       Water                 Lasts    Algae   Predators
Hoofprint  [~~~~~~~~]  14 cm   3 weeks    6.0 g
Rut        [~~~~~~~~]  19 cm   4 weeks    6.5 g
Claypan    [~~~~~~~~]  22 cm   4 weeks   13.0 g
Wallow     [~~~~~~  ]  22 cm   5 weeks    7.0 g
Sedge      [~~~~    ]  22 cm   5 weeks    7.5 g
Lily       [~~~~    ]  33 cm   7 weeks   10.0 g
Oxbow      [~~~~~   ]  56 cm  12 weeks   14.0 g   30 larvae, 4 fish
Jobs left (dig or dam): 2

Week 1 forecast: no rain. 15 clutches to lay by week 8.
> lay hoofprint 2
Brood #1: 80 eggs in foam at Hoofprint.

Week 1 forecast: no rain. 13 clutches to lay by week 8.
> lay rut 2
Brood #2: 80 eggs in foam at Rut.

Week 1 forecast: no rain. 11 clutches to lay by week 8.
> lay claypan 5
Brood #3: 200 eggs in foam at Claypan.

Week 1 forecast: no rain. 6 clutches to lay by week 8.
> lay wallow 2
Brood #4: 80 eggs in foam at Wallow.

Week 1 forecast: no rain. 4 clutches to lay by week 8.
> lay sedge 2
Brood #5: 80 eggs in foam at Sedge.

Week 1 forecast: no rain. 2 clutches to lay by week 8.
> lay lily 2
Brood #6: 68 eggs in foam at Lily.

Week 1 forecast: no rain.
> next 16

-- Week 1 of 16: no rain --

Pool       Water                 Lasts    Algae   Predators
Hoofprint  [~~~~~   ]   9 cm   2 weeks   10.8 g
  #1: 80 tadpoles of 15-25 mg.
Rut        [~~~~~~  ]  14 cm   3 weeks   12.1 g
  #2: 80 tadpoles of 15-25 mg.
Claypan    [~~~~~~  ]  16 cm   3 weeks   23.7 g
  #3: 200 tadpoles of 15-25 mg.
Wallow     [~~~~~   ]  17 cm   4 weeks   12.3 g
  #4: 80 tadpoles of 15-25 mg.
Sedge      [~~~~    ]  18 cm   4 weeks   12.7 g
  #5: 80 tadpoles of 15-25 mg.
Lily       [~~~     ]  28 cm   6 weeks   16.6 g
  #6: 68 tadpoles of 15-25 mg.
Oxbow      [~~~~    ]  51 cm  11 weeks   24.2 g   30 larvae, 4 fish
Jobs left (dig or dam): 2

-- Week 2 of 16: a storm --

Pool       Water                 Lasts    Algae   Predators
Hoofprint  [~~~~~~~~]  14 cm   3 weeks    6.1 g
  #1: 80 tadpoles of 55-114 mg.
Rut        [~~~~~~~~]  19 cm   4 weeks    7.8 g
  #2: 80 tadpoles of 50-102 mg.
Claypan    [~~~~~~~~]  25 cm   5 weeks   14.0 g
  #3: 200 tadpoles of 47-96 mg.
Wallow     [~~~~~~~ ]  28 cm   6 weeks    9.7 g
  #4: 80 tadpoles of 41-83 mg.
Sedge      [~~~~~~  ]  29 cm   7 weeks   11.1 g
  #5: 80 tadpoles of 41-83 mg.
Lily       [~~~~~   ]  47 cm  10 weeks   16.9 g
  #6: 68 tadpoles of 37-75 mg.
Oxbow      [~~~~~~  ]  78 cm  16 weeks   28.0 g   30 larvae, 4 fish
Jobs left (dig or dam): 2

-- Week 3 of 16: steady rain --

Pool       Water                 Lasts    Algae   Predators
Hoofprint  [~~~~~~~~]  14 cm   3 weeks    1.3 g
  #1: 80 tadpoles of 115-299 mg.
Rut        [~~~~~~~~]  19 cm   4 weeks    4.0 g
  #2: 80 tadpoles of 100-257 mg.
Claypan    [~~~~~~~~]  25 cm   5 weeks    6.1 g
  #3: 200 tadpoles of 92-231 mg.
Wallow     [~~~~~~~~]  31 cm   7 weeks    7.3 g
  #4: 80 tadpoles of 75-184 mg.
Sedge      [~~~~~~  ]  33 cm   8 weeks    9.0 g
  #5: 80 tadpoles of 74-182 mg.
Lily       [~~~~~~  ]  54 cm  11 weeks   15.4 g
  #6: 68 tadpoles of 65-157 mg.
Oxbow      [~~~~~~~ ]  89 cm  18 weeks   28.0 g   30 larvae, 4 fish
Jobs left (dig or dam): 2

-- Week 4 of 16: steady rain --

Pool       Water                 Lasts    Algae   Predators
Hoofprint  [~~~~~~~~]  14 cm   3 weeks    0.0 g
  #1: 80 tadpoles of 134-411 mg.
Rut        [~~~~~~~~]  19 cm   4 weeks    0.0 g
  #2: 80 tadpoles of 142-444 mg.
Claypan    [~~~~~~~~]  25 cm   5 weeks    0.1 g
  #3: 200 tadpoles of 119-362 mg.
Wallow     [~~~~~~~~]  33 cm   7 weeks    3.4 g
  #4: 80 tadpoles of 121-361 mg.
Sedge      [~~~~~~~ ]  36 cm   8 weeks    5.9 g
  #5: 80 tadpoles of 116-350 mg.
Lily       [~~~~~~  ]  61 cm  13 weeks   13.1 g
  #6: 68 tadpoles of 99-289 mg.
Oxbow      [~~~~~~~~] 100 cm  20 weeks   28.0 g   30 larvae, 4 fish
Jobs left (dig or dam): 2

-- Week 5 of 16: steady rain --

Pool       Water                 Lasts    Algae   Predators
Hoofprint  [~~~~~~~~]  14 cm   3 weeks    0.0 g   1 larva
  #1: 78 tadpoles of 141-490 mg. 1 frog of 551 mg hopped out!
      Lost: 1 eaten by bigger tadpoles.
Rut        [~~~~~~~~]  19 cm   4 weeks    0.0 g   1 larva
  #2: 77 tadpoles of 150-494 mg. 3 frogs of 504-536 mg hopped out!
Claypan    [~~~~~~~~]  25 cm   5 weeks    0.1 g   1 larva
  #3: 198 tadpoles of 125-480 mg.
      Lost: 1 eaten by bigger tadpoles, 1 eaten by dragonfly larvae.
Wallow     [~~~~~~~~]  33 cm   7 weeks    0.0 g   1 larva
  #4: 73 tadpoles of 150-498 mg. 7 frogs of 501-530 mg hopped out!
Sedge      [~~~~~~~ ]  40 cm   9 weeks    0.0 g   1 larva
  #5: 66 tadpoles of 165-492 mg. 11 frogs of 501-812 mg hopped out!
      Lost: 2 eaten by bigger tadpoles, 1 eaten by dragonfly larvae.
Lily       [~~~~~~~ ]  68 cm  14 weeks    9.7 g   1 larva
  #6: 65 tadpoles of 143-495 mg. 1 frog of 501 mg hopped out!
      Lost: 2 eaten by dragonfly larvae.
Oxbow      [~~~~~~~~] 110 cm  22 weeks   28.0 g   30 larvae, 4 fish
Jobs left (dig or dam): 2

-- Week 6 of 16: steady rain --

Pool       Water                 Lasts    Algae   Predators
Hoofprint  [~~~~~~~~]  14 cm   3 weeks    0.0 g   2 larvae
  #1: 69 tadpoles of 145-492 mg. 8 frogs of 505-653 mg hopped out!
      Lost: 1 eaten by bigger tadpoles.
Rut        [~~~~~~~~]  19 cm   4 weeks    0.0 g   2 larvae
  #2: 61 tadpoles of 170-497 mg. 13 frogs of 501-666 mg hopped out!
      Lost: 3 eaten by bigger tadpoles.
Claypan    [~~~~~~~~]  25 cm   5 weeks    0.1 g   2 larvae
  #3: 185 tadpoles of 128-491 mg. 5 frogs of 501-595 mg hopped out!
      Lost: 6 eaten by bigger tadpoles, 2 eaten by dragonfly larvae.
Wallow     [~~~~~~~~]  33 cm   7 weeks    0.0 g   2 larvae
  #4: 58 tadpoles of 160-493 mg. 13 frogs of 528-649 mg hopped out!
      Lost: 2 eaten by bigger tadpoles.
Sedge      [~~~~~~~~]  43 cm  10 weeks    0.0 g   2 larvae
  #5: 56 tadpoles of 185-498 mg. 9 frogs of 510-721 mg hopped out!
      Lost: 1 eaten by bigger tadpoles.
Lily       [~~~~~~~~]  75 cm  15 weeks    4.5 g   2 larvae
  #6: 35 tadpoles of 205-498 mg. 29 frogs of 506-831 mg hopped out!
      Lost: 1 eaten by bigger tadpoles.
Oxbow      [~~~~~~~~] 110 cm  22 weeks   28.0 g   30 larvae, 4 fish
Jobs left (dig or dam): 2

-- Week 7 of 16: steady rain --

Pool       Water                 Lasts    Algae   Predators
Hoofprint  [~~~~~~~~]  14 cm   3 weeks    0.0 g   3 larvae
  #1: 61 tadpoles of 153-499 mg. 7 frogs of 507-590 mg hopped out!
      Lost: 1 eaten by dragonfly larvae.
Rut        [~~~~~~~~]  19 cm   4 weeks    0.0 g   3 larvae
  #2: 48 tadpoles of 190-483 mg. 12 frogs of 501-631 mg hopped out!
      Lost: 1 eaten by dragonfly larvae.
Claypan    [~~~~~~~~]  25 cm   5 weeks    0.1 g   3 larvae
  #3: 157 tadpoles of 133-499 mg. 13 frogs of 519-654 mg hopped out!
      Lost: 11 eaten by bigger tadpoles, 4 eaten by dragonfly larvae.
Wallow     [~~~~~~~~]  33 cm   7 weeks    0.0 g   3 larvae
  #4: 43 tadpoles of 181-498 mg. 14 frogs of 505-632 mg hopped out!
      Lost: 1 eaten by dragonfly larvae.
Sedge      [~~~~~~~~]  46 cm  11 weeks    0.0 g   3 larvae
  #5: 38 tadpoles of 213-493 mg. 17 frogs of 504-745 mg hopped out!
      Lost: 1 eaten by bigger tadpoles.
Lily       [~~~~~~~~]  82 cm  17 weeks    6.8 g   3 larvae
  #6: 15 tadpoles of 276-491 mg. 20 frogs of 505-766 mg hopped out!
Oxbow      [~~~~~~~~] 110 cm  22 weeks   28.0 g   30 larvae, 4 fish
Jobs left (dig or dam): 2

-- Week 8 of 16: showers --

Pool       Water                 Lasts    Algae   Predators
Hoofprint  [~~~~~~~~]  13 cm   3 weeks    0.0 g   3 larvae
  #1: 46 tadpoles of 163-484 mg. 14 frogs of 501-589 mg hopped out!
      Lost: 1 eaten by dragonfly larvae.
Rut        [~~~~~~~~]  17 cm   4 weeks    0.0 g   4 larvae
  #2: 38 tadpoles of 224-492 mg. 9 frogs of 509-631 mg hopped out!
      Lost: 1 eaten by dragonfly larvae.
Claypan    [~~~~~~~~]  22 cm   4 weeks    0.1 g   4 larvae
  #3: 126 tadpoles of 142-480 mg. 21 frogs of 500-644 mg hopped out!
      Lost: 7 eaten by bigger tadpoles, 3 eaten by dragonfly larvae.
Wallow     [~~~~~~~~]  31 cm   7 weeks    0.0 g   4 larvae
  #4: 28 tadpoles of 223-495 mg. 15 frogs of 552-684 mg hopped out!
Sedge      [~~~~~~~~]  45 cm  10 weeks    0.0 g   4 larvae
  #5: 15 tadpoles of 276-493 mg. 22 frogs of 503-707 mg hopped out!
      Lost: 1 eaten by dragonfly larvae.
Lily       [~~~~~~~~]  82 cm  17 weeks   13.6 g   4 larvae
  #6: 8 tadpoles of 367-478 mg. 7 frogs of 584-708 mg hopped out!
Oxbow      [~~~~~~~~] 110 cm  22 weeks   28.0 g   30 larvae, 4 fish
Jobs left (dig or dam): 2

-- Week 9 of 16: no rain --

Pool       Water                 Lasts    Algae   Predators
Hoofprint  [~~~~~   ]   8 cm   2 weeks    0.0 g   3 larvae
  #1: 23 tadpoles of 180-324 mg. 23 frogs of 359-586 mg hurried out!
Rut        [~~~~~~  ]  12 cm   3 weeks    0.0 g   5 larvae
  #2: 21 tadpoles of 263-488 mg. 17 frogs of 503-622 mg hopped out!
Claypan    [~~~~~~  ]  16 cm   3 weeks    0.1 g   5 larvae
  #3: 95 tadpoles of 156-498 mg. 23 frogs of 502-700 mg hopped out!
      Lost: 6 eaten by bigger tadpoles, 2 eaten by dragonfly larvae.
Wallow     [~~~~~~~ ]  26 cm   6 weeks    0.0 g   5 larvae
  #4: 14 tadpoles of 316-496 mg. 14 frogs of 535-760 mg hopped out!
Sedge      [~~~~~~~ ]  40 cm   9 weeks    3.5 g   5 larvae
  #5: 4 tadpoles of 382-495 mg. 11 frogs of 517-735 mg hopped out!
Lily       [~~~~~~~~]  77 cm  16 weeks   18.3 g   5 larvae
  #6: 2 tadpoles of 482-498 mg. 6 frogs of 516-654 mg hopped out!
Oxbow      [~~~~~~~~] 105 cm  21 weeks   28.0 g   30 larvae, 4 fish
Jobs left (dig or dam): 2

-- Week 10 of 16: steady rain --

Pool       Water                 Lasts    Algae   Predators
Hoofprint  [~~~~~~~~]  14 cm   3 weeks    0.9 g   3 larvae
  #1: 15 tadpoles of 306-444 mg. 8 frogs of 500-589 mg hopped out!
Rut        [~~~~~~~ ]  15 cm   3 weeks    0.0 g   6 larvae
  #2: 5 tadpoles of 410-474 mg. 16 frogs of 525-807 mg hopped out!
Claypan    [~~~~~~  ]  18 cm   3 weeks    0.0 g   6 larvae
  #3: 60 tadpoles of 176-495 mg. 30 frogs of 501-711 mg hopped out!
      Lost: 3 eaten by bigger tadpoles, 2 eaten by dragonfly larvae.
Wallow     [~~~~~~~~]  29 cm   6 weeks    3.1 g   6 larvae
  #4: 1 tadpole of 446 mg. 13 frogs of 503-733 mg hopped out!
Sedge      [~~~~~~~~]  44 cm  10 weeks    9.8 g   6 larvae
  #5: None left in the water. 4 frogs of 522-700 mg hopped out!
Lily       [~~~~~~~~]  84 cm  17 weeks   19.6 g   6 larvae
  #6: None left in the water. 2 frogs of 628-655 mg hopped out!
Oxbow      [~~~~~~~~] 110 cm  22 weeks   28.0 g   30 larvae, 4 fish
Jobs left (dig or dam): 2

-- Week 11 of 16: no rain --

Pool       Water                 Lasts    Algae   Predators
Hoofprint  [~~~~~   ]   9 cm   2 weeks    1.3 g   3 larvae
  #1: None left in the water. 15 frogs of 499-743 mg hurried out!
Rut        [~~~~~   ]  10 cm   2 weeks    3.5 g   6 larvae
  #2: None left in the water. 5 frogs of 636-740 mg hopped out!
Claypan    [~~~~    ]  12 cm   2 weeks    0.0 g   7 larvae
  #3: 10 tadpoles of 220-314 mg. 49 frogs of 350-688 mg hurried out!
      Lost: 1 eaten by dragonfly larvae.
Wallow     [~~~~~~  ]  24 cm   5 weeks    8.9 g   7 larvae
  #4: None left in the water. 1 frog of 622 mg hopped out!
Sedge      [~~~~~~~ ]  39 cm   9 weeks   15.0 g   7 larvae
Lily       [~~~~~~~~]  79 cm  16 weeks   20.0 g   7 larvae
Oxbow      [~~~~~~~~] 105 cm  21 weeks   28.0 g   30 larvae, 4 fish
Jobs left (dig or dam): 2

-- Week 12 of 16: no rain --

Pool       Water                 Lasts    Algae   Predators
Hoofprint  [~~      ]   3 cm    1 week    4.9 g   3 larvae
Rut        [~~~     ]   5 cm    1 week    7.6 g   6 larvae
Claypan    [~~      ]   6 cm    1 week    6.2 g   8 larvae
  #3: None left in the water. 10 frogs of 339-504 mg hurried out!
Wallow     [~~~~~   ]  19 cm   4 weeks   14.0 g   8 larvae
Sedge      [~~~~~~  ]  35 cm   8 weeks   15.0 g   8 larvae
Lily       [~~~~~~~ ]  74 cm  15 weeks   20.0 g   8 larvae
Oxbow      [~~~~~~~~] 100 cm  20 weeks   28.0 g   30 larvae, 4 fish
Jobs left (dig or dam): 2

No eggs or tadpoles are left, and the rest of the season slips by.

======== The dry season ends year 2 ========

Of this year's 588 eggs:
   518  left the water as frogs
    46  eaten by bigger tadpoles
    24  eaten by dragonfly larvae

Pool       Eggs  Frogs  Mean size  Next year's eggs
Hoofprint    80     76     543 mg               222
Rut          80     75     585 mg               238
Claypan     200    151     523 mg               423
Wallow       80     77     599 mg               243
Sedge        80     74     589 mg               239
Lily         68     65     639 mg               225

The new frogs will lay 1,590 eggs in 40 clutches. The goal is 40 clutches.

Year               Eggs  Frogs  Next year's clutches
1, ordinary rains   240    239                    15
2, ordinary rains   588    518                    40

Every pool will be white with foam, and the chorus carries for miles. You win,
in year 2!
To play the same weather again, use --seed 377.

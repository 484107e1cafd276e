> record
That record isn't written yet.

> sit
Vote 1, at Emberley, year 1, day 1: pave Emberley-Fenmarch
  Moved by Eames.
  Ayes 8: Eames, Egerton, Elwes, Everard, Fallow, Finch, Flail, Frome
  Noes 7: Bellwether, Blount, Burr, Dapple, Dorling, Drage, Hilder
  Abstaining 5: Birkett, Dibble, Heriot, Hogshead, Hurdle
  CARRIED 8-7, with 20 present.

== Emberley, year 1, day 3 (58 days to winter) ==
  20 of 36 present.
  Rations in store: 200, enough for 10 days.
  Loyalty 54, heard this year. Petition: granted.
  Roads lead to Brackmoor, Dunwold, Fenmarch and Hartvale.
  No business is waiting. Try bills.

> adjourn
==== THE RECORD OF YEAR 1 ====
Laws passed: pave Emberley-Fenmarch.
  Ashfell: pays 6, loyalty 48 (neglected -8)
  Brackmoor: pays 6, loyalty 50 (neglected -8)
  Coldhaven: pays 6, loyalty 50 (neglected -8)
  Dunwold: pays 6, loyalty 50 (neglected -8)
  Emberley: pays 10, loyalty 75 (heard +10, petition granted +12, stores
    eaten -1)
  Fenmarch: pays 15, loyalty 42 (neglected -8, fences -4)
  Goldcombe: pays 11, loyalty 44 (neglected -8, fences -4)
  Hartvale: pays 6, loyalty 45 (neglected -8)
  Inchport: pays 6, loyalty 39 (neglected -8)
Every province obeys.
The year brought in 72 crowns. The treasury has 92 of the Hall's 700.

== Emberley, year 2, day 1 (60 days to winter) ==
  20 of 36 present.
  Rations in store: 240, enough for 12 days.
  Loyalty 75, not yet heard this year. Petition: pave Brackmoor-Emberley.
  Roads lead to Brackmoor, Dunwold, Fenmarch and Hartvale.
  As things stand, Fenmarch, Goldcombe, Hartvale and Inchport will defy you
    this winter.
  Order of business, as the house stands today:
    1. pave Brackmoor-Emberley, moved by Eames: would pass 10-6

> record 2
That record isn't written yet.

> adjourn
==== THE RECORD OF YEAR 2 ====
Laws passed: none.
  Ashfell: pays 6, loyalty 32 (neglected -16)
  Brackmoor: pays 6, loyalty 34 (neglected -16)
  Coldhaven: pays 6, loyalty 34 (neglected -16)
  Dunwold: pays 6, loyalty 34 (neglected -16)
  Emberley: pays 10, loyalty 67 (neglected -8)
  Fenmarch: DEFIANT, loyalty 22 (neglected -16, fences -4)
  Goldcombe: DEFIANT, loyalty 24 (neglected -16, fences -4)
  Hartvale: DEFIANT, loyalty 29 (neglected -16)
  Inchport: DEFIANT, loyalty 23 (neglected -16)
Fenmarch HAS STOPPED OBEYING. It withholds 15 crowns, keeps its members home,
pulls down the fences and lets the paving go to mud.
Goldcombe HAS STOPPED OBEYING. It withholds 11 crowns, keeps its members home
and pulls down the fences.
Hartvale HAS STOPPED OBEYING. It withholds 6 crowns and keeps its members
home.
Inchport HAS STOPPED OBEYING. It withholds 6 crowns and keeps its members
home.
The year brought in 34 crowns. The treasury has 126 of the Hall's 700.

== Emberley, year 3, day 1 (60 days to winter) ==
  12 of 36 present, 3 short of a quorum.
  Rations in store: 240, enough for 20 days.
  Loyalty 67, not yet heard this year. Petition: pave Brackmoor-Emberley.
  Roads lead to Brackmoor, Dunwold, Fenmarch and Hartvale.
  As things stand, Ashfell, Brackmoor, Coldhaven, Dunwold, Fenmarch,
    Goldcombe, Hartvale and Inchport will defy you this winter.
  Order of business, as the house stands today:
    1. pave Brackmoor-Emberley, moved by Eames: no quorum, 8-3

> adjourn
==== THE RECORD OF YEAR 3 ====
Laws passed: none.
  Ashfell: DEFIANT, loyalty 8 (neglected -24)
  Brackmoor: DEFIANT, loyalty 10 (neglected -24)
  Coldhaven: DEFIANT, loyalty 10 (neglected -24)
  Dunwold: DEFIANT, loyalty 10 (neglected -24)
  Emberley: pays 10, loyalty 51 (neglected -16)
  Fenmarch: DEFIANT, loyalty 0 (neglected -24)
  Goldcombe: DEFIANT, loyalty 0 (neglected -24)
  Hartvale: DEFIANT, loyalty 5 (neglected -24)
  Inchport: DEFIANT, loyalty 0 (neglected -24)
Ashfell HAS STOPPED OBEYING. It withholds 6 crowns and keeps its members home.
Brackmoor HAS STOPPED OBEYING. It withholds 6 crowns and keeps its members
home.
Coldhaven HAS STOPPED OBEYING. It withholds 6 crowns and keeps its members
home.
Dunwold HAS STOPPED OBEYING. It withholds 6 crowns and keeps its members home.
Fenmarch still won't obey. It withholds 15 crowns, keeps its members home,
pulls down the fences and lets the paving go to mud.
Goldcombe still won't obey. It withholds 11 crowns, keeps its members home and
pulls down the fences.
Hartvale still won't obey. It withholds 6 crowns and keeps its members home.
Inchport still won't obey. It withholds 6 crowns and keeps its members home.
The year brought in 10 crowns. The treasury has 136 of the Hall's 700.

THE REALM IS DISSOLVED. Ashfell, Brackmoor, Coldhaven, Dunwold, Fenmarch,
Goldcombe, Hartvale and Inchport have stopped listening, and parliament is now
just some people on horses.

The game is over. You can still ask for why, record or promises, or quit.

> map
The game is over. You can still ask for why, record or promises, or quit.

> ride dunwold
The game is over. You can still ask for why, record or promises, or quit.

> sit
The game is over. You can still ask for why, record or promises, or quit.

> record 1
==== THE RECORD OF YEAR 1 ====
Laws passed: pave Emberley-Fenmarch.
  Ashfell: pays 6, loyalty 48 (neglected -8)
  Brackmoor: pays 6, loyalty 50 (neglected -8)
  Coldhaven: pays 6, loyalty 50 (neglected -8)
  Dunwold: pays 6, loyalty 50 (neglected -8)
  Emberley: pays 10, loyalty 75 (heard +10, petition granted +12, stores
    eaten -1)
  Fenmarch: pays 15, loyalty 42 (neglected -8, fences -4)
  Goldcombe: pays 11, loyalty 44 (neglected -8, fences -4)
  Hartvale: pays 6, loyalty 45 (neglected -8)
  Inchport: pays 6, loyalty 39 (neglected -8)
Every province obeys.
The year brought in 72 crowns. The treasury has 92 of the Hall's 700.

> promises
The book of promises is blank.

> quit
The Speaker dismounts.

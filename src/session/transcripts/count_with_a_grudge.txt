> offer brackmoor visit for tax wine
  Promise 1, year 1: Bellwether, Birkett, Blount and Burr of Brackmoor
    pledged to tax wine, in return for a hearing in its town before winter.
    OWED.
Today's count to tax wine: would fail 9-11.

> sit
Vote 1, at Emberley, year 1, day 1: pave Emberley-Fenmarch
  Moved by Eames.
  Ayes 8: Eames, Egerton, Elwes, Everard, Fallow, Finch, Flail, Frome
  Noes 7: Bellwether, Blount, Burr, Dapple, Dorling, Drage, Hilder
  Abstaining 5: Birkett, Dibble, Heriot, Hogshead, Hurdle
  CARRIED 8-7, with 20 present.

== Emberley, year 1, day 3 (58 days to winter) ==
  20 of 36 present.
  Rations in store: 200, enough for 10 days.
  Loyalty 54, heard this year. Petition: granted.
  Roads lead to Brackmoor, Dunwold, Fenmarch and Hartvale.
  You owe Brackmoor a hearing in its town.
  No business is waiting. Try bills.

> adjourn
==== THE RECORD OF YEAR 1 ====
Laws passed: pave Emberley-Fenmarch.
  Ashfell: pays 6, loyalty 48 (neglected -8)
  Brackmoor: pays 6, loyalty 35 (neglected -8, promise broken -15)
  Coldhaven: pays 6, loyalty 50 (neglected -8)
  Dunwold: pays 6, loyalty 50 (neglected -8)
  Emberley: pays 10, loyalty 75 (heard +10, petition granted +12, stores
    eaten -1)
  Fenmarch: pays 15, loyalty 42 (neglected -8, fences -4)
  Goldcombe: pays 11, loyalty 44 (neglected -8, fences -4)
  Hartvale: pays 6, loyalty 45 (neglected -8)
  Inchport: pays 6, loyalty 39 (neglected -8)
Every province obeys.
The year brought in 72 crowns. The treasury has 92 of the Hall's 700.

== Emberley, year 2, day 1 (60 days to winter) ==
  20 of 36 present.
  Rations in store: 240, enough for 12 days.
  Loyalty 75, not yet heard this year. Petition: pave Brackmoor-Emberley.
  Roads lead to Brackmoor, Dunwold, Fenmarch and Hartvale.
  As things stand, Brackmoor, Fenmarch, Goldcombe, Hartvale and Inchport
    will defy you this winter.
  Order of business, as the house stands today:
    1. pave Brackmoor-Emberley, moved by Eames: would pass 10-6

> count tax wool
If the house voted today to tax wool: would pass 11-9.
  Bellwether, NO: pays this tax (-4); home lives by this trade (-2); you
    broke promise 1 (-3)
  Birkett, NO: likes others to pay for the Hall (+1); home lives by this
    trade (-2); you broke promise 1 (-3)
  Blount, NO: pays this tax (-4); home lives by this trade (-2); you broke
    promise 1 (-3)
  Burr, NO: likes others to pay for the Hall (+1); home lives by this trade
    (-2); you broke promise 1 (-3)
  Dapple, AYE: likes others to pay for the Hall (+1)
  Dibble, AYE: likes others to pay for the Hall (+1)
  Dorling, AYE: likes others to pay for the Hall (+1)
  Drage, NO: pays this tax (-4)
  Eames, AYE: likes others to pay for the Hall (+1)
  Egerton, NO: pays this tax (-4)
  Elwes, AYE: likes others to pay for the Hall (+1)
  Everard, NO: pays this tax (-4)
  Fallow, AYE: likes others to pay for the Hall (+1)
  Finch, NO: likes others to pay for the Hall (+1); buys from this trade
    (-2)
  Flail, AYE: likes others to pay for the Hall (+1)
  Frome, NO: likes others to pay for the Hall (+1); buys from this trade
    (-2)
  Heriot, AYE: likes others to pay for the Hall (+1)
  Hilder, AYE: likes others to pay for the Hall (+1)
  Hogshead, AYE: likes others to pay for the Hall (+1)
  Hurdle, AYE: likes others to pay for the Hall (+1)

> count pave brackmoor-emberley
If the house voted today to pave Brackmoor-Emberley: would pass 10-6.
  Bellwether, AYE: this road leads home (+5); a grazier's sheep go lame on
    stone (-1); grudges the cost (-2)
  Birkett, AYE: this road leads home (+5); a vintner's casks burst on ruts
    (+1); grudges the cost (-2)
  Blount, AYE: this road leads home (+5); a grazier's sheep go lame on stone
    (-1); grudges the cost (-2)
  Burr, AYE: this road leads home (+5); grudges the cost (-2)
  Dapple, NO: this road serves a neighbor (+1); grudges the cost (-2)
  Dibble, ABSTAIN: this road serves a neighbor (+1); a vintner's casks burst
    on ruts (+1); grudges the cost (-2)
  Dorling, NO: this road serves a neighbor (+1); grudges the cost (-2)
  Drage, NO: this road serves a neighbor (+1); a grazier's sheep go lame on
    stone (-1); grudges the cost (-2)
  Eames, AYE: this road leads home (+5); grudges the cost (-2); home has
    petitioned for it (+3)
  Egerton, AYE: this road leads home (+5); a grazier's sheep go lame on
    stone (-1); grudges the cost (-2); home has petitioned for it (+3)
  Elwes, AYE: this road leads home (+5); grudges the cost (-2); home has
    petitioned for it (+3)
  Everard, AYE: this road leads home (+5); a grazier's sheep go lame on
    stone (-1); grudges the cost (-2); home has petitioned for it (+3)
  Fallow, NO: this road serves a neighbor (+1); grudges the cost (-2)
  Finch, AYE: this road serves a neighbor (+1); a merchant's wagons stick in
    mud (+2); grudges the cost (-2)
  Flail, NO: this road serves a neighbor (+1); grudges the cost (-2)
  Frome, AYE: this road serves a neighbor (+1); a merchant's wagons stick in
    mud (+2); grudges the cost (-2)
  Heriot, ABSTAIN: this road serves a neighbor (+1); a vintner's casks burst
    on ruts (+1); grudges the cost (-2)
  Hilder, NO: this road serves a neighbor (+1); grudges the cost (-2)
  Hogshead, ABSTAIN: this road serves a neighbor (+1); a vintner's casks
    burst on ruts (+1); grudges the cost (-2)
  Hurdle, ABSTAIN: this road serves a neighbor (+1); a vintner's casks burst
    on ruts (+1); grudges the cost (-2)

> offer brackmoor visit for tax cargo
  Promise 1, year 1: Bellwether, Birkett, Blount and Burr of Brackmoor
    pledged to tax cargo, in return for a hearing in its town before winter.
    OWED.
Today's count to tax cargo: would pass 14-6.

> offer dunwold visit for tax wine
  Promise 2, year 1: Dapple, Dibble, Dorling and Drage of Dunwold pledged to
    tax wine, in return for a hearing in its town before winter. OWED.
Today's count to tax wine: would fail 10-10.

> move tax wine
  Order of business, as the house stands today:
    1. tax wine: would fail 10-10
    2. pave Emberley-Fenmarch, moved by Eames: would pass 8-7

> sit
Vote 1, at Emberley, year 1, day 1: tax wine
  Ayes 10: Bellwether, Blount, Dapple, Dibble, Dorling, Drage, Egerton,
    Everard, Finch, Frome
  Noes 10: Birkett, Burr, Eames, Elwes, Fallow, Flail, Heriot, Hilder,
    Hogshead, Hurdle
  Abstaining 0
  LOST 10-10, with 20 present.

Vote 2, at Emberley, year 1, day 3: pave Emberley-Fenmarch
  Moved by Eames.
  Ayes 8: Eames, Egerton, Elwes, Everard, Fallow, Finch, Flail, Frome
  Noes 7: Bellwether, Blount, Burr, Dapple, Dorling, Drage, Hilder
  Abstaining 5: Birkett, Dibble, Heriot, Hogshead, Hurdle
  CARRIED 8-7, with 20 present.

== Emberley, year 1, day 5 (56 days to winter) ==
  20 of 36 present.
  Rations in store: 160, enough for 8 days.
  Loyalty 54, heard this year. Petition: granted.
  Roads lead to Brackmoor, Dunwold, Fenmarch and Hartvale.
  You owe Brackmoor a hearing in its town.
  You owe Dunwold a hearing in its town.
  No business is waiting. Try bills.

> void dunwold
Dunwold's pledges were counted in vote 1, so your promise stands.

> void brackmoor
Your promise to Brackmoor is struck from the book.
  No business is waiting. Try bills.

> why 1
Vote 1, at Emberley, year 1, day 1: tax wine
  Bellwether, AYE: likes others to pay for the Hall (+1)
  Birkett, NO: pays this tax (-4)
  Blount, AYE: likes others to pay for the Hall (+1)
  Burr, NO: likes others to pay for the Hall (+1); buys from this trade (-2)
  Dapple, AYE: likes others to pay for the Hall (+1); buys from this trade
    (-2); pledged in promise 1 (+5)
  Dibble, AYE: pays this tax (-4); pledged in promise 1 (+5)
  Dorling, AYE: likes others to pay for the Hall (+1); buys from this trade
    (-2); pledged in promise 1 (+5)
  Drage, AYE: likes others to pay for the Hall (+1); pledged in promise 1
    (+5)
  Eames, NO: likes others to pay for the Hall (+1); buys from this trade
    (-2)
  Egerton, AYE: likes others to pay for the Hall (+1)
  Elwes, NO: likes others to pay for the Hall (+1); buys from this trade
    (-2)
  Everard, AYE: likes others to pay for the Hall (+1)
  Fallow, NO: likes others to pay for the Hall (+1); buys from this trade
    (-2)
  Finch, AYE: likes others to pay for the Hall (+1)
  Flail, NO: likes others to pay for the Hall (+1); buys from this trade
    (-2)
  Frome, AYE: likes others to pay for the Hall (+1)
  Heriot, NO: pays this tax (-4); home lives by this trade (-2)
  Hilder, NO: likes others to pay for the Hall (+1); home lives by this
    trade (-2); buys from this trade (-2)
  Hogshead, NO: pays this tax (-4); home lives by this trade (-2)
  Hurdle, NO: pays this tax (-4); home lives by this trade (-2)
  LOST 10-10.

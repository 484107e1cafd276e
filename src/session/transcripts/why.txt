> why
There has been no vote yet.

> move tax wool
  Order of business, as the house stands today:
    1. tax wool: would pass 11-9
    2. pave Emberley-Fenmarch, moved by Eames: would pass 8-7

> ride hartvale
Parliament trots to Hartvale in 4 days.
  Joined: Gascon, Gimlet, Glebe and Grist of Goldcombe.
  Turned for home: Dibble and Drage of Dunwold; Finch and Flail of Fenmarch.

== Hartvale, year 1, day 5 (56 days to winter) ==
  20 of 36 present, and 2 on the way.
  Rations in store: 204, enough for 10 days.
  Loyalty 53, not yet heard this year. Petition: ease wine.
  Roads lead to Emberley, Goldcombe and Inchport.
  Order of business, as the house stands today:
    1. tax wool: would pass 12-8
    2. ease wine, moved by Heriot: would pass 8-5

> offer goldcombe visit for tax wool
  Promise 1, year 1: Gascon, Gimlet, Glebe and Grist of Goldcombe pledged to
    tax wool, in return for a hearing in its town before winter. OWED.
Today's count to tax wool: would pass 13-7.

> sit
Vote 1, at Hartvale, year 1, day 5: tax wool
  Ayes 13: Dapple, Dorling, Eames, Elwes, Fallow, Gascon, Gimlet, Glebe,
    Grist, Heriot, Hilder, Hogshead, Hurdle
  Noes 7: Bellwether, Birkett, Blount, Burr, Egerton, Everard, Frome
  Abstaining 0
  CARRIED 13-7, with 20 present.
While the clerks write it up:
  Joined: Ilbert of Inchport.

Vote 2, at Hartvale, year 1, day 7: ease wine
  Moved by Heriot.
  Ayes 8: Birkett, Gascon, Gimlet, Glebe, Heriot, Hilder, Hogshead, Hurdle
  Noes 6: Bellwether, Blount, Egerton, Everard, Frome, Ilbert
  Abstaining 7: Burr, Dapple, Dorling, Eames, Elwes, Fallow, Grist
  CARRIED 8-6, with 21 present.

== Hartvale, year 1, day 9 (52 days to winter) ==
  21 of 36 present.
  Rations in store: 119, enough for 5 days.
  Loyalty 53, heard this year. Petition: granted.
  Roads lead to Emberley, Goldcombe and Inchport.
  You owe Goldcombe a hearing in its town.
  No business is waiting. Try bills.

> why 1
Vote 1, at Hartvale, year 1, day 5: tax wool
  Bellwether, NO: pays this tax (-4); home lives by this trade (-2)
  Birkett, NO: likes others to pay for the Hall (+1); home lives by this
    trade (-2)
  Blount, NO: pays this tax (-4); home lives by this trade (-2)
  Burr, NO: likes others to pay for the Hall (+1); home lives by this trade
    (-2)
  Dapple, AYE: likes others to pay for the Hall (+1)
  Dorling, AYE: likes others to pay for the Hall (+1)
  Eames, AYE: likes others to pay for the Hall (+1)
  Egerton, NO: pays this tax (-4)
  Elwes, AYE: likes others to pay for the Hall (+1)
  Everard, NO: pays this tax (-4)
  Fallow, AYE: likes others to pay for the Hall (+1)
  Frome, NO: likes others to pay for the Hall (+1); buys from this trade
    (-2)
  Gascon, AYE: likes others to pay for the Hall (+1); pledged in promise 1
    (+5)
  Gimlet, AYE: likes others to pay for the Hall (+1); pledged in promise 1
    (+5)
  Glebe, AYE: likes others to pay for the Hall (+1); pledged in promise 1
    (+5)
  Grist, AYE: likes others to pay for the Hall (+1); buys from this trade
    (-2); pledged in promise 1 (+5)
  Heriot, AYE: likes others to pay for the Hall (+1)
  Hilder, AYE: likes others to pay for the Hall (+1)
  Hogshead, AYE: likes others to pay for the Hall (+1)
  Hurdle, AYE: likes others to pay for the Hall (+1)
  CARRIED 13-7.

> why
Vote 2, at Hartvale, year 1, day 7: ease wine
  Moved by Heriot.
  Bellwether, NO: likes others to pay for the Hall (-1); wants this trade
    taxed as hard as their own (-1)
  Birkett, AYE: pays this tax (+4)
  Blount, NO: likes others to pay for the Hall (-1); wants this trade taxed
    as hard as their own (-1)
  Burr, ABSTAIN: likes others to pay for the Hall (-1); buys from this trade
    (+2); wants this trade taxed as hard as their own (-1)
  Dapple, ABSTAIN: likes others to pay for the Hall (-1); buys from this
    trade (+2); wants this trade taxed as hard as their own (-1)
  Dorling, ABSTAIN: likes others to pay for the Hall (-1); buys from this
    trade (+2); wants this trade taxed as hard as their own (-1)
  Eames, ABSTAIN: likes others to pay for the Hall (-1); buys from this
    trade (+2); wants this trade taxed as hard as their own (-1)
  Egerton, NO: likes others to pay for the Hall (-1); wants this trade taxed
    as hard as their own (-1)
  Elwes, ABSTAIN: likes others to pay for the Hall (-1); buys from this
    trade (+2); wants this trade taxed as hard as their own (-1)
  Everard, NO: likes others to pay for the Hall (-1); wants this trade taxed
    as hard as their own (-1)
  Fallow, ABSTAIN: likes others to pay for the Hall (-1); buys from this
    trade (+2); wants this trade taxed as hard as their own (-1)
  Frome, NO: likes others to pay for the Hall (-1); wants this trade taxed
    as hard as their own (-1)
  Gascon, AYE: pays this tax (+4); home lives by this trade (+2)
  Gimlet, AYE: pays this tax (+4); home lives by this trade (+2)
  Glebe, AYE: pays this tax (+4); home lives by this trade (+2)
  Grist, ABSTAIN: likes others to pay for the Hall (-1); home lives by this
    trade (+2); wants this trade taxed as hard as their own (-1)
  Heriot, AYE: pays this tax (+4); home lives by this trade (+2); home has
    petitioned for it (+3)
  Hilder, AYE: likes others to pay for the Hall (-1); home lives by this
    trade (+2); buys from this trade (+2); wants this trade taxed as hard as
    their own (-1); home has petitioned for it (+3)
  Hogshead, AYE: pays this tax (+4); home lives by this trade (+2); home has
    petitioned for it (+3)
  Hurdle, AYE: pays this tax (+4); home lives by this trade (+2); home has
    petitioned for it (+3)
  Ilbert, NO: likes others to pay for the Hall (-1); wants this trade taxed
    as hard as their own (-1)
  CARRIED 8-6.

> why 3
The latest vote is number 2.

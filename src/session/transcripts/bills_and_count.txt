> bills
  Bill                      A year  Today             Petition of
  tax grain                 +15     would fail 4-16
  ease grain                -15     would pass 11-4
  tax wool                  +13     would pass 11-9
  ease wool                 -13     would fail 7-11   Brackmoor
  tax wine                  +13     would fail 7-13
  ease wine                 -13     would fail 6-7    Hartvale
  tax cargo                 +13     would pass 13-7
  ease cargo                -13     would fail 2-13   Coldhaven
  enclose Ashfell           +5      would pass 13-7
  enclose Brackmoor         +5      would pass 11-9
  enclose Coldhaven         +5      would pass 13-7
  enclose Dunwold           +5      would fail 10-10
  enclose Emberley          +5      would pass 11-9
  open Fenmarch             -5      would fail 9-11   Fenmarch
  open Goldcombe            -5      would fail 7-13
  enclose Hartvale          +5      would fail 9-11
  enclose Inchport          +5      would pass 13-7
  pave Ashfell-Brackmoor    +8      would fail 4-13   Ashfell
  pave Ashfell-Dunwold      +8      would fail 4-13   Dunwold
  pave Brackmoor-Coldhaven  +8      would fail 6-14
  pave Brackmoor-Emberley   +8      would pass 10-6
  pave Coldhaven-Fenmarch   +8      would fail 4-15
  pave Coldhaven-Inchport   +8      would fail 2-14   Inchport
  pave Dunwold-Emberley     +8      would pass 10-6
  pave Dunwold-Goldcombe    +8      would fail 4-11   Goldcombe
  pave Emberley-Fenmarch    +8      would pass 8-7    Emberley
  pave Emberley-Hartvale    +8      would pass 10-8
  pave Fenmarch-Inchport    +8      would fail 4-13
  pave Goldcombe-Hartvale   +8      would fail 4-13
  pave Hartvale-Inchport    +8      would fail 6-14
  A year is in crowns. Paving also costs 20 when it passes.

> count enclose dunwold
If the house voted today to enclose Dunwold: would fail 10-10.
  Bellwether, NO: a grazier's flocks need the commons (-3)
  Birkett, AYE: a vintner wants sheep out of the vines (+1)
  Blount, NO: a grazier's flocks need the commons (-3)
  Burr, AYE: a farmer wants fenced fields (+2)
  Dapple, NO: a farmer wants fenced fields (+2); must face the commoners at
    home (-3)
  Dibble, NO: a vintner wants sheep out of the vines (+1); must face the
    commoners at home (-3)
  Dorling, NO: a farmer wants fenced fields (+2); must face the commoners at
    home (-3)
  Drage, NO: a grazier's flocks need the commons (-3); must face the
    commoners at home (-3)
  Eames, AYE: a farmer wants fenced fields (+2)
  Egerton, NO: a grazier's flocks need the commons (-3)
  Elwes, AYE: a farmer wants fenced fields (+2)
  Everard, NO: a grazier's flocks need the commons (-3)
  Fallow, AYE: a farmer wants fenced fields (+2)
  Finch, NO: a merchant's packhorses graze the commons (-1)
  Flail, AYE: a farmer wants fenced fields (+2)
  Frome, NO: a merchant's packhorses graze the commons (-1)
  Heriot, AYE: a vintner wants sheep out of the vines (+1)
  Hilder, AYE: a farmer wants fenced fields (+2)
  Hogshead, AYE: a vintner wants sheep out of the vines (+1)
  Hurdle, AYE: a vintner wants sheep out of the vines (+1)

> count open dunwold
A bill to open Dunwold would change nothing. Try bills.

> sit
Vote 1, at Emberley, year 1, day 1: pave Emberley-Fenmarch
  Moved by Eames.
  Ayes 8: Eames, Egerton, Elwes, Everard, Fallow, Finch, Flail, Frome
  Noes 7: Bellwether, Blount, Burr, Dapple, Dorling, Drage, Hilder
  Abstaining 5: Birkett, Dibble, Heriot, Hogshead, Hurdle
  CARRIED 8-7, with 20 present.

== Emberley, year 1, day 3 (58 days to winter) ==
  20 of 36 present.
  Rations in store: 200, enough for 10 days.
  Loyalty 54, heard this year. Petition: granted.
  Roads lead to Brackmoor, Dunwold, Fenmarch and Hartvale.
  No business is waiting. Try bills.

> count pave emberley-fenmarch
The house voted this year to pave Emberley-Fenmarch, and that stands until
spring.

> bills
  Bill                      A year  Today             Petition of
  tax grain                 +15     would fail 4-16
  ease grain                -15     would pass 11-4
  tax wool                  +13     would pass 11-9
  ease wool                 -13     would fail 7-11   Brackmoor
  tax wine                  +13     would fail 7-13
  ease wine                 -13     would fail 6-7    Hartvale
  tax cargo                 +13     would pass 13-7
  ease cargo                -13     would fail 2-13   Coldhaven
  enclose Ashfell           +5      would pass 13-7
  enclose Brackmoor         +5      would pass 11-9
  enclose Coldhaven         +5      would pass 13-7
  enclose Dunwold           +5      would fail 10-10
  enclose Emberley          +5      would pass 11-9
  open Fenmarch             -5      would fail 9-11   Fenmarch
  open Goldcombe            -5      would fail 7-13
  enclose Hartvale          +5      would fail 9-11
  enclose Inchport          +5      would pass 13-7
  pave Ashfell-Brackmoor    +8      would fail 4-13   Ashfell
  pave Ashfell-Dunwold      +8      would fail 4-13   Dunwold
  pave Brackmoor-Coldhaven  +8      would fail 6-14
  pave Brackmoor-Emberley   +8      would pass 10-6
  pave Coldhaven-Fenmarch   +8      would fail 4-15
  pave Coldhaven-Inchport   +8      would fail 2-14   Inchport
  pave Dunwold-Emberley     +8      would pass 10-6
  pave Dunwold-Goldcombe    +8      would fail 4-11   Goldcombe
  pave Emberley-Hartvale    +8      would pass 10-8
  pave Fenmarch-Inchport    +8      would fail 4-13
  pave Goldcombe-Hartvale   +8      would fail 4-13
  pave Hartvale-Inchport    +8      would fail 6-14
  A year is in crowns. Paving also costs 20 when it passes.

> dance
The clerk knows of no such command. Try help.

> ride paris
The clerk knows of no such province. Try help.

> ride ashfell
No road runs straight from Emberley to Ashfell. Ride to Brackmoor, Dunwold,
Fenmarch or Hartvale.

> ride emberley
Parliament is already at Emberley.

> move tax
Which trade? Say grain, wool, wine or cargo.

> move e wool
Do you mean ease or enclose?

> move pave a-i
No road joins Ashfell and Inchport.

> wait 0
The clerk expected a number, such as 1 or 2.

> look out
Too many words. Say: look

> offer emberley visit for tax wine
Parliament has already come to Emberley this year.

> RI D G
Parliament gallops to Dunwold in 3 days.
  Fell behind: Birkett, Blount and Burr of Brackmoor; Dapple, Dibble,
    Dorling and Drage of Dunwold; Heriot and Hilder of Hartvale.
  Turned for home: Finch and Flail of Fenmarch.

== Dunwold, year 1, day 4 (57 days to winter) ==
  9 of 36 present, 6 short of a quorum, and 16 on the way.
  Rations in store: 222, enough for 24 days.
  Loyalty 58, not yet heard this year. Petition: pave Ashfell-Dunwold.
  Roads lead to Ashfell, Emberley and Goldcombe.
  No business is waiting. Try bills.

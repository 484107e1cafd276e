> help
  ride TOWN [PACE]           go to a neighboring town, by default at a trot
  wait [DAYS]                rest the horses, and let stragglers come in
  move BILL                  put a bill last, but before the host's motion
  first BILL                 put a bill first
  drop BILL                  withdraw a bill that you moved
  offer TOWN PRICE for BILL  buy pledges from that town's members here
  void TOWN                  take back the promise that you owe that town
  sit                        vote on the bills in order, at two days each
  adjourn                    end the year now
  bills                      every bill, and how it would fare today
  count BILL                 how each member would vote today, and why
  scout [BILL]               how a bill would fare after each ride
  why [NUMBER]               each member's reasons in a past vote
  look                       where you are, and who is with you
  map                        the roads, the provinces and the treasury
  roll                       every member, their horse and where they are
  promises                   the book of promises
  record [YEAR]              a past year's record
  rules                      how it all works
  help                       this list
  quit                       leave the game
A PACE is walk, trot or gallop. A TRADE is grain, wool, wine or cargo.
A BILL is tax TRADE, ease TRADE, enclose TOWN, open TOWN or pave TOWN-TOWN.
A PRICE is visit or petition: you promise to hear that town, or to pass it.
Say against in place of for, to buy pledges that oppose the bill.
A sitting pauses if a later bill's fate has turned. Say sit to go on.
Say scout motions, to see the motion that waits at the end of each ride.
Type adjourn and quit in full. Any other word can be cut short: "ri d g"
rides to Dunwold at a gallop.

> rules
RIDING. A year has 60 days before winter. A walk covers 4 leagues a day, a
trot 6 and a gallop 10, and paving adds 3. Anything above a walk tires a
horse, and slows it. Ponies can trot for twelve days, and coursers are quick
but soon spent. Rest mends them, three times as fast on open grass as among
fences.

MEMBERS. They set out when you make for a town near their home. The homely
soon turn back, the steady follow farther, and the zealous go anywhere. All
but merchants leave for their own province's harvest. Each eats a ration a
night from the host, and leaves if kept hungry.

VOTES. A vote needs 15 present, and a tie is lost. Each member adds up their
reasons, and abstains if they come to 0. Members come and go between votes, so
the order matters. A bill that fails can be moved again, but one that passes
settles its subject until spring. A sitting pauses before a bill that would
now pass, but would have failed when you said sit, or the reverse. No time is
lost, and you may bargain before you say sit again.

MOTIONS. A host that's unheard this year moves its own petition, if one of its
members is present and the bill could be moved and paid for. The motion stands
last, unless you move it yourself. You can't withdraw it, and it doesn't ride
on with you. Outvote it, bargain against it or pay.

LAWS. A tax rate runs from 0 to 3. Each winter a province pays the rate on
every trade, and three times the rate on its own. Enclosing its pasture adds 5
crowns of rent. Paving costs 20, and earns 4 a year in tolls at each end.

PROMISES. Once a year you may offer each province a visit, which means a
hearing in its town, or the law that it has petitioned for. Its members who
are present then pledge for or against a bill, which is a strong reason,
though not always enough. They won't pledge against their own petition. To buy
pledges for one bill with a different law, you need the days and the money for
both. Separate bargains that can't all be kept are your own risk. If you
haven't paid by winter, the pledged members hold it against every bill next
year, except a host's motion. You may void a promise that you still owe, at no
cost, until its pledges have been counted in a vote. That frees its members,
and the province may bargain again.

LOYALTY. A host is heard by a vote on its motion, won or lost, or by any vote
while it has no motion. Only that keeps a promised visit. Each winter, a
province's loyalty rises if it was heard or its petition passed. It falls for
neglect, faster every year, and for high taxes, fences, eaten stores and
broken promises. Under 30, a province pays nothing, ignores fences and paving,
and sends members only to its own town. Its fences and paving are still the
law, as the map says, and come back once it obeys. If 5 are defiant, the realm
dissolves.

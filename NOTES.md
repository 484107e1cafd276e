# Notes

## Open questions
None.

## Rules that must always hold
1. Only members who are with the parliament vote, and each of them is counted once.
2. No law changes without a quorum, and more ayes than noes.
3. Every vote follows from that member's own interests and recorded promises, and I can ask why.
4. Members move only along roads on the map, and no farther in a day than their horses can go.
5. Each tally matches its roll exactly.
6. The yearly record names just the provinces that have stopped obeying, and they pay no tax.
7. I never promise a visit that I couldn't then make in time, nor the repeal of a bill that the
   same bargain buys pledges for.
8. A refused line changes nothing.
9. Where the roll says a member is, and why, is true that day.
10. While a host has a motion, I can't withdraw it, and no vote on anything else makes that host
    heard or keeps a visit promised to it.
11. A motion passes only as any bill does, by a quorum and a majority of those present, each with
    reasons that I can ask for.
12. No province has its motion put more than once in a year.
13. A voided promise sways no later vote, and costs me nothing at winter.
14. Voiding one promise changes the terms of no other, nor whether it's owed, kept or broken.
15. No bill is carried or lost against what the order of business said of it when I last said `sit`.
16. A pause changes no vote if I say `sit` again at once.
17. I never buy pledges for a bill with a law that the days or the treasury couldn't cover as well.

## Other rules
The game's `rules` command gives the main ones. A player may also notice these.
- The goal is to pay for a new Hall and keep the realm, in five years. Seeds aren't screened, and
  needn't all be winnable.
- There are no saved games, and the program touches no file.
- The required attendance is a fixed quorum, and members who abstain count toward it.
- A vote is taken on the first of its two days. A bill that lacks a quorum, the money or the days
  isn't put: the sitting stops there, with no word of a pause, and no time is lost.
- A ride goes to a neighboring town, and is refused if winter would come first.
- Anyone who comes to a town spends the night there. The Speaker's own horse never tires.
- The homely set out for a town up to 27 leagues from home, and the others up to 42. The homely then
  follow to towns up to 34 leagues from home, the steady up to 57, and the zealous to any.
- Members trot at most, unless they're riding to catch the Speaker.
- On a road, the province at the nearer end feeds the camp. Stragglers feed themselves.
- Barns hold 240 rations, and gain 150 each winter.
- If there isn't a ration for everyone, the whole camp goes hungry. The homely leave after one such
  night, the steady after two in a row and the zealous after four. A night away ends the run.
- Members never go hungry in their own town. Those who leave hungry ride all the way home, and stay
  there until the camp is fed again. A camp with bare barns isn't fed, even if nobody is in it. If
  parliament comes to their town, they attend that same day, or hurry in if they're still riding.
  The roll has them "leaving hungry" on the road, and "at home, hungry" once they're there.
- Members set out on their harvest's first day, however far from home they are, so the dates on the
  map are the days on which parliament loses them.
- A member at the harvest is absent, even if parliament is in their own town. So is one who passes
  through the camp on the way home.
- After a move, the news lists those who have come or gone since it began. Each who has gone is
  listed under what first drew them away, even if they're now riding back.
- Parliament winters where it stands, and eats no stores. Members ride in or home meanwhile, and
  the order of business carries over. A spent horse may still be tired in spring.
- When a bill is carried, its repeal drops out of the order of business.
- Each province draws a new petition each spring, from all that would change the law among paving
  one of its roads, easing its staple and opening its pasture.
- The host has a motion just while it's unheard this year, one of its members is present, and its
  petition could be moved and paid for. That's judged afresh after every move and vote, and holds
  even if the host is defiant, or there's no quorum or no time to sit. The mover is the first of its
  members on the roll who is present.
- The motion stands last in the order of business, and doesn't ride on. If the Speaker has moved the
  same bill, it's listed once, in that place, and is still the motion. `drop` undoes only the
  Speaker's moving of it, and only the Speaker's own bills ride on, or are taken by plain `scout`.
- A vote makes the host heard if it's on the motion, won or lost, or if there's no motion as it's
  taken. So a bill that ends the motion, by settling its subject or spending the money, leaves the
  host unheard until another vote.
- Every forecast and `count` leaves out grudges just if the bill would be the motion there and then.
- Promises pass only between members and the Speaker. Members make none among themselves.
- A visit can't be promised to the host, or to a province that's been heard this year. It's paid just
  when that town is heard. The Speaker owes the price however the pledged bill fares.
- A visit is also refused if the quickest series of gallops, begun that day, wouldn't arrive by
  day 59. Each ride takes whole days, on the paving then in force. A quorum is the Speaker's risk.
- Nobody bargains on the last day, or for or with a road that the treasury can't pay for.
- Each bargain is judged by itself. Separate ones that can't all be kept are the Speaker's own risk.
- An offer is for its bill unless it says "against". Either way it's the province's one bargain of
  the year, unless it's voided. Pledges against a bill may be bought with its repeal, but no
  province pledges against its own petition.
- An offer is refused as out of reach, or as its own bill's repeal, only if nothing else bars it,
  except that the refusal to pledge against a petition comes later. Last of all come the days, and
  then the money, for both a bill and its price.
- A pledge weighs 5 for its bill or 5 against, so interests that weigh more still outvote it.
- A promise can't be voided once any of its members has voted under its pledge, whichever way they
  voted and however the bill fared. The refusal names the first such vote. A forecast doesn't bar
  it, nor does a vote on another bill, before the bargain, or with none of those members present.
- `why` gives each promise the number that it has in the book now, even for an earlier vote.
- Loyalty changes only at winter, before dues are paid. A defiant province doesn't resent the taxes
  and fences that it ignores, and obeys again once its loyalty is back to 30.
- Neglect costs 8 loyalty for each year since a province was heard. All were heard in the year
  before the first.
- A defiant province's members keep their interests, since they'll pay again once it obeys.
- Taxes below the opening rates raise an obedient province's loyalty.
- Paving is no faster while either end is defiant, but an obedient end still pays its toll.
- The game is judged after the fifth record, or as soon as five provinces are defiant. Past votes,
  records and promises can still be read, until `quit` or the end of the input.

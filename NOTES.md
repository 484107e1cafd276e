# Notes

## Open questions
- Should an offer be refused if it could be kept alone, but not along with something else? Here it's
  accepted, since each price is judged by itself. So the Speaker may promise two visits with time
  for only one, or buy one road with another when the treasury can pay for only one.

## Rules that must always hold
1. Only members who are with the parliament vote, and each of them is counted once.
2. No law changes without a quorum, and more ayes than noes.
3. Every vote follows from that member's own interests and recorded promises, and I can ask why.
4. Members move only along roads on the map, and no farther in a day than their horses can go.
5. Each tally matches its roll exactly.
6. The yearly record names just the provinces that have stopped obeying, and they pay no tax.
7. I never promise a visit that I couldn't then make in time, nor the repeal of the bill that I'm
   buying.
8. A refused offer changes nothing.
9. Where the roll says a member is, and why, is true that day.

## Other rules
The game's `rules` command gives the main ones. A player may also notice these.
- The goal is to pay for a new Hall and keep the realm, in five years. Seeds aren't screened, and
  needn't all be winnable.
- There are no saved games, and the program touches no file.
- The required attendance is a fixed quorum, and members who abstain count toward it.
- A vote is taken on the first of its two days. A bill that lacks a quorum, the money or the days
  isn't put: the sitting stops there, and no time is lost.
- A ride goes to a neighboring town, and is refused if winter would come first.
- Anyone who comes to a town spends the night there. The Speaker's own horse never tires.
- The homely set out for a town up to 27 leagues from home, and the others up to 42. The homely then
  follow to towns up to 34 leagues from home, the steady up to 57, and the zealous to any.
- Members trot at most, unless they're riding to catch the Speaker.
- On a road, the province at the nearer end feeds the camp. Stragglers feed themselves.
- Barns hold 240 rations, and gain 150 each winter.
- If there isn't a ration for everyone, the whole camp goes hungry. The homely leave after one such
  night, the steady after two in a row and the zealous after four. A night away ends the run.
- Members never go hungry in their own town. Those who leave hungry ride all the way home, and stay
  there until the camp is fed again. A camp with bare barns isn't fed, even if nobody is in it. If
  parliament comes to their town, they attend that same day, or hurry in if they're still riding.
  The roll has them "leaving hungry" on the road, and "at home, hungry" once they're there.
- Members set out on their harvest's first day, however far from home they are, so the dates on the
  map are the days on which parliament loses them.
- A member at the harvest is absent, even if parliament is in their own town. So is one who passes
  through the camp on the way home.
- After a move, the news lists those who have come or gone since it began. Each who has gone is
  listed under what first drew them away, even if they're now riding back.
- Parliament winters where it stands, and eats no stores. Members ride in or home meanwhile, and
  the order of business carries over. A spent horse may still be tired in spring.
- When a bill is carried, its repeal drops out of the order of business.
- Each province draws a new petition each spring, from all that would change the law among paving
  one of its roads, easing its staple and opening its pasture.
- Promises pass only between members and the Speaker. Members make none among themselves.
- A visit can't be promised to the host, or to a province that's been heard this year. It's paid by
  holding a vote there. The Speaker owes the price even if the pledged bill fails.
- A visit is also refused if the quickest series of gallops, begun that day, wouldn't arrive by
  day 59. Each ride takes whole days, on the paving then in force. A quorum is the Speaker's risk.
- Nobody bargains on the last day, or for or with a road that the treasury can't pay for.
- An offer is refused as out of reach, or as its own bill's repeal, only if nothing else bars it.
- A pledge weighs 5, so a member whose interests weigh more against the bill still votes no.
- Loyalty changes only at winter, before dues are paid. A defiant province doesn't resent the taxes
  and fences that it ignores, and obeys again once its loyalty is back to 30.
- Neglect costs 8 loyalty for each year since a province was heard. All were heard in the year
  before the first.
- A defiant province's members keep their interests, since they'll pay again once it obeys.
- Taxes below the opening rates raise an obedient province's loyalty.
- Paving is no faster while either end is defiant, but an obedient end still pays its toll.
- The game is judged after the fifth record, or as soon as five provinces are defiant. Past votes,
  records and promises can still be read, until `quit` or the end of the input.

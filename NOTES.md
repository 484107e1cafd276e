# Notes

## Open questions
None.

## Rules that must always hold
1. Only members who are with the parliament vote. Each is counted once, and each tally matches its
   roll exactly.
2. No law changes, by my bill or a host's motion, without a quorum and more ayes than noes.
3. Each member's vote on any bill or motion follows from their own interests and recorded promises,
   and I can ask why.
4. Members move only along roads on the map, and no farther in a day than their horses can go.
5. Where the roll says a member is, and why, is true that day.
6. The yearly record names just the provinces that have stopped obeying, and they pay no tax.
7. I never promise a visit that I couldn't then make in time. Nor do I buy pledges for a bill with
   its own repeal, or with a law that the days or the treasury couldn't cover as well.
8. A refused line changes nothing.
9. While a host has a motion, I can't withdraw it, and no vote on anything else makes that host
   heard or keeps a visit promised to it. No province has its motion put more than once in a year.
10. A voided promise sways no later vote, and costs me nothing at winter. Voiding it changes the
    terms of no other, nor whether that one is owed, kept or broken.
11. No bill is carried or lost against what the order of business said of it when I last said `sit`.
    A pause changes no vote if I say `sit` again at once.

## Other rules
README.md and the game's `rules` command give the main ones. A player may also notice these.

### Travel and food
- A ride goes to a neighboring town, and is refused if winter would come first. Anyone who comes to
  a town spends the night there.
- The Speaker's own horse never tires. Members trot at most, unless they're riding to catch up.
- The homely set out for a town up to 27 leagues from home, and the others up to 42. The homely then
  follow to towns up to 34 leagues from home, the steady up to 57, and the zealous to any.
- Members leave on their harvest's first day, however far from home they are. They're then absent
  even if parliament is in their own town, as is anyone who passes through the camp on the way home.
- Barns hold 240 rations, and gain 150 each winter. On a road, the province at the nearer end feeds
  the camp. Stragglers feed themselves, and nobody goes hungry in their own town.
- If there isn't a ration for everyone, the whole camp goes hungry. The homely leave after one such
  night, the steady after two in a row and the zealous after four. A night away ends the run.
- Those who leave hungry ride all the way home, and stay there until the camp is fed again. A camp
  with bare barns isn't fed, even if nobody is in it. If parliament comes to their town, they attend
  that same day, or hurry in if they're still riding. The roll has them "leaving hungry" on the
  road, and "at home, hungry" once they're there.
- After a move, the news lists those who have come or gone since it began. Each who has gone is
  listed under what first drew them away, even if they're now riding back.

### Sittings and motions
- A vote is taken on the first of its two days. Members who abstain count toward the quorum.
- A bill that lacks a quorum, the money or the days isn't put: the sitting stops there, with no word
  of a pause, and no time is lost.
- When a bill is carried, its repeal drops out of the order of business.
- The host has a motion just while it's unheard this year, one of its members is present, and its
  petition could be moved and paid for, even if it's defiant or no vote could be held. The first of
  those members on the roll moves it. That's judged afresh after every move and vote, so a bill that
  settles the motion's subject or spends its money leaves the host unheard until another vote.
- If the Speaker has moved the motion's bill too, it's listed once, in that place, and is still the
  motion. `drop` undoes only the Speaker's moving of it. Only the Speaker's own bills ride on, or
  are taken by plain `scout`.

### Bargains
- A province strikes one bargain a year, unless that's voided. An offer is for its bill unless it
  says "against", and the Speaker owes the price however the bill fares.
- An offer is refused for the first of these that applies:
  1. Its bill couldn't be moved, it's the last day, or the treasury can't pay for the bill.
  2. The province has struck its bargain this year, or none of its members is present.
  3. A visit is promised to the host, or to a province that's been heard this year. Or the quickest
     series of gallops, begun that day, wouldn't get there by day 59. Each ride takes whole days, on
     the paving then in force, and a quorum is the Speaker's risk.
  4. A petition is promised, and the province has none, or it couldn't be moved or paid for.
  5. Pledges for one bill are bought with a different law, and that is its repeal, there aren't four
     days left, or there isn't the money for both. Pledges against a bill need none of this.
  6. The pledges are against the province's own petition.
- A pledge weighs 5 for its bill or 5 against, so interests that weigh more still outvote it. A
  broken promise isn't held against a bill that is the motion there and then, in a vote or a
  forecast.
- A promise can't be voided once any of its members has voted under its pledge, whichever way they
  voted and however the bill fared. The refusal names the first such vote. A forecast doesn't bar
  it, nor does a vote on another bill, before the bargain, or with none of those members present.
- `why` gives each promise the number that it has in the book now, even for an earlier vote.

### The year
- Each province draws a new petition each spring, from all that would change the law among paving
  one of its roads, easing its staple and opening its pasture.
- Parliament winters where it stands, and eats no stores. Members ride in or home meanwhile, and
  the order of business carries over. A spent horse may still be tired in spring.
- Loyalty changes only at winter, before dues are paid. Neglect costs 8 for each year since a
  province was heard, and all were heard in the year before the first. Taxes below the opening rates
  raise an obedient province's loyalty.
- A defiant province doesn't resent the taxes and fences that it ignores, though its members still
  vote on them by their interests. It obeys again once its loyalty is back to 30.
- Paving is no faster while either end is defiant, but an obedient end still pays its toll.
- Once the game is over, past votes, records and promises can still be read, until `quit` or the end
  of the input.

# Parliament in the Saddle

The Hall of Verrany has burned down, and its parliament has taken to the road. You are the Speaker,
with five years to save 700 crowns for a new Hall and keep all nine provinces obeying. Only the
members who keep up with you can vote, so your route, pace and order of business decide what passes.

    stet build
    tmp/main --seed 1

Leave out `--seed` for a new parliament. The same seed and commands always give the same game.
Type a command on each line, such as these:

    move tax wool
    scout
    ride hartvale
    offer goldcombe visit for tax wool
    sit
    why

`scout` shows how the bill would fare down each road, at each pace. Among its rows are:

    To         Pace    Days  Present  Coming  Food  tax wool
    Fenmarch   walk    5     24       0       180   would fail 11-13
    Fenmarch   trot    3     18       6       204   would pass 10-8
    Fenmarch   gallop  2     11       13      218   no quorum, 6-5

Each host moves its own petition, which stands last in the order of business. You can't withdraw
that motion, and while it stands no other vote makes the town heard. So outvote it, pay, or buy
pledges against it, as in `offer brackmoor visit against open fenmarch`. `scout motions` shows what
waits down each road:

    To         Pace    Days  Motion                On arrival
    Dunwold    gallop  3     none
    Fenmarch   trot    3     open Fenmarch         would pass 8-7

Members come and go between votes. So a sitting pauses before a bill that would now pass, but would
have failed when you said `sit`, or the reverse. No time is lost: bargain if you like, and `sit` again.

`void dunwold` takes back the promise that you owe Dunwold, from any town and at no cost. Its members
are free of their pledges, and it may bargain again that year. But once a vote has counted those
pledges, the promise stands, since the book has to explain that vote.

`help` lists the commands, `rules` explains the game, and `map` shows who is about to defy you.
The map ends with any fences and paving that are defied, but are still the law. Any word can be cut
short, except `adjourn` and `quit`.

## What's proved
These hold for the game's own records, in every game. They rest on a few jobs that are only tested:
- Reading a command, making the move that it names, and printing the answer.
- Setting up a new game, and bringing on winter after day 60.
- Starting every province unheard each spring.

**Votes and laws**
- A vote is cast by just the members who are present, once each, and its ayes, noes and abstentions
  match its roll. A member who's only in town for the harvest, or on the way home, isn't present.
- Each member votes the way that their recorded reasons add up. Those are just the interests,
  petition, pledge and broken promise that are true of that member on the day, and each counts
  once. A broken promise doesn't count on a motion. What a reason weighs, such as a pledge for or
  against, and which trade buys from which, are only tested.
- The first bill is put to a vote just when there are 15 present, two days left and the money for it.
- No bill is carried or lost against its forecast, as that stood when you last said `sit`. That a
  sitting pauses for nothing else, and that a pause changes no vote, are only tested.
- A bill with at least 15 present and more ayes than noes changes just the law that it names.
  Nothing else changes a law.
- A bill can be moved just when it would change the law, and neither it nor its repeal has passed
  this year. The Speaker's own bills wait through rides and winters. What's left of them after a
  vote, and which bill repeals which, are only tested.
- A command that's refused changes nothing. Nor does the bill at which a sitting stops or pauses.

**Motions**
- The host has a motion just while it's unheard this year, one of its members is present, and its
  petition could be moved and paid for. The motion is that petition, and the first such member on
  the roll moves it.
- The motion stands last in the order of business, unless the Speaker has moved that bill too, and
  it's still there after any `drop`. The rules above for votes and laws hold for it as for any bill.
- A host is heard just by a vote on its motion, or by a vote that's taken while it has none. While
  it has one, nothing else makes any town heard, or keeps any promised visit.
- No province has its motion put more than once in a year. If it's lost, the Speaker can still move
  the same bill.

**Travel**
- In any move, each member makes one day's ride for each day that passes. It follows one road of the
  map, for no more than their horse's pace that morning, with three leagues more on paving. The
  horse tires by the leagues beyond a walk, and mends only by standing still.
- So nobody ends a move farther off than a fresh horse of their breed could have gone. How much a
  tired horse slows, and how many days the Speaker's own ride takes, are only tested.
- Parliament waits, sits and winters in the town where it stands. That a ride ends in the town that
  was named is only tested.
- Paving speeds members just while both of its ends obey. Fences slow a horse's mending just while
  their province obeys.
- Each day, all but merchants are away if it's their harvest, and a defiant province's members
  attend only if parliament is bound for their town. From the day that it arrives there, only the
  harvest keeps that town's members from attending or riding to it. That each harvest falls on the
  days that the map shows is only tested.
- Each night outside a recess, the host gives up a ration for each member present, while it has
  any. No other province does. Which province is the host on a road, and that a recess runs just
  from adjourning to spring, are only tested.

**Promises**
- A bargain pledges just the province's members who are present. It's struck just when all of these
  hold:
  - One of them is present, and the book has no promise to that province this year.
  - The law, the days and the money allow a vote on the bill, and on any law that's promised.
  - If pledges for one bill are bought with a different law, four days are left, and there are 40
    crowns if both are roads. Other bargains aren't counted, so you can still promise too much.
  - The pledges aren't against the province's own petition.
  - A promised law is the province's petition, and wouldn't undo a bill that it buys pledges for.
  - A promised visit is to a town that isn't the host, hasn't been heard this year, and could be
    reached by day 59. Finding the quickest gallops there is only tested.
- A promise is kept just when a vote makes the promised town heard, or carries the promised law.
  One that's still owed at winter is broken. None changes again after that, or is ever reworded, and
  none is lost unless it's voided.
- A province's promise of this year can be voided just when it's still owed, and no vote has counted
  it among a member's reasons. Every promise that a vote has counted stays in the book. That `why`
  gives it the right number is only tested.
- A `void` removes just that promise. The others keep their terms, their status and their order, and
  nothing else in the game changes. Only promises in the book sway a vote or are charged at winter,
  so a voided one does neither.

**The year**
- Loyalty changes only at winter. The record then marks as defiant just the provinces whose loyalty
  is under 30. They pay nothing, and the treasury gains exactly the others' dues.
- The treasury's only other change is 20 crowns for each paving bill that's carried.
- Each spring, a province petitions for a law that it lacks: to pave one of its roads, ease its
  staple or open its pasture. It goes without only if none is left. That each of them can come up in
  the draw is only tested.
- A petition stands until winter, and the record credits it just when it was carried that year.
- The record cites a broken promise just when the book has one, made to that province that year.
- The record charges a province 8 for each year since it was last heard. Adding that charge to its
  loyalty, and the rest of how loyalty and dues are reckoned, are only tested.
- The realm dissolves just when five or more provinces are defiant. Otherwise the game ends with
  the fifth record, and the Hall is built just when there are 700 crowns or more. After the end,
  nothing that's typed changes the game.

## What else is only tested
- That the screen agrees with those records. Random games are audited from their printed rolls,
  tallies, reasons, promises, maps, orders of business and scouted motions. Each yearly record is
  compared, word for word, with a plain model in src/ledger.tests. That model takes the loyalty
  lost for eaten stores on trust, and the audit checks it against what's gone from the barns.
- That a visit can be promised just when it could be made in time. Offers on each late day are
  compared with gallops that are really ridden, on random paving.
- Who else sets out, goes hungry or turns back, and that they take the shortest way. Each temper's
  distances are tried between every two towns.
- The balance. Over seeds 0 to 999, a careful automatic Speaker who plans each year's route wins 757
  games. A greedy one, who passes whatever brings in money and hears no motion that would lose some,
  wins none. One who taxes as greedily but hears every motion wins 332. The tests play the first 100
  seeds. Not every seed is known to be winnable.

The proofs are about moves that finish. Indexes, arithmetic and `require` lines that the compiler
can't prove safe are checked at run time.

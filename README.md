# Parliament in the Saddle

The Hall of Verrany has burned down, and its parliament has taken to the road. You are the Speaker,
with five years to save 700 crowns for a new Hall and keep all nine provinces obeying. Only the
members who keep up with you can vote, so your route, pace and order of business decide what passes.

    stet build
    tmp/main --seed 1

Leave out `--seed` for a new parliament. The same seed and commands always give the same game.
Type a command on each line, such as these:

    move tax wool
    scout
    ride hartvale
    offer goldcombe visit for tax wool
    sit
    why

`scout` shows how the bill would fare down each road, at each pace. Among its rows are:

    To         Pace    Days  Present  Coming  Food  tax wool
    Fenmarch   walk    5     24       0       180   would fail 11-13
    Fenmarch   trot    3     18       6       204   would pass 10-8
    Fenmarch   gallop  2     11       13      218   no quorum, 6-5

`help` lists the commands, `rules` explains the game, and `map` shows who is about to defy you.

## What's proved
These hold for the game's own records, in every game.
- A vote is cast by just the members who are with the Speaker, once each, and its ayes, noes and
  abstentions match its roll.
- No law changes without a recorded vote that had at least 15 present, and more ayes than noes.
  Entering such a vote always changes the law.
- Each member votes the way that their recorded reasons add up. A ballot cites just those pledges
  and broken promises, of the ones put before the house, that bind that member.
- The book never loses or rewords a promise, and one that's kept or broken stays so.
- In a day, a member moves along one road of the map, and no farther than their horse's pace that
  morning, with three leagues more on paving.
- When a year's record is written, it marks as defiant just the provinces whose loyalty is under
  30. They pay nothing, and the treasury gains exactly what the others pay.

## What's only tested
- That the screen agrees with those records. Random games are audited from their printed rolls,
  tallies, reasons and promises, which also checks that the house is shown the real book.
- Which interests a member has and what they weigh, and that a bill changes the law that it names.
- Who sets out or turns back, that they take the shortest way, and how horses tire and hosts run out.
- When a promise is kept, how loyalty and dues are reckoned, and which roads count as paved.
- The balance: a simple but careful automatic Speaker usually wins, and a greedy one seldom does.
  Not every seed is known to be winnable.

Indexes and arithmetic that the compiler can't prove safe are checked at run time.

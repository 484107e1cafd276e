# Parliament in the Saddle

This is a terminal game about governing from the road. The Hall of Verrany has burned down, and its
parliament now rides from province to province, eating each host's stores. Only the members who keep
up can vote, so your route, your pace and the order of business decide what passes.

You are the Speaker. You have five years to save 700 crowns for a new Hall, and to keep all nine
provinces obeying. Taxes, fences and paved roads bring in money, but a province that's neglected or
squeezed stops obeying and pays nothing. If five are defiant at once, the realm dissolves.

## How to play
Build the game with `stet build`, and start it with `tmp/main`. Add `--seed 1`, or any other number,
to get the same parliament each time. There are no saved games, but the same seed and commands
always give the same game. Not every seed is known to be winnable.

Type one command on each line. You `move` a bill, `scout` how it would fare down each road, `ride`
to a neighboring town and `sit` to vote. A vote needs 15 members present, and `why` gives each one's
reasons. A year ends after 60 days, or when you `adjourn`. `map` shows who is about to defy you, and
ends with any fences and paving that are defied but still the law. `help` lists every command, and
`rules` explains the game. You can cut any word short, except `adjourn` and `quit`.

### An example
This plays one year. Paste it into a shell, or start the game on seed 1 and type its lines yourself.

```sh
stet build
tmp/main --seed 1 <<END
ride dunwold
ride goldcombe
move tax cargo
scout
sit
offer dunwold visit against pave dunwold-goldcombe
void dunwold
offer hartvale visit against pave dunwold-goldcombe
sit
why
ride hartvale
sit
adjourn
END
```

A province loses loyalty each year unless it's heard, by a vote in its town. Goldcombe has moved its
own petition, which stands after your bill. You can't withdraw that motion, and while it stands no
other vote makes the town heard. `scout motions` shows which motion waits down each road.

```text
  Order of business, as the house stands today:
    1. tax cargo: would pass 9-8
    2. pave Dunwold-Goldcombe, moved by Gascon: would fail 6-7
```

The scouts say that your tax would fail in the next town, so you sit here.

```text
  To        Pace    Days  Present  Coming  Food  tax cargo
  Dunwold   walk    8     18       0       59    would fail 9-9
  Dunwold   trot    5     15       7       100   would fail 7-8
```

The tax passes, but members come and go between votes, and now the road would pass too, at a cost
of 20 crowns. A sitting pauses before any bill whose fate has turned since you said `sit`. No time
is lost, and you may bargain before you go on.

```text
The order of business has changed, so the sitting pauses. Say sit to go on.
```

You can buy a province's pledges, for a bill or against it, by promising to hear its town (`visit`)
or to pass its `petition`. A promise that you haven't kept by winter costs loyalty and votes, and
nothing stops you from making more than you can keep.

```text
  Promise 1, year 1: Dapple, Dibble, Dorling and Drage of Dunwold pledged
    not to pave Dunwold-Goldcombe, in return for a hearing in its town before
    winter. OWED.
Today's count to pave Dunwold-Goldcombe: would fail 4-11.

Your promise to Dunwold is struck from the book.
```

You would rather go on to Hartvale than back to Dunwold, so you `void` that promise and bargain with
Hartvale instead. You can void a promise from any town and at no cost, until a vote has counted its
pledges. The motion is then lost, which still makes Goldcombe heard, and `why` shows what did it.

```text
  Hilder, NO: this road serves a neighbor (+1); grudges the cost (-2);
    pledged in promise 1 (-5)
```

You keep your promise by hearing Hartvale's motion, and the year's record shows where you stand.

```text
  Inchport: pays 8, loyalty 37 (neglected -8, taxes -2)
Every province obeys.
The year brought in 64 crowns. The treasury has 104 of the Hall's 700.
```

## What's proved
`stet prove` shows that these hold of the game's own records, in every game and for every move that
finishes. They rely on the jobs in the next section. `stet prove --list-claims` lists every claim.

- **Votes.** Just the members who are present vote, once each, and every tally matches its roll.
  Each votes the way that their reasons add up, and those are just the interests, petition and
  promises that apply to them that day.
- **Laws.** A bill with at least 15 present and more ayes than noes changes just the law that it
  names. Nothing else changes a law.
- **Sittings.** No bill is carried or lost against its forecast, as that stood when you said `sit`.
  A pause changes nothing, and nor does a command that's refused.
- **Motions.** You can't withdraw a motion, and while it stands no other vote makes a town heard or
  keeps a promised visit. No province has its motion put twice in a year.
- **Travel.** Members ride only along the map's roads, and no farther in a day than their horses can
  go on that road. Each night outside the winter recess, the host gives up a ration for each member
  present, while it has any.
- **Bargains.** A bargain pledges just the province's members who are present. Pledges for a bill
  are never bought with its repeal, or with a law that the days or the treasury couldn't cover too.
- **Promises.** A promise is kept just when a vote hears the promised town or carries the promised
  law, and is broken if it's still owed at winter. It can be voided just while it's owed and no vote
  has counted it, and that removes it from the book and changes nothing else.
- **The year.** The record marks as defiant just the provinces whose loyalty is under 30, and they
  pay nothing. The treasury changes only by the others' dues, and by 20 crowns for each road paved.
- **The end.** The realm dissolves just when five or more provinces are defiant. Otherwise the game
  ends with the fifth record, and the Hall is built just when there are 700 crowns or more.
  After that, nothing that you type changes the game.

## What's only tested
`stet test --scripts` checks these on examples and on random games.

- **The screen.** The tests cover reading a command, making the move that it names and printing the
  answer. They audit random games from what's printed, compare each yearly record with a plain
  model, and replay the example above.
- **The calendar.** They cover setting up a game, bringing on winter after day 60, when the recess
  begins and ends, starting every province unheard each spring, and the dates of the harvests.
- **The amounts.** They cover what each reason weighs, which trade buys from which, how much a tired
  horse slows, and how loyalty and dues are reckoned.
- **The riding.** They cover who sets out, goes hungry or turns back, that riders take the shortest
  way, and which province is the host on a road. They also cover how long your own ride takes and
  where it ends, and whether a promised visit could be made in time.
- **The business.** They cover which bill repeals which, what's left of your bills after a vote, and
  which refusal you're given. They check that a sitting pauses only for a turned fate, and that
  sitting again holds the same vote.
- **The balance.** The tests play 100 seeds with each of three automatic Speakers. Over seeds 0 to
  999, a careful one who plans each year's route won 757 games. A greedy one who hears no motion
  that would lose money won none, and one who taxes as greedily but hears every motion won 332.

Indexes, arithmetic and `require` lines that the compiler can't prove safe are checked at run time.

# Reviews

The owner has since settled all seven points below, in the ticket "Five ways that the game catches
me out". NOTES.md and README.md say what holds today.

## 2027-01-08, at 555cb44: no bug found

### What I tried
- 900 random games through the built program, with 30,104 votes, 14,190 voids and 4,115 records.
  677 of them lasted five years. A separate checker kept its own book, laws and treasury from what
  was printed. It agreed on tallies, motions, hearings, pledges, grudges, harvests, dues and loyalty,
  taking the charge for eaten stores on trust. Scouts and forecasts came true, and `why` still named
  the right promises after voids. It didn't check members' rides, or what each interest weighs.
- Odd input: the largest and smallest seeds, huge numbers, missing and extra words, tabs, CRLF, a
  byte order mark, bad UTF-8, no last newline, a line of 100 MB, and the game piped into itself.
- 10,000 rounds of `offer`, `scout`, `bills`, `map` and `void`, which take under 3 s.

### For the owner to decide
Each of these follows a written rule, but could hurt a player. All are on seed 1, and `;` stands for
a new line.

1. **A promise can't be voided after a vote, even one that it didn't win.** This is the open question
   in NOTES.md. `offer dunwold visit for tax wine; move tax wine; sit; void dunwold` loses 10-10, and
   then says "Dunwold's pledges were counted in vote 1, so your promise stands." The ticket makes no
   such exception, though SPEC.md needs every vote explained by recorded promises. `rules` gives the
   exception, and `help` doesn't.
2. **The book asks for "a sitting in its town", but a sitting may not pay it.** After
   `offer brackmoor visit for tax wool; move tax wool; ride brackmoor; sit; adjourn; promises`,
   parliament has sat at Brackmoor, yet the book says "in return for a sitting in its town before
   winter. BROKEN." That costs 15 loyalty. The town has to be heard, as you asked, and the reminder
   does stay on the screen. Should the book say "a hearing"?
3. **One stray letter can cost a year or the game.** Any word can be cut short, so `a` on day 1 ends
   the year, and `q` quits. Neither asks first, and there's no undo or saved game.
4. **One bargain can be impossible both to use and to pay.** After `sit`, the treasury has 20 crowns.
   `offer dunwold petition for pave dunwold-emberley` is then struck without warning, though its
   bill and its price cost 20 each. After `move pave dunwold-emberley; sit`, the promise can be
   neither paid nor voided. You've ruled that overpromising is your own risk, but that was before
   `void`, so weigh it with item 1.

## 2027-01-08, at 04b9956: no bug found

### What I tried
This review looked at what the last one left out.
- Rides, barns and interests, in 1,000 random games through the built program. A separate model
  followed every member and horse day by day, winters included. It agreed with every roll, the news
  of who came and went, the food on the map, the charges for eaten stores, and the weights on 720,515
  forecast ballots. The games had 31,471 rides, 7,164 of them on paved roads and 13,125 while a
  province was defiant, and 16,786 hungry nights. They struck no bargains. I wrote the model after
  reading the code, and took the weights from it, so the two could share a misreading.
- README.md's win rates, over seeds 0 to 999. They're still 757, 0 and 332. Its sample rows are right
  too, and all 23 given cases match.
- A real terminal, with Ctrl-C, Ctrl-D and an arrow key. Bad options, a closed input, a folder as
  input and a full output device each end with a message. A game begun without `--seed` replays from
  the seed that it prints.

### For the owner to decide
The four points above still stand. These also follow a written rule, but could hurt a player. All
are on seed 1, and `;` stands for a new line.

1. **A motion that's shown as failing can pass in the same `sit`.** After
   `ride dunwold; ride goldcombe; move tax cargo`, the motion to pave Dunwold-Goldcombe "would fail
   6-7". `sit` then carries it 8-7, which costs 20 crowns, since the house changes during the first
   vote. The forecast does say "as the house stands today", and `first` would have put the motion at
   once. But nothing forecasts a later bill for its own day, and a sitting can't be paused to bargain.
2. **Two bargains can do what one may not.** After
   `offer brackmoor petition for tax wine; offer dunwold visit for tax wool`, I've promised to ease
   wool and bought pledges to tax it, with no warning. After `move tax wine; move tax wool; sit`,
   Brackmoor's promise can be neither paid nor voided, and costs 15 loyalty. You've ruled that each
   price is judged by itself. But rule 7 in NOTES.md says that I never promise "the repeal of a bill
   that I'm buying pledges for", which is true only within one bargain.
3. **The map hides a defiant province's fences, though they're still the law.** After
   `adjourn; adjourn; map`, Fenmarch's grass is "open". Yet `move enclose fenmarch` "would change
   nothing", and `bills` lists "open Fenmarch". The map gives the grass as a horse finds it, so it
   doesn't warn that the fences, and their 4 loyalty a year, come back once Fenmarch obeys.

# Reviews

## 2027-01-08, at 555cb44: no bug found

### What I tried
- 900 random games through the built program, with 30,104 votes, 14,190 voids and 4,115 records.
  677 of them lasted five years. A separate checker kept its own book, laws and treasury from what
  was printed. It agreed on tallies, motions, hearings, pledges, grudges, harvests, dues and loyalty,
  taking the charge for eaten stores on trust. Scouts and forecasts came true, and `why` still named
  the right promises after voids. It didn't check members' rides, or what each interest weighs.
- Odd input: the largest and smallest seeds, huge numbers, missing and extra words, tabs, CRLF, a
  byte order mark, bad UTF-8, no last newline, a line of 100 MB, and the game piped into itself.
- 10,000 rounds of `offer`, `scout`, `bills`, `map` and `void`, which take under 3 s.

### For the owner to decide
Each of these follows a written rule, but could hurt a player. All are on seed 1, and `;` stands for
a new line.

1. **A promise can't be voided after a vote, even one that it didn't win.** This is the open question
   in NOTES.md. `offer dunwold visit for tax wine; move tax wine; sit; void dunwold` loses 10-10, and
   then says "Dunwold's pledges were counted in vote 1, so your promise stands." The ticket makes no
   such exception, though SPEC.md needs every vote explained by recorded promises. `rules` gives the
   exception, and `help` doesn't.
2. **The book asks for "a sitting in its town", but a sitting may not pay it.** After
   `offer brackmoor visit for tax wool; move tax wool; ride brackmoor; sit; adjourn; promises`,
   parliament has sat at Brackmoor, yet the book says "in return for a sitting in its town before
   winter. BROKEN." That costs 15 loyalty. The town has to be heard, as you asked, and the reminder
   does stay on the screen. Should the book say "a hearing"?
3. **One stray letter can cost a year or the game.** Any word can be cut short, so `a` on day 1 ends
   the year, and `q` quits. Neither asks first, and there's no undo or saved game.
4. **One bargain can be impossible both to use and to pay.** After `sit`, the treasury has 20 crowns.
   `offer dunwold petition for pave dunwold-emberley` is then struck without warning, though its
   bill and its price cost 20 each. After `move pave dunwold-emberley; sit`, the promise can be
   neither paid nor voided. You've ruled that overpromising is your own risk, but that was before
   `void`, so weigh it with item 1.

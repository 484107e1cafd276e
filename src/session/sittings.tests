// When a sitting goes on, stops or pauses.
import ../screen { business_in, votes_in }
import ../session { Session, play }

const pause = "The order of business has changed, so the sitting pauses. Say sit to go on.\n"

test "a sitting follows the order of business, and stops at a bill that can't be put" {
  var session = Session(1)
  text = play(edit session, "move pave e b; move pave e h; move tax cargo; first pave e d; sit")
  expect text.lines().filter(line => line.starts_with("Vote")) == [
    "Vote 1, at Emberley, year 1, day 1: pave Dunwold-Emberley",
    "Vote 2, at Emberley, year 1, day 3: pave Brackmoor-Emberley",
  ]
  expect text.contains("To pave Emberley-Hartvale costs 20 crowns, and the treasury has 0.")
  expect session.game.agenda == [:pave(:kings_ride), :tax(:cargo)]
  expect session.game.house.date.day == 5
}

test "a sitting that runs into winter goes straight on to the record, and keeps its other bills" {
  var session = Session(1)
  text = play(edit session, "wait 48; ride fenmarch; wait 7; move tax cargo; move tax wool; sit")
  parts = text.split_text("\n\n").map(part => "{part.cut('\n').0}")
  expect parts == [
    "Vote 1, at Fenmarch, year 1, day 59: tax cargo",
    "==== THE RECORD OF YEAR 1 ====",
    "== Fenmarch, year 2, day 1 (60 days to winter) ==",
  ]
  expect session.game.agenda == [:tax(:wool)]
}

test "a later bill that can't be put is refused as such, even if its majority has turned" {
  (moves, before, refusal, after) = each(
    ("wait 12; move tax grain", "would pass 8-4", "No vote can be held", "no quorum, 6-3"),
    ("wait 12; move tax wool; move pave e b", "would fail 6-6", "No vote can be held", "5-4"),
    ("sit; ride b; move pave e b; move pave e d", "would pass 7-6", "costs 20", "too dear, 7-7"),
  )

  var session = Session(1)
  expect business_in(play(edit session, moves))[1].ends_with(before)
  sitting = play(edit session, "sit")
  expect sitting.contains(refusal) and not sitting.contains(pause)
  expect business_in(sitting)[0].ends_with(after)
}

test "a sitting pauses before a bill that would now pass, in time to bargain against it" {
  var session = Session(1)
  motion = "pave Dunwold-Goldcombe, moved by Gascon"
  expect business_in(play(edit session, "ride dunwold; ride goldcombe; move tax cargo"))[1]
    == "2. {motion}: would fail 6-7"
  sitting = play(edit session, "sit")
  expect sitting.ends_with("\n\n{pause}\n{play(edit session, "look")}")
  expect session.game.house.date.day == 12 and session.game.realm.treasury == 40
  expect business_in(sitting) == ["1. {motion}: would pass 8-7"]
  expect votes_in(play(edit session, "offer dunwold visit against pave dunwold-goldcombe; sit"))
    == [
      "Vote 2, at Goldcombe, year 1, day 12: pave Dunwold-Goldcombe",
      "  Moved by Gascon.",
      "  LOST 4-11, with 19 present.",
    ]
}

test "a sitting pauses before a bill that would now fail, and the next sit takes it" {
  var session = Session(1)
  motion = "pave Emberley-Fenmarch, moved by Eames"
  expect business_in(play(edit session, "ride brackmoor gallop; ride emberley; move tax wool"))[1]
    == "2. {motion}: would pass 9-8"
  sitting = play(edit session, "sit")
  expect sitting.contains(pause) and business_in(sitting) == ["1. {motion}: would fail 9-10"]
  expect votes_in(play(edit session, "sit")) == [
    "Vote 2, at Emberley, year 1, day 10: pave Emberley-Fenmarch",
    "  Moved by Eames.",
    "  LOST 9-10, with 24 present.",
  ]
}

test "a changed margin alone doesn't pause a sitting" {
  var session = Session(1)
  expect business_in(play(edit session, "ride brackmoor; move tax cargo"))[1]
    .ends_with("would fail 7-9")
  sitting = play(edit session, "sit")
  expect votes_in(sitting).last() == "  LOST 8-9, with 21 present." and not sitting.contains(pause)
}

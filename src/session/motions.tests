// The host's motion, the grudges that it escapes, and when the host is heard.
import ../prose
import ../screen { business_in, votes_in }
import ../session { Session, emberleys_motion, play }

// Emberley in the second spring, when Brackmoor's and Dunwold's members each bear a grudge.
fn after_two_broken_promises() -> Session {
  var session = Session(1)
  _ = play(
    edit session,
    "offer brackmoor visit for tax wine; offer dunwold visit for tax wine; sit; adjourn",
  )
  session
}

test "the host's motion can't be withdrawn, and a sitting takes it like any bill" {
  var session = Session(1)
  expect business_in(session.opening()) == ["1. {emberleys_motion}"]
  expect play(edit session, "drop pave emberley-fenmarch")
    == "That's Emberley's motion, and you can't withdraw it.\n"
  expect play(edit session, "drop tax wool") == "That bill isn't in the order of business.\n"

  heading = "Vote 1, at Emberley, year 1, day 1: pave Emberley-Fenmarch\n  Moved by Eames.\n"
  sitting = play(edit session, "sit")
  expect sitting.starts_with("{heading}  Ayes 8: Eames,")
  expect sitting.contains("CARRIED 8-7, with 20 present.\n\n== Emberley, year 1, day 3 ")
  expect sitting.contains("Loyalty 54, heard this year. Petition: granted.")
  expect session.game.realm.treasury == 20 and play(edit session, "why").starts_with(heading)
  expect play(edit session, "sit") == "There's nothing to vote on. Move a bill first.\n"
}

test "a motion that the Speaker has moved too is listed once, and rides on only as their bill" {
  var session = Session(1)
  last: List<Text> = ["1. tax wool: would pass 11-9", "2. {emberleys_motion}"]
  expect business_in(play(edit session, "move tax wool")) == last
  expect business_in(play(edit session, "first pave emberley-fenmarch"))
    == ["1. {emberleys_motion}", "2. tax wool: would pass 11-9"]
  expect business_in(play(edit session, "drop pave emberley-fenmarch")) == last
  expect business_in(play(edit session, "first pave emberley-fenmarch; ride hartvale")) == [
    "1. pave Emberley-Fenmarch: would fail 6-9",
    "2. tax wool: would pass 12-8",
    "3. ease wine, moved by Heriot: would pass 8-5",
  ]
  expect votes_in(play(edit session, "first ease wine; sit")) == [
    "Vote 1, at Hartvale, year 1, day 5: ease wine",
    "  Moved by Heriot.",
    "  CARRIED 8-5, with 20 present.",
    "Vote 2, at Hartvale, year 1, day 7: pave Emberley-Fenmarch",
    "  LOST 7-9, with 21 present.",
    "Vote 3, at Hartvale, year 1, day 9: tax wool",
    "  CARRIED 12-9, with 21 present.",
  ]
}

test "a motion waits for one of the host's members, and isn't put again once it's lost" {
  var session = Session(1)
  expect play(edit session, "ride dunwold gallop").ends_with("No business is waiting. Try bills.\n")
  expect play(edit session, "sit") == "There's nothing to vote on. Move a bill first.\n"
  expect business_in(play(edit session, "wait 2"))
    == ["1. pave Ashfell-Dunwold, moved by Dapple: would fail 8-12"]
  sitting = play(edit session, "sit")
  expect votes_in(sitting) == [
    "Vote 1, at Dunwold, year 1, day 6: pave Ashfell-Dunwold",
    "  Moved by Dapple.",
    "  LOST 8-12, with 25 present.",
  ]
  expect sitting.contains("Loyalty 58, heard this year.") and business_in(sitting) == []
  expect business_in(play(edit session, "move pave ashfell-dunwold"))
    == ["1. pave Ashfell-Dunwold: would fail 8-12"]
}

test "pledges against a motion defeat it, and may be bought with a bill's repeal" {
  var session = Session(1)
  expect business_in(play(edit session, "ride fenmarch"))
    == ["1. open Fenmarch, moved by Fallow: would pass 8-7"]
  expect play(edit session, "offer fenmarch petition against open fenmarch")
    == "Fenmarch won't pledge against its own petition.\n"
  expect play(edit session, "offer brackmoor visit against open fenmarch").lines() == [
    "  Promise 1, year 1: Bellwether, Birkett, Blount and Burr of Brackmoor",
    "    pledged not to open Fenmarch, in return for a hearing in its town before",
    "    winter. OWED.",
    "Today's count to open Fenmarch: would fail 6-10.",
  ]
  expect play(edit session, "offer brackmoor visit for tax wine")
    == "Brackmoor has struck its bargain for this year.\n"
  expect play(edit session, "offer hartvale petition against tax wine").lines() == [
    "  Promise 2, year 1: Heriot, Hilder, Hogshead and Hurdle of Hartvale pledged",
    "    not to tax wine, in return for a law to ease wine before winter. OWED.",
    "Today's count to tax wine: would fail 6-12.",
  ]
  expect play(edit session, "sit").contains("LOST 6-10, with 18 present.")
  expect prose.unwrap_items(play(edit session, "why")).count("pledged in promise 1 (-5)") == 4
  expect play(edit session, "promises").count("OWED.") == 2
  expect prose.unwrap_items(play(edit session, "adjourn")).count("promise broken -15") == 2
}

test "a grudge isn't held against a motion, even if the Speaker has moved it too" {
  var session = after_two_broken_promises()
  motion = "pave Brackmoor-Emberley, moved by Eames: would pass 10-6"
  expect business_in(play(edit session, "move tax wool"))
    == ["1. tax wool: would fail 8-12", "2. {motion}"]
  expect play(edit session, "count tax wool").contains("you broke promise 1 (-3)")
  expect business_in(play(edit session, "first pave brackmoor-emberley"))[0] == "1. {motion}"
  expect not play(edit session, "count pave brackmoor-emberley").contains("broke")
  expect play(edit session, "sit").contains("CARRIED 10-6")
  expect not play(edit session, "why 2").contains("broke")
    and play(edit session, "why 3").contains("broke")
}

test "a grudge counts against the same bill where it isn't the motion" {
  var session = after_two_broken_promises()
  bill = "pave brackmoor-emberley"
  scouted =
    play(edit session, "scout {bill}").lines().filter(row => row.starts_with("  Dunwold    walk"))
  count = play(edit session, "ride dunwold walk; count {bill}")
  expect count.contains("you broke promise 2 (-3)")
  expect count.lines()[0].ends_with(" {scouted[0].words().list()[6..].join(" ")}.")
}

test "a sitting goes on to the motion, and grudges count only in the vote before it" {
  var session = after_two_broken_promises()
  expect votes_in(play(edit session, "move tax wool; sit")) == [
    "Vote 2, at Emberley, year 2, day 1: tax wool",
    "  LOST 8-12, with 20 present.",
    "Vote 3, at Emberley, year 2, day 3: pave Brackmoor-Emberley",
    "  Moved by Eames.",
    "  CARRIED 10-6, with 20 present.",
  ]
}

test "a bill that settles the motion's subject leaves the host unheard until another vote" {
  var session = Session(1)
  expect business_in(
    play(edit session, "offer brackmoor visit for tax wool; move tax wool; ride brackmoor")
  ) == ["1. tax wool: would pass 11-7", "2. ease wool, moved by Bellwether: would fail 7-9"]
  sitting = play(edit session, "sit")
  expect votes_in(sitting)
    == ["Vote 1, at Brackmoor, year 1, day 5: tax wool", "  CARRIED 11-7, with 18 present."]
  expect sitting.contains("not yet heard this year") and business_in(sitting) == []
  expect sitting.contains("You owe Brackmoor a hearing in its town.")
  expect not play(edit session, "map").contains("Brackmoor*")

  expect play(edit session, "move tax grain; sit").contains("Loyalty 58, heard this year.")
  expect play(edit session, "promises").ends_with("KEPT.\n")
    and play(edit session, "map").contains("Brackmoor*")
}

test "a bill that spends the motion's money leaves the host unheard until another vote" {
  var session = Session(1)
  sitting = play(edit session, "move pave brackmoor-emberley; move pave dunwold-emberley; sit")
  expect sitting.count("CARRIED 10-6") == 2 and not sitting.contains("Moved by")
  expect sitting.contains("Loyalty 54, not yet heard this year.") and business_in(sitting) == []
  expect play(edit session, "move tax wool; sit").contains("Loyalty 54, heard this year.")
}

test "a bill that uses up the last days leaves the host unheard, and its visit broken" {
  var session = Session(1)
  _ = play(
    edit session,
    "wait 5; ride dunwold; wait 6; ride goldcombe; wait 6; ride hartvale; wait 8",
  )

  // Fallow is first on the roll, but is still at the harvest on day 47.
  expect business_in(play(edit session, "ride emberley; ride fenmarch"))
    == ["1. open Fenmarch, moved by Finch: no quorum, 7-2"]
  expect business_in(play(edit session, "wait 2"))
    == ["1. open Fenmarch, moved by Fallow: would pass 13-4"]
  _ = play(edit session, "offer emberley visit for tax wool; wait 7; ride emberley; move tax wool")

  var brought_forward = copy session
  expect play(edit brought_forward, "first pave emberley-fenmarch; sit; promises")
    .ends_with("KEPT.\n")

  sitting = play(edit session, "sit")
  expect votes_in(sitting)
    == ["Vote 1, at Emberley, year 1, day 59: tax wool", "  LOST 10-10, with 20 present."]
  expect sitting.contains("Emberley: DEFIANT, loyalty 17 (neglected -8, promise broken -15,")
  expect business_in(sitting) == ["1. pave Brackmoor-Emberley, moved by Eames: would pass 12-7"]
  expect play(edit session, "promises").ends_with("BROKEN.\n")
}

test "a bill that uses up the quorum leaves the host unheard, and its motion standing" {
  var session = Session(1)
  _ = play(edit session, "wait 5; ride dunwold; wait 6; ride goldcombe; wait 4")
  sitting = play(edit session, "move tax cargo; sit")
  expect votes_in(sitting).size == 2 and sitting.contains("No vote can be held: 13 of 36 present")
  expect sitting.contains("not yet heard this year")
  expect business_in(sitting) == ["1. pave Dunwold-Goldcombe, moved by Gascon: no quorum, 8-2"]
}

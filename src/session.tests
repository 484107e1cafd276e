import ./screen { business_in, rows_in, votes_in }

// How the order of business lists the motion as seed 1 opens.
pub const emberleys_motion = "pave Emberley-Fenmarch, moved by Eames: would pass 8-7"

// Answers lines that are separated by semicolons, and returns the last answer.
pub fn play(edit session: Session, lines: Str) -> Text {
  var last = ""
  for line in lines.split(';') { last = session.answer(line) }
  last
}

test "the route determines the majority, just as the scouts foretell" {
  var session = Session(1)
  _ = session.answer("move tax wool")
  var verdicts = Set<Text>()
  for line in session.answer("scout").lines() {
    [town, pace, _, present, _, _, "would", fate, tally] = line.words().list() else continue
    var trial = copy session
    _ = trial.answer("ride {town} {pace}")
    verdict = if fate == "pass" { "CARRIED" } else { "LOST" }
    expect trial.answer("sit").contains("  {verdict} {tally}, with {present} present.\n")
    verdicts.add(verdict)
  }

  expect verdicts.size == 2
}

test "a road that can't be paid for isn't forecast to pass" {
  var session = Session(1)
  expect play(edit session, "move pave e b; move pave e d; sit; move pave e h").contains("too dear")
}

test "no bill is forecast to pass on the last day, when it's too late to sit" {
  var session = Session(1)
  expect play(edit session, "wait 48; ride fenmarch; wait 7; move ease grain")
    .contains("would pass")
  expect play(edit session, "wait").contains("1. ease grain: too late to sit\n")
  expect play(edit session, "sit").starts_with("That takes 2 days, and winter comes in 1 day.")
}

test "the map shows petitions for a road, an easier tax and an open pasture" {
  (town, petition) = each(
    ("Emberley", "pave Emberley-Fenmarch"),
    ("Brackmoor", "ease wool"),
    ("Fenmarch", "open Fenmarch"),
  )

  var session = Session(1)
  rows = play(edit session, "map").lines()
  expect rows.any(row => row.starts_with("  {town} ") and row.ends_with(petition))
}

test "the Speaker is warned before a province stops obeying" {
  var session = Session(1)
  expect not play(edit session, "ride hartvale walk; wait").contains("will defy you")
  expect play(edit session, "offer inchport petition for tax wool; look")
    .contains("Inchport will defy you")
  expect play(edit session, "adjourn").contains("Inchport HAS STOPPED OBEYING.")
}

test "the scouts foretell each ride's days, company and food" {
  var session = Session(1), rides = 0
  for line in session.answer("scout").lines()[2..] {
    [town, pace, days, present, coming, food] = line.words().list() else panic("six columns")
    var trial = copy session
    _ = trial.answer("ride {town} {pace}")
    house = trial.game.house
    rations = trial.game.realm.standing(trial.game.host()).stores.rations
    expect "{days} {present} {coming} {food}"
      == "{house.date.day - 1} {house.roll().size} {house.stragglers()} {rations}"
    rides += 1
  }

  expect rides == 4 * 3
}

test "the scouts report on the bill that's asked for, and say when it's too late to sit" {
  var session = Session(1)
  rows = play(edit session, "move tax wool; wait 56; scout tax wine").lines()
  expect rows[1].ends_with("tax wine")
  in_time = rows[2..].filter(row => not row.ends_with("too late to sit"))
  expect in_time.map(row => row.words().list()[..2].join(" ")) == ["Fenmarch gallop"]
}

test "a sitting follows the order of business, and stops at a bill that can't be put" {
  var session = Session(1)
  text = play(edit session, "move pave e b; move pave e h; move tax cargo; first pave e d; sit")
  expect text.lines().filter(line => line.starts_with("Vote")) == [
    "Vote 1, at Emberley, year 1, day 1: pave Dunwold-Emberley",
    "Vote 2, at Emberley, year 1, day 3: pave Brackmoor-Emberley",
  ]
  expect text.contains("To pave Emberley-Hartvale costs 20 crowns, and the treasury has 0.")
  expect session.game.agenda == [:pave(:kings_ride), :tax(:cargo)]
  expect session.game.house.date.day == 5
}

test "a sitting that runs into winter goes straight on to the record, and keeps its other bills" {
  var session = Session(1)
  text = play(edit session, "wait 48; ride fenmarch; wait 7; move tax cargo; move tax wool; sit")
  parts = text.split_text("\n\n").map(part => "{part.cut('\n').0}")
  expect parts == [
    "Vote 1, at Fenmarch, year 1, day 59: tax cargo",
    "==== THE RECORD OF YEAR 1 ====",
    "== Fenmarch, year 2, day 1 (60 days to winter) ==",
  ]
  expect session.game.agenda == [:tax(:wool)]
}

test "the year has a sixtieth day, and its record follows by itself" {
  var session = Session(1)
  expect play(edit session, "wait 59").contains("year 1, day 60 (1 day to winter)")
  expect play(edit session, "wait").contains("THE RECORD OF YEAR 1")
}

test "a ride tells who fell behind, and a wait tells who caught up" {
  var session = Session(1)
  expect play(edit session, "ride dunwold gallop")
    .contains("Fell behind: Birkett, Blount and Burr of Brackmoor;")
  expect play(edit session, "wait")
    .contains("Joined: Alder, Arkwright and Askew of Ashfell; Birkett,")
}

test "those who leave are listed under their reason" {
  var session = Session(1)
  expect play(edit session, "wait 10").contains("Left for the harvest: Bellwether,")
  expect play(edit session, "wait 8").contains("Left hungry: Dapple,")
}

// What the last column of the roll says of a member.
fn whereabouts(name: Str, roll: Str) -> Text {
  row = roll.lines().first_where(line => line.starts_with("  {name} ")) else panic("no {name}")
  row.words().list()[6..].join(" ")
}

test "the roll tells the hungry who are home from those still on the road" {
  var session = Session(1)
  roll = play(edit session, "wait 16; roll")
  for name in ["Finch", "Flail"] { expect whereabouts(name, roll) == "at home, hungry" }
  for name in ["Dapple", "Frome"] { expect whereabouts(name, roll) == "leaving hungry" }
}

test "a steady member follows parliament to a town 57 leagues from home" {
  var session = Session(1)
  expect whereabouts("Arkwright", play(edit session, "ride dunwold; ride goldcombe; roll"))
    == "PRESENT"
}

test "a long wait gives the reason that members left for, and not what they're doing by its end" {
  var session = Session(1)
  news = rows_in(play(edit session, "wait 33"))

  // Dunwold's members were starved out by day 18, and their harvest only began on day 33.
  expect news.filter(line => line.contains("Dapple")).map(line => line.cut(':').0)
    == ["Left hungry"]
}

test "nobody falls behind a parliament that's standing still" {
  var session = Session(64)
  expect not play(edit session, "wait 22").contains("Fell behind")
}

test "a bill's yearly gain leaves out a defiant province, and its paving" {
  var session = Session(1)
  _ = play(
    edit session,
    "offer hartvale petition for tax wool; move tax wool; move pave e h; sit; adjourn",
  )
  expect session.game.realm.defiant() == [:hartvale]
    and session.game.journal.laws.is_paved(:kings_ride)

  // Eight provinces pay one share of wine, and Goldcombe pays two more.
  expect session.answer("bills").words().list().join(" ").contains("tax wine +10 ")
}

test "neglect still costs more in its fourth year" {
  var session = Session(1)
  _ = play(edit session, "move tax grain; sit")
  for town in ["hartvale", "inchport", "coldhaven", "brackmoor"] {
    _ = play(edit session, "ride {town}; move tax grain; sit")
  }

  record = play(edit session, "adjourn; adjourn; adjourn; adjourn")
  expect record.starts_with("==== THE RECORD OF YEAR 4 ====")
  expect record.contains("Ashfell: DEFIANT, loyalty 0 (neglected -32)")
  expect record.contains("Inchport: DEFIANT, loyalty 25 (neglected -24, taxes +5)")
}

test "once the game is over, no move can be made, but the books can be read" {
  var session = Session(1)
  _ = play(
    edit session,
    "offer dunwold visit for tax wool; move tax wool; sit; move tax wine; adjourn; adjourn; adjourn",
  )
  ended = session.game
  expect ended.ending() == :dissolved
  for line in [
    "ride dunwold",
    "wait",
    "sit",
    "adjourn",
    "move tax cargo",
    "drop tax wine",
    "offer hartvale visit for tax wine",
    "void dunwold",
  ] {
    expect session.answer(line) == guide.after_the_end and session.game == ended
  }

  expect session.answer("why").starts_with("Vote 2,")
  expect session.answer("promises").contains("BROKEN.")
  expect session.answer("record 1").contains("YEAR 1")
}

test "the host's motion can't be withdrawn, and a sitting takes it like any bill" {
  var session = Session(1)
  expect business_in(session.opening()) == ["1. {emberleys_motion}"]
  expect play(edit session, "drop pave emberley-fenmarch")
    == "That's Emberley's motion, and you can't withdraw it.\n"
  expect play(edit session, "drop tax wool") == "That bill isn't in the order of business.\n"

  heading = "Vote 1, at Emberley, year 1, day 1: pave Emberley-Fenmarch\n  Moved by Eames.\n"
  sitting = play(edit session, "sit")
  expect sitting.starts_with("{heading}  Ayes 8: Eames,")
  expect sitting.contains("CARRIED 8-7, with 20 present.\n\n== Emberley, year 1, day 3 ")
  expect sitting.contains("Loyalty 54, heard this year. Petition: granted.")
  expect session.game.realm.treasury == 20 and play(edit session, "why").starts_with(heading)
  expect play(edit session, "sit") == "There's nothing to vote on. Move a bill first.\n"
}

test "a motion that the Speaker has moved too is listed once, and rides on only as their bill" {
  var session = Session(1)
  last: List<Text> = ["1. tax wool: would pass 11-9", "2. {emberleys_motion}"]
  expect business_in(play(edit session, "move tax wool")) == last
  expect business_in(play(edit session, "first pave emberley-fenmarch"))
    == ["1. {emberleys_motion}", "2. tax wool: would pass 11-9"]
  expect business_in(play(edit session, "drop pave emberley-fenmarch")) == last
  expect business_in(play(edit session, "first pave emberley-fenmarch; ride hartvale")) == [
    "1. pave Emberley-Fenmarch: would fail 6-9",
    "2. tax wool: would pass 12-8",
    "3. ease wine, moved by Heriot: would pass 8-5",
  ]
  expect votes_in(play(edit session, "first ease wine; sit")) == [
    "Vote 1, at Hartvale, year 1, day 5: ease wine",
    "  Moved by Heriot.",
    "  CARRIED 8-5, with 20 present.",
    "Vote 2, at Hartvale, year 1, day 7: pave Emberley-Fenmarch",
    "  LOST 7-9, with 21 present.",
    "Vote 3, at Hartvale, year 1, day 9: tax wool",
    "  CARRIED 12-9, with 21 present.",
  ]
}

test "a motion waits for one of the host's members, and isn't put again once it's lost" {
  var session = Session(1)
  expect play(edit session, "ride dunwold gallop").ends_with("No business is waiting. Try bills.\n")
  expect play(edit session, "sit") == "There's nothing to vote on. Move a bill first.\n"
  expect business_in(play(edit session, "wait 2"))
    == ["1. pave Ashfell-Dunwold, moved by Dapple: would fail 8-12"]
  sitting = play(edit session, "sit")
  expect votes_in(sitting) == [
    "Vote 1, at Dunwold, year 1, day 6: pave Ashfell-Dunwold",
    "  Moved by Dapple.",
    "  LOST 8-12, with 25 present.",
  ]
  expect sitting.contains("Loyalty 58, heard this year.") and business_in(sitting) == []
  expect business_in(play(edit session, "move pave ashfell-dunwold"))
    == ["1. pave Ashfell-Dunwold: would fail 8-12"]
}

// Emberley in the second spring, when Brackmoor's and Dunwold's members each bear a grudge.
fn after_two_broken_promises() -> Session {
  var session = Session(1)
  _ = play(
    edit session,
    "offer brackmoor visit for tax wine; offer dunwold visit for tax wine; sit; adjourn",
  )
  session
}

test "a grudge isn't held against a motion, even if the Speaker has moved it too" {
  var session = after_two_broken_promises()
  motion = "pave Brackmoor-Emberley, moved by Eames: would pass 10-6"
  expect business_in(play(edit session, "move tax wool"))
    == ["1. tax wool: would fail 8-12", "2. {motion}"]
  expect play(edit session, "count tax wool").contains("you broke promise 1 (-3)")
  expect business_in(play(edit session, "first pave brackmoor-emberley"))[0] == "1. {motion}"
  expect not play(edit session, "count pave brackmoor-emberley").contains("broke")
  expect play(edit session, "sit").contains("CARRIED 10-6")
  expect not play(edit session, "why 2").contains("broke")
    and play(edit session, "why 3").contains("broke")
}

test "a grudge counts against the same bill where it isn't the motion" {
  var session = after_two_broken_promises()
  bill = "pave brackmoor-emberley"
  scouted =
    play(edit session, "scout {bill}").lines().filter(row => row.starts_with("  Dunwold    walk"))
  count = play(edit session, "ride dunwold walk; count {bill}")
  expect count.contains("you broke promise 2 (-3)")
  expect count.lines()[0].ends_with(" {scouted[0].words().list()[6..].join(" ")}.")
}

test "pledges against a motion defeat it, and may be bought with a bill's repeal" {
  var session = Session(1)
  expect business_in(play(edit session, "ride fenmarch"))
    == ["1. open Fenmarch, moved by Fallow: would pass 8-7"]
  expect play(edit session, "offer fenmarch petition against open fenmarch")
    == "Fenmarch won't pledge against its own petition.\n"
  expect play(edit session, "offer brackmoor visit against open fenmarch").lines() == [
    "  Promise 1, year 1: Bellwether, Birkett, Blount and Burr of Brackmoor",
    "    pledged not to open Fenmarch, in return for a hearing in its town before",
    "    winter. OWED.",
    "Today's count to open Fenmarch: would fail 6-10.",
  ]
  expect play(edit session, "offer brackmoor visit for tax wine")
    == "Brackmoor has struck its bargain for this year.\n"
  expect play(edit session, "offer hartvale petition against tax wine").lines() == [
    "  Promise 2, year 1: Heriot, Hilder, Hogshead and Hurdle of Hartvale pledged",
    "    not to tax wine, in return for a law to ease wine before winter. OWED.",
    "Today's count to tax wine: would fail 6-12.",
  ]
  expect play(edit session, "sit").contains("LOST 6-10, with 18 present.")
  expect prose.unwrap_items(play(edit session, "why")).count("pledged in promise 1 (-5)") == 4
  expect play(edit session, "promises").count("OWED.") == 2
  expect prose.unwrap_items(play(edit session, "adjourn")).count("promise broken -15") == 2
}

test "the scouts report each ride's motion, and otherwise only the Speaker's own first bill" {
  var session = Session(1)
  expect play(edit session, "scout motions").lines() == [
    "The scouts report how the house would stand on arrival.",
    "  To         Pace    Days  Motion                On arrival",
    "  Brackmoor  walk    6     ease wool             would fail 8-9",
    "  Brackmoor  trot    4     ease wool             would fail 7-9",
    "  Brackmoor  gallop  3     ease wool             no quorum, 3-5",
    "  Dunwold    walk    6     pave Ashfell-Dunwold  would fail 8-12",
    "  Dunwold    trot    4     pave Ashfell-Dunwold  would fail 6-12",
    "  Dunwold    gallop  3     none",
    "  Fenmarch   walk    5     open Fenmarch         would pass 13-11",
    "  Fenmarch   trot    3     open Fenmarch         would pass 8-7",
    "  Fenmarch   gallop  2     open Fenmarch         no quorum, 7-2",
    "  Hartvale   walk    6     ease wine             would pass 8-6",
    "  Hartvale   trot    4     ease wine             would pass 8-5",
    "  Hartvale   gallop  3     ease wine             no quorum, 2-4",
  ]
  expect play(edit session, "scout").lines()[1].ends_with("Food")
  expect play(edit session, "move pave e f; scout").lines()[1].ends_with("pave Emberley-Fenmarch")
  expect play(edit session, "wait 59; scout motions")
    == "No town can be reached before winter. Wait, sit or adjourn.\n"
}

test "a bill that settles the motion's subject leaves the host unheard until another vote" {
  var session = Session(1)
  expect business_in(
    play(edit session, "offer brackmoor visit for tax wool; move tax wool; ride brackmoor")
  ) == ["1. tax wool: would pass 11-7", "2. ease wool, moved by Bellwether: would fail 7-9"]
  sitting = play(edit session, "sit")
  expect votes_in(sitting)
    == ["Vote 1, at Brackmoor, year 1, day 5: tax wool", "  CARRIED 11-7, with 18 present."]
  expect sitting.contains("not yet heard this year") and business_in(sitting) == []
  expect sitting.contains("You owe Brackmoor a hearing in its town.")
  expect not play(edit session, "map").contains("Brackmoor*")

  expect play(edit session, "move tax grain; sit").contains("Loyalty 58, heard this year.")
  expect play(edit session, "promises").ends_with("KEPT.\n")
    and play(edit session, "map").contains("Brackmoor*")
}

test "a bill that spends the motion's money leaves the host unheard until another vote" {
  var session = Session(1)
  sitting = play(edit session, "move pave brackmoor-emberley; move pave dunwold-emberley; sit")
  expect sitting.count("CARRIED 10-6") == 2 and not sitting.contains("Moved by")
  expect sitting.contains("Loyalty 54, not yet heard this year.") and business_in(sitting) == []
  expect play(edit session, "move tax wool; sit").contains("Loyalty 54, heard this year.")
}

test "a bill that uses up the last days leaves the host unheard, and its visit broken" {
  var session = Session(1)
  _ = play(
    edit session,
    "wait 5; ride dunwold; wait 6; ride goldcombe; wait 6; ride hartvale; wait 8",
  )

  // Fallow is first on the roll, but is still at the harvest on day 47.
  expect business_in(play(edit session, "ride emberley; ride fenmarch"))
    == ["1. open Fenmarch, moved by Finch: no quorum, 7-2"]
  expect business_in(play(edit session, "wait 2"))
    == ["1. open Fenmarch, moved by Fallow: would pass 13-4"]
  _ = play(edit session, "offer emberley visit for tax wool; wait 7; ride emberley; move tax wool")

  var brought_forward = copy session
  expect play(edit brought_forward, "first pave emberley-fenmarch; sit; promises")
    .ends_with("KEPT.\n")

  sitting = play(edit session, "sit")
  expect votes_in(sitting)
    == ["Vote 1, at Emberley, year 1, day 59: tax wool", "  LOST 10-10, with 20 present."]
  expect sitting.contains("Emberley: DEFIANT, loyalty 17 (neglected -8, promise broken -15,")
  expect business_in(sitting) == ["1. pave Brackmoor-Emberley, moved by Eames: would pass 12-7"]
  expect play(edit session, "promises").ends_with("BROKEN.\n")
}

test "a bill that uses up the quorum leaves the host unheard, and its motion standing" {
  var session = Session(1)
  _ = play(edit session, "wait 5; ride dunwold; wait 6; ride goldcombe; wait 4")
  sitting = play(edit session, "move tax cargo; sit")
  expect votes_in(sitting).size == 2 and sitting.contains("No vote can be held: 13 of 36 present")
  expect sitting.contains("not yet heard this year")
  expect business_in(sitting) == ["1. pave Dunwold-Goldcombe, moved by Gascon: no quorum, 8-2"]
}

test "a sitting goes on to the motion, and grudges count only in the vote before it" {
  var session = after_two_broken_promises()
  expect votes_in(play(edit session, "move tax wool; sit")) == [
    "Vote 2, at Emberley, year 2, day 1: tax wool",
    "  LOST 8-12, with 20 present.",
    "Vote 3, at Emberley, year 2, day 3: pave Brackmoor-Emberley",
    "  Moved by Eames.",
    "  CARRIED 10-6, with 20 present.",
  ]
}

const pause = "The order of business has changed, so the sitting pauses. Say sit to go on.\n"

test "a sitting pauses before a bill that would now pass, in time to bargain against it" {
  var session = Session(1)
  motion = "pave Dunwold-Goldcombe, moved by Gascon"
  expect business_in(play(edit session, "ride dunwold; ride goldcombe; move tax cargo"))[1]
    == "2. {motion}: would fail 6-7"
  sitting = play(edit session, "sit")
  expect sitting.ends_with("\n\n{pause}\n{play(edit session, "look")}")
  expect session.game.house.date.day == 12 and session.game.realm.treasury == 40
  expect business_in(sitting) == ["1. {motion}: would pass 8-7"]
  expect votes_in(play(edit session, "offer dunwold visit against pave dunwold-goldcombe; sit"))
    == [
      "Vote 2, at Goldcombe, year 1, day 12: pave Dunwold-Goldcombe",
      "  Moved by Gascon.",
      "  LOST 4-11, with 19 present.",
    ]
}

test "a sitting pauses before a bill that would now fail, and the next sit takes it" {
  var session = Session(1)
  motion = "pave Emberley-Fenmarch, moved by Eames"
  expect business_in(play(edit session, "ride brackmoor gallop; ride emberley; move tax wool"))[1]
    == "2. {motion}: would pass 9-8"
  sitting = play(edit session, "sit")
  expect sitting.contains(pause) and business_in(sitting) == ["1. {motion}: would fail 9-10"]
  expect votes_in(play(edit session, "sit")) == [
    "Vote 2, at Emberley, year 1, day 10: pave Emberley-Fenmarch",
    "  Moved by Eames.",
    "  LOST 9-10, with 24 present.",
  ]
}

test "a changed margin alone doesn't pause a sitting" {
  var session = Session(1)
  expect business_in(play(edit session, "ride brackmoor; move tax cargo"))[1]
    .ends_with("would fail 7-9")
  sitting = play(edit session, "sit")
  expect votes_in(sitting).last() == "  LOST 8-9, with 21 present." and not sitting.contains(pause)
}

test "a later bill that can't be put is refused as such, even if its majority has turned" {
  (moves, before, refusal, after) = each(
    ("wait 12; move tax grain", "would pass 8-4", "No vote can be held", "no quorum, 6-3"),
    ("wait 12; move tax wool; move pave e b", "would fail 6-6", "No vote can be held", "5-4"),
    ("sit; ride b; move pave e b; move pave e d", "would pass 7-6", "costs 20", "too dear, 7-7"),
  )

  var session = Session(1)
  expect business_in(play(edit session, moves))[1].ends_with(before)
  sitting = play(edit session, "sit")
  expect sitting.contains(refusal) and not sitting.contains(pause)
  expect business_in(sitting)[0].ends_with(after)
}

const adjourn_in_full = "To end the year, say adjourn in full.\n"
const quit_in_full = "To leave the game, say quit in full.\n"

test "adjourn and quit have to be typed in full" {
  var session = Session(1)
  expect play(edit session, "a") == adjourn_in_full
    and play(edit session, "adjour") == adjourn_in_full
  expect play(edit session, "q") == quit_in_full and play(edit session, "qui now") == quit_in_full
  expect session == Session(1)
  expect play(edit session, "adjourn").starts_with("==== THE RECORD OF YEAR 1 ====")
  expect play(edit session, "quit") == "The Speaker dismounts.\n" and session.has_quit
}

test "adjourn and quit have to be typed in full even once the game is over" {
  var session = Session(1)
  expect play(edit session, "adjourn; adjourn; adjourn").ends_with(guide.after_the_end)
  expect play(edit session, "A") == adjourn_in_full and play(edit session, "Q") == quit_in_full
  expect not session.has_quit
  expect play(edit session, "QUIT") == "The Speaker dismounts.\n" and session.has_quit
}

test "no command that's cut short ends the year or leaves the game" {
  verb = each(commands.Verb.all)
  var start = Session(1)
  _ = play(edit start, each("look", "adjourn; adjourn; adjourn"))
  for size in 1..verb.name.size {
    for rest in ["", " ", " now", " 2", " dunwold", " tax wool"] {
      for word in [verb.name[..size].lower_ascii(), verb.name[..size].upper_ascii()] {
        var session = copy start
        _ = session.answer(word + rest)
        expect not session.has_quit and session.game.records.size == start.game.records.size
      }
    }
  }
}

test "the map ends with the fences and paving that are defied, just when there are any" {
  var session = Session(1)
  expect play(edit session, "sit; adjourn; map").ends_with(" a year coming in.\n")
  expect play(edit session, "adjourn; map").lines().last_items(3) == [
    "  Treasury: 126 of the Hall's 700 crowns, and 34 a year coming in.",
    "  Defied, but still the law: Fenmarch's fences, Goldcombe's fences and the",
    "    Emberley-Fenmarch paving.",
  ]
}

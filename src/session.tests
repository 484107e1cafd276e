import ./screen { business_in, rows_in, votes_in }

// How the order of business lists the motion as seed 1 opens.
pub const emberleys_motion = "pave Emberley-Fenmarch, moved by Eames: would pass 8-7"

// Answers lines that are separated by semicolons, and returns the last answer.
pub fn play(edit session: Session, lines: Str) -> Text {
  var last = ""
  for line in lines.split(';') { last = session.answer(line) }
  last
}

test "the route determines the majority, just as the scouts foretell" {
  var session = Session(1)
  _ = session.answer("move tax wool")
  var verdicts = Set<Text>()
  for line in session.answer("scout").lines() {
    [town, pace, _, present, _, _, "would", fate, tally] = line.words().list() else continue
    var trial = copy session
    _ = trial.answer("ride {town} {pace}")
    verdict = if fate == "pass" { "CARRIED" } else { "LOST" }
    expect trial.answer("sit").contains("  {verdict} {tally}, with {present} present.\n")
    verdicts.add(verdict)
  }

  expect verdicts.size == 2
}

test "a road that can't be paid for isn't forecast to pass" {
  var session = Session(1)
  expect play(edit session, "move pave e b; move pave e d; sit; move pave e h").contains("too dear")
}

test "no bill is forecast to pass on the last day, when it's too late to sit" {
  var session = Session(1)
  expect play(edit session, "wait 48; ride fenmarch; wait 7; move ease grain")
    .contains("would pass")
  expect play(edit session, "wait").contains("1. ease grain: too late to sit\n")
  expect play(edit session, "sit").starts_with("That takes 2 days, and winter comes in 1 day.")
}

test "the map shows petitions for a road, an easier tax and an open pasture" {
  (town, petition) = each(
    ("Emberley", "pave Emberley-Fenmarch"),
    ("Brackmoor", "ease wool"),
    ("Fenmarch", "open Fenmarch"),
  )

  var session = Session(1)
  rows = play(edit session, "map").lines()
  expect rows.any(row => row.starts_with("  {town} ") and row.ends_with(petition))
}

test "the Speaker is warned before a province stops obeying" {
  var session = Session(1)
  expect not play(edit session, "ride hartvale walk; wait").contains("will defy you")
  expect play(edit session, "offer inchport petition for tax wool; look")
    .contains("Inchport will defy you")
  expect play(edit session, "adjourn").contains("Inchport HAS STOPPED OBEYING.")
}

test "the scouts foretell each ride's days, company and food" {
  var session = Session(1), rides = 0
  for line in session.answer("scout").lines()[2..] {
    [town, pace, days, present, coming, food] = line.words().list() else panic("six columns")
    var trial = copy session
    _ = trial.answer("ride {town} {pace}")
    house = trial.game.house
    rations = trial.game.realm.standing(trial.game.host()).stores.rations
    expect "{days} {present} {coming} {food}"
      == "{house.date.day - 1} {house.roll().size} {house.stragglers()} {rations}"
    rides += 1
  }

  expect rides == 4 * 3
}

test "the scouts report on the bill that's asked for, and say when it's too late to sit" {
  var session = Session(1)
  rows = play(edit session, "move tax wool; wait 56; scout tax wine").lines()
  expect rows[1].ends_with("tax wine")
  in_time = rows[2..].filter(row => not row.ends_with("too late to sit"))
  expect in_time.map(row => row.words().list()[..2].join(" ")) == ["Fenmarch gallop"]
}

test "the year has a sixtieth day, and its record follows by itself" {
  var session = Session(1)
  expect play(edit session, "wait 59").contains("year 1, day 60 (1 day to winter)")
  expect play(edit session, "wait").contains("THE RECORD OF YEAR 1")
}

test "a ride tells who fell behind, and a wait tells who caught up" {
  var session = Session(1)
  expect play(edit session, "ride dunwold gallop")
    .contains("Fell behind: Birkett, Blount and Burr of Brackmoor;")
  expect play(edit session, "wait")
    .contains("Joined: Alder, Arkwright and Askew of Ashfell; Birkett,")
}

test "those who leave are listed under their reason" {
  var session = Session(1)
  expect play(edit session, "wait 10").contains("Left for the harvest: Bellwether,")
  expect play(edit session, "wait 8").contains("Left hungry: Dapple,")
}

// What the last column of the roll says of a member.
fn whereabouts(name: Str, roll: Str) -> Text {
  row = roll.lines().first_where(line => line.starts_with("  {name} ")) else panic("no {name}")
  row.words().list()[6..].join(" ")
}

test "the roll tells the hungry who are home from those still on the road" {
  var session = Session(1)
  roll = play(edit session, "wait 16; roll")
  for name in ["Finch", "Flail"] { expect whereabouts(name, roll) == "at home, hungry" }
  for name in ["Dapple", "Frome"] { expect whereabouts(name, roll) == "leaving hungry" }
}

test "a steady member follows parliament to a town 57 leagues from home" {
  var session = Session(1)
  expect whereabouts("Arkwright", play(edit session, "ride dunwold; ride goldcombe; roll"))
    == "PRESENT"
}

test "a long wait gives the reason that members left for, and not what they're doing by its end" {
  var session = Session(1)
  news = rows_in(play(edit session, "wait 33"))

  // Dunwold's members were starved out by day 18, and their harvest only began on day 33.
  expect news.filter(line => line.contains("Dapple")).map(line => line.cut(':').0)
    == ["Left hungry"]
}

test "nobody falls behind a parliament that's standing still" {
  var session = Session(64)
  expect not play(edit session, "wait 22").contains("Fell behind")
}

test "a bill's yearly gain leaves out a defiant province, and its paving" {
  var session = Session(1)
  _ = play(
    edit session,
    "offer hartvale petition for tax wool; move tax wool; move pave e h; sit; adjourn",
  )
  expect session.game.realm.defiant() == [:hartvale]
    and session.game.journal.laws.is_paved(:kings_ride)

  // Eight provinces pay one share of wine, and Goldcombe pays two more.
  expect session.answer("bills").words().list().join(" ").contains("tax wine +10 ")
}

test "neglect still costs more in its fourth year" {
  var session = Session(1)
  _ = play(edit session, "move tax grain; sit")
  for town in ["hartvale", "inchport", "coldhaven", "brackmoor"] {
    _ = play(edit session, "ride {town}; move tax grain; sit")
  }

  record = play(edit session, "adjourn; adjourn; adjourn; adjourn")
  expect record.starts_with("==== THE RECORD OF YEAR 4 ====")
  expect record.contains("Ashfell: DEFIANT, loyalty 0 (neglected -32)")
  expect record.contains("Inchport: DEFIANT, loyalty 25 (neglected -24, taxes +5)")
}

test "once the game is over, no move can be made, but the books can be read" {
  var session = Session(1)
  _ = play(
    edit session,
    "offer dunwold visit for tax wool; move tax wool; sit; move tax wine; adjourn; adjourn; adjourn",
  )
  ended = session.game
  expect ended.ending() == :dissolved
  for line in [
    "ride dunwold",
    "wait",
    "sit",
    "adjourn",
    "move tax cargo",
    "drop tax wine",
    "offer hartvale visit for tax wine",
    "void dunwold",
  ] {
    expect session.answer(line) == guide.after_the_end and session.game == ended
  }

  expect session.answer("why").starts_with("Vote 2,")
  expect session.answer("promises").contains("BROKEN.")
  expect session.answer("record 1").contains("YEAR 1")
}

test "the scouts report each ride's motion, and otherwise only the Speaker's own first bill" {
  var session = Session(1)
  expect play(edit session, "scout motions").lines() == [
    "The scouts report how the house would stand on arrival.",
    "  To         Pace    Days  Motion                On arrival",
    "  Brackmoor  walk    6     ease wool             would fail 8-9",
    "  Brackmoor  trot    4     ease wool             would fail 7-9",
    "  Brackmoor  gallop  3     ease wool             no quorum, 3-5",
    "  Dunwold    walk    6     pave Ashfell-Dunwold  would fail 8-12",
    "  Dunwold    trot    4     pave Ashfell-Dunwold  would fail 6-12",
    "  Dunwold    gallop  3     none",
    "  Fenmarch   walk    5     open Fenmarch         would pass 13-11",
    "  Fenmarch   trot    3     open Fenmarch         would pass 8-7",
    "  Fenmarch   gallop  2     open Fenmarch         no quorum, 7-2",
    "  Hartvale   walk    6     ease wine             would pass 8-6",
    "  Hartvale   trot    4     ease wine             would pass 8-5",
    "  Hartvale   gallop  3     ease wine             no quorum, 2-4",
  ]
  expect play(edit session, "scout").lines()[1].ends_with("Food")
  expect play(edit session, "move pave e f; scout").lines()[1].ends_with("pave Emberley-Fenmarch")
  expect play(edit session, "wait 59; scout motions")
    == "No town can be reached before winter. Wait, sit or adjourn.\n"
}

const adjourn_in_full = "To end the year, say adjourn in full.\n"
const quit_in_full = "To leave the game, say quit in full.\n"

test "adjourn and quit have to be typed in full" {
  var session = Session(1)
  expect play(edit session, "a") == adjourn_in_full
    and play(edit session, "adjour") == adjourn_in_full
  expect play(edit session, "q") == quit_in_full and play(edit session, "qui now") == quit_in_full
  expect session == Session(1)
  expect play(edit session, "adjourn").starts_with("==== THE RECORD OF YEAR 1 ====")
  expect play(edit session, "quit") == "The Speaker dismounts.\n" and session.has_quit
}

test "adjourn and quit have to be typed in full even once the game is over" {
  var session = Session(1)
  expect play(edit session, "adjourn; adjourn; adjourn").ends_with(guide.after_the_end)
  expect play(edit session, "A") == adjourn_in_full and play(edit session, "Q") == quit_in_full
  expect not session.has_quit
  expect play(edit session, "QUIT") == "The Speaker dismounts.\n" and session.has_quit
}

test "no command that's cut short ends the year or leaves the game" {
  verb = each(commands.Verb.all)
  var start = Session(1)
  _ = play(edit start, each("look", "adjourn; adjourn; adjourn"))
  for size in 1..verb.name.size {
    for rest in ["", " ", " now", " 2", " dunwold", " tax wool"] {
      for word in [verb.name[..size].lower_ascii(), verb.name[..size].upper_ascii()] {
        var session = copy start
        _ = session.answer(word + rest)
        expect not session.has_quit and session.game.records.size == start.game.records.size
      }
    }
  }
}

test "the map ends with the fences and paving that are defied, just when there are any" {
  var session = Session(1)
  expect play(edit session, "sit; adjourn; map").ends_with(" a year coming in.\n")
  expect play(edit session, "adjourn; map").lines().last_items(3) == [
    "  Treasury: 126 of the Hall's 700 crowns, and 34 a year coming in.",
    "  Defied, but still the law: Fenmarch's fences, Goldcombe's fences and the",
    "    Emberley-Fenmarch paving.",
  ]
}

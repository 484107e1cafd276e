// What the scouts, the order of business and the list of bills foretell.
import ../session { Session, play }

test "the route determines the majority, just as the scouts foretell" {
  var session = Session(1)
  _ = session.answer("move tax wool")
  var verdicts = Set<Text>()
  for line in session.answer("scout").lines() {
    [town, pace, _, present, _, _, "would", fate, tally] = line.words().list() else continue
    var trial = copy session
    _ = trial.answer("ride {town} {pace}")
    verdict = if fate == "pass" { "CARRIED" } else { "LOST" }
    expect trial.answer("sit").contains("  {verdict} {tally}, with {present} present.\n")
    verdicts.add(verdict)
  }

  expect verdicts.size == 2
}

test "the scouts foretell each ride's days, company and food" {
  var session = Session(1), rides = 0
  for line in session.answer("scout").lines()[2..] {
    [town, pace, days, present, coming, food] = line.words().list() else panic("six columns")
    var trial = copy session
    _ = trial.answer("ride {town} {pace}")
    house = trial.game.house
    rations = trial.game.realm.standing(trial.game.host()).stores.rations
    expect "{days} {present} {coming} {food}"
      == "{house.date.day - 1} {house.roll().size} {house.stragglers()} {rations}"
    rides += 1
  }

  expect rides == 4 * 3
}

test "the scouts report on the bill that's asked for, and say when it's too late to sit" {
  var session = Session(1)
  rows = play(edit session, "move tax wool; wait 56; scout tax wine").lines()
  expect rows[1].ends_with("tax wine")
  in_time = rows[2..].filter(row => not row.ends_with("too late to sit"))
  expect in_time.map(row => row.words().list()[..2].join(" ")) == ["Fenmarch gallop"]
}

test "the scouts report each ride's motion, and otherwise only the Speaker's own first bill" {
  var session = Session(1)
  expect play(edit session, "scout motions").lines() == [
    "The scouts report how the house would stand on arrival.",
    "  To         Pace    Days  Motion                On arrival",
    "  Brackmoor  walk    6     ease wool             would fail 8-9",
    "  Brackmoor  trot    4     ease wool             would fail 7-9",
    "  Brackmoor  gallop  3     ease wool             no quorum, 3-5",
    "  Dunwold    walk    6     pave Ashfell-Dunwold  would fail 8-12",
    "  Dunwold    trot    4     pave Ashfell-Dunwold  would fail 6-12",
    "  Dunwold    gallop  3     none",
    "  Fenmarch   walk    5     open Fenmarch         would pass 13-11",
    "  Fenmarch   trot    3     open Fenmarch         would pass 8-7",
    "  Fenmarch   gallop  2     open Fenmarch         no quorum, 7-2",
    "  Hartvale   walk    6     ease wine             would pass 8-6",
    "  Hartvale   trot    4     ease wine             would pass 8-5",
    "  Hartvale   gallop  3     ease wine             no quorum, 2-4",
  ]
  expect play(edit session, "scout").lines()[1].ends_with("Food")
  expect play(edit session, "move pave e f; scout").lines()[1].ends_with("pave Emberley-Fenmarch")
  expect play(edit session, "wait 59; scout motions")
    == "No town can be reached before winter. Wait, sit or adjourn.\n"
}

test "a road that can't be paid for isn't forecast to pass" {
  var session = Session(1)
  expect play(edit session, "move pave e b; move pave e d; sit; move pave e h").contains("too dear")
}

test "no bill is forecast to pass on the last day, when it's too late to sit" {
  var session = Session(1)
  expect play(edit session, "wait 48; ride fenmarch; wait 7; move ease grain")
    .contains("would pass")
  expect play(edit session, "wait").contains("1. ease grain: too late to sit\n")
  expect play(edit session, "sit").starts_with("That takes 2 days, and winter comes in 1 day.")
}

test "a bill's yearly gain leaves out a defiant province, and its paving" {
  var session = Session(1)
  _ = play(
    edit session,
    "offer hartvale petition for tax wool; move tax wool; move pave e h; sit; adjourn",
  )
  expect session.game.realm.defiant() == [:hartvale]
    and session.game.journal.laws.is_paved(:kings_ride)

  // Eight provinces pay one share of wine, and Goldcombe pays two more.
  expect session.answer("bills").words().list().join(" ").contains("tax wine +10 ")
}

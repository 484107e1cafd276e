// What the map, the warnings and the yearly record say of the provinces.
import ../session { Session, play }

test "the map shows petitions for a road, an easier tax and an open pasture" {
  (town, petition) = each(
    ("Emberley", "pave Emberley-Fenmarch"),
    ("Brackmoor", "ease wool"),
    ("Fenmarch", "open Fenmarch"),
  )

  var session = Session(1)
  rows = play(edit session, "map").lines()
  expect rows.any(row => row.starts_with("  {town} ") and row.ends_with(petition))
}

test "the map ends with the fences and paving that are defied, just when there are any" {
  var session = Session(1)
  expect play(edit session, "sit; adjourn; map").ends_with(" a year coming in.\n")
  expect play(edit session, "adjourn; map").lines().last_items(3) == [
    "  Treasury: 126 of the Hall's 700 crowns, and 34 a year coming in.",
    "  Defied, but still the law: Fenmarch's fences, Goldcombe's fences and the",
    "    Emberley-Fenmarch paving.",
  ]
}

test "the Speaker is warned before a province stops obeying" {
  var session = Session(1)
  expect not play(edit session, "ride hartvale walk; wait").contains("will defy you")
  expect play(edit session, "offer inchport petition for tax wool; look")
    .contains("Inchport will defy you")
  expect play(edit session, "adjourn").contains("Inchport HAS STOPPED OBEYING.")
}

test "the year has a sixtieth day, and its record follows by itself" {
  var session = Session(1)
  expect play(edit session, "wait 59").contains("year 1, day 60 (1 day to winter)")
  expect play(edit session, "wait").contains("THE RECORD OF YEAR 1")
}

test "neglect still costs more in its fourth year" {
  var session = Session(1)
  _ = play(edit session, "move tax grain; sit")
  for town in ["hartvale", "inchport", "coldhaven", "brackmoor"] {
    _ = play(edit session, "ride {town}; move tax grain; sit")
  }

  record = play(edit session, "adjourn; adjourn; adjourn; adjourn")
  expect record.starts_with("==== THE RECORD OF YEAR 4 ====")
  expect record.contains("Ashfell: DEFIANT, loyalty 0 (neglected -32)")
  expect record.contains("Inchport: DEFIANT, loyalty 25 (neglected -24, taxes +5)")
}

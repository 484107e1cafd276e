// Taking back a promise.
import ../prose
import ../screen { business_in }
import ../session { Session, emberleys_motion, play }

fn struck(town: Str) -> Text { "Your promise to {town} is struck from the book.\n" }

test "a void undoes its bargain, and shows the order of business" {
  var session = Session(1)
  agenda = play(edit session, "move tax wine")
  before = session.game
  expect business_in(agenda) == ["1. tax wine: would fail 7-13", "2. {emberleys_motion}"]
  expect play(edit session, "offer dunwold {each("visit", "petition")} for tax wine")
    .ends_with("would fail 10-10.\n")
  expect play(edit session, "void dunwold") == struck("Dunwold") + agenda
  expect play(edit session, "promises") == "The book of promises is blank.\n"
    and session.game == before
}

test "a void needs a town that's owed something, which may then bargain again" {
  var session = Session(1)
  expect play(edit session, "void").starts_with("Which province? Say Ashfell,")
  expect play(edit session, "void paris") == "The clerk knows of no such province. Try help.\n"
  expect play(edit session, "void dunwold") == "You owe Dunwold nothing.\n"
  expect play(edit session, "offer dunwold visit for tax wine; void brackmoor")
    == "You owe Brackmoor nothing.\n"
  expect play(edit session, "void dunwold; void dunwold") == "You owe Dunwold nothing.\n"
  expect play(edit session, "offer dunwold petition for tax wool").ends_with("would pass 12-8.\n")
  expect play(edit session, "promises").lines() == [
    "  Promise 1, year 1: Dapple, Dibble, Dorling and Drage of Dunwold pledged to",
    "    tax wool, in return for a law to pave Ashfell-Dunwold before winter. OWED.",
  ]
}

test "the promises after a voided one move up a number" {
  var session = Session(1)
  _ = play(edit session, "offer brackmoor visit for tax wine; offer dunwold visit for tax wine")
  _ = play(edit session, "offer hartvale petition against tax wine; void dunwold")
  expect play(edit session, "promises").lines() == [
    "  Promise 1, year 1: Bellwether, Birkett, Blount and Burr of Brackmoor",
    "    pledged to tax wine, in return for a hearing in its town before winter.",
    "    OWED.",
    "  Promise 2, year 1: Heriot, Hilder, Hogshead and Hurdle of Hartvale pledged",
    "    not to tax wine, in return for a law to ease wine before winter. OWED.",
  ]
  expect play(edit session, "offer fenmarch visit for tax wool").starts_with("  Promise 3, year 1:")
}

test "voided pledges don't sway the vote" {
  var session = Session(1), plain = Session(1)
  expect play(edit session, "offer fenmarch visit against pave e f").ends_with("would fail 4-9.\n")
  sitting = play(edit session, "void fenmarch; sit")
  expect sitting.contains("CARRIED 8-7") and sitting == play(edit plain, "sit")
}

test "a promise can be voided from afar, after a vote on another bill, and costs nothing" {
  var session = Session(1)
  _ = play(
    edit session,
    "offer brackmoor visit for tax wine; offer dunwold visit for tax wine; sit",
  )
  expect play(edit session, "ride hartvale; ride inchport; void brackmoor")
    .starts_with(struck("Brackmoor"))
  record = play(edit session, "adjourn")
  expect record.contains("Brackmoor: pays 6, loyalty 50 (neglected -8)\n")
  expect record.contains("Dunwold: pays 6, loyalty 35 (neglected -8, promise broken -15)\n")
  expect play(edit session, "promises").starts_with("  Promise 1, year 1: Dapple,")
}

test "a promise that's been kept or broken can't be voided" {
  var session = Session(1)
  _ = play(edit session, "offer brackmoor visit for tax wine; offer dunwold visit for tax wine")
  expect play(edit session, "ride brackmoor; sit; void brackmoor") == "You owe Brackmoor nothing.\n"
  expect play(edit session, "adjourn; void dunwold") == "You owe Dunwold nothing.\n"
  expect session.game.book.entries.map(promise => promise.status) == [:kept, :broken]
}

test "voiding this year's promise leaves last year's, and its grudge" {
  var session = Session(1)
  book = play(edit session, "offer dunwold visit for tax wine; adjourn; promises")
  expect play(edit session, "move tax wool; offer dunwold visit for tax wool")
    .ends_with("pass 11-9.\n")
  expect business_in(play(edit session, "void dunwold"))[0] == "1. tax wool: would fail 8-12"
  expect play(edit session, "promises") == book and book.ends_with("BROKEN.\n")

  // A vote that counts the old grudge doesn't hold the Speaker to a new promise.
  expect play(edit session, "offer dunwold visit for tax wine; sit; why 1")
    .contains("broke promise 1")
  expect play(edit session, "void dunwold").starts_with(struck("Dunwold"))
}

test "a promise stands once a vote has counted its pledges, however they or the bill fared" {
  (town, terms, verdict) = each(
    ("Dunwold", "visit for tax wool", "CARRIED 12-8"),
    ("Dunwold", "petition against tax wool", "LOST 8-12"),
    ("Brackmoor", "visit against tax wool", "CARRIED 11-9"),  // These pledges change no vote.
  )

  var session = Session(1)
  expect play(edit session, "sit; move tax wool; offer {town} {terms}; sit").contains(verdict)
  before = session.game
  expect play(edit session, "void {town}")
    == "{town}'s pledges were counted in vote 2, so your promise stands.\n"
  expect session.game == before
}

test "a vote on the pledged bill is no bar, if it came before the bargain or without its members" {
  var session = Session(1)
  _ = play(
    edit session,
    each(
      "move tax wine; sit; offer brackmoor visit for tax wine",
      // They're at the shearing.
      "offer brackmoor visit for tax wine; wait 10; move tax wine; sit",
    ),
  )
  expect session.game.journal.votes[0].bill == :tax(:wine)
  expect play(edit session, "void brackmoor").starts_with(struck("Brackmoor"))
}

test "a past vote names the same promise after that has moved up a number" {
  var session = Session(1)
  _ = play(edit session, "offer brackmoor visit for tax cargo; offer dunwold visit for tax wine")
  why = prose.unwrap_items(play(edit session, "move tax wine; sit; why 1"))
  expect why.count("pledged in promise 2 (+5)") == 4
  expect prose.unwrap_items(
    play(edit session, "void brackmoor; offer hartvale visit for tax wool; why 1")
  ) == why.replace("promise 2", "promise 1")
}

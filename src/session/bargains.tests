// Offers: when they are refused, and how the book words them.
import ../session { Session, play }

fn out_of_reach(town: Str) -> Text {
  "Parliament can't reach {town} in time to sit there before winter.\n"
}

test "a visit that's too far off is refused, and the province may still bargain" {
  var session = Session(1)

  // Ashfell and Emberley are each three days' gallop away. These are days 56 and 57.
  expect play(edit session, "wait 50; ride brackmoor; wait; offer ashfell visit for tax wine")
    .starts_with("  Promise 1, year 1: Abney, Arkwright and Askew of Ashfell pledged")
  expect play(edit session, "wait; offer emberley visit for tax wine") == out_of_reach("Emberley")
  expect play(edit session, "offer emberley petition for tax wine")
    .starts_with("  Promise 2, year 1: Eames, Egerton, Elwes and Everard of Emberley pledged")

  // Any other refusal comes first.
  expect play(edit session, "offer ashfell visit for tax wine")
    == "Ashfell has struck its bargain for this year.\n"
  expect play(edit session, "offer goldcombe visit for tax wine")
    == "No member for Goldcombe is here to bargain with.\n"
}

test "paving can bring a visit within reach" {
  var session = Session(1)
  _ = play(
    edit session,
    "move pave brackmoor-emberley; sit; ride brackmoor; wait 33; ride emberley; wait 13",
  )
  expect play(edit session, "offer dunwold visit for tax wine") == out_of_reach("Dunwold")
  expect play(edit session, "offer brackmoor visit for tax wine")
    .starts_with("  Promise 1, year 1: Bellwether and Birkett of Brackmoor")
}

test "each ride on the way to a visit takes whole days" {
  var session = Session(1)
  _ = play(edit session, "wait 20; ride dunwold; ride goldcombe; wait 21")

  // There are eight days for 75 leagues, but the three roads take three days each.
  expect play(edit session, "offer brackmoor visit for tax wine") == out_of_reach("Brackmoor")
  expect play(edit session, "promises") == "The book of promises is blank.\n"
  expect play(edit session, "offer dunwold visit for tax wine")
    .starts_with("  Promise 1, year 1: Dapple and Dorling of Dunwold pledged")
}

test "a bill can't be bought with its own repeal, and the province may still bargain" {
  var session = Session(1)
  expect play(edit session, "offer brackmoor petition for tax wool")
    == "The house can't both tax wool and ease wool in one year.\n"
  expect play(edit session, "promises") == "The book of promises is blank.\n"
  expect play(edit session, "offer brackmoor petition for ease wool")
    .contains("pledged to ease wool, in return for a law to ease wool before winter.")
  expect play(edit session, "offer hartvale petition for tax wool")
    .ends_with("Today's count to tax wool: would pass 11-9.\n")
}

test "pledges for one road can't be bought with another, without the money for both" {
  var session = Session(1)
  offer = "offer dunwold petition for pave dunwold-emberley"
  expect play(edit session, "offer hartvale petition for pave d e").starts_with("  Promise 1,")
  expect play(edit session, offer).starts_with("  Promise 2,") and session.game.realm.treasury == 40
  _ = play(edit session, "void dunwold; sit")
  before = session.game
  expect play(edit session, offer)
    == "There isn't the money both to pave Dunwold-Emberley and to pave\nAshfell-Dunwold.\n"
  expect session.game == before

  // One road is enough for the petition itself, for pledges against, and for a visit.
  terms = each("petition for pave a d", "petition against pave d e", "visit for pave d e")
  expect play(edit session, "offer dunwold {terms}").starts_with("  Promise 2,")
}

test "pledges for one bill can't be bought with another law, without the days for both" {
  var session = Session(1)
  offer = "offer brackmoor petition for tax wine"
  expect play(edit session, "wait 50; ride brackmoor; wait 2; {offer}").starts_with("  Promise 1,")
  expect play(edit session, "void brackmoor; wait").contains("(3 days to winter)")
  before = session.game
  expect play(edit session, offer) == "There isn't time both to tax wine and to ease wool.\n"
  expect play(edit session, "offer brackmoor petition for tax wool")
    == "The house can't both tax wool and ease wool in one year.\n"
  expect session.game == before
  expect play(edit session, "offer brackmoor petition {each("for ease wool", "against tax wine")}")
    .starts_with("  Promise 1,")
}

test "if both the days and the money are short, the refusal names the days" {
  var session = Session(1)
  _ = play(edit session, "sit; wait 50; ride dunwold; wait")
  expect session.game.realm.treasury == 20 and session.game.house.date.day == 58
  expect play(edit session, "offer dunwold petition for pave dunwold-emberley")
    == "There isn't time both to pave Dunwold-Emberley and to pave Ashfell-Dunwold.\n"
}

test "the book and the reminder say that a visit is a hearing, which a sitting may not be" {
  var session = Session(1)
  expect play(
    edit session,
    "offer brackmoor visit for tax wool; move tax wool; ride brackmoor; sit",
  ).contains("  You owe Brackmoor a hearing in its town.\n")
  expect play(edit session, "adjourn; promises").lines() == [
    "  Promise 1, year 1: Bellwether, Birkett, Blount and Burr of Brackmoor",
    "    pledged to tax wool, in return for a hearing in its town before winter.",
    "    BROKEN.",
  ]
}

// In each case, the refusal that's expected and a later one both apply.
test "an offer is refused for its bill first, then its province, and then its price" {
  spent = "move pave e b; move pave e d; sit"
  bargained = "offer dunwold visit for tax wine"
  (moves, offer, refusal) = each(
    ("wait 59", "inchport visit for open dunwold", "A bill to open Dunwold would change nothing."),
    ("{spent}; wait 55", "emberley visit for pave a d", "Nobody will bargain now,"),
    ("{bargained}; {spent}", "dunwold visit for pave a d", "To pave Ashfell-Dunwold costs"),
    ("{spent}", "emberley petition for pave a d", "To pave Ashfell-Dunwold costs"),
    ("{bargained}; wait 32", "dunwold visit for tax wine", "Dunwold has struck its bargain"),
    ("wait 27", "emberley visit for tax wine", "No member for Emberley is here"),
    ("sit; wait 50; ride b", "emberley visit for tax wine", "Parliament has already come"),
    ("wait 50; ride b; wait 2", "emberley visit against pave e f", "Parliament can't reach"),
    ("move tax wool; sit; wait 48; ride b; wait", "b petition for tax wine", "The house voted"),
    ("{spent}; wait 53", "emberley petition for tax wine", "To pave Emberley-Fenmarch costs"),
  )

  var session = Session(1)
  expect play(edit session, "{moves}; offer {offer}").starts_with(refusal)
}

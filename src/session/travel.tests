// What the news and the roll say of the members as they come and go.
import ../screen { rows_in }
import ../session { Session, play }

// What the last column of the roll says of a member.
fn whereabouts(name: Str, roll: Str) -> Text {
  row = roll.lines().first_where(line => line.starts_with("  {name} ")) else panic("no {name}")
  row.words().list()[6..].join(" ")
}

test "a ride tells who fell behind, and a wait tells who caught up" {
  var session = Session(1)
  expect play(edit session, "ride dunwold gallop")
    .contains("Fell behind: Birkett, Blount and Burr of Brackmoor;")
  expect play(edit session, "wait")
    .contains("Joined: Alder, Arkwright and Askew of Ashfell; Birkett,")
}

test "those who leave are listed under their reason" {
  var session = Session(1)
  expect play(edit session, "wait 10").contains("Left for the harvest: Bellwether,")
  expect play(edit session, "wait 8").contains("Left hungry: Dapple,")
}

test "a long wait gives the reason that members left for, and not what they're doing by its end" {
  var session = Session(1)
  news = rows_in(play(edit session, "wait 33"))

  // Dunwold's members were starved out by day 18, and their harvest only began on day 33.
  expect news.filter(line => line.contains("Dapple")).map(line => line.cut(':').0)
    == ["Left hungry"]
}

test "nobody falls behind a parliament that's standing still" {
  var session = Session(64)
  expect not play(edit session, "wait 22").contains("Fell behind")
}

test "the roll tells the hungry who are home from those still on the road" {
  var session = Session(1)
  roll = play(edit session, "wait 16; roll")
  for name in ["Finch", "Flail"] { expect whereabouts(name, roll) == "at home, hungry" }
  for name in ["Dapple", "Frome"] { expect whereabouts(name, roll) == "leaving hungry" }
}

test "a steady member follows parliament to a town 57 leagues from home" {
  var session = Session(1)
  expect whereabouts("Arkwright", play(edit session, "ride dunwold; ride goldcombe; roll"))
    == "PRESENT"
}

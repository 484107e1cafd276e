import ../horses { Horse }

fn says(words: Str) -> Bool { rules().replace("\n", " ").contains(words) }

test "a pony trots for as long as the rules say" {
  var pony = Horse { breed: :pony }, days = 0
  while pony.pace() >= Pace.trot.leagues {
    pony.tire(Pace.trot.leagues)
    days += 1
  }

  expect days == 12 and says("Ponies can trot for twelve days")
}

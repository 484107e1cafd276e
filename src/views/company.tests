import random
import ../calendar { Date }
import ../horses { Pace }
import ../laws { Laws }

// The heading that a member belongs under, from the house as it stood on each night of a move.
fn heading_for(seat: Int, nights: [Assembly]) -> Str? {
  presence = nights.map(house => house.members[seat].is_present(house.camp))
  if presence.first() == presence.last() { return none }
  if not presence[0] { return "Joined" }

  last_seen = presence.find_last_where(is_present => is_present) else panic("present at first")
  for house in nights[last_seen..] {
    match house.members[seat].errand {
      :attending => {}
      :harvesting => return "Left for the harvest"
      :hungry => return "Left hungry"
      :too_far | :defying => return "Turned for home"
    }
  }

  "Fell behind"
}

test "however long a move takes, the news gives what first drew each member away" (seed: Int) {
  var rng = random.new(seed), bound_for = Province.emberley
  var house = Assembly(Date { year: 1, day: 1 }, bound_for, members.elect(edit rng))
  var nights = List<Assembly>()
  (pace, defiant) = (Pace.all[rng.below(3)], rng.sample(Province.all, 1))
  for _ in 0..rng.between(2, 60) {
    if house.camp == :town(bound_for) and rng.chance(0.2) {
      bound_for = rng.choice(bound_for.neighbors()) else panic("every town has a road")
    }

    house.pass_day(bound_for, pace, Laws {}, defiant)
    house.sup(is_enough: rng.chance(0.8))
    nights.push(house)
  }

  move = nights[rng.below(nights.size)..]
  news = prose.unwrap_items(comings_and_goings(move[0], house))
  for seat, member in house.members {
    line = news.lines().first_where(row => row.contains(member.name))
    expect line.map(row => row.cut(':').0.trim()) == heading_for(seat, move)
  }
}

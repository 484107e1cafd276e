test "parliament opens in the capital on the first day, with its neighbors present" (seed: Int) {
  game = Game(seed)
  expect game.house.date == Date { year: 1, day: 1 } and game.host() == :emberley
  expect game.house.roll().size == 20
}

test "a ride takes as long as the road and the pace say" {
  (pace, days) = each((Pace.walk, 6), (Pace.trot, 4), (Pace.gallop, 3))
  var game = Game(1)
  game.ride(:dunwold, pace)
  expect game.house.camp == :town(:dunwold) and game.house.date.day == 1 + days
}

test "a ride needs a road, and time to finish" {
  var game = Game(1)
  expect game.ride(:ashfell, :trot) fails :no_road(:ashfell)
  game.rest(57)
  expect game.ride(:dunwold, :trot) fails :winter_first(4)
  game.ride(:dunwold, :gallop)
  expect game.house.date.is_winter()
}

test "each province feeds parliament on its own half of the road" {
  var game = Game(1)
  game.ride(:dunwold, :walk)
  expect Province.all.filter(province => game.realm.standing(province).stores.eaten > 0)
    == [:dunwold, :emberley]
}

test "when the stores run out, all but the host's own members leave" (seed: Int) {
  var game = Game(seed)
  game.rest(5)
  expect game.realm.standing(:emberley).stores.rations == 240 - 5 * 20
  while game.realm.standing(:emberley).stores.rations > 0 { game.rest(1) }
  game.rest(5)
  expect game.house.roll() == [16, 17, 18, 19]
}

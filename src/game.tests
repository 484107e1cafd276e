test "parliament opens in the capital on the first day, with its neighbors present" (seed: Int) {
  game = Game(seed)
  expect game.house.date == Date { year: 1, day: 1 } and game.host() == :emberley
  expect game.house.roll().size == 20
}

test "a ride takes as long as the road and the pace say" {
  (pace, days) = each((Pace.walk, 6), (Pace.trot, 4), (Pace.gallop, 3))
  var game = Game(1)
  game.ride(:dunwold, pace)
  expect game.house.camp == :town(:dunwold) and game.house.date.day == 1 + days
}

test "a ride needs a road, and time to finish" {
  var game = Game(1)
  expect game.ride(:ashfell, :trot) fails :no_road(:ashfell)
  game.rest(57)
  expect game.ride(:dunwold, :trot) fails :winter_first(4)
  game.ride(:dunwold, :gallop)
  expect game.house.date.is_winter()
}

test "a galloped hunter slows down, and recovers faster on a common" {
  var horse = Horse { breed: :hunter }, paces = List<Int>()
  for _ in 0..5 {
    paces.push(horse.pace())
    horse.tire(horse.pace())
  }

  expect paces == [11, 10, 10, 9, 8] and horse.fatigue == 28
  horse.graze(is_enclosed: true)
  expect horse.fatigue == 27
  horse.graze(is_enclosed: false)
  expect horse.fatigue == 24
}

test "walking tires no horse" (before: Horse) {
  var horse = before
  horse.tire(each(0..=4))
  expect horse == before
}

test "a spent horse can only walk" {
  expect Horse { breed: each(Breed.all), fatigue: spent }.pace() == 4
}

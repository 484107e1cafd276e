import ./horses { Breed }
import ./land { Road }

// One member on each breed: nag, pony, hunter and courser.
fn stable() -> Assembly {
  riders = Breed.all.map(breed => Member(breed.name, :emberley, :cargo, :zealous, breed))
  var house = Assembly(Date { year: 1, day: 1 }, :emberley, riders)
  house.pass_day(:emberley, :walk, Laws {}, [])
  house
}

fn Assembly.ride(edit self, town: Province, pace: Pace) {
  while @camp != :town(town) { @pass_day(town, pace, Laws {}, []) }
}

test "everyone keeps up at a walk" {
  var house = stable()
  house.ride(:dunwold, :walk)
  expect house.date.day == 2 + 6 and house.roll() == [0, 1, 2, 3]
}

test "a gallop sheds the slow horses, and a day's wait brings them in" {
  var house = stable()
  house.ride(:dunwold, :gallop)
  expect house.date.day == 2 + 3 and house.roll() == [2, 3]
  house.pass_day(:dunwold, :walk, Laws {}, [])
  expect house.roll() == [0, 1, 2, 3]
}

test "a nag manages one road at a trot, but not two without a rest" {
  var house = stable()
  house.ride(:dunwold, :trot)
  expect house.roll() == [0, 1, 2, 3]
  house.ride(:goldcombe, :trot)
  expect house.roll() == [1, 2, 3]
}

test "the Speaker keeps the pace on every road, and gains three leagues a day on paving" {
  (road, is_paved) = (each(Road.all), each(false, true))
  (pace, leagues) = each((Pace.walk, 4), (Pace.trot, 6), (Pace.gallop, 10))
  laws = Laws { paved: [is_paved; 13] }
  ridden = leagues + if is_paved { 3 } else { 0 }
  expect next_camp(:town(road.start), road.end, pace, laws).mark_on(road) == ridden
  expect next_camp(:town(road.end), road.start, pace, laws).mark_on(road) == road.leagues - ridden
}

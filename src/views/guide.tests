import ../horses { Breed, Horse }
import ../land { Province, Trade }
import ../laws { Laws }
import ../members { Temper }

// These tests measure the amounts that the rules spell out, and don't take from a constant.
fn says(words: Str) -> Bool { rules().replace("\n", " ").contains(words) }

test "a pony trots for as long as the rules say" {
  var pony = Horse { breed: :pony }, days = 0
  while pony.pace() >= Pace.trot.leagues {
    pony.tire(Pace.trot.leagues)
    days += 1
  }

  expect days == 12 and says("Ponies can trot for twelve days")
}

test "a horse mends as the rules say" {
  var on_common = Horse { breed: each(Breed.all), fatigue: 20 }, fenced = copy on_common
  on_common.graze(is_enclosed: false)
  for _ in 0..3 { fenced.graze(is_enclosed: true) }
  expect on_common == fenced and says("three times as fast on open grass")
}

test "no town is too far for the zealous, as the rules say" {
  leagues = land.distance(:town(each(Province.all)), :town(each(Province.all)))
  expect leagues <= Temper.zealous.follows and says("the zealous go anywhere")
}

test "a tax falls on each province as the rules say" {
  (province, trade) = (each(Province.all), each(Trade.all))
  var raised = Laws {}
  raised.enact(:tax(trade))
  gain = accounts.dues(province, raised) - accounts.dues(province, Laws {})
  expect gain == if trade == province.staple { 3 } else { 1 }
  expect says("the rate on every trade, and three times the rate on its own")
}

// The whole game, and the moves that the Speaker can make.
import random
import ./assembly { Assembly }
import ./calendar { Date }
import ./horses { Pace }
import ./journal { Journal }
import ./land { Place, Province }
import ./laws { Laws }
import ./members
import ./realm { Realm }

const capital = Province.emberley

// A move that's refused changes nothing.
pub type Refusal = no_road(Province) | winter_first(days: Int)

pub type Game {
  pub readonly house: Assembly,
  pub readonly journal: Journal,
  pub readonly realm: Realm,
}

pub fn Game.new(seed: Int) -> Game {
  var rng = random.new(seed)
  var inherited = Laws {}
  for province in rng.sample(Province.all, 2) { inherited.enact(:enclose(province)) }

  // Everyone starts at home, and has a winter in which to ride to the first sitting.
  winter = Date { year: 0, day: calendar.season_days + 1 }
  var game = Game {
    house: Assembly(winter, capital, members.elect(edit rng)),
    journal: Journal(inherited),
    realm: Realm(),
  }

  game.await_spring()
  game
}

// The province that feeds parliament tonight. Between moves, parliament is always in its town.
pub fn Game.host(self) -> Province { @house.camp.province() }

pub fn Game.year(self) -> Int { @house.date.year }

pub fn Game.laws_in_force(self) -> Laws { @journal.laws }

fn Game.pass_day(edit self, bound_for: Province, pace: Pace = :walk) {
  pays_own_way = @house.date.is_winter()
  @house.pass_day(bound_for, pace, @laws_in_force(), [])
  @house.sup(pays_own_way or @realm.feed(@host(), @house.roll().size))
}

fn Game.await_spring(edit self) {
  year = @year()
  while @year() == year { @pass_day(@host()) }
}

fn Game.check_time_for(self, days: Int) {
  if days > @house.date.days_left() { fail Refusal.winter_first(days) }
}

pub fn Game.days_to(self, town: Province, pace: Pace) -> Int {
  var camp = @house.camp, days = 0
  while camp != Place.town(town) {
    camp = assembly.next_camp(camp, town, pace, @laws_in_force())
    days += 1
  }

  days
}

pub fn Game.ride(edit self, town: Province, pace: Pace) {
  if land.road_between(@host(), town) is none { fail Refusal.no_road(town) }
  days = @days_to(town, pace)
  @check_time_for(days)
  for _ in 0..days { @pass_day(town, pace) }
}

pub fn Game.rest(edit self, days: Int) {
  @check_time_for(days)
  for _ in 0..days { @pass_day(@host()) }
}

// The whole game, and the moves that the Speaker can make. This file starts a game and answers the
// questions that every part asks.
part game/state     // the Game type, and the claims that hold for every move
part game/travel    // riding and resting
part game/business  // the order of business
part game/bargains  // making and voiding promises
part game/votes     // counting the house, and holding a vote
part game/winter    // the end of a year, and of the game

import random
import ./assembly { Assembly }
import ./calendar { Date }
import ./horses { Pace }
import ./interests { Motion, Question }
import ./journal { Journal }
import ./land { Place, Province, Road }
import ./laws { Bill, Laws }
import ./members
import ./promises { Book, Citation, Offer, Price, Promise, Side }
import ./realm { Realm, Record }
import ./voting { Vote }

const capital = Province.emberley
pub const days_per_vote = 2

pub type Refusal =
  | no_road(Province)
  | winter_first(days: Int)
  | changes_nothing(Bill)
  | settled(Bill)
  | not_moved
  | hosts_motion
  | no_business
  | no_quorum
  | too_dear(Bill)
  | too_late_to_bargain
  | nobody_from(Province)
  | already_bargained(Province)
  | already_visited(Province)
  | out_of_reach(Province)
  | no_petition(Province)
  | own_repeal(bill: Bill, repeal: Bill)
  | own_petition(Province)
  | no_time_for_both(bill: Bill, price: Bill)
  | no_money_for_both(bill: Bill, price: Bill)
  | nothing_owed(Province)
  | already_counted(Province, vote: Int)

pub fn Game.new(seed: Int) -> Game {
  var rng = random.new(seed)
  var inherited = Laws {}
  for province in rng.sample(Province.all, 2) { inherited.enact(:enclose(province)) }

  // Everyone starts at home, and has a winter in which to ride to the first sitting.
  winter = Date { year: 0, day: calendar.season_days + 1 }
  var game = Game {
    house: Assembly(winter, capital, members.elect(edit rng)),
    journal: Journal(inherited),
    realm: Realm(edit rng),
    book: Book(),
    seed,
  }

  game.await_spring()
  game
}

// The province that feeds parliament tonight. Between moves, parliament is always in its town.
pub fn Game.host(self) -> Province { @house.camp.province() }

pub fn Game.year(self) -> Int { @house.date.year }

pub fn Game.laws_in_force(self) -> Laws {
  // Paving works while both of its ends obey, and fences while their province does.
  claim every road: Road {
    result.is_paved(road)
      == (@journal.laws.is_paved(road) and @realm.obeys(road.start) and @realm.obeys(road.end))
  }

  claim every town: Province {
    result.is_enclosed(town) == (@journal.laws.is_enclosed(town) and @realm.obeys(town))
  }

  @journal.laws.defied_by(@realm.defiant())
}

// Whether this many days, counting today, are left before winter.
fn Game.has_time_for(self, days: Int) -> Bool { days <= @house.date.days_left() }

pub fn Game.has_time_to_vote(self) -> Bool { @has_time_for(days_per_vote) }

pub fn Game.can_afford(self, bill: Bill) -> Bool { bill.cost() <= @realm.treasury }

pub fn Game.is_heard(self, province: Province) -> Bool {
  @journal.year_last_heard(province) == @year()
}

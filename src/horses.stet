// How far a horse can go in a day, and how it tires and recovers.

pub table Pace | leagues: Size {
  walk         | 4
  trot         | 6
  gallop       | 10
}

// A fresh horse can go `best` leagues a day, and loses one for each `stamina` points of fatigue.
pub table Breed | best: Size | stamina: Int {
  nag           | 9          | 3
  pony          | 6          | 24
  hunter        | 11         | 7
  courser       | 14         | 4
}

// Paving adds this many leagues to a day's ride, at no cost to the horse.
pub const paving_bonus = 3

// The fatigue at which even the best horse is down to a walk.
const spent = 49

pub type Fatigue = Int where 0 <= it <= spent
pub data Horse { breed: Breed, fatigue: Fatigue = 0 }

// The most leagues that the horse can go today on a dirt road. It can always walk.
pub fn Horse.pace(self) -> Size {
  claim 4 <= result <= @breed.best

  max(@breed.best - @fatigue / @breed.stamina, Pace.walk.leagues)
}

// Each league beyond a walk adds a point of fatigue.
pub fn Horse.tire(edit self, effort: Int) {
  @fatigue = min(@fatigue + max(effort - Pace.walk.leagues, 0), spent)
}

pub fn Horse.graze(edit self, is_enclosed: Bool) {
  @fatigue = max(@fatigue - if is_enclosed { 1 } else { 3 }, 0)
}

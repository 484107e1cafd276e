// One province's year, as it's reckoned at winter: its loyalty, its obedience and what it pays.
import ./land { Province, Road, Trade }
import ./laws { Laws }
import ./stores { Stores }

pub const least_to_obey = 30
pub const rent = 5
pub const toll = 4
const staple_shares = 3
const customary_tax = 6  // what every rate at 1 comes to
const rations_per_grumble = 40

pub type Loyalty = Int where 0 <= it <= 100

pub fn is_obedient(loyalty: Loyalty) -> Bool { loyalty >= least_to_obey }

// A province has three shares of its staple, and one of each other trade.
fn taxes(province: Province, laws: Laws) -> Int {
  Trade.all.sum(
    trade => laws.rate(trade) * if trade == province.staple { staple_shares } else { 1 }
  )
}

pub fn dues(province: Province, laws: Laws) -> Size {
  tolls = toll * Road.all.count(road => road.touches(province) and laws.is_paved(road))
  taxes(province, laws) + tolls + if laws.is_enclosed(province) { rent } else { 0 }
}

// How parliament has treated a province this year.
pub data Treatment {
  years_unheard: Int,  // 0 if it was heard this year
  is_petition_granted: Bool,
  is_promise_broken: Bool,
  stores: Stores,
}

pub table Cause | text: Str = name {
  heard
  neglected
  petition      | "petition granted"
  broken        | "promise broken"
  eaten         | "stores eaten"
  bare          | "barns left bare"
  taxes
  fences
}

pub data Shift { cause: Cause, points: Int }

// A province doesn't resent the taxes and fences that it's ignoring.
fn shifts(province: Province, was_obeying: Bool, year: Treatment, laws: Laws) -> List<Shift> {
  Cause.all.filter_map(cause => {
    points = match cause {
      :heard => if year.years_unheard == 0 { 10 } else { 0 }
      :neglected => -8 * year.years_unheard
      :petition => if year.is_petition_granted { 12 } else { 0 }
      :broken => if year.is_promise_broken { -15 } else { 0 }
      :eaten => -(year.stores.eaten / rations_per_grumble)
      :bare => if year.stores.rations == 0 { -8 } else { 0 }
      :taxes => if was_obeying { customary_tax - taxes(province, laws) } else { 0 }
      :fences => if was_obeying and laws.is_enclosed(province) { -4 } else { 0 }
    }

    if points == 0 { none } else { Shift { cause, points } }
  })
}

pub data Account {
  province: Province,
  shifts: List<Shift>,
  before: Loyalty,
  loyalty: Loyalty,
  obeys: Bool,
  due: Size,
  paid: Size,
}

pub spec fn Account.cites(self, cause: Cause) -> Bool { @shifts.any(shift => shift.cause == cause) }

pub spec fn Account.points_for(self, cause: Cause) -> Int {
  @shifts.sum(shift => if shift.cause == cause { shift.points } else { 0 })
}

pub fn reckon(province: Province, before: Loyalty, year: Treatment, laws: Laws) -> Account {
  claim result.province == province and result.obeys == (result.loyalty >= 30)
  claim result.paid == if result.obeys { result.due } else { 0 }
  claim result.cites(:petition) == year.is_petition_granted
  claim result.points_for(:neglected) == -8 * year.years_unheard
  claim result.cites(:broken) == year.is_promise_broken

  found = shifts(province, is_obedient(before), year, laws)
  loyalty = (before + found.sum(shift => shift.points)).clamp(0, 100)
  obeys = is_obedient(loyalty)
  due = dues(province, laws)
  Account {
    province,
    shifts: found,
    before,
    loyalty,
    obeys,
    due,
    paid: if obeys { due } else { 0 },
  }
}

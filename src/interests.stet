// Why a member is for or against a bill. Nothing else, and no chance, goes into a vote.
import ./assembly { Seat }
import ./land { Province, Road, Trade }
import ./laws { Bill, Laws }
import ./members { Member }
import ./promises { Citation, Promise, Side }

// A weight is toward taxing, enclosing or paving. It counts the other way for easing or opening.
pub table Interest | weight: Int | text: Str {
  pays_tax         | -4          | "pays this tax"
  home_staple      | -2          | "home lives by this trade"
  customer         | -2          | "buys from this trade"
  top_rate         | -1          | "thinks the top rate is robbery"
  others_pay       | 1           | "likes others to pay for the Hall"
  pays_more        | 1           | "wants this trade taxed as hard as their own"

  more_fields      | 2           | "a farmer wants fenced fields"
  safe_vines       | 1           | "a vintner wants sheep out of the vines"
  packhorses       | -1          | "a merchant's packhorses graze the commons"
  flocks           | -3          | "a grazier's flocks need the commons"
  own_common       | -3          | "must face the commoners at home"
  tired_horse      | -1          | "has a tired horse to graze"

  road_home        | 5           | "this road leads home"
  road_near        | 1           | "this road serves a neighbor"
  wagons           | 2           | "a merchant's wagons stick in mud"
  casks            | 1           | "a vintner's casks burst on ruts"
  hooves           | -1          | "a grazier's sheep go lame on stone"
  road_cost        | -2          | "grudges the cost"
}

pub type Reason = interest(Interest) | petition | pledge(Citation, Side) | grudge(Citation)

pub fn Reason.weight(self, bill: Bill) -> Int {
  match self {
    :interest(interest) => if bill is :ease(_) | :open(_) {
      -interest.weight
    } else {
      interest.weight
    }
    :petition => 3
    :pledge(_, :in_favor) => 5
    :pledge(_, :against) => -5
    :grudge(_) => -3
  }
}

pub fn Reason.citation(self) -> Citation? {
  if self is :pledge(cited, _) | :grudge(cited) { cited } else { none }
}

table supplier(trade: Trade) -> Trade {
  :grain => :wine
  :wool  => :grain
  :wine  => :cargo
  :cargo => :wool
}

// `high_rate` is the higher of the two rates that the vote chooses between.
fn tax_interests(member: Member, trade: Trade, high_rate: Int, own_rate: Int) -> List<Interest> {
  var found = List<Interest>()
  found.push(if member.trade == trade { :pays_tax } else { :others_pay })
  if member.home.staple == trade { found.push(:home_staple) }
  if supplier(member.trade) == trade { found.push(:customer) }
  if high_rate == laws.top_rate { found.push(:top_rate) }
  if member.trade != trade and own_rate >= high_rate { found.push(:pays_more) }
  found
}

fn pasture_interests(member: Member, province: Province) -> List<Interest> {
  var found = List<Interest>()
  found.push(match member.trade {
    :grain => :more_fields
    :wool => :flocks
    :wine => :safe_vines
    :cargo => :packhorses
  })

  if member.home == province { found.push(:own_common) }
  if member.horse.pace() < member.horse.breed.best { found.push(:tired_horse) }
  found
}

fn road_interests(member: Member, road: Road) -> List<Interest> {
  var found = List<Interest>()
  if road.touches(member.home) {
    found.push(:road_home)
  } else if member.home.neighbors().any(neighbor => road.touches(neighbor)) {
    found.push(:road_near)
  }

  match member.trade {
    :grain => {}
    :wool => found.push(:hooves)
    :wine => found.push(:casks)
    :cargo => found.push(:wagons)
  }

  found.push(:road_cost)
  found
}

// Whether the interest is true of this member, when the house votes on this bill.
spec fn has_interest(member: Member, interest: Interest, bill: Bill, law: Laws) -> Bool {
  match bill {
    :tax(trade) | :ease(trade) => {
      high_rate = law.rate(trade) + if bill is :tax(_) { 1 } else { 0 }
      match interest {
        :pays_tax => member.trade == trade
        :home_staple => member.home.staple == trade
        :customer => supplier(member.trade) == trade
        :top_rate => high_rate == 3
        :others_pay => member.trade != trade
        :pays_more => member.trade != trade and law.rate(member.trade) >= high_rate
        else => false
      }
    }
    :enclose(province) | :open(province) => match interest {
      :more_fields => member.trade == :grain
      :safe_vines => member.trade == :wine
      :packhorses => member.trade == :cargo
      :flocks => member.trade == :wool
      :own_common => member.home == province
      :tired_horse => member.horse.fatigue >= member.horse.breed.stamina
      else => false
    }
    :pave(road) => match interest {
      :road_home => road.touches(member.home)
      :road_near => not road.touches(member.home) and any link: Road {
        link.touches(member.home) and (link.touches(road.start) or link.touches(road.end))
      }
      :wagons => member.trade == :cargo
      :casks => member.trade == :wine
      :hooves => member.trade == :wool
      :road_cost => true
      else => false
    }
  }
}

pub fn interests_in(bill: Bill, member: Member, law: Laws) -> List<Interest> {
  claim every interest: Interest {
    result.count_of(interest) == if has_interest(member, interest, bill, law) { 1 } else { 0 }
  }

  match bill {
    :tax(trade) => tax_interests(member, trade, law.rate(trade) + 1, law.rate(member.trade))
    :ease(trade) => tax_interests(member, trade, law.rate(trade), law.rate(member.trade))
    :enclose(province) | :open(province) => pasture_interests(member, province)
    :pave(road) => road_interests(member, road)
  }
}

// The host's petition, as one of its own members puts it to the house.
pub data Motion { bill: Bill, mover: Seat }

// The member who moves the bill if it's the host's motion, and none for any other bill.
pub fn mover_of(bill: Bill, motion: Motion?) -> Seat? {
  if motion is some(moved) and moved.bill == bill { moved.mover } else { none }
}

// A bill, and all that members may consider as they vote on it.
pub data Question {
  bill: Bill,
  motion: Motion?,  // the host's, whether or not it's this bill
  year: Int,
  laws: Laws,
  petitioners: List<Province>,
  promises: List<Promise>,
}

// Whether the reason is true of this member.
spec fn applies(reason: Reason, seat: Seat, member: Member, question: Question) -> Bool {
  match reason {
    :interest(interest) => has_interest(member, interest, question.bill, question.laws)
    :petition => question.petitioners.has(member.home)
    :pledge(_, _) | :grudge(_) => any promise in question.promises {
      arises_from(promise, reason, seat, question)
    }
  }
}

// Whether the reason is a pledge or a grudge that this promise gives the member.
spec fn arises_from(promise: Promise, reason: Reason, seat: Seat, question: Question) -> Bool {
  promise.pledged.has(seat) and match reason {
    :pledge(cited, side) => promise.citation() == cited
      and promise.year == question.year
      and promise.bill == question.bill
      and promise.side == side
    :grudge(cited) => promise.citation() == cited
      and promise.year + 1 == question.year
      and promise.status == :broken
      and not (question.motion is some(motion) and motion.bill == question.bill)
    else => false
  }
}

// No reason is made up, none is left out, and none counts twice.
pub spec fn are_reasons_of(
  given: [Reason],
  seat: Seat,
  member: Member,
  question: Question,
) -> Bool {
  every reason: Reason {
    given.count_of(reason) == if applies(reason, seat, member, question) { 1 } else { 0 }
  }
}

pub fn reasons(seat: Seat, member: Member, question: Question) -> List<Reason> {
  claim are_reasons_of(result, seat, member, question)

  var found =
    interests_in(question.bill, member, question.laws).map(interest => Reason.interest(interest))
  if question.petitioners.has(member.home) { found.push(:petition) }

  // A Book never has two promises with one citation, but a Question's plain list could. So it takes
  // `push_unique` to make the claim that no reason counts twice true of any list.
  for at, promise in question.promises {
    invariant every reason: Reason {
      is_found =
        applies(reason, seat, member, Question { ..question, promises: question.promises[..at] })
      found.count_of(reason) == if is_found { 1 } else { 0 }
    }

    if not promise.pledged.has(seat) { continue }
    if promise.year == question.year and promise.bill == question.bill {
      found.push_unique(:pledge(promise.citation(), promise.side))
    }

    // A grudge is against the Speaker, and a motion isn't the Speaker's bill.
    if mover_of(question.bill, question.motion) is not none { continue }
    if promise.year == question.year - 1 and promise.status == :broken {
      found.push_unique(:grudge(promise.citation()))
    }
  }

  found
}

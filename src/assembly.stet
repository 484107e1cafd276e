// The parliament on the road: where the Speaker is, and who has kept up.
import ./calendar { Date }
import ./horses { Pace }
import ./journeys
import ./land { Place, Province }
import ./laws { Laws }
import ./members { Member, News }

// A member's position in `Assembly.members`, which never changes.
pub type Seat = Size

pub type Assembly {
  pub readonly date: Date,
  pub readonly camp: Place,
  pub readonly members: List<Member>,
}

pub fn Assembly.new(date: Date, town: Province, take elected: List<Member>) -> Assembly {
  Assembly { date, camp: :town(town), members: elected }
}

pub spec fn Assembly.headcount(self) -> Int {
  @members.count(member => member.place == @camp and member.errand == :attending)
}

// The seats of those who are present, in order.
pub fn Assembly.roll(self) -> List<Seat> {
  claim result.size == @headcount()
  claim every seat in result { seat < @members.size }
  claim every seat, member in @members {
    result.has(seat) == (member.place == @camp and member.errand == :attending)
  }

  claim every i in 1..result.size { result[i - 1] < result[i] }

  var seats = List<Seat>()
  for seat, member in @members {
    if member.is_present(@camp) { seats.push(seat) }
  }

  seats
}

// How many are riding to the parliament, but aren't with it.
pub fn Assembly.stragglers(self) -> Int {
  @members.count(member => member.errand == :attending and member.place != @camp)
}

// The Speaker changes horses at every inn, and so always keeps the pace.
pub fn next_camp(camp: Place, bound_for: Province, pace: Pace, laws: Laws) -> Place {
  claim if camp == :town(bound_for) { result == camp }

  land.stage_toward(camp, :town(bound_for), road => pace.leagues + members.bonus_on(road, laws)).end
}

// Whether each member could have ridden from where they were to where they are, in the days
// between.
pub spec fn could_ride(before: Assembly, after: Assembly, laws: Laws) -> Bool {
  days = after.date.days_since(before.date)
  days >= 0 and after.members.size == before.members.size and every seat, member in before.members {
    journeys.is_journey(member.rider(), after.members[seat].rider(), days, laws)
  }
}

// This is the only way that time passes, or that anyone moves.
pub fn Assembly.pass_day(
  edit self,
  bound_for: Province,
  pace: Pace,
  laws: Laws,
  defiant: [Province],
) {
  claim @date == (old @date).next() and @members.size == old @members.size
  claim if old @camp == :town(bound_for) { @camp == old @camp }
  claim every seat, member in old @members {
    journeys.is_days_ride(member.rider(), @members[seat].rider(), laws)
  }

  claim every start: Assembly {
    if could_ride(start, old self, laws) { could_ride(start, self, laws) }
  }

  claim every member in @members {
    members.heeds_home(member, @date.day, bound_for, defiant.has(member.home))
  }

  claim if @camp == :town(bound_for) {
    every member in @members { members.attends_at_home(member, @camp) }
  }

  @date = @date.next()
  @camp = next_camp(@camp, bound_for, pace, laws)
  news = News { day: @date.day, camp: @camp, bound_for, laws, defiant }
  for edit member in @members { member.spend_day(news) }
}

pub fn Assembly.sup(edit self, is_enough: Bool) {
  claim @headcount() == old @headcount()
  claim @members.size == old @members.size
  claim every seat, member in old @members { @members[seat].rider() == member.rider() }

  for edit member in @members { member.sup(@camp, is_enough) }
}

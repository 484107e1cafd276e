// Riding and resting, and what each day that passes does to the members and their host.
part of game

pub fn Game.ride(edit self, town: Province, pace: Pace) {
  claim succeeds
    == old (land.road_between(@host(), town) is not none
      and @house.date.day + @days_to(town, pace) <= 61)
  claim if succeeds {
    @house.date.days_since(old @house.date) == old @days_to(town, pace)
  }

  if land.road_between(@host(), town) is none { fail Refusal.no_road(town) }
  days = @days_to(town, pace)
  if not @has_time_for(days) { fail Refusal.winter_first(days) }
  @pass_days(days, town, pace)
}

pub fn Game.rest(edit self, days: Int) {
  claim succeeds == (old @house.date.day + days <= 61)
  claim if succeeds { @house.date.days_since(old @house.date) == max(days, 0) }

  if not @has_time_for(days) { fail Refusal.winter_first(days) }
  @pass_days(days, @host())
}

pub fn Game.days_to(self, town: Province, pace: Pace) -> Int {
  @days_between(@house.camp, town, pace)
}

// The days that the quickest series of gallops would take. With paving, and whole days for each
// ride, that needn't be the shortest way, which `days_to` follows.
fn Game.fewest_days_to(self, town: Province) -> Int {
  land.least_cost(@host(), town, road => @days_between(:town(road.start), road.end, :gallop))
}

fn Game.days_between(self, from: Place, town: Province, pace: Pace) -> Int {
  var camp = from, days = 0
  while camp != Place.town(town) {
    camp = assembly.next_camp(camp, town, pace, @laws_in_force())
    days += 1
  }

  days
}

fn Game.pass_days(edit self, days: Int, bound_for: Province, pace: Pace = :walk) {
  claim @house.date.days_since(old @house.date) == max(days, 0)
  claim if old @house.camp == :town(bound_for) { @house.camp == old @house.camp }

  for passed in 0..days {
    invariant @house.date.days_since(old @house.date) == passed

    // The days so far make one journey from where the move began.
    invariant assembly.could_ride(old @house, @house, @laws_in_force())

    @pass_day(bound_for, pace)
  }
}

// In a recess, members find their own food.
fn Game.pass_day(edit self, bound_for: Province, pace: Pace = :walk, is_recess: Bool = false) {
  claim @year() == old @year() or (@year() == old @year() + 1 and @house.date.day == 1)
  claim @house.date.days_since(old @house.date) == 1
  claim if old @house.camp == :town(bound_for) { @house.camp == old @house.camp }

  // A journey that has come this far goes on by one day.
  claim every start: Assembly {
    if assembly.could_ride(start, old @house, old @laws_in_force()) {
      assembly.could_ride(start, @house, @laws_in_force())
    }
  }

  claim every member in @house.members {
    members.heeds_home(member, @house.date.day, bound_for, not @realm.obeys(member.home))
  }

  // Only the host feeds anyone, and only those who are present.
  claim every province: Province {
    mouths = if province == @host() and not is_recess { @house.headcount() } else { 0 }
    @realm.standing(province).stores.rations
      == max((old @realm).standing(province).stores.rations - mouths, 0)
  }

  @house.pass_day(bound_for, pace, @laws_in_force(), @realm.defiant())
  @house.sup(is_recess or @realm.feed(@host(), @house.roll().size))

  // Eating changes no loyalty, so tomorrow's paving is the same as today's.
  prove @laws_in_force() == old @laws_in_force()
}

// What it means to travel along real roads at a horse's pace. Only claims use this.
import ./horses { Horse }
import ./land { Place, Road }
import ./laws { Laws }

pub data Rider { place: Place, horse: Horse }

// Whether the horse could carry its rider to this place in a day, along this road.
spec fn is_ride_along(road: Road, from: Rider, to: Rider, laws: Laws) -> Bool {
  start = from.place.mark_on(road) else return false
  end = to.place.mark_on(road) else return false
  effort = max(end - start, start - end) - if laws.is_paved(road) { 3 } else { 0 }

  // Each league beyond a walk tires the horse, and only standing still mends it.
  fatigue = if start == end {
    max(from.horse.fatigue - if laws.is_enclosed(to.place.province()) { 1 } else { 3 }, 0)
  } else {
    min(from.horse.fatigue + max(effort - 4, 0), 49)
  }

  effort <= from.horse.pace() and to.horse.breed == from.horse.breed and to.horse.fatigue == fatigue
}

pub spec fn is_days_ride(from: Rider, to: Rider, laws: Laws) -> Bool {
  any road: Road { is_ride_along(road, from, to, laws) }
}

// Whether just this many days' rides, each beginning where the last one ended, make up the way.
pub spec fn is_journey(from: Rider, to: Rider, days: Int, laws: Laws) -> Bool {
  if days <= 0 { return days == 0 and from == to }
  any eve: Rider {
    is_journey(from, eve, days - 1, laws) and is_days_ride(eve, to, laws)
  }
}

// Nobody ends up farther off than a fresh horse of their breed could go, or than a paved road's
// three leagues a day more if there's any paving.
pub proof fn never_outruns_horse(from: Rider, to: Rider, days: Int, laws: Laws) {
  require is_journey(from, to, days, laws)
  claim to.horse.breed == from.horse.breed
  claim land.distance(from.place, to.place)
    <= days * (from.horse.breed.best + if laws.paved.has(true) { 3 } else { 0 })

  if days > 0 {
    prove every eve: Rider {
      every road: Road {
        if is_journey(from, eve, days - 1, laws) and is_ride_along(road, eve, to, laws) {
          to.horse.breed == from.horse.breed
            and land.distance(from.place, to.place)
              <= days * (from.horse.breed.best + if laws.paved.has(true) { 3 } else { 0 })
        }
      }
    } by {
      if is_journey(from, eve, days - 1, laws) { never_outruns_horse(from, eve, days - 1, laws) }
      land.no_shortcut(from.place, eve.place, to.place, road)
    }
  }
}

// The country's fixed geography, and how a rider gets across it.
import graph

pub table Trade | worker: Str {
  grain         | "farmer"
  wool          | "grazier"
  wine          | "vintner"
  cargo         | "merchant"
}

// Each name begins with a different letter, so that the player can type just that.
pub table Province | title: Str  | staple: Trade {
  ashfell          | "Ashfell"   | :wool
  brackmoor        | "Brackmoor" | :wool
  coldhaven        | "Coldhaven" | :cargo
  dunwold          | "Dunwold"   | :grain
  emberley         | "Emberley"  | :grain
  fenmarch         | "Fenmarch"  | :grain
  goldcombe        | "Goldcombe" | :wine
  hartvale         | "Hartvale"  | :wine
  inchport         | "Inchport"  | :cargo
}

pub table Road | start: Province | end: Province | leagues: Int {
  high_drove   | :ashfell        | :brackmoor    | 30
  fell_gate    | :ashfell        | :dunwold      | 27
  peat_way     | :brackmoor      | :coldhaven    | 34
  wool_street  | :brackmoor      | :emberley     | 24
  eel_dyke     | :coldhaven      | :fenmarch     | 30
  coast_road   | :coldhaven      | :inchport     | 42
  mill_lane    | :dunwold        | :emberley     | 24
  chalk_way    | :dunwold        | :goldcombe    | 30
  causeway     | :emberley       | :fenmarch     | 18
  kings_ride   | :emberley       | :hartvale     | 24
  salt_way     | :fenmarch       | :inchport     | 27
  coopers_way  | :goldcombe      | :hartvale     | 27
  tow_path     | :hartvale       | :inchport     | 30
}

pub fn Road.title(self) -> Text { "{@start.title}-{@end.title}" }

pub fn Road.touches(self, province: Province) -> Bool { @start == province or @end == province }

pub fn road_between(a: Province, b: Province) -> Road? {
  Road.all.first_where(road => a != b and road.touches(a) and road.touches(b))
}

pub fn Province.neighbors(self) -> List<Province> {
  Province.all.filter(other => road_between(self, other) is not none)
}

// A point strictly between two towns, so that no place can be written in two ways.
pub data Milestone { road: Road, mark: Int } where 0 < mark < road.leagues

// Each province has one town, which shares its name.
pub type Place = town(Province) | wayside(Milestone)

// How many leagues along the road this place is, or none if it isn't on that road.
pub fn Place.mark_on(self, road: Road) -> Int? {
  match self {
    :town(town) if town == road.start => 0
    :town(town) if town == road.end => road.leagues
    :wayside(stone) if stone.road == road => stone.mark
    else => none
  }
}

fn Road.place_at(self, mark: Int) -> Place {
  require 0 <= mark <= @leagues
  claim result.mark_on(self) == mark

  if mark == 0 { return :town(@start) }
  if mark == @leagues { return :town(@end) }
  :wayside(Milestone { road: self, mark })
}

// The province that this place is in. The border is halfway along each road.
pub fn Place.province(self) -> Province {
  match self {
    :town(town) => town
    :wayside(Milestone { road, mark }) => if 2 * mark <= road.leagues {
      road.start
    } else {
      road.end
    }
  }
}

// The least that any series of roads between the towns costs, such as in leagues or in days.
pub fn least_cost(from: Province, to: Province, cost: fn(Road) -> Int) -> Int {
  ends = Road.all.map(road => (Int(road.start), Int(road.end)))
  costs = Road.all.map(road => u32(cost(road)))
  network = graph.Network.undirected(Province.all.size, ends) else panic("roads join provinces")
  path = network.shortest_path(Int(from), Int(to), costs) else panic("the map is connected")
  path.cost
}

const town_distances: List<List<Int>> = measure_towns()

fn measure_towns() -> List<List<Int>> {
  Province.all.map(from => Province.all.map(to => least_cost(from, to, road => road.leagues)))
}

// The towns that a rider can reach first from here, and the leagues to each.
fn Place.exits(self) -> [(Province, Int); 2] {
  match self {
    :town(town) => [(town, 0), (town, 0)]
    :wayside(Milestone { road, mark }) => [(road.start, mark), (road.end, road.leagues - mark)]
  }
}

// The length in leagues of the shortest way by road.
pub fn distance(from: Place, to: Place) -> Int {
  if from is :wayside(stone) and to.mark_on(stone.road) is some(mark) {
    return (mark - stone.mark).abs()
  }

  var shortest = Int.max_value()
  for (first, to_first) in from.exits() {
    for (last, from_last) in to.exits() {
      shortest = min(shortest, to_first + town_distances[Int(first)][Int(last)] + from_last)
    }
  }

  shortest
}

// Riding along a road takes you no farther from anywhere than the leagues that you ride.
pub proof fn no_shortcut(origin: Place, from: Place, to: Place, road: Road) {
  claim if from.mark_on(road) is some(start) and to.mark_on(road) is some(end) {
    distance(origin, to) <= distance(origin, from) + max(end - start, start - end)
  }

  [(first, _), (second, _)] = origin.exits()
  roads_are_shortest(first, road)
  roads_are_shortest(second, road)
}

proof fn roads_are_shortest(town: Province, road: Road) {
  spec to_start = town_distances[Int(town)][Int(road.start)]
  spec to_end = town_distances[Int(town)][Int(road.end)]
  claim -road.leagues <= to_start - to_end <= road.leagues
  claim if town == road.start { to_start == 0 and to_end == road.leagues }
  claim if town == road.end { to_end == 0 and to_start == road.leagues }
}

// A stretch of one road, between two marks.
data Leg { road: Road, from: Int, to: Int }

// The stretch that begins the shortest way to the goal.
fn first_leg(from: Place, goal: Place) -> Leg {
  claim from.mark_on(result.road) == result.from and 0 <= result.to <= result.road.leagues
  claim if from == goal { result.to == result.from }

  whole_way = distance(from, goal)
  for road in Road.all {
    here = from.mark_on(road) else continue
    if goal.mark_on(road) is some(there) { return Leg { road, from: here, to: there } }
  }

  for road in Road.all {
    here = from.mark_on(road) else continue
    for there in [0, road.leagues] {
      if there != here
          and (there - here).abs() + distance(road.place_at(there), goal) == whole_way {
        return Leg { road, from: here, to: there }
      }
    }
  }

  panic("some road begins the shortest way")
}

// Whether both places are on one road of the map, and at most this far apart along it.
pub spec fn is_within(from: Place, to: Place, road: Road, leagues: Int) -> Bool {
  from.mark_on(road) is some(a) and to.mark_on(road) is some(b) and -leagues <= a - b <= leagues
}

// One day's ride.
pub data Stage { road: Road, leagues: Int, end: Place }

// Rides toward the goal for a day, for as many leagues as `reach` allows on the road that's taken.
// A rider who comes to a town spends the night there.
pub fn stage_toward(from: Place, goal: Place, reach: fn(Road) -> Size) -> Stage {
  claim is_within(from, result.end, result.road, result.leagues)
  claim 0 <= result.leagues <= reach(result.road)

  leg = first_leg(from, goal)
  leagues = min((leg.to - leg.from).abs(), reach(leg.road))
  mark = if leg.to > leg.from { leg.from + leagues } else { leg.from - leagues }
  Stage { road: leg.road, leagues, end: leg.road.place_at(mark) }
}

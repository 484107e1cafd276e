// One member: why they come and go, and how they ride.
import random
import ./calendar
import ./horses { Breed, Horse, Pace }
import ./journeys { Rider }
import ./land { Place, Province, Road, Trade, distance }
import ./laws { Laws }

pub const seats_per_province = 4

// In order of seat. A member's name begins with the same letter as their province.
const names: List<Text> = [
  "Abney", "Alder", "Arkwright", "Askew",
  "Bellwether", "Birkett", "Blount", "Burr",
  "Capstan", "Chandler", "Clegg", "Crabbe",
  "Dapple", "Dibble", "Dorling", "Drage",
  "Eames", "Egerton", "Elwes", "Everard",
  "Fallow", "Finch", "Flail", "Frome",
  "Gascon", "Gimlet", "Glebe", "Grist",
  "Heriot", "Hilder", "Hogshead", "Hurdle",
  "Ibbot", "Idle", "Ilbert", "Ives",
]

// A member sets out when parliament is bound for a town within `joins` leagues of home, and follows
// it to any within `follows`. They turn for home after `patience` hungry nights in a row.
pub table Temper | joins: Int | follows: Int | patience: Int {
  homely         | 27         | 34           | 1
  steady         | 42         | 57           | 2
  zealous        | 42         | 100          | 4
}

// Every errand but `attending` takes the member home.
pub type Errand = attending | too_far | harvesting | hungry | defying

// What every member knows in the morning.
pub data News {
  day: Int,
  camp: Place,  // where the Speaker will be tonight
  bound_for: Province,
  laws: Laws,
  defiant: List<Province>,
}

pub type Member {
  pub readonly name: Text,
  pub readonly home: Province,
  pub readonly trade: Trade,
  pub readonly temper: Temper,
  pub readonly horse: Horse,
  pub readonly place: Place,
  pub readonly errand: Errand = :too_far,

  // The first errand to draw them away since they were last present, or `attending` if none has.
  pub readonly left_on: Errand = :too_far,
  hungry_nights: Size = 0,
}

pub fn Member.new(name: Str, home: Province, trade: Trade, temper: Temper, breed: Breed) -> Member {
  Member { name, home, trade, temper, horse: Horse { breed }, place: :town(home) }
}

// At least half of each province's members live by its staple.
pub fn elect(edit rng: random.Rng) -> List<Member> {
  List.filled_by(names.size, seat => {
    home = Province.all[seat / seats_per_province]
    trade = if seat % 2 == 0 { home.staple } else { Trade.all[rng.below(Trade.all.size)] }
    temper = Temper.all[rng.below(Temper.all.size)]
    Member(names[seat], home, trade, temper, Breed.all[rng.below(Breed.all.size)])
  })
}

// Those who are in town on other business, such as the harvest, aren't present.
pub fn Member.is_present(self, camp: Place) -> Bool { @errand == :attending and @place == camp }

fn Member.is_out_of_patience(self) -> Bool { @hungry_nights >= @temper.patience }

fn Member.choose_errand(self, news: News) -> Errand {
  if @trade != :cargo and calendar.is_harvest(@home, news.day) { return :harvesting }
  if @is_out_of_patience() and news.camp != :town(@home) { return :hungry }
  if news.defiant.has(@home) and news.bound_for != @home { return :defying }

  limit = if @errand == :attending { @temper.follows } else { @temper.joins }
  if distance(:town(@home), :town(news.bound_for)) <= limit { :attending } else { :too_far }
}

// Members make for the Speaker's camp if it's on their way, and otherwise go ahead to meet it.
fn Member.goal(self, news: News) -> Place {
  if @errand != :attending { return :town(@home) }

  end = Place.town(news.bound_for)
  is_on_way = distance(@place, news.camp) + distance(news.camp, end) == distance(@place, end)
  if is_on_way { news.camp } else { end }
}

pub fn bonus_on(road: Road, laws: Laws) -> Size {
  if laws.is_paved(road) { horses.paving_bonus } else { 0 }
}

pub spec fn Member.rider(self) -> Rider { Rider { place: @place, horse: @horse } }

// All but merchants leave for their own harvest. A defiant province's members only attend in its
// own town, and nobody else defies the summons.
pub spec fn heeds_home(member: Member, day: Int, bound_for: Province, is_defiant: Bool) -> Bool {
  is_needed = member.trade != :cargo and calendar.is_harvest(member.home, day)
  (member.errand == :harvesting) == is_needed
    and member.errand != if is_defiant and bound_for != member.home { :attending } else { :defying }
}

// While parliament is in a member's own town, nothing but the harvest keeps them from it.
pub spec fn attends_at_home(member: Member, camp: Place) -> Bool {
  camp != :town(member.home) or member.errand is :attending | :harvesting
}

// This is the only way that a member moves.
pub fn Member.spend_day(edit self, news: News) {
  claim journeys.is_days_ride(old @rider(), @rider(), news.laws)
  claim heeds_home(self, news.day, news.bound_for, news.defiant.has(@home))
  claim if news.camp == :town(news.bound_for) { attends_at_home(self, news.camp) }

  @errand = @choose_errand(news)
  goal = @goal(news)

  // Nobody goes faster than a trot, except to be with the Speaker.
  is_hurrying = @errand == :attending and goal == news.camp
  effort: Size = if is_hurrying { @horse.pace() } else { min(@horse.pace(), Pace.trot.leagues) }
  stage = land.stage_toward(@place, goal, road => effort + bonus_on(road, news.laws))
  @place = stage.end
  if @is_present(news.camp) or @left_on == :attending { @left_on = @errand }
  if stage.leagues == 0 {
    @horse.graze(news.laws.is_enclosed(@place.province()))
  } else {
    @horse.tire(stage.leagues - bonus_on(stage.road, news.laws))
  }
}

// Ends a day on which the host did or didn't have enough for those in the Speaker's camp. Members
// always eat in their own town, and when they're absent. One who left hungry rides all the way
// home, and stays there until the camp is fed again, or comes to that town.
pub fn Member.sup(edit self, camp: Place, is_enough: Bool) {
  claim @rider() == old @rider()

  is_home = @place == :town(@home)
  if @is_out_of_patience() {
    if is_home and (is_enough or camp == @place) { @hungry_nights = 0 }
  } else {
    has_eaten = is_enough or is_home or not @is_present(camp)
    @hungry_nights = if has_eaten { 0 } else { @hungry_nights + 1 }
  }
}

import ./interests { Reason }
import ./land { Road }
import ./members { Member }

test "parliament opens in the capital on the first day, with its neighbors present" (seed: Int) {
  game = Game(seed)
  expect game.house.date == Date { year: 1, day: 1 } and game.host() == :emberley
  expect game.house.roll().size == 20
}

test "a ride takes as long as the road and the pace say" {
  (pace, days) = each((Pace.walk, 6), (Pace.trot, 4), (Pace.gallop, 3))
  var game = Game(1)
  game.ride(:dunwold, pace)
  expect game.house.camp == :town(:dunwold) and game.house.date.day == 1 + days
}

test "a ride is just so many days at the chosen pace" (seed: Int, pace: Pace) {
  town = each(Province.emberley.neighbors())
  var game = Game(seed), by_day = Game(seed)
  game.ride(town, pace)
  while by_day.house.camp != :town(town) { by_day.pass_day(town, pace) }
  expect game == by_day
}

test "a ride needs a road, and time to finish" {
  var game = Game(1)
  expect game.ride(:ashfell, :trot) fails :no_road(:ashfell)
  game.rest(57)
  expect game.ride(:dunwold, :trot) fails :winter_first(4)
  game.ride(:dunwold, :gallop)
  expect game.house.date.is_winter()
}

test "each province feeds parliament on its own half of the road" {
  var game = Game(1)
  game.ride(:dunwold, :walk)
  expect Province.all.filter(province => game.realm.standing(province).stores.eaten > 0)
    == [:dunwold, :emberley]
}

test "when the stores run out, all but the host's own members leave" (seed: Int) {
  var game = Game(seed)
  game.rest(5)
  expect game.realm.standing(:emberley).stores.rations == 240 - 5 * 20
  while game.realm.standing(:emberley).stores.rations > 0 { game.rest(1) }
  game.rest(5)
  expect game.house.roll() == [16, 17, 18, 19]
}

test "an empty camp doesn't make bare barns look full to those who left hungry" {
  var game = Game(1)
  game.rest(27)  // The host's own members have just gone to the harvest.
  expect game.house.roll() == [] and game.realm.standing(:emberley).stores.rations == 0
  game.rest(2)
  expect game.house.members.filter(member => member.home == :fenmarch).map(member => member.errand)
    == [:hungry, :hungry, :hungry, :hungry]
}

test "members who left hungry can vote on the day that parliament reaches their town" {
  var game = Game(1)
  game.rest(12)
  game.ride(:dunwold, :trot)  // Emberley's barns run out on the first night.
  expect game.house.members[12..16].all(member => member.place == :town(:dunwold))
  expect game.present_from(:dunwold) == [12, 13, 14, 15]
}

test "a straggler's own meals come between two hungry nights" {
  var game = Game(1)
  game.rest(13)
  game.ride(:fenmarch, :gallop)
  game.ride(:emberley, :gallop)

  // Dapple went hungry on days 14 and 17, and was behind the camp on the two nights between.
  dapple = game.house.members[12]
  expect dapple.temper.patience == 2 and dapple.errand == :attending
}

test "the record charges parliament with what it ate, and the barns gain 150 by spring" {
  var game = Game(1)
  game.rest(20)
  game.adjourn()
  account = game.records[0].accounts[Int(Province.emberley)]
  expect account.shifts.map(shift => (shift.cause, shift.points))
    == [(:neglected, -8), (:eaten, -6), (:bare, -8)]
  barns = game.realm.standing(:emberley).stores
  expect barns.rations == 150 and barns.eaten == 0
}

test "a vote is taken on the day that it's called, and the house moves on" {
  var game = Game(1)
  game.rest(9)
  game.move(:pave(:coast_road))
  game.move(:pave(:high_drove), is_first: true)
  game.hold_vote()
  game.hold_vote()

  // Brackmoor's shearing begins between the two votes.
  expect game.journal.votes.map(vote => (vote.bill, vote.date.day, vote.ballots.size))
    == [(:pave(:high_drove), 10, 20), (:pave(:coast_road), 12, 16)]
  expect game.business() == [:pave(:causeway)]
  game.hold_vote()
  expect game.hold_vote() fails :no_business
}

test "without a quorum, the bill waits and no time is lost" {
  var game = Game(1)
  game.move(:tax(:cargo))
  game.ride(:dunwold, :gallop)
  before = game
  expect game.hold_vote() fails :no_quorum
  expect game == before
}

test "a vote fits into the last two days of the year, but not into the last one" {
  (waited, fits) = each((58, true), (59, false))
  var game = Game(1)
  game.move(:tax(:cargo))
  game.rest(waited)
  expect game.has_time_to_vote() == fits
  if fits {
    expect game.hold_vote() fails :no_quorum
  } else {
    expect game.hold_vote() fails :winter_first(2)
  }
}

test "a law settles its subject for the year" {
  var game = Game(1)
  game.move(:tax(:cargo))
  game.move(:ease(:cargo))
  game.hold_vote()
  expect game.journal.laws.rate(:cargo) == 2 and game.agenda.is_empty()
  expect game.move(each(Bill.tax(:cargo), Bill.ease(:cargo))) fails :settled(:tax(:cargo))
  game.adjourn()
  expect game.move(:ease(:cargo)) succeeds
}

test "a road is paid for when it passes, and can't be put without the money" {
  var game = Game(1)
  for road in [Road.wool_street, :mill_lane, :kings_ride] { game.move(:pave(road)) }
  game.hold_vote()
  game.hold_vote()
  expect game.realm.treasury == 0 and game.days_to(:dunwold, :trot) == 3
  expect game.hold_vote() fails :too_dear(:pave(:kings_ride))
}

// Holds a vote on the host's motion, or else on a road that few want.
fn Game.hear_host(edit self) {
  if @motion() is none { @move(:pave(:coast_road)) }
  @hold_vote()
  expect @is_heard(@host())
}

test "a parliament that never leaves the capital loses the realm" (seed: Int) {
  var game = Game(seed)
  while game.ending() is none {
    if game.house.roll().size >= voting.quorum { game.hear_host() }
    game.adjourn()
  }

  expect game.ending() == :dissolved and game.records.size <= 3 and game.realm.obeys(:emberley)
}

test "pledges turn a vote, and a promise that isn't kept comes back as a grudge" {
  var game = Game(1)
  bill = Bill.tax(:wine)
  expect game.count(bill).outcome() == :lost
  game.bargain(:dunwold, :visit, bill)
  game.bargain(:emberley, :petition, bill)
  game.move(bill)
  game.hold_vote()
  expect game.journal.laws.rate(:wine) == 2

  // Emberley is heard, so that it still attends next year, but its promised road is voted down.
  game.bargain(:hartvale, :visit, :pave(:causeway), :against)
  game.hear_host()

  game.ride(:dunwold, :walk)
  game.hear_host()
  game.adjourn()
  expect game.book.entries.map(promise => promise.status) == [:kept, :broken, :broken]
  grudge = Reason.grudge(game.book.entries[1].citation())
  aggrieved = game.count(bill).ballots.filter(ballot => ballot.reasons.has(grudge))
  expect aggrieved.map(ballot => ballot.seat) == [16, 17, 18, 19]
}

test "a bargain needs members to strike it, and something to offer them" {
  var game = Game(1)
  bill = Bill.tax(:wine)
  expect game.bargain(:inchport, :visit, bill) fails :nobody_from(:inchport)
  expect game.bargain(:emberley, :visit, bill) fails :already_visited(:emberley)
  game.bargain(:dunwold, :visit, bill)
  expect game.bargain(:dunwold, :petition, bill) fails :already_bargained(:dunwold)
}

test "no bargain is struck over a road that the treasury can't pay for this year" {
  var game = Game(1)
  for road in [Road.wool_street, :mill_lane] {
    game.move(:pave(road))
    game.hold_vote()
  }

  expect game.realm.treasury == 0 and game.realm.petitioners(:pave(:causeway)) == [:emberley]
  expect game.bargain(:emberley, :petition, :tax(:wool)) fails :too_dear(:pave(:causeway))
  expect game.bargain(:dunwold, :visit, :pave(:chalk_way)) fails :too_dear(:pave(:chalk_way))
}

test "no bargain is struck once it's too late to vote" {
  var game = Game(1)
  game.rest(58)
  var last_day = copy game
  last_day.rest(1)
  expect game.bargain(:emberley, :petition, :tax(:wool)) fails :no_time_for_both(_, _)
  expect game.bargain(:emberley, :petition, :pave(:causeway)) succeeds
  expect last_day.bargain(:emberley, :petition, :tax(:wool)) fails :too_late_to_bargain
}

test "a petition buys any bill that could be moved, except the one that it would repeal" {
  (province, wish, undone) = each(
    (Province.brackmoor, Bill.ease(:wool), Bill.tax(:wool)),
    (Province.fenmarch, Bill.open(:fenmarch), Bill.enclose(:fenmarch)),
  )

  start = Game(1)
  for bill in laws.all_bills() {
    var game = copy start
    game.bargain(province, :petition, bill) catch refusal {
      // Any other refusal comes first: Fenmarch asks to be opened because it's already enclosed.
      expect refusal == (start.objection_to(bill) else Refusal.own_repeal(undone, wish))
      expect game == start
      continue
    }

    expect bill != undone
  }
}

test "a visit can't be promised to a province that's been heard, until the next year" {
  var game = Game(1)
  game.move(:tax(:cargo))
  game.hold_vote()

  // A vote on the Speaker's own bill was no hearing, so a visit can still be promised.
  var unheard = copy game
  expect unheard.bargain(:emberley, :visit, :tax(:wine)) fails :already_visited(:emberley)
  unheard.ride(:fenmarch, :walk)
  expect unheard.bargain(:emberley, :visit, :tax(:wine)) succeeds

  game.hear_host()
  game.ride(:fenmarch, :walk)
  expect game.bargain(:emberley, :visit, :tax(:wine)) fails :already_visited(:emberley)
  game.adjourn()
  expect game.bargain(:emberley, :visit, :tax(:wine)) succeeds
}

// Two years of neglect under these laws. Dunwold then defies parliament, and Emberley still obeys.
fn after_dunwold_defies(inherited: Laws) -> Game {
  var game = Game { ..Game(1), journal: Journal(inherited) }
  for _ in 0..2 {
    game.bargain(:dunwold, :visit, :tax(:wine))
    game.hear_host()
    game.adjourn()
  }

  expect not game.realm.obeys(:dunwold) and game.realm.obeys(:emberley) and game.ending() is none
  game
}

fn Game.present_from(self, home: Province) -> List<Int> {
  @house.roll().filter(seat => @house.members[seat].home == home).map(seat => Int(seat))
}

test "a defiant province keeps its members home, until parliament comes to them" {
  var game = after_dunwold_defies(Laws {})
  expect game.present_from(:dunwold) == []
  game.ride(:dunwold, :trot)
  expect game.present_from(:dunwold) == [12, 13, 14, 15]
}

test "a defiant province's paving and fences stay on the books, but don't work" {
  var inherited = Laws {}
  inherited.enact(:pave(:mill_lane))
  inherited.enact(:enclose(:dunwold))
  game = after_dunwold_defies(inherited)

  // Emberley's two motions have paved two more roads meanwhile, and those do work.
  var working = Laws {}
  for road in [Road.causeway, :wool_street] {
    inherited.enact(:pave(road))
    working.enact(:pave(road))
  }

  expect game.journal.laws == inherited and game.laws_in_force() == working
  expect game.days_to(:dunwold, :trot) == 4
}

// The house on day 45, when every town is still within reach, with a member from each province.
// Zealous merchants follow anywhere, once parliament has been bound for their town.
fn late_house(host: Province) -> Assembly {
  merchants = Province.all.map(home => Member(home.title, home, :cargo, :zealous, :pony))
  var house = Assembly(Date { year: 1, day: 1 }, host, merchants)
  for town in Province.all { house.pass_day(town, :walk, Laws {}, []) }
  while house.date.day < 45 { house.pass_day(host, :walk, Laws {}, []) }
  house
}

// Really makes every series of gallops that gains time, and notes the first day in each town.
fn explore(game: Game, edit arrivals: Map<Province, Int>) {
  if arrivals.get(game.host()) is some(day) and day <= game.house.date.day { return }
  arrivals[game.host()] = game.house.date.day
  for town in game.host().neighbors() {
    var trial = copy game
    trial.ride(town, :gallop) catch :winter_first(_) { continue }
    explore(trial, edit arrivals)
  }
}

// Offers each other province a visit, on each day up to the last for a vote.
fn check_visits(start: Game) {
  var arrivals = Map<Province, Int>(), house = copy start.house
  explore(start, edit arrivals)
  for delay in 0..=59 - start.house.date.day {
    for town in Province.all.filter(other => other != start.host()) {
      arrival = arrivals.get(town) else panic("every town is within reach at first")
      var game = Game { ..start, house }
      if arrival + delay <= 59 {
        expect game.bargain(town, :visit, :tax(:wine)) succeeds
      } else {
        expect game.bargain(town, :visit, :tax(:wine)) fails :out_of_reach(_)
      }
    }

    house.pass_day(start.host(), :walk, Laws {}, [])
  }
}

test "a visit can be promised just when some series of gallops would arrive by day 59" (
  host: Province,
  paved: [Bool; 13],
  is_defied: Bool,
) {
  game = if is_defied { after_dunwold_defies(Laws {}) } else { Game(1) }
  check_visits(Game {
    ..game,
    house: late_house(host),
    journal: Journal(Laws { paved }),
    book: Book(),
  })
}

// With Wool Street paved, Ashfell to Hartvale is a day quicker by 78 leagues than by 75.
test "a visit is judged by the quickest way from any town, even if that isn't the shortest" {
  var inherited = Laws {}
  inherited.enact(:pave(:wool_street))
  check_visits(Game {
    ..Game(1),
    house: late_house(each(Province.all)),
    journal: Journal(inherited),
  })
}

test "members who have fallen behind aren't bound by their neighbors' bargain" {
  var game = Game(1)
  game.ride(:dunwold, :gallop)
  expect game.present_from(:hartvale) == [30, 31]  // The other two ride ponies.
  game.bargain(:hartvale, :visit, :tax(:wine))
  expect game.book.entries[0].pledged == [30, 31]
}

test "a promised law isn't paid for by losing a vote on it" {
  var game = Game(1)
  wish = game.realm.standing(:hartvale).petition else panic("every province begins with a petition")
  game.bargain(:hartvale, :petition, :tax(:wool))
  game.move(wish)
  game.hold_vote()
  expect game.journal.votes[0].outcome() == :lost and game.book.entries[0].status == :owed
}

test "a road that's voted down costs nothing" {
  var game = Game(1)
  game.move(:pave(:coast_road))
  game.hold_vote()
  expect game.journal.votes[0].outcome() == :lost and game.realm.treasury == 40
}

test "each spring brings new petitions, even if no law has changed" {
  var game = Game(1)
  first = Province.all.filter_map(province => game.realm.standing(province).petition)
  game.adjourn()
  second = Province.all.filter_map(province => game.realm.standing(province).petition)
  expect first.size == 9 and second.size == 9 and first != second
}

test "a petition is credited in the year that it's granted, and not again" {
  var game = Game(1)
  expect game.realm.petitioners(:pave(:causeway)) == [:emberley]
  game.move(:pave(:causeway))
  game.hold_vote()
  game.adjourn()
  game.adjourn()
  credited = game.records.map(record => record.accounts.filter_map(account => {
    if account.shifts.any(shift => shift.cause == :petition) { account.province } else { none }
  }))

  expect credited == [[:emberley], []]
}

test judge {
  4, 4, 9000 => none
  1, 5, 0    => Ending.dissolved
  5, 5, 9000 => Ending.dissolved
  5, 0, 699  => Ending.no_hall
  5, 4, 699  => Ending.no_hall
  5, 0, 700  => Ending.whole_realm
  5, 1, 700  => Ending.smaller_realm
  5, 4, 700  => Ending.smaller_realm
}

test "winter is long enough for everyone to ride in or home" (seed: Int) {
  var game = Game(seed)
  game.rest(48)
  for town in [Province.dunwold, :goldcombe, :hartvale, :inchport] { game.ride(town, :gallop) }
  game.adjourn()
  for member in game.house.members {
    expect member.is_present(:town(:inchport)) or member.place == :town(member.home)
  }
}

test "a defiant host has its motion like any other" {
  var game = after_dunwold_defies(Laws {})
  game.ride(:dunwold, :trot)
  wish = game.realm.standing(:dunwold).petition else panic("Dunwold has roads to pave")
  expect game.motion() == Motion { bill: wish, mover: 12 } and game.business() == [wish]
}

test "an offer against is refused as an offer for is, but for passing both or its own petition" {
  (province, offer) = (each(Province.all), each(Offer.all))
  var start = Game(1)
  start.rest(each(0, 57, 59))
  for bill in laws.all_bills() {
    var game = copy start, usual: Refusal? = none
    game.bargain(province, offer, bill) catch refusal { usual = refusal }
    if usual is some(:own_repeal(_, _) | :no_time_for_both(_, _)) { usual = none }
    if start.realm.standing(province).petition == bill {
      usual = usual else Refusal.own_petition(province)
    }

    game = copy start
    game.bargain(province, offer, bill, :against) catch refusal {
      expect usual == refusal and game == start
      continue
    }

    expect usual is none
  }
}

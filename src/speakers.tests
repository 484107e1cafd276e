// Plays whole games by simple policies, to keep the game winnable, but not by rote.
import ./game { Ending, Game }
import ./horses { Pace }
import ./land { Province }
import ./laws { Bill, Laws }
import ./ledger { Year }
import ./promises { Citation, Side }
import ./views/annals

// A greedy Speaker passes whatever brings in money, and lets nothing pass that would lose some. A
// yielding one passes the same bills, but hears every motion. So does a timid one, who passes none.
// A careful one plans the year's route, grants petitions, bargains for and against, weighs each
// hearing against its cost, and stops taxing once the Hall is within reach.
type Policy = greedy | yielding | timid | careful

fn years_after_this(play: Game) -> Int { game.term_years - play.year() }

// What the treasury would hold at the end, if these laws stood until then.
fn prospect(under: Laws, play: Game) -> Int {
  play.realm.treasury + (years_after_this(play) + 1) * play.realm.income(under)
}

// The Hall's cost, and something for the motions that are still to come.
fn goal(play: Game) -> Int { game.hall_cost + 18 * years_after_this(play) }

fn wants(policy: Policy, bill: Bill, play: Game) -> Bool {
  var amended = play.journal.laws
  amended.enact(bill)
  without = prospect(play.journal.laws, play)
  with_bill = prospect(amended, play) - bill.cost()
  match policy {
    :greedy | :yielding => with_bill > without
    :timid => false
    :careful => {
      if bill is :enclose(town) and play.realm.standing(town).loyalty < 63 { return false }
      is_kind = not play.realm.petitioners(bill).is_empty() or bill is :ease(_) | :open(_)
      if with_bill > without { return without < goal(play) or bill is :pave(_) }
      is_kind and with_bill >= goal(play)
    }
  }
}

// How good the game would look to a careful Speaker if the year ended now. The weights here and in
// `plan_route` were tuned on seeds from 1,000 up, and not on those that are measured.
fn worth(play: Game) -> Int {
  later = years_after_this(play)
  var total = 70 * min(prospect(play.journal.laws, play), goal(play))
  for account in play.outlook().accounts {
    unheard = play.year() - play.journal.year_last_heard(account.province)
    safe_loyalty = 40 + 30 * min(later, 2) + 5 * min(later, 1) * unheard
    risk = max(safe_loyalty - account.loyalty, 0)
    total -= risk * risk + if account.obeys { 0 } else { 500 }
  }

  total
}

fn would_win(side: Side, bill: Bill, play: Game) -> Bool {
  (play.count(bill).outcome() == :carried) == (side == :in_favor)
}

// Returns the game after any bargains that this side needs to win, if it can be made to.
fn sway(policy: Policy, side: Side, bill: Bill, play: Game) -> Game? {
  if would_win(side, bill, play) { return play }
  if policy != :careful { return none }

  var trial = copy play
  for town in play.host().neighbors() {
    owed = trial.book.entries.count(promise => promise.status == :owed)
    if play.house.date.days_left() <= 18 * (owed + 1) { break }
    trial.bargain(town, :visit, bill, side) catch _ { continue }
    if would_win(side, bill, trial) { return trial }
  }

  none
}

fn can_vote(play: Game) -> Bool { play.has_time_to_vote() and play.house.roll().size >= 15 }

fn await_quorum(edit play: Game) {
  for _ in 0..3 {
    if play.has_time_to_vote() and not can_vote(play) { play.rest(1) }
  }
}

fn hear_host(policy: Policy, edit play: Game) {
  if play.is_heard(play.host()) or not can_vote(play) { return }
  if play.motion() is some(motion) {
    side: Side = if wants(policy, motion.bill, play) { :in_favor } else { :against }
    var trial = sway(policy, side, motion.bill, play) else copy play
    trial.hold_vote()
    is_worth_hearing = match policy {
      :greedy => prospect(trial.journal.laws, trial) >= prospect(play.journal.laws, play)
      :yielding | :timid => true
      :careful => worth(trial) > worth(play)
    }

    if is_worth_hearing { play = trial }
    return
  }

  // Where there's no motion, even a lost vote lets the host be heard.
  for bill in laws.all_bills() {
    if bill.cost() == 0 and play.objection_to(bill) is none and would_win(:against, bill, play) {
      play.move(bill)
      play.hold_vote()
      return
    }
  }
}

fn do_business(policy: Policy, edit play: Game) {
  // A careful Speaker starts with the taxes, since each that passes forestalls a motion to ease it.
  for bill in if policy == :careful { laws.all_bills() } else { laws.all_bills().reversed() } {
    if not can_vote(play) { return }
    if play.objection_to(bill) is none and play.can_afford(bill) and wants(policy, bill, play) {
      play = sway(policy, :in_favor, bill, play) else continue
      play.move(bill)
      play.hold_vote()
    }
  }

  hear_host(policy, edit play)
}

// The game after each ride that can be made from here, and a short wait for a quorum.
fn arrivals(play: Game, paces: [Pace]) -> List<Game> {
  var found = List<Game>()
  for town in play.host().neighbors() {
    for pace in paces {
      var trial = copy play
      trial.ride(town, pace) catch _ { continue }
      await_quorum(edit trial)
      found.push(trial)
    }
  }

  found
}

fn need(town: Province, play: Game) -> Int {
  if play.is_heard(town) { return 0 }
  cited = Citation { province: town, year: play.year() }
  promised = if play.book.get(cited) is none { 0 } else { 100 }
  promised
    + 50 * (play.year() - play.journal.year_last_heard(town))
    + 100
    - 2 * min(play.realm.standing(town).loyalty, 65)
}

// Returns the game after the ride that does most good for the days that it takes.
fn best_ride(play: Game, paces: [Pace]) -> Game? {
  choices = arrivals(play, paces)
  try choices.max_by(trial => {
    beyond = trial.host().neighbors().map(next => need(next, play)).max() else 0
    good = beyond + if can_vote(trial) { 3 * need(trial.host(), play) } else { 0 }
    100 * good / (trial.house.date.day - play.house.date.day + 6)
  })
}

// Follows the three likeliest routes a ride at a time, and returns the best game seen on any.
fn plan_route(take start: Game, paces: [Pace]) -> Game {
  var routes: List<Game> = [start], best = (worth(start), copy start)
  while not routes.is_empty() {
    var next = List<(Int, Game)>()
    for route in routes {
      for arrival in take arrivals(route, paces) {
        var trial = arrival
        do_business(:careful, edit trial)
        score = worth(trial)
        if score > best.0 { best = (score, copy trial) }
        next.push((score + 25 * trial.house.date.days_left(), trial))
      }
    }

    next.sort_by_int(choice => -choice.0)
    routes = next.first_items(3).map(choice => choice.1)
  }

  best.1
}

fn play_year(policy: Policy, spring: Game, paces: [Pace]) -> Game {
  var play = copy spring
  do_business(policy, edit play)
  if policy == :careful {
    play = plan_route(play, paces)
  } else {
    while best_ride(play, paces) is some(arrival) {
      play = arrival
      do_business(policy, edit play)
    }
  }

  play.adjourn()
  play
}

// Weighing every pace would crowd a careful Speaker's three routes with rides to the same town.
fn paces_of(policy: Policy) -> List<Pace> {
  if policy == :careful { [:trot] } else { copy Pace.all[..] }
}

fn play_out(policy: Policy, seed: Int, paces: [Pace]) -> Game {
  var play = Game(seed)
  while play.ending() is none { play = play_year(policy, play, paces) }
  play
}

// How many of the games end this way.
fn endings(ending: Ending, policy: Policy, paces: [Pace], games: Size = 10) -> Int {
  List.filled_by(games, seed => play_out(policy, seed, paces).ending()).count(end => end == ending)
}

// One vote can turn a whole game, so ten games are too few to measure these rates.
test "care usually wins" {
  set_time_limit(240s)
  expect endings(:whole_realm, :careful, paces_of(:careful), games: 100) >= 60
}

test "greed seldom wins, and loses most games even if it yields to every motion" {
  set_time_limit(120s)
  (policy, most) = each((Policy.greedy, 30), (Policy.yielding, 40))
  expect endings(:whole_realm, policy, paces_of(policy), games: 100) <= most
}

test "the Hall can't be had without passing laws" {
  expect endings(:no_hall, :timid, paces_of(:timid)) == 10
}

test "walking everywhere leaves too many provinces unheard" {
  expect endings(:whole_realm, :careful, [:walk]) <= 3
}

// Random Speakers seldom last five years or pass much, so this audits some better ones.
test "the printed records of a full term stand up" {
  (policy, seed) = (each(Policy.all), each(0..3))
  var spring = Game(seed)
  while spring.ending() is none {
    winter = play_year(policy, spring, paces_of(policy))
    expect annals.past_record(none, winter).words().list().join(" ")
      == Year { spring, winter }.record()
    spring = winter
  }
}

// Plays whole games by simple policies, to keep the game winnable, but not by rote.
import ./game { Ending, Game, Offer }
import ./horses { Pace }
import ./land { Province }
import ./laws { Bill }
import ./ledger { Year }
import ./views/annals

// A greedy Speaker passes whatever brings in money, and a timid one passes nothing. A careful one
// also grants petitions, bargains, and stops taxing once the Hall is within reach.
type Policy = greedy | timid | careful

fn wants(policy: Policy, bill: Bill, play: Game) -> Bool {
  var amended = play.journal.laws
  amended.enact(bill)
  years = game.term_years + 1 - play.year()
  without = play.realm.treasury + years * play.realm.income(play.journal.laws)
  with_bill = play.realm.treasury + years * play.realm.income(amended) - bill.cost()
  match policy {
    :greedy => with_bill > without
    :timid => false
    :careful => {
      if bill is :enclose(town) and play.realm.standing(town).loyalty < 55 { return false }
      is_kind = not play.realm.petitioners(bill).is_empty() or bill is :ease(_) | :open(_)
      if with_bill > without { return without < game.hall_cost or bill is :pave(_) }
      is_kind and with_bill >= game.hall_cost
    }
  }
}

// Returns the game after the bill has passed, if it can be made to.
fn carry(policy: Policy, bill: Bill, play: Game) -> Game? {
  var trial = copy play
  for town in play.host().neighbors() {
    if policy != :careful or trial.count(bill).outcome() == :carried { break }
    owed = trial.book.entries.count(promise => promise.status == :owed)
    if play.house.date.days_left() > 20 * (owed + 1) {
      trial.bargain(town, :visit, bill) catch _ {}
    }
  }

  if trial.count(bill).outcome() != :carried { return none }
  trial.move(bill)
  trial.hold_vote() catch _ { return none }
  trial
}

fn can_vote(play: Game) -> Bool { play.has_time_to_vote() and play.house.roll().size >= 15 }

fn await_quorum(edit play: Game) {
  for _ in 0..3 {
    if play.has_time_to_vote() and not can_vote(play) { play.rest(1) }
  }
}

fn do_business(policy: Policy, edit play: Game) {
  for bill in reverse laws.all_bills() {
    if can_vote(play) and play.objection_to(bill) is none and wants(policy, bill, play) {
      if carry(policy, bill, play) is some(after) { play = after }
    }
  }

  // Even a lost vote lets the host be heard.
  for bill in laws.all_bills() {
    if play.is_heard(play.host()) or not can_vote(play) { return }
    if bill.cost() == 0
        and play.objection_to(bill) is none
        and play.count(bill).outcome() == :lost {
      play.move(bill)
      play.hold_vote()
    }
  }
}

fn need(town: Province, play: Game) -> Int {
  if play.is_heard(town) { return 0 }
  promised = if play.book.made_to(town, play.year()) is none { 0 } else { 100 }
  promised
    + 50 * (play.year() - play.journal.year_last_heard(town))
    + 100
    - 2 * min(play.realm.standing(town).loyalty, 65)
}

// Returns the game after the ride that does most good for the days that it takes.
fn best_ride(play: Game, paces: [Pace]) -> Game? {
  var choices = List<(Int, Game)>()
  for town in play.host().neighbors() {
    for pace in paces {
      var trial = copy play
      trial.ride(town, pace) catch _ { continue }
      await_quorum(edit trial)
      beyond = town.neighbors().map(next => need(next, play)).max() else 0
      good = beyond + if can_vote(trial) { 3 * need(town, play) } else { 0 }
      choices.push((100 * good / (trial.house.date.day - play.house.date.day + 6), trial))
    }
  }

  (try choices.max_by(choice => choice.0)).1
}

fn play_year(policy: Policy, spring: Game, paces: [Pace]) -> Game {
  var play = copy spring
  loop {
    do_business(policy, edit play)
    play = best_ride(play, paces) else break
  }

  play.adjourn()
  play
}

fn play_out(policy: Policy, seed: Int, paces: [Pace]) -> Game {
  var play = Game(seed)
  while play.ending() is none { play = play_year(policy, play, paces) }
  play
}

// How many of the games end this way.
fn endings(ending: Ending, policy: Policy, paces: [Pace] = Pace.all, games: Size = 10) -> Int {
  List.filled_by(games, seed => play_out(policy, seed, paces).ending()).count(end => end == ending)
}

// One vote can turn a whole game, so ten games are too few to measure these rates.
test "care usually wins, and greed seldom does" {
  set_time_limit(120s)
  expect endings(:whole_realm, :careful, games: 100) >= 60
  expect endings(:whole_realm, :greedy, games: 100) <= 30
}

test "the Hall can't be had without passing laws" { expect endings(:no_hall, :timid) == 10 }

test "walking everywhere leaves too many provinces unheard" {
  expect endings(:whole_realm, :careful, [:walk]) <= 3
}

// Random Speakers seldom last five years or pass much, so this audits some better ones.
test "the printed records of a full term stand up" {
  (policy, seed) = (each(Policy.all), each(0..3))
  var spring = Game(seed)
  while spring.ending() is none {
    winter = play_year(policy, spring, Pace.all)
    expect annals.past_record(none, winter).words().list().join(" ")
      == Year { spring, winter }.record()
    spring = winter
  }
}

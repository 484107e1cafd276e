// The whole game, and the moves that the Speaker can make. This file starts a game and answers the
// questions that every part asks.
part game/state   // the Game type, and the claims that hold for every move
part game/travel  // riding and resting
part game/winter  // the end of a year, and of the game

import random
import ./assembly { Assembly }
import ./calendar { Date }
import ./division { Division }
import ./horses { Pace }
import ./interests { Motion, Question }
import ./journal { Journal }
import ./land { Place, Province, Road }
import ./laws { Bill, Laws }
import ./members
import ./promises { Book, Citation, Price, Promise, Side }
import ./realm { Realm, Record }

const capital = Province.emberley
pub const days_per_vote = 2

pub type Refusal =
  | no_road(Province)
  | winter_first(days: Int)
  | changes_nothing(Bill)
  | settled(Bill)
  | not_moved
  | hosts_motion
  | no_business
  | no_quorum
  | fate_has_turned
  | too_dear(Bill)
  | too_late_to_bargain
  | nobody_from(Province)
  | already_bargained(Province)
  | already_visited(Province)
  | out_of_reach(Province)
  | no_petition(Province)
  | own_repeal(bill: Bill, repeal: Bill)
  | own_petition(Province)
  | no_time_for_both(bill: Bill, price: Bill)
  | no_money_for_both(bill: Bill, price: Bill)
  | nothing_owed(Province)
  | already_counted(Province, vote: Int)

pub fn Game.new(seed: Int) -> Game {
  var rng = random.new(seed)
  var inherited = Laws {}
  for province in rng.sample(Province.all, 2) { inherited.enact(:enclose(province)) }

  // Everyone starts at home, and has a winter in which to ride to the first sitting.
  winter = Date { year: 0, day: calendar.season_days + 1 }
  var game = Game {
    house: Assembly(winter, capital, members.elect(edit rng)),
    journal: Journal(inherited),
    realm: Realm(edit rng),
    book: Book(),
    seed,
  }

  game.await_spring()
  game
}

// The province that feeds parliament tonight. Between moves, parliament is always in its town.
pub fn Game.host(self) -> Province { @house.camp.province() }

pub fn Game.year(self) -> Int { @house.date.year }

pub fn Game.laws_in_force(self) -> Laws {
  // Paving works while both of its ends obey, and fences while their province does.
  claim every road: Road {
    result.is_paved(road)
      == (@journal.laws.is_paved(road) and @realm.obeys(road.start) and @realm.obeys(road.end))
  }

  claim every town: Province {
    result.is_enclosed(town) == (@journal.laws.is_enclosed(town) and @realm.obeys(town))
  }

  @journal.laws.defied_by(@realm.defiant())
}

fn Game.check_time_for(self, days: Int) {
  if days > @house.date.days_left() { fail Refusal.winter_first(days) }
}

pub fn Game.has_time_to_vote(self) -> Bool { days_per_vote <= @house.date.days_left() }

pub fn Game.can_afford(self, bill: Bill) -> Bool { bill.cost() <= @realm.treasury }

// Why the bill can't be moved this year. A bill that was lost may be tried again at once.
pub fn Game.objection_to(self, bill: Bill) -> Refusal? {
  claim (result is none)
    == (@journal.laws.would_change(bill)
      and not @journal.has_carried(bill, @year())
      and not (bill.repeal() is some(undone) and @journal.has_carried(undone, @year())))

  for law in @journal.passed_in(@year()) {
    if law == bill or law.repeal() == bill { return Refusal.settled(law) }
  }

  if @journal.laws.would_change(bill) { none } else { Refusal.changes_nothing(bill) }
}

// The host's motion is never stored, so it can't go stale, be withdrawn or ride on.
pub fn Game.motion(self) -> Motion? {
  claim (result is not none)
    == (not @is_heard(@host())
      and @house.members.any(member => member.home == @host() and member.is_present(@house.camp))
      and @realm.standing(@host()).petition is some(wish)
      and @objection_to(wish) is none
      and (wish is not :pave(_) or @realm.treasury >= 20))

  // It's the host's petition, moved by the first of its members who is present.
  claim if result is some(motion) {
    @realm.standing(@host()).petition == motion.bill
      and motion.mover < @house.members.size
      and every seat in 0..=motion.mover {
        member = @house.members[seat]
        (member.home == @host() and member.is_present(@house.camp)) == (seat == motion.mover)
      }
  }

  host = @host()
  if @is_heard(host) { return none }
  bill = try @realm.standing(host).petition
  mover =
    try @house.members.find_where(member => member.home == host and member.is_present(@house.camp))
  if @objection_to(bill) is none and @can_afford(bill) { Motion { bill, mover } } else { none }
}

// The order of business. The host's motion comes last, unless the Speaker has moved it too.
pub fn Game.business(self) -> List<Bill> {
  claim result == match @motion() {
    some(motion) if not @agenda.has(motion.bill) => @agenda + [motion.bill]
    else => @agenda
  }

  var bills = copy @agenda
  if @motion() is some(motion) { bills.push_unique(motion.bill) }
  bills
}

// Puts the bill first or last among the Speaker's own, even if it's there already.
pub fn Game.move(edit self, bill: Bill, is_first: Bool = false) {
  spec others = (old @agenda).filter(other => other != bill)
  claim succeeds == old (@objection_to(bill) is none)
  claim if succeeds {
    @agenda == if is_first { [bill] + others } else { others + [bill] }
  }

  if @objection_to(bill) is some(objection) { fail objection }
  @agenda.retain(other => other != bill)
  @agenda.insert(if is_first { 0 } else { @agenda.size }, bill)
}

pub fn Game.withdraw(edit self, bill: Bill) {
  claim succeeds == old @agenda.has(bill)
  claim if succeeds { @agenda == (old @agenda).filter(other => other != bill) }
  claim if old @motion() is some(motion) { @motion() == motion and @business().has(motion.bill) }

  if not @business().has(bill) { fail Refusal.not_moved }
  if not @agenda.has(bill) { fail Refusal.hosts_motion }
  @agenda.retain(other => other != bill)
}

pub type Offer = visit | petition

// Pledges lapse and promises break at winter, so each bill of a bargain has to be put by then.
fn Game.check_can_bargain_over(self, bill: Bill) {
  if @objection_to(bill) is some(objection) { fail objection }
  if not @has_time_to_vote() { fail Refusal.too_late_to_bargain }
  if not @can_afford(bill) { fail Refusal.too_dear(bill) }
}

fn Game.check_can_pass_both(self, bill: Bill, price: Bill) {
  if bill.repeal() == price { fail Refusal.own_repeal(bill, price) }
  if 2 * days_per_vote > @house.date.days_left() { fail Refusal.no_time_for_both(bill, price) }
  if bill.cost() + price.cost() > @realm.treasury { fail Refusal.no_money_for_both(bill, price) }
}

fn Game.price_of(self, offer: Offer, province: Province, bill: Bill, side: Side) -> Price {
  match offer {
    :visit => {
      if province == @host() or @is_heard(province) { fail Refusal.already_visited(province) }
      if @fewest_days_to(province) + days_per_vote > @house.date.days_left() {
        fail Refusal.out_of_reach(province)
      }

      :visit
    }
    :petition => {
      wish = @realm.standing(province).petition else fail Refusal.no_petition(province)
      @check_can_bargain_over(wish)
      if side == :in_favor and wish != bill { @check_can_pass_both(bill, wish) }
      :law(wish)
    }
  }
}

pub fn Game.is_heard(self, province: Province) -> Bool {
  @journal.year_last_heard(province) == @year()
}

// Whether the law, the days and the money allow a vote on the bill. None of them eases before
// winter.
spec fn Game.could_put(self, bill: Bill) -> Bool {
  @objection_to(bill) is none
    and @house.date.day <= 59
    and (bill is not :pave(_) or @realm.treasury >= 20)
}

spec fn Game.could_pass_both(self, bill: Bill, price: Bill) -> Bool {
  bill.repeal() != price
    and @house.date.day <= 57
    and (bill is not :pave(_) or price is not :pave(_) or @realm.treasury >= 40)
}

// Finding a quorum or a majority is the Speaker's own risk.
spec fn Game.could_owe(self, province: Province, offer: Offer, bill: Bill, side: Side) -> Bool {
  match offer {
    :visit => province != @host()
      and not @is_heard(province)
      and @house.date.day + @fewest_days_to(province) <= 59
    :petition => @realm.standing(province).petition is some(wish)
      and @could_put(wish)
      and (side == :against or wish == bill or @could_pass_both(bill, wish))
  }
}

// Buys pledges on the bill from those of the province's members who are here to shake hands.
pub fn Game.bargain(
  edit self,
  province: Province,
  offer: Offer,
  bill: Bill,
  side: Side = :in_favor,
) {
  claim if succeeds {
    @book.entries.last() is some(promise)
      and @book.entries == old @book.entries + [promise]
      and (promise.year, promise.province, promise.bill) == (@year(), province, bill)
      and (promise.side, promise.status) == (side, :owed)
      and match promise.price {
        :visit => offer == :visit
        :law(wish) => offer == :petition and @realm.standing(province).petition == wish
      }
      and every seat, member in @house.members {
        promise.pledged.has(seat)
          == (member.home == province
            and member.place == @house.camp
            and member.errand == :attending)
      }
  }

  // A bargain needs a member to strike it, a bill that could be put, and a price that's still to
  // pay. A province bargains at most once a year, so no member holds two pledges.
  claim succeeds
    == old (@could_put(bill)
      and @could_owe(province, offer, bill, side)
      and (side == :in_favor or @realm.standing(province).petition != bill)
      and @house.members.any(member => member.home == province and member.is_present(@house.camp))
      and @book.entries.all(promise => promise.province != province or promise.year != @year()))

  // The Speaker never promises a law that would undo the very bill that it buys votes for.
  claim if succeeds
      and side == :in_favor
      and @book.entries.last() is some(promise)
      and promise.price is :law(wish) {
    every amended: Laws {
      not (laws.is_amended(@journal.laws, amended, bill)
        and laws.is_amended(amended, @journal.laws, wish))
    }
  }

  @check_can_bargain_over(bill)
  if @book.made_to(province, @year()) is not none { fail Refusal.already_bargained(province) }
  pledged = @house.roll().filter(seat => @house.members[seat].home == province)
  if pledged.is_empty() { fail Refusal.nobody_from(province) }
  price = @price_of(offer, province, bill, side)
  if side == :against and @realm.standing(province).petition == bill {
    fail Refusal.own_petition(province)
  }

  @book.record(Promise { year: @year(), province, pledged, bill, side, price })
}

// Takes back this year's bargain with the province. Winter has settled any earlier one.
pub fn Game.void(edit self, province: Province) {
  spec this_years = Citation { province, year: old @year() }
  claim succeeds
    == old (@book.entries.any(
      promise => promise.citation() == this_years and promise.status == :owed
    ) and @journal.divisions.all(vote => not vote.cites(this_years)))

  // Just that promise goes. The others keep their order, and nothing else in the game changes.
  claim if succeeds {
    (old @book.entries).find_where(promise => promise.citation() == this_years) is some(at)
      and @book.entries == (old @book.entries)[..at] + (old @book.entries)[at + 1..]
  }

  claim identical(self, Game { ..old self, book: @book })

  // Nothing is left to sway a vote, to be broken at winter or to bar another bargain.
  claim if succeeds { not @book.has(this_years) }

  if @book.made_to(province, @year())?.status != :owed { fail Refusal.nothing_owed(province) }
  cited = Citation { province, year: @year() }

  // Every vote has to stay explained by recorded promises.
  if @journal.divisions.find_where(vote => vote.cites(cited)) is some(at) {
    fail Refusal.already_counted(province, at + 1)
  }

  @book.strike_out(cited)
}

// How the house would vote at this moment.
pub fn Game.count(self, bill: Bill) -> Division {
  claim rests_on(result, @book)

  Division(@house, Question {
    bill,
    motion: @motion(),
    year: @year(),
    laws: @journal.laws,
    petitioners: @realm.petitioners(bill),
    promises: @book.entries,
  })
}

// How the first bill would fare at this moment, if it can be put.
pub fn Game.next_vote(self) -> Division {
  bill = @business().first() else fail Refusal.no_business
  @check_time_for(days_per_vote)
  if not @can_afford(bill) { fail Refusal.too_dear(bill) }
  vote = @count(bill)
  if vote.outcome() == :no_quorum { fail Refusal.no_quorum }
  vote
}

// Puts the first bill to those who are here now, and then lets the days of the sitting pass.
pub fn Game.hold_vote(edit self) {
  // The vote is held just when there's a bill, and the days, the money and a quorum for it.
  claim succeeds
    == old (@business().first() is some(first)
      and @house.date.day <= 59
      and (first is not :pave(_) or @realm.treasury >= 20)
      and @house.headcount() >= 15)
  claim if succeeds { @house.date.days_since(old @house.date) == 2 }
  claim if succeeds {
    new_vote(old self, self) is some(held) and held.bill == old @business().first()
  }

  claim if succeeds {
    @journal.divisions == old (@journal.divisions + [@next_vote()])
  }

  vote = @next_vote()
  (bill, outcome) = (vote.bill, vote.outcome())
  heard = if vote.hears_host() { @host() } else { none }
  @journal.enter(vote)
  @book.note_vote(heard, if outcome == :carried { bill } else { none })
  if outcome == :carried { @realm.spend(bill.cost()) }
  @agenda = @agenda.filter(other => other != bill and @objection_to(other) is none)
  @pass_days(days_per_vote, @host())
}

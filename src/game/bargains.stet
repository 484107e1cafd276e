// Buying pledges with a promise, and taking a promise back.
part of game

// Buys pledges on the bill from those of the province's members who are here to shake hands.
pub fn Game.bargain(
  edit self,
  province: Province,
  offer: Offer,
  bill: Bill,
  side: Side = :in_favor,
) {
  claim if succeeds {
    @book.entries.last() is some(promise)
      and @book.entries == old @book.entries + [promise]
      and (promise.year, promise.province, promise.bill) == (@year(), province, bill)
      and (promise.side, promise.status) == (side, :owed)
      and match promise.price {
        :visit => offer == :visit
        :law(wish) => offer == :petition and @realm.standing(province).petition == wish
      }
      and every seat, member in @house.members {
        promise.pledged.has(seat)
          == (member.home == province
            and member.place == @house.camp
            and member.errand == :attending)
      }
  }

  // A bargain needs a member to strike it, a bill that could be put, and a price that's still to
  // pay. A province bargains at most once a year, so no member holds two pledges.
  claim succeeds
    == old (@could_put(bill)
      and @could_owe(province, offer, bill, side)
      and (side == :in_favor or @realm.standing(province).petition != bill)
      and @house.members.any(member => member.home == province and member.is_present(@house.camp))
      and @book.entries.all(promise => promise.province != province or promise.year != @year()))

  // The Speaker never promises a law that would undo the very bill that it buys votes for.
  claim if succeeds
      and side == :in_favor
      and @book.entries.last() is some(promise)
      and promise.price is :law(wish) {
    every amended: Laws {
      not (laws.is_amended(@journal.laws, amended, bill)
        and laws.is_amended(amended, @journal.laws, wish))
    }
  }

  @book.record(@negotiate(province, offer, bill, side))
}

// Returns the promise that an offer comes to, or refuses it. The player is told only the first
// refusal that applies, so their order here is a rule of the game.
fn Game.negotiate(self, province: Province, offer: Offer, bill: Bill, side: Side) -> Promise {
  // Pledges lapse at winter, so the bill has to be one that could be put by then.
  if @objection_to(bill) is some(objection) { fail objection }
  if not @has_time_to_vote() { fail Refusal.too_late_to_bargain }
  if not @can_afford(bill) { fail Refusal.too_dear(bill) }

  // The province has to be free to bargain, and have someone here to do it.
  year = @year()
  if @book.get(Citation { province, year }) is not none { fail Refusal.already_bargained(province) }
  pledged = @house.roll().filter(seat => @house.members[seat].home == province)
  if pledged.is_empty() { fail Refusal.nobody_from(province) }

  // Promises break at winter, so the price has to be one that could be paid by then.
  petition = @realm.standing(province).petition
  price: Price = match offer {
    :visit => {
      if province == @host() or @is_heard(province) { fail Refusal.already_visited(province) }
      days = @fewest_days_to(province) + days_per_vote
      if not @has_time_for(days) { fail Refusal.out_of_reach(province) }
      :visit
    }
    :petition => {
      wish = petition else fail Refusal.no_petition(province)
      if @objection_to(wish) is some(objection) { fail objection }
      if not @can_afford(wish) { fail Refusal.too_dear(wish) }
      :law(wish)
    }
  }

  // If pledges for one bill are bought with another, the house has to be able to pass both.
  if side == :in_favor and price is :law(wish) and wish != bill {
    if bill.repeal() == wish { fail Refusal.own_repeal(bill, wish) }
    if not @has_time_for(2 * days_per_vote) { fail Refusal.no_time_for_both(bill, wish) }
    if bill.cost() + wish.cost() > @realm.treasury { fail Refusal.no_money_for_both(bill, wish) }
  }

  if side == :against and petition == bill { fail Refusal.own_petition(province) }
  Promise { year, province, pledged, bill, side, price }
}

// Takes back this year's bargain with the province. Winter has settled any earlier one.
pub fn Game.void(edit self, province: Province) {
  spec this_years = Citation { province, year: old @year() }
  claim succeeds
    == old (@book.entries.any(
      promise => promise.citation() == this_years and promise.status == :owed
    ) and @journal.votes.all(vote => not vote.cites(this_years)))

  // Just that promise goes. The others keep their order, and nothing else in the game changes.
  claim if succeeds {
    (old @book.entries).find_where(promise => promise.citation() == this_years) is some(at)
      and @book.entries == (old @book.entries)[..at] + (old @book.entries)[at + 1..]
  }

  claim identical(self, Game { ..old self, book: @book })

  // Nothing is left to sway a vote, to be broken at winter or to bar another bargain.
  claim if succeeds { not @book.has(this_years) }

  cited = Citation { province, year: @year() }
  if @book.get(cited)?.status != :owed { fail Refusal.nothing_owed(province) }

  // Every vote has to stay explained by recorded promises.
  if @journal.votes.find_where(vote => vote.cites(cited)) is some(at) {
    fail Refusal.already_counted(province, at + 1)
  }

  @book.strike_out(cited)
}

// The rest of this file is for the claims on `bargain`, and is kept apart from `negotiate` so that
// one slip can't change both.

// Whether the law, the days and the money allow a vote on the bill. None of them eases before
// winter.
spec fn Game.could_put(self, bill: Bill) -> Bool {
  @objection_to(bill) is none
    and @house.date.day <= 59
    and (bill is not :pave(_) or @realm.treasury >= 20)
}

spec fn Game.could_pass_both(self, bill: Bill, price: Bill) -> Bool {
  bill.repeal() != price
    and @house.date.day <= 57
    and (bill is not :pave(_) or price is not :pave(_) or @realm.treasury >= 40)
}

// Finding a quorum or a majority is the Speaker's own risk.
spec fn Game.could_owe(self, province: Province, offer: Offer, bill: Bill, side: Side) -> Bool {
  match offer {
    :visit => province != @host()
      and not @is_heard(province)
      and @house.date.day + @fewest_days_to(province) <= 59
    :petition => @realm.standing(province).petition is some(wish)
      and @could_put(wish)
      and (side == :against or wish == bill or @could_pass_both(bill, wish))
  }
}

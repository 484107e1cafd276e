// Buying pledges with a promise, and taking a promise back.
part of game

pub type Offer = visit | petition

// Buys pledges on the bill from those of the province's members who are here to shake hands.
pub fn Game.bargain(
  edit self,
  province: Province,
  offer: Offer,
  bill: Bill,
  side: Side = :in_favor,
) {
  claim if succeeds {
    @book.entries.last() is some(promise)
      and @book.entries == old @book.entries + [promise]
      and (promise.year, promise.province, promise.bill) == (@year(), province, bill)
      and (promise.side, promise.status) == (side, :owed)
      and match promise.price {
        :visit => offer == :visit
        :law(wish) => offer == :petition and @realm.standing(province).petition == wish
      }
      and every seat, member in @house.members {
        promise.pledged.has(seat)
          == (member.home == province
            and member.place == @house.camp
            and member.errand == :attending)
      }
  }

  // A bargain needs a member to strike it, a bill that could be put, and a price that's still to
  // pay. A province bargains at most once a year, so no member holds two pledges.
  claim succeeds
    == old (@could_put(bill)
      and @could_owe(province, offer, bill, side)
      and (side == :in_favor or @realm.standing(province).petition != bill)
      and @house.members.any(member => member.home == province and member.is_present(@house.camp))
      and @book.entries.all(promise => promise.province != province or promise.year != @year()))

  // The Speaker never promises a law that would undo the very bill that it buys votes for.
  claim if succeeds
      and side == :in_favor
      and @book.entries.last() is some(promise)
      and promise.price is :law(wish) {
    every amended: Laws {
      not (laws.is_amended(@journal.laws, amended, bill)
        and laws.is_amended(amended, @journal.laws, wish))
    }
  }

  @check_can_bargain_over(bill)
  if @book.get(Citation { province, year: @year() }) is not none {
    fail Refusal.already_bargained(province)
  }

  pledged = @house.roll().filter(seat => @house.members[seat].home == province)
  if pledged.is_empty() { fail Refusal.nobody_from(province) }
  price = @price_of(offer, province, bill, side)
  if side == :against and @realm.standing(province).petition == bill {
    fail Refusal.own_petition(province)
  }

  @book.record(Promise { year: @year(), province, pledged, bill, side, price })
}

// Pledges lapse and promises break at winter, so each bill of a bargain has to be put by then.
fn Game.check_can_bargain_over(self, bill: Bill) {
  if @objection_to(bill) is some(objection) { fail objection }
  if not @has_time_to_vote() { fail Refusal.too_late_to_bargain }
  if not @can_afford(bill) { fail Refusal.too_dear(bill) }
}

fn Game.check_can_pass_both(self, bill: Bill, price: Bill) {
  if bill.repeal() == price { fail Refusal.own_repeal(bill, price) }
  if not @has_time_for(2 * days_per_vote) { fail Refusal.no_time_for_both(bill, price) }
  if bill.cost() + price.cost() > @realm.treasury { fail Refusal.no_money_for_both(bill, price) }
}

fn Game.price_of(self, offer: Offer, province: Province, bill: Bill, side: Side) -> Price {
  match offer {
    :visit => {
      if province == @host() or @is_heard(province) { fail Refusal.already_visited(province) }
      if not @has_time_for(@fewest_days_to(province) + days_per_vote) {
        fail Refusal.out_of_reach(province)
      }

      :visit
    }
    :petition => {
      wish = @realm.standing(province).petition else fail Refusal.no_petition(province)
      @check_can_bargain_over(wish)
      if side == :in_favor and wish != bill { @check_can_pass_both(bill, wish) }
      :law(wish)
    }
  }
}

// Takes back this year's bargain with the province. Winter has settled any earlier one.
pub fn Game.void(edit self, province: Province) {
  spec this_years = Citation { province, year: old @year() }
  claim succeeds
    == old (@book.entries.any(
      promise => promise.citation() == this_years and promise.status == :owed
    ) and @journal.divisions.all(vote => not vote.cites(this_years)))

  // Just that promise goes. The others keep their order, and nothing else in the game changes.
  claim if succeeds {
    (old @book.entries).find_where(promise => promise.citation() == this_years) is some(at)
      and @book.entries == (old @book.entries)[..at] + (old @book.entries)[at + 1..]
  }

  claim identical(self, Game { ..old self, book: @book })

  // Nothing is left to sway a vote, to be broken at winter or to bar another bargain.
  claim if succeeds { not @book.has(this_years) }

  cited = Citation { province, year: @year() }
  if @book.get(cited)?.status != :owed { fail Refusal.nothing_owed(province) }

  // Every vote has to stay explained by recorded promises.
  if @journal.divisions.find_where(vote => vote.cites(cited)) is some(at) {
    fail Refusal.already_counted(province, at + 1)
  }

  @book.strike_out(cited)
}

// Whether the law, the days and the money allow a vote on the bill. None of them eases before
// winter.
spec fn Game.could_put(self, bill: Bill) -> Bool {
  @objection_to(bill) is none
    and @house.date.day <= 59
    and (bill is not :pave(_) or @realm.treasury >= 20)
}

spec fn Game.could_pass_both(self, bill: Bill, price: Bill) -> Bool {
  bill.repeal() != price
    and @house.date.day <= 57
    and (bill is not :pave(_) or price is not :pave(_) or @realm.treasury >= 40)
}

// Finding a quorum or a majority is the Speaker's own risk.
spec fn Game.could_owe(self, province: Province, offer: Offer, bill: Bill, side: Side) -> Bool {
  match offer {
    :visit => province != @host()
      and not @is_heard(province)
      and @house.date.day + @fewest_days_to(province) <= 59
    :petition => @realm.standing(province).petition is some(wish)
      and @could_put(wish)
      and (side == :against or wish == bill or @could_pass_both(bill, wish))
  }
}

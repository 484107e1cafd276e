// Counting the house, and putting a bill to it.
part of game

// How the house would vote at this moment.
pub fn Game.count(self, bill: Bill) -> Vote {
  claim rests_on(result, @book)

  Vote(@house, Question {
    bill,
    motion: @motion(),
    year: @year(),
    laws: @journal.laws,
    petitioners: @realm.petitioners(bill),
    promises: @book.entries,
  })
}

// How the first bill would fare at this moment, if it can be put.
pub fn Game.next_vote(self) -> Vote {
  bill = @business().first() else fail Refusal.no_business
  if not @has_time_to_vote() { fail Refusal.winter_first(days_per_vote) }
  if not @can_afford(bill) { fail Refusal.too_dear(bill) }
  vote = @count(bill)
  if vote.outcome() == :no_quorum { fail Refusal.no_quorum }
  vote
}

// Puts the first bill to those who are here now, and then lets the days of the sitting pass.
pub fn Game.hold_vote(edit self) {
  // The vote is held just when there's a bill, and the days, the money and a quorum for it.
  claim succeeds
    == old (@business().first() is some(first)
      and @house.date.day <= 59
      and (first is not :pave(_) or @realm.treasury >= 20)
      and @house.headcount() >= 15)
  claim if succeeds { @house.date.days_since(old @house.date) == 2 }
  claim if succeeds {
    new_vote(old self, self) is some(held) and held.bill == old @business().first()
  }

  claim if succeeds { @journal.votes == old (@journal.votes + [@next_vote()]) }

  vote = @next_vote()
  (bill, outcome) = (vote.bill, vote.outcome())
  heard = if vote.hears_host() { @host() } else { none }
  @journal.enter(vote)
  @book.note_vote(heard, if outcome == :carried { bill } else { none })
  if outcome == :carried { @realm.spend(bill.cost()) }
  @agenda = @agenda.filter(other => other != bill and @objection_to(other) is none)
  @pass_days(days_per_vote, @host())
}

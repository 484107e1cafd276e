// What a game holds, and the claims that every move has to keep, whichever part it's in.
part of game

pub type Game {
  pub readonly house: Assembly,
  pub readonly journal: Journal,
  pub readonly realm: Realm,
  pub readonly agenda: List<Bill> = [],  // the Speaker's own bills
  pub readonly book: Book,
  pub readonly records: List<Record> = [],
  pub readonly seed: Int,
}
  // No province has its motion put more than once in a year.
  claim every later, second in @journal.votes {
    every earlier, first in @journal.votes {
      if earlier < later and first.mover() is not none and second.mover() is not none {
        first.host != second.host or first.date.year != second.date.year
      }
    }
  }

  // That's because no vote is dated ahead, and a hearing is remembered for the rest of its year.
  claim every vote in @journal.votes {
    vote.date.year <= @year()
      and (not vote.hears_host() or vote.date.year <= @journal.year_last_heard(vote.host))
  }

  // Every promise that a vote has counted is still in the book.
  claim every vote in @journal.votes { rests_on(vote, @book) }

  // While the host has a motion, nothing but a vote on it hears anyone, or keeps any visit.
  claim every method {
    if old @motion() is some(motion) and new_vote(old self, self)?.bill != motion.bill {
      (every town: Province {
        @journal.year_last_heard(town) == (old @journal).year_last_heard(town)
      })
        and every promise in @book.entries {
          promise.price != :visit or promise.status != :kept or (old @book.entries).has(promise)
        }
    }
  }

  // A vote that's on the motion, or taken while there's none, hears the host. Nothing else does.
  claim every method {
    every town: Province {
      @journal.year_last_heard(town)
        == if newly_heard(old self, self) == town {
          old @year()
        } else {
          (old @journal).year_last_heard(town)
        }
    }
  }

  // Whatever the move, a vote that it records was cast by just those who were present as it began,
  // for the reasons that the laws, the petitions and the book then gave them.
  claim every method {
    @journal.votes == old @journal.votes
      or (@journal.votes.last() is some(vote)
        and @journal.votes == old @journal.votes + [vote]
        and voting.is_roll_of(vote, old @house)
        and vote.date == old @house.date
        and vote.host == old @host()
        and vote.motion == old @motion()
        and voting.is_explained_by(vote, old @house, Question {
          bill: vote.bill,
          motion: vote.motion,
          year: vote.date.year,
          laws: old @journal.laws,
          petitioners: (old @realm).petitioners(vote.bill),
          promises: old @book.entries,
        }))
  }

  // The laws change just as a bill says that had a quorum and a majority, and in no other way.
  claim every method {
    match new_law(old self, self) {
      some(bill) => laws.is_amended(old @journal.laws, @journal.laws, bill)
      none => @journal.laws == old @journal.laws
    }
  }

  // Whatever the move, each member covers only what their horse could in the days that it took,
  // along roads of the map, on the paving that's in force.
  claim every method { assembly.could_ride(old @house, @house, @laws_in_force()) }

  // Apart from a bargain, a void or a winter, the book only changes when a vote pays a promise.
  claim every method except [bargain, void, adjourn] {
    match new_vote(old self, self) {
      some(vote) => @book.entries == (old @book.entries).map(
        promise => promise.after_vote(newly_heard(old self, self), new_law(old self, self))
      )
      none => @book.entries == old @book.entries
    }
  }

  // Pledges for a bill are never bought with a law that the days or the money couldn't cover too.
  claim every method {
    every at, promise in @book.entries {
      if at >= old @book.entries.size
          and promise.side == :in_favor
          and promise.price is :law(wish) {
        wish == promise.bill
          or (2 * days_per_vote <= @house.date.days_left()
            and promise.bill.cost() + wish.cost() <= @realm.treasury)
      }
    }
  }

  // Until winter, the treasury only changes by the 20 crowns for a road that the house has voted.
  claim every method except [adjourn] {
    @realm.treasury
      == old @realm.treasury - if new_law(old self, self) is some(:pave(_)) { 20 } else { 0 }
  }

  // Loyalty changes, and records are written, only at winter.
  claim every method except [adjourn] {
    @records == old @records and every province: Province {
      @realm.standing(province).loyalty == (old @realm).standing(province).loyalty
    }
  }

  // The petition that members vote on, and that winter credits, is the one drawn that spring.
  claim every pub method except [adjourn] {
    every province: Province {
      @realm.standing(province).petition == (old @realm).standing(province).petition
    }
  }

  // Parliament waits, sits and winters in the town where it stands.
  claim every pub method except [ride] {
    if old @house.camp is :town(_) { @house.camp == old @house.camp }
  }

  // The Speaker's own bills wait through rides and winters.
  claim every method except [move, withdraw, hold_vote] { @agenda == old @agenda }

  // A move that's refused changes nothing.
  claim every pub method except [adjourn] {
    if fails { identical(self, old self) }
  }

spec fn rests_on(vote: Vote, book: Book) -> Bool {
  every cited: Citation {
    if vote.cites(cited) { book.has(cited) }
  }
}

// The vote that a move recorded, if it held one.
spec fn new_vote(before: Game, after: Game) -> Vote? {
  after.journal.votes.get(before.journal.votes.size)
}

// The bill that a move carried, if it carried one. This and `newly_heard` would be private, but
// `stet check` then misses their use in claims on other parts' methods, and calls them unused.
internal spec fn new_law(before: Game, after: Game) -> Bill? {
  if new_vote(before, after) is some(vote) and voting.is_carried(vote) { vote.bill } else { none }
}

// The host, if a move held a vote on its motion, or held any vote while it had none.
internal spec fn newly_heard(before: Game, after: Game) -> Province? {
  vote = new_vote(before, after) else return none
  if vote.motion is some(motion) and motion.bill != vote.bill { none } else { vote.host }
}

// The laws, and the votes that made them. No other module can change either.
import ./laws { Bill, Laws }
import ./land { Province }
import ./voting { Vote }

pub type Journal { pub readonly laws: Laws, pub readonly votes: List<Vote> = [] }
  // No law changes without a new vote on record, with 15 present and more ayes than noes.
  claim every method {
    @laws == old @laws
      or (@votes.last() is some(vote) and @votes.size > old @votes.size and voting.is_carried(vote))
  }

pub fn Journal.new(inherited: Laws) -> Journal { Journal { laws: inherited } }

pub fn Journal.enter(edit self, take vote: Vote) {
  require @laws.would_change(vote.bill)
  claim @votes == old @votes + [old vote]
  claim (@laws != old @laws) == old voting.is_carried(vote)
  claim @laws == old @laws or laws.is_amended(old @laws, @laws, old vote.bill)
  claim every town: Province {
    @year_last_heard(town)
      == if old (vote.host == town and vote.hears_host()) {
        old vote.date.year
      } else {
        (old self).year_last_heard(town)
      }
  }

  if vote.outcome() == :carried { @laws.enact(vote.bill) }
  @votes.push(vote)
}

pub spec fn Journal.has_carried(self, bill: Bill, year: Int) -> Bool {
  any vote in @votes {
    vote.bill == bill and vote.date.year == year and voting.is_carried(vote)
  }
}

pub fn Journal.passed_in(self, year: Int) -> List<Bill> {
  claim every bill: Bill { result.has(bill) == @has_carried(bill, year) }

  @votes.filter_map(vote => {
    if vote.date.year == year and vote.outcome() == :carried { vote.bill } else { none }
  })
}

// All provinces were heard in year 0, in the old Hall.
pub fn Journal.year_last_heard(self, province: Province) -> Int {
  @votes.last_where(vote => vote.host == province and vote.hears_host())?.date.year else 0
}

// The laws, and the votes that made them. No other module can change either.
import ./division { Division }
import ./laws { Bill, Laws }
import ./land { Province }

pub type Journal { pub readonly laws: Laws, pub readonly divisions: List<Division> = [] }
  // No law changes without a new vote on record, with 15 present and more ayes than noes.
  claim every method {
    @laws == old @laws
      or (@divisions.last() is some(vote)
        and @divisions.size > old @divisions.size
        and division.is_carried(vote))
  }

pub fn Journal.new(inherited: Laws) -> Journal { Journal { laws: inherited } }

pub fn Journal.enter(edit self, take vote: Division) {
  require @laws.would_change(vote.bill)
  claim @divisions == old @divisions + [old vote]
  claim (@laws != old @laws) == old division.is_carried(vote)
  claim @laws == old @laws or laws.is_amended(old @laws, @laws, old vote.bill)
  claim every town: Province {
    @year_last_heard(town)
      == if old (vote.host == town and vote.hears_host()) {
        old vote.date.year
      } else {
        (old self).year_last_heard(town)
      }
  }

  if vote.outcome() == :carried { @laws.enact(vote.bill) }
  @divisions.push(vote)
}

pub spec fn Journal.has_carried(self, bill: Bill, year: Int) -> Bool {
  any vote in @divisions {
    vote.bill == bill and vote.date.year == year and division.is_carried(vote)
  }
}

pub fn Journal.passed_in(self, year: Int) -> List<Bill> {
  claim every bill: Bill { result.has(bill) == @has_carried(bill, year) }

  @divisions.filter_map(vote => {
    if vote.date.year == year and vote.outcome() == :carried { vote.bill } else { none }
  })
}

// All provinces were heard in year 0, in the old Hall.
pub fn Journal.year_last_heard(self, province: Province) -> Int {
  @divisions.last_where(vote => vote.host == province and vote.hears_host())?.date.year else 0
}

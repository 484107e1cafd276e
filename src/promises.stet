// The book of bargains between the Speaker and the members.
import ./assembly { Seat }
import ./land { Province }
import ./laws { Bill }

// What the Speaker can offer a province: to hear it in its town, or to pass its petition.
pub type Offer = visit | petition

// What an offer comes to once it's struck, which the Speaker owes before winter.
pub type Price = visit | law(Bill)

pub type Status = owed | kept | broken

pub type Side = in_favor | against

// Some of a province's members pledge their votes on a bill, until it passes or the year ends.
pub data Promise {
  year: Int,
  province: Province,
  pledged: List<Seat>,
  bill: Bill,
  side: Side = :in_favor,
  price: Price,
  status: Status = :owed,
}

// How a promise is looked up, and how a vote refers to one. Unlike its number, this never changes.
pub data Citation { province: Province, year: Int }

pub fn Promise.citation(self) -> Citation { Citation { province: @province, year: @year } }

// The promise, once a vote has heard this province, if any, and has passed this bill, if any.
pub spec fn Promise.after_vote(self, heard: Province?, passed: Bill?) -> Promise {
  is_paid =
    (@price == :visit and heard == @province) or (passed is some(bill) and @price == :law(bill))
  if @status == :owed and is_paid { Promise { ..self, status: :kept } } else { self }
}

pub spec fn Promise.at_winter(self) -> Promise {
  if @status == :owed { Promise { ..self, status: :broken } } else { self }
}

// A promise's number is its position in the book, counting from 1.
pub type Book { pub readonly entries: List<Promise> = [] }
  // A province has at most one promise for each year, so a citation can only mean one.
  claim every later, second in @entries {
    every earlier, first in @entries { earlier == later or first.citation() != second.citation() }
  }

  // Unless it's struck out, no promise is lost or reworded, and one that's kept or broken stays so.
  claim every method except [strike_out] {
    @entries.size >= old @entries.size and every at, before in old @entries {
      @entries[at] == Promise { ..before, status: @entries[at].status }
        and (before.status == :owed or @entries[at].status == before.status)
    }
  }

pub fn Book.new() -> Book { Book {} }

pub spec fn Book.has(self, cited: Citation) -> Bool {
  any promise in @entries { promise.citation() == cited }
}

pub fn Book.record(edit self, take promise: Promise) {
  proved require @get(promise.citation()) is none

  @entries.push(promise)
}

pub fn Book.strike_out(edit self, cited: Citation) {
  spec at = (old self).number_of(cited) - 1
  claim @entries == (old @entries)[..at] + (old @entries)[at + 1..]

  _ = @entries.remove(@number_of(cited) - 1)
}

pub fn Book.get(self, cited: Citation) -> read Promise? {
  @entries.first_where(promise => promise.citation() == cited)
}

pub fn Book.number_of(self, cited: Citation) -> Int {
  at = @entries.find_where(promise => promise.citation() == cited)
    else panic("only a promise in the book is cited")
  at + 1
}

// Marks the promises that a vote has fulfilled, by whom it heard or by what it passed.
pub fn Book.note_vote(edit self, heard: Province?, passed: Bill?) {
  claim @entries == (old @entries).map(promise => promise.after_vote(heard, passed))
  claim every cited: Citation { @has(cited) == (old self).has(cited) }

  for edit promise in @entries {
    is_paid = match promise.price {
      :visit => heard == promise.province
      :law(bill) => passed == bill
    }

    if is_paid and promise.status == :owed { promise.status = :kept }
  }
}

pub fn Book.close_year(edit self) {
  claim @entries == (old @entries).map(promise => promise.at_winter())

  for edit promise in @entries {
    if promise.status == :owed { promise.status = :broken }
  }
}

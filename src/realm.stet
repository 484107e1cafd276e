// How each province stands with parliament, and the treasury that they pay into.
import random
import ./accounts { Account, Loyalty, Treatment }
import ./journal { Journal }
import ./land { Province, Road }
import ./laws { Bill, Laws }
import ./promises { Book, Citation }
import ./stores { Stores }

pub data Standing { loyalty: Loyalty, stores: Stores, petition: Bill? = none }

pub type Realm { standings: [Standing; 9], pub readonly treasury: Size = 40 }

pub fn Realm.new(edit rng: random.Rng) -> Realm {
  var standings = [Standing { loyalty: 45, stores: Stores() }; 9]
  for edit standing in standings { standing.loyalty += rng.below(16) }
  Realm { standings }
}

pub fn Realm.standing(self, province: Province) -> Standing { @standings[Int(province)] }

pub fn Realm.obeys(self, province: Province) -> Bool {
  claim result == (@standing(province).loyalty >= 30)

  accounts.is_obedient(@standing(province).loyalty)
}

pub fn Realm.defiant(self) -> List<Province> {
  claim every province: Province { result.has(province) == not @obeys(province) }

  Province.all.filter(province => not @obeys(province))
}

pub fn Realm.petitioners(self, bill: Bill) -> List<Province> {
  claim every province: Province {
    result.has(province) == (@standing(province).petition == bill)
  }

  Province.all.filter(province => @standing(province).petition == bill)
}

// What a year would bring in under these laws, if the same provinces went on obeying.
pub fn Realm.income(self, laws: Laws) -> Int {
  Province.all.filter(province => @obeys(province)).sum(province => accounts.dues(province, laws))
}

pub fn Realm.feed(edit self, host: Province, mouths: Size) -> Bool {
  claim every province: Province {
    @standing(province).loyalty == (old self).standing(province).loyalty
  }

  @standings[Int(host)].stores.feed(mouths)
}

pub fn Realm.spend(edit self, crowns: Int) {
  require 0 <= crowns <= @treasury

  @treasury -= crowns
}

// Whether the bill would change the law in the province's favor.
spec fn would_serve(bill: Bill, province: Province, laws: Laws) -> Bool {
  laws.would_change(bill) and match bill {
    :pave(road) => road.touches(province)
    :ease(trade) => trade == province.staple
    :open(common) => common == province
    :tax(_) | :enclose(_) => false
  }
}

fn wishes(province: Province, laws: Laws) -> List<Bill> {
  claim every bill: Bill { result.has(bill) == would_serve(bill, province, laws) }

  var bills = Road.all.filter(road => road.touches(province)).map(road => Bill.pave(road))
  prove every road: Road { bills.has(:pave(road)) == road.touches(province) }
  bills.extend([:ease(province.staple), :open(province)])
  bills.filter(bill => laws.would_change(bill))
}

// A province goes without a petition only if no bill would serve it.
pub spec fn Realm.has_fair_petitions(self, laws: Laws) -> Bool {
  every province: Province {
    match @standing(province).petition {
      some(bill) => would_serve(bill, province, laws)
      none => every bill: Bill { not would_serve(bill, province, laws) }
    }
  }
}

// Each province asks for one law that would serve it, if any is left to ask for.
pub fn Realm.gather_petitions(edit self, laws: Laws, edit rng: random.Rng) {
  claim @has_fair_petitions(laws)

  for province in Province.all {
    @standings[Int(province)].petition = rng.choice(wishes(province, laws))
  }
}

// The yearly record, with an account for each province in order.
pub data Record {
  year: Int,
  accounts: List<Account>,
  laws: Laws,
  passed: List<Bill>,
  treasury: Size,
}

fn Realm.account(self, province: Province, year: Int, journal: Journal, book: Book) -> Account {
  standing = @standing(province)
  treatment = Treatment {
    years_unheard: year - journal.year_last_heard(province),
    is_petition_granted: standing.petition is some(bill) and journal.passed_in(year).has(bill),
    is_promise_broken: book.get(Citation { province, year })?.status == :broken,
    stores: standing.stores,
  }

  accounts.reckon(province, standing.loyalty, treatment, journal.laws)
}

// The record tells the truth about who obeys, and only they pay. It credits a petition just when
// that very bill was carried in its year, and charges 8 for each year since a province was heard.
// It charges for a broken promise just when the book has one, made to that province in that year.
pub spec fn is_true_record(
  record: Record,
  before: Realm,
  after: Realm,
  journal: Journal,
  book: Book,
) -> Bool {
  record.laws == journal.laws
    and record.treasury == after.treasury
    and after.treasury == before.treasury + record.accounts.sum(account => account.paid)
    and record.accounts.size == Province.all.size
    and every province: Province {
      account = record.accounts[Int(province)]
      standing = before.standing(province)
      account.province == province
        and account.before == standing.loyalty
        and account.loyalty == after.standing(province).loyalty
        and account.obeys == (account.loyalty >= 30)
        and account.paid == (if account.obeys { accounts.dues(province, journal.laws) } else { 0 })
        and account.cites(:petition)
          == (standing.petition is some(bill) and journal.has_carried(bill, record.year))
        and account.points_for(:neglected) == -8 * (record.year - journal.year_last_heard(province))
        and account.cites(:broken) == any promise in book.entries {
          (promise.province, promise.year, promise.status) == (province, record.year, :broken)
        }
    }
}

pub fn Realm.close_year(edit self, year: Int, journal: Journal, book: Book) -> Record {
  claim result.year == year and is_true_record(result, old self, self, journal, book)

  reckoned = Province.all.map(province => @account(province, year, journal, book))
  for at, edit standing in @standings {
    standing.loyalty = reckoned[at].loyalty
    standing.stores.restock()
  }

  @treasury += reckoned.sum(account => account.paid)
  Record {
    year,
    accounts: reckoned,
    laws: journal.laws,
    passed: journal.passed_in(year),
    treasury: @treasury,
  }
}

// The end of a year, and of the game.
part of game

pub const term_years = 5
pub const hall_cost = 700

// With this many provinces in defiance, which is most of them, there's nothing left to govern.
pub const defiant_to_dissolve = 5

pub type Ending = whole_realm | smaller_realm | no_hall | dissolved

// Writes the year's record, and unless that ends the game, winters where parliament stands.
pub fn Game.adjourn(edit self) {
  claim @book.entries == (old @book.entries).map(promise => promise.at_winter())
  claim @records.last() is some(record)
    and @records == old @records + [record]
    and record.year == old @year()
    and realm.is_true_record(record, old @realm, @realm, @journal, @book)
  claim @ending() is not none or (@year() == old @year() + 1 and @house.date.day == 1)

  @book.close_year()
  @records.push(@realm.close_year(@year(), @journal, @book))
  if @ending() is none { @await_spring() }
}

// The record that would be written if the year ended now.
pub fn Game.outlook(self) -> Record {
  var book = copy @book, provinces = copy @realm
  book.close_year()
  provinces.close_year(@year(), @journal, book)
}

fn Game.await_spring(edit self) {
  claim @realm.has_fair_petitions(@journal.laws)
  claim @year() == old @year() + 1 and @house.date.day == 1
  claim if old @house.camp is :town(_) { @house.camp == old @house.camp }

  year = @year()
  while @year() == year {
    invariant assembly.could_ride(old @house, @house, @laws_in_force())

    @pass_day(@host(), is_recess: true)
  }

  var rng = random.stream(@seed, @year())
  @realm.gather_petitions(@journal.laws, edit rng)
}

pub fn Game.ending(self) -> Ending? {
  spec lost = Province.all.count(province => @realm.standing(province).loyalty < 30)
  claim (result == :dissolved) == (lost >= 5)
  claim (result is none) == (lost < 5 and @records.size < 5)

  spec has_hall = lost < 5 and @records.size >= 5 and @realm.treasury >= 700
  claim (result == :whole_realm) == (has_hall and lost == 0)
  claim (result == :smaller_realm) == (has_hall and lost > 0)

  judge(@records.size, @realm.defiant().size, @realm.treasury)
}

fn judge(years: Int, defiant: Int, treasury: Int) -> Ending? {
  if defiant >= defiant_to_dissolve { return :dissolved }
  if years < term_years { return none }
  if treasury < hall_cost { return :no_hall }
  if defiant == 0 { :whole_realm } else { :smaller_realm }
}

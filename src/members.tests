fn sitting_at(town: Province, day: Int = 1) -> News {
  News { day, camp: :town(town), bound_for: town, laws: Laws {}, defiant: [] }
}

fn farmer(temper: Temper = :steady) -> Member { Member("Drage", :dunwold, :grain, temper, :pony) }

fn days_to_arrive(news: News) -> Int {
  var member = farmer(), days = 0
  while not member.is_present(news.camp) {
    member.spend_day(news)
    days += 1
  }

  days
}

test "a pony takes four days over 24 leagues, or three if they're paved" {
  var news = sitting_at(:emberley)
  expect days_to_arrive(news) == 4
  news.laws.enact(:pave(:mill_lane))
  expect days_to_arrive(news) == 3
}

test "a member joins near home, and then follows farther, but not everywhere" {
  var member = farmer(), errands = List<Errand>()
  for town in [Province.brackmoor, :emberley, :brackmoor, :coldhaven] {
    member.spend_day(sitting_at(town))
    errands.push(member.errand)
  }

  expect errands == [:too_far, :attending, :attending, :too_far]
}

test "the harvest calls farmers away, even from their own town, but not merchants" {
  day = each(32, 33, 42, 43)
  var member = farmer(), merchant = Member("Dibble", :dunwold, :cargo, :steady, :pony)
  member.spend_day(sitting_at(:dunwold, day))
  merchant.spend_day(sitting_at(:dunwold, day))
  expect member.is_present(:town(:dunwold)) == (day is 32 | 43)
  expect merchant.is_present(:town(:dunwold))
}

test "a defiant province's members attend only at home" {
  var member = farmer(:zealous)
  member.spend_day(News { ..sitting_at(:dunwold), defiant: [:dunwold] })
  expect member.errand == :attending
  member.spend_day(News { ..sitting_at(:emberley), defiant: [:dunwold] })
  expect member.errand == :defying and member.place == :town(:dunwold)
}

test "each province elects four members with its own initial" (seed: Int) {
  var rng = random.new(seed)
  elected = elect(edit rng)
  expect Province.all.all(province => elected.count(member => member.home == province) == 4)
  expect elected.all(member => member.name[0] == member.home.title[0])
}

test "a member who left hungry doesn't come back to a bare table" {
  var member = farmer(:homely), days_present = 0
  news = sitting_at(:emberley)
  for _ in 0..30 {
    member.spend_day(news)
    member.sup(news.camp, is_enough: false)
    if member.is_present(news.camp) { days_present += 1 }
  }

  expect days_present == 1
  member.sup(news.camp, is_enough: true)
  member.spend_day(news)
  expect member.errand == :attending
}

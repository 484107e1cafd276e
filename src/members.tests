fn sitting_at(town: Province, day: Int = 1) -> News {
  News { day, camp: :town(town), bound_for: town, laws: Laws {}, defiant: [] }
}

fn farmer(temper: Temper = :steady) -> Member { Member("Drage", :dunwold, :grain, temper, :pony) }

fn days_to_arrive(news: News) -> Int {
  var member = farmer(), days = 0
  while not member.is_present(news.camp) {
    member.spend_day(news)
    days += 1
  }

  days
}

test "a pony takes four days over 24 leagues, or three if they're paved" {
  var news = sitting_at(:emberley)
  expect days_to_arrive(news) == 4
  news.laws.enact(:pave(:mill_lane))
  expect days_to_arrive(news) == 3
}

test "a member joins near home, and then follows farther, but not everywhere" {
  var member = farmer(), errands = List<Errand>()
  for town in [Province.brackmoor, :emberley, :brackmoor, :coldhaven] {
    member.spend_day(sitting_at(town))
    errands.push(member.errand)
  }

  expect errands == [:too_far, :attending, :attending, :too_far]
}

test "the harvest calls farmers away, even from their own town, but not merchants" {
  day = each(32, 33, 42, 43)
  var member = farmer(), merchant = Member("Dibble", :dunwold, :cargo, :steady, :pony)
  member.spend_day(sitting_at(:dunwold, day))
  merchant.spend_day(sitting_at(:dunwold, day))
  expect member.is_present(:town(:dunwold)) == (day is 32 | 43)
  expect merchant.is_present(:town(:dunwold))
}

test "a defiant province's members attend only at home" {
  var member = farmer(:zealous)
  member.spend_day(News { ..sitting_at(:dunwold), defiant: [:dunwold] })
  expect member.errand == :attending
  member.spend_day(News { ..sitting_at(:emberley), defiant: [:dunwold] })
  expect member.errand == :defying and member.place == :town(:dunwold)
}

test "each province elects four members with its own initial" (seed: Int) {
  var rng = random.new(seed)
  elected = elect(edit rng)
  expect Province.all.all(province => elected.count(member => member.home == province) == 4)
  expect elected.all(member => member.name[0] == member.home.title[0])
}

test "a member who left hungry doesn't come back to a bare table" {
  var member = farmer(:homely), days_present = 0
  news = sitting_at(:emberley)
  for _ in 0..30 {
    member.spend_day(news)
    member.sup(news.camp, is_enough: false)
    if member.is_present(news.camp) { days_present += 1 }
  }

  expect days_present == 1
  member.sup(news.camp, is_enough: true)
  member.spend_day(news)
  expect member.errand == :attending
}

test "a member joins at the very limit of their temper, and no farther" {
  (home, town, temper, errand) = each(
    (Province.dunwold, Province.ashfell, Temper.homely, Errand.attending),   // 27 leagues
    (Province.dunwold, Province.goldcombe, Temper.homely, Errand.too_far),   // 30
    (Province.dunwold, Province.fenmarch, Temper.steady, Errand.attending),  // 42
    (Province.emberley, Province.inchport, Temper.zealous, Errand.too_far),  // 45
  )

  var member = Member("Test", home, :grain, temper, :pony)
  member.spend_day(sitting_at(town))
  expect member.errand == errand
}

// There are towns at exactly each of these limits, and the next farther off are at 30, 42, 45 and
// 64 leagues. No two are more than 99 apart.
test "each temper sets out, and follows, to just the towns within its distances" {
  (temper, joins, follows) =
    each((Temper.homely, 27, 34), (Temper.steady, 42, 57), (Temper.zealous, 42, 99))

  errand = each(Errand.all)
  limit = if errand == :attending { follows } else { joins }
  for home in Province.all {
    for town in Province.all {
      // The distance is from home, wherever the member is today.
      var member = Member { ..guest(temper), home, errand }
      member.spend_day(News { ..sitting_at(town), camp: member.place })
      is_near = distance(:town(home), :town(town)) <= limit
      expect member.errand == if is_near { :attending } else { :too_far }
    }
  }
}

test "after the harvest, a member only rejoins near home" {
  var member = farmer(:zealous)
  member.spend_day(sitting_at(:brackmoor, 42))
  member.spend_day(sitting_at(:brackmoor, 43))
  expect member.errand == :too_far
}

// A farmer from Dunwold who is sitting at Emberley, with a fresh horse that could do 14 leagues.
fn guest(temper: Temper) -> Member {
  Member {
    ..farmer(temper),
    horse: Horse { breed: :courser },
    place: :town(:emberley),
    errand: :attending,
  }
}

test "whatever the reason for leaving, a member rides all the way home, at a trot" {
  (errand, news) = each(
    (Errand.too_far, sitting_at(:coldhaven)),
    (Errand.harvesting, sitting_at(:emberley, 33)),
    (Errand.harvesting, sitting_at(:dunwold, 33)),
    (Errand.hungry, sitting_at(:emberley)),
    (Errand.defying, News { ..sitting_at(:emberley), defiant: [:dunwold] }),
  )

  var member = guest(:homely), leagues_left = List<Int>()
  member.sup(member.place, is_enough: errand != :hungry)
  for _ in 0..5 {
    member.spend_day(news)
    leagues_left.push(distance(member.place, :town(:dunwold)))
  }

  expect member.errand == errand and leagues_left == [18, 12, 6, 0, 0]
}

test "a member hurries after a Speaker who is ahead, and otherwise trots on to the next town" {
  ahead = Place.wayside(land.Milestone { road: :causeway, mark: 16 })
  behind = Place.wayside(land.Milestone { road: :mill_lane, mark: 20 })
  (camp, leagues) = each((ahead, 14), (behind, 6))
  var member = guest(:zealous)
  member.spend_day(News { ..sitting_at(:fenmarch), camp })
  expect member.place.mark_on(:causeway) == leagues
}

test "a member leaves after so many hungry nights in a row, and a meal starts the count again" {
  (temper, patience) = each((Temper.homely, 1), (Temper.steady, 2), (Temper.zealous, 4))
  fast = List.filled(patience - 1, false)
  var member = guest(temper)
  for is_enough in fast + [true] + fast + [false] {
    expect member.is_present(:town(:emberley))
    member.sup(:town(:emberley), is_enough)
    member.spend_day(sitting_at(:emberley))
  }

  expect member.errand == :hungry
}

type Lodging = in_camp | straggling | passing_through | at_home | hosting

test "only unfed nights in the camp count toward leaving, and only in a row" (
  temper: Temper,
  nights: List<(Lodging, Bool)>,
) {
  (home, away) = (Place.town(:dunwold), Place.town(:emberley))
  var member = guest(temper), meals = List<Bool>()
  for (lodging, is_enough) in nights {
    member.errand = if lodging == :passing_through { :too_far } else { :attending }
    member.place = match lodging {
      :in_camp | :passing_through => away
      :straggling => :town(:fenmarch)
      :at_home | :hosting => home
    }

    member.sup(if lodging == :hosting { home } else { away }, is_enough)
    meals.push(is_enough or lodging != :in_camp)
    member.spend_day(sitting_at(:emberley))
    has_left = member.errand == :hungry
    expect has_left == (meals.last_items(temper.patience) == List.filled(temper.patience, false))
    if has_left { return }
  }
}

test "a member who left hungry attends again in their own town, even if its barns are bare" {
  var member = Member { ..farmer(), errand: :hungry, hungry_nights: 2 }
  member.sup(:town(:dunwold), is_enough: false)
  member.spend_day(sitting_at(:dunwold))
  expect member.is_present(:town(:dunwold))
}

test "a member who left hungry hurries to a sitting at home, but goes on home if it leaves" {
  var member = guest(:homely), days = List<(Errand, Int)>()
  member.sup(member.place, is_enough: false)
  for news in [sitting_at(:dunwold), sitting_at(:emberley)] {
    member.spend_day(news)
    member.sup(news.camp, is_enough: true)
    days.push((member.errand, distance(member.place, :town(:dunwold))))
  }

  expect days == [(:attending, 10), (:hungry, 4)]
}

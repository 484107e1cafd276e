import ./fixtures

test "a province's petition is drawn from all the bills that would serve it" (laws: Laws) {
  var rng = random.new(1), drawn = Set<(Province, Bill)>()
  var realm = Realm(edit rng)

  // No province has more than six bills to draw from, so this many springs will show them all.
  for _ in 0..100 {
    realm.gather_petitions(laws, edit rng)
    for province in Province.all {
      if realm.standing(province).petition is some(bill) { drawn.add((province, bill)) }
    }
  }

  for province in Province.all {
    expect drawn.has((province, :open(province))) == laws.is_enclosed(province)
    expect drawn.has((province, :ease(province.staple))) == (laws.rate(province.staple) > 0)
    for road in Road.all {
      expect drawn.has((province, :pave(road)))
        == (road.touches(province) and not laws.is_paved(road))
    }
  }
}

test "neglect costs 8 for each year since a province was last heard" (hearings: [Bool; 5]) {
  var rng = random.new(1), journal = Journal(Laws {}), years_unheard = 0
  spring = Realm(edit rng)
  for at, is_heard in hearings {
    year = at + 1
    if is_heard {
      journal.enter(fixtures.wool_tax_vote(farmers: 0, graziers: 15, year: year))
    }

    years_unheard = if is_heard { 0 } else { years_unheard + 1 }

    // Each year starts from the same loyalty, which is too high for any loss to be cut off at 0.
    var realm = copy spring
    account = realm.close_year(year, journal, Book()).accounts[Int(Province.emberley)]
    expect account.loyalty - account.before == if is_heard { 10 } else { -8 * years_unheard }
  }
}

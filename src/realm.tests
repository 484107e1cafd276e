test "a province's petition is drawn from all the bills that would serve it" (laws: Laws) {
  var rng = random.new(1), drawn = Set<(Province, Bill)>()
  var realm = Realm(edit rng)

  // No province has more than six bills to draw from, so this many springs will show them all.
  for _ in 0..100 {
    realm.gather_petitions(laws, edit rng)
    for province in Province.all {
      if realm.standing(province).petition is some(bill) { drawn.add((province, bill)) }
    }
  }

  for province in Province.all {
    expect drawn.has((province, :open(province))) == laws.is_enclosed(province)
    expect drawn.has((province, :ease(province.staple))) == (laws.rate(province.staple) > 0)
    for road in Road.all {
      expect drawn.has((province, :pave(road)))
        == (road.touches(province) and not laws.is_paved(road))
    }
  }
}

fn unheard_for(years_unheard: Int) -> Treatment {
  Treatment {
    years_unheard,
    is_petition_granted: false,
    is_promise_broken: false,
    stores: Stores(),
  }
}

fn harsh_laws() -> Laws {
  var laws = Laws { rates: [1, 3, 2, 1] }
  laws.enact(:enclose(:ashfell))
  laws.enact(:pave(:fell_gate))
  laws
}

expect dues(:ashfell, Laws {}) == customary_tax
expect dues(:ashfell, harsh_laws()) == 1 + 9 + 2 + 1 + rent + toll
expect dues(:emberley, harsh_laws()) == 3 + 3 + 2 + 1

test "neglect hurts more each year, until the province stops paying" {
  var loyalty: Loyalty = 54, history = List<(Int, Int)>()
  for years in 1..=3 {
    account = reckon(:ashfell, loyalty, unheard_for(years), Laws {})
    loyalty = account.loyalty
    history.push((loyalty, account.paid))
  }

  expect history == [(46, 6), (30, 6), (6, 0)]
}

test "a visit that empties the barns does more harm than good" {
  var year = unheard_for(0)
  _ = year.stores.feed(240)
  expect reckon(:ashfell, 50, year, Laws {}).loyalty == 50 + 10 - 6 - 8
}

test "harsh laws can drive a province out, but don't stop it from being won back" {
  expect not reckon(:ashfell, 30, unheard_for(0), harsh_laws()).obeys
  expect reckon(:ashfell, 20, unheard_for(0), harsh_laws()).obeys
}

test "petitions and promises count" {
  granted = Treatment { ..unheard_for(1), is_petition_granted: true }
  expect reckon(:ashfell, 50, granted, Laws {}).loyalty == 50 - 8 + 12
  cheated = Treatment { ..unheard_for(1), is_promise_broken: true }
  expect reckon(:ashfell, 50, cheated, Laws {}).loyalty == 50 - 8 - 15
}

test "each forty rations cost a point of loyalty, and only the last one leaves the barns bare" {
  (eaten, points) = each((39, 0), (40, 1), (239, 5), (240, 6 + 8))
  var year = unheard_for(0)
  _ = year.stores.feed(Size(eaten))
  expect reckon(:ashfell, 50, year, Laws {}).loyalty == 50 + 10 - points
}

test "the map marks the host, the paving and the defiant" {
  var laws = Laws {}
  laws.enact(:pave(:causeway))
  expect map(:dunwold, laws, [:dunwold]).lines()[4]
    == "  [DUNWOLD!] -----24------ Emberley ######18###### Fenmarch      42"
}

test "the longest label fits the sheet" {
  town = each(Province.all)
  expect map(town, Laws {}, Province.all).contains("[{town.title.upper_ascii()}!]")
}

expect Bill.pave(:causeway).title() == "pave Emberley-Fenmarch"

test "each bill changes the law, and its repeal restores it" (before: Laws) {
  for bill in all_bills().filter(bill => before.would_change(bill)) {
    var laws = before
    laws.enact(bill)
    expect laws != before
    expect (bill.repeal() is none) == (bill is :pave(_))
    repeal = bill.repeal() else continue
    laws.enact(repeal)
    expect laws == before
  }
}

test "a defiant province undoes its own roads and fences, and no others" {
  var laws = Laws {}
  laws.enact(:pave(:causeway))
  laws.enact(:enclose(:emberley))
  elsewhere = laws
  laws.enact(:pave(:fell_gate))
  laws.enact(:enclose(:ashfell))
  expect laws.defied_by([:ashfell]) == elsewhere
}

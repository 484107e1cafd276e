fn member_of(home: Province, trade: Trade) -> Member { Member("Test", home, trade, :steady, :pony) }

fn asking(bill: Bill) -> Question {
  Question { bill, motion: none, year: 2, laws: Laws {}, petitioners: [], promises: [] }
}

fn leaning(home: Province, trade: Trade, bill: Bill) -> Int {
  reasons(0, member_of(home, trade), asking(bill)).sum(reason => reason.weight(bill))
}

expect Trade.all.map(trade => leaning(:emberley, trade, :tax(:wool))) == [1, -4, 1, -1]
expect Trade.all.map(trade => leaning(:ashfell, trade, :tax(:wool))) == [-1, -6, -1, -3]
expect Trade.all.map(trade => leaning(:ashfell, trade, :enclose(:dunwold))) == [2, -3, 1, -1]
expect Trade.all.map(trade => leaning(:dunwold, trade, :open(:dunwold))) == [1, 6, 2, 4]
expect Trade.all.map(trade => leaning(:emberley, trade, :pave(:causeway))) == [3, 2, 4, 5]
expect Trade.all.map(trade => leaning(:dunwold, trade, :pave(:causeway))) == [-1, -2, 0, 1]
expect Trade.all.map(trade => leaning(:ashfell, trade, :pave(:causeway))) == [-2, -3, -1, 0]

test "each trade stands up for itself and its supplier" {
  leanings = Trade.all.map(taxed => Trade.all.map(own => leaning(:ashfell, own, :tax(taxed))))
  expect leanings == [[-4, -1, 1, 1], [-1, -6, -1, -3], [-1, 1, -4, 1], [1, 1, -1, -4]]
}

test "a farmer wants wool taxed as hard as grain, but balks at the top rate" {
  (grain, wool, total) = each((1, 1, 1), (2, 1, 2), (2, 2, 0), (3, 2, 1))
  question = Question { ..asking(:tax(:wool)), laws: Laws { rates: [grain, wool, 1, 1] } }
  found = reasons(0, member_of(:emberley, :grain), question)
  expect found.sum(reason => reason.weight(question.bill)) == total
}

test "a member wants the commons open once their horse has begun to slow" {
  var member = Member("Test", :dunwold, :grain, :steady, :nag), seen = List<(Int, Int)>()
  news = members.News {
    day: 1,
    camp: :town(:emberley),
    bound_for: :emberley,
    laws: Laws {},
    defiant: [],
  }

  bill = Bill.enclose(:ashfell)
  for _ in 0..2 {
    total = reasons(0, member, asking(bill)).sum(reason => reason.weight(bill))
    seen.push((member.horse.pace(), total))
    member.spend_day(news)
  }

  expect seen == [(9, 2), (8, 1)]
}

fn emberleys(year: Int) -> Citation { Citation { province: :emberley, year } }

test "a petition, a pledge and a grudge weigh the same whatever the bill" (bill: Bill) {
  cited = emberleys(1)
  given = [Reason.petition, :pledge(cited, :in_favor), :pledge(cited, :against), :grudge(cited)]
  expect given.map(reason => reason.weight(bill)) == [3, 5, -5, -3]
}

test "nobody wants both a law and its repeal" (home: Province, trade: Trade, before: Laws) {
  member = member_of(home, trade)
  for bill in laws.all_bills().filter(bill => before.would_change(bill)) {
    repeal = bill.repeal() else continue
    var after = before
    after.enact(bill)
    for_bill = reasons(0, member, Question { ..asking(bill), laws: before })
    for_repeal = reasons(0, member, Question { ..asking(repeal), laws: after })
    expect for_bill.sum(reason => reason.weight(bill))
      == -for_repeal.sum(reason => reason.weight(repeal))
  }
}

test "a pledge binds its members to its bill for its year, and a grudge lasts the next" {
  bill = Bill.tax(:wool)
  side = each(Side.all)
  pledge = Promise { year: 2, province: :emberley, pledged: [16], bill, side, price: :visit }
  question = Question {
    ..asking(bill),
    petitioners: [:emberley],
    promises: [
      Promise { ..pledge, year: 0, status: :broken },
      Promise { ..pledge, province: :ashfell, year: 1, status: :kept },
      Promise { ..pledge, year: 1, status: :broken },
      Promise { ..pledge, province: :ashfell, bill: :tax(:wine) },
      pledge,
    ],
  }

  member = member_of(:emberley, :wool)
  expect reasons(16, member, question)
    == [:interest(:pays_tax), :petition, :grudge(emberleys(1)), :pledge(emberleys(2), side)]
  expect reasons(17, member, question) == [:interest(:pays_tax), :petition]
}

test "a grudge counts on any bill but the motion, and a pledge on that too" {
  bill = Bill.ease(:wool)
  pledge = Promise { year: 2, province: :emberley, pledged: [16], bill, price: :visit }
  (moved, has_grudge) = each((bill, false), (Bill.ease(:wine), true))
  question = Question {
    ..asking(bill),
    motion: Motion { bill: moved, mover: 0 },
    promises: [Promise { ..pledge, year: 1, status: :broken }, pledge],
  }

  found = reasons(16, member_of(:emberley, :wool), question)
  expect found.has(:grudge(emberleys(1))) == has_grudge
  expect found.has(:pledge(emberleys(2), :in_favor))
}

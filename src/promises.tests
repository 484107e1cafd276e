fn two_promises() -> Book {
  var book = Book()
  visit = Promise { year: 1, province: :ashfell, pledged: [0], bill: :tax(:wine), price: :visit }
  book.record(visit)
  book.record(Promise { ..visit, province: :dunwold, price: :law(:ease(:grain)) })
  book
}

fn Book.statuses(self) -> List<Status> { @entries.map(promise => promise.status) }

test "a visit is paid by hearing that province, and a law by passing it anywhere" {
  var book = two_promises()
  book.note_vote(:dunwold, Bill.tax(:wine))
  book.note_vote(none, Bill.tax(:wine))
  expect book.statuses() == [:owed, :owed]
  book.note_vote(:ashfell, none)
  expect book.statuses() == [:kept, :owed]
  book.note_vote(:inchport, Bill.ease(:grain))
  expect book.statuses() == [:kept, :kept]
}

test "what's owed at winter is broken for good" {
  var book = two_promises()
  book.note_vote(:ashfell, none)
  book.close_year()
  book.note_vote(:dunwold, Bill.ease(:grain))
  expect book.statuses() == [:kept, :broken]
}

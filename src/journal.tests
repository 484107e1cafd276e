import ./fixtures { wool_tax_vote }

test "only a carried vote changes the law" {
  var journal = Journal(Laws {})
  journal.enter(wool_tax_vote(farmers: 14, graziers: 0))
  journal.enter(wool_tax_vote(farmers: 8, graziers: 8))
  expect journal.laws == Laws {} and journal.passed_in(1).is_empty()
  journal.enter(wool_tax_vote(farmers: 8, graziers: 7))
  expect journal.laws == Laws { rates: [1, 2, 1, 1] }
  expect journal.passed_in(1) == [:tax(:wool)] and journal.passed_in(2).is_empty()
}

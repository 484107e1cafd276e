// Plays at random, and checks what's printed against what else is printed, as a suspicious player
// would. The proofs stop at the game's records, and this covers the way from there to the screen.
import random
import ./game { Game }
import ./horses { Pace }
import ./land { Province }
import ./laws
import ./ledger { Year }
import ./session { Session }
import ./commands

fn random_line(edit rng: random.Rng, host: Province) -> Text {
  bills = laws.all_bills()
  bill = bills[rng.below(bills.size)].title()
  towns = host.neighbors() + [host]
  town = towns[rng.below(towns.size)].title
  glances = ["map", "bills", "scout", "count tax wool", "promises", "record", "why 3", "rules"]
  match rng.below(20) {
    0..=4 => "ride {town} {Pace.all[rng.below(3)].name}"
    5..=7 => "wait {rng.between(1, 4)}"
    8..=10 => "offer {town} {if rng.chance(0.5) { "visit" } else { "petition" }} for {bill}"
    11..=17 => "move {bill}"
    else => glances[rng.below(glances.size)]
  }
}

// Returns the answer's lines, with those that were wrapped joined up again.
fn ask(edit play: Session, line: Str) -> List<Text> {
  answer = play.answer(line)
  expect answer.ends_with("\n")
  expect answer.lines().filter(row => row.size > 80) == []
  answer.replace("\n    ", " ").lines().map(row => "{row.trim()}")
}

fn first_word(line: Str) -> Text { line.cut(' ').0.trim_suffix(",") }

// Reads a line such as "Ayes 2: Abney, Burr", and checks its number against its names.
fn lobby(sitting: [Text], label: Str) -> List<Text> {
  line = sitting.first_where(row => row.starts_with(label)) else panic("no {label}")
  (total, listed) = line.cut(':')
  names = (listed else "").words().map(word => first_word(word))
  expect total == "{label} {names.size}"
  names
}

// Checks a line such as "Burr, AYE: pays this tax (-4); pledged in promise 2 (+5)".
fn audit_reasons(line: Str, bill: Str, book: [Text]) {
  var total = 0
  for reason in line.split(';') {
    (text, weight) = reason.cut('(')
    total += (weight else "").trim_suffix(")").to_int() else panic("no weight")
    number = text.cut_text(" promise ").1 else continue
    entry = book.first_where(row => row.starts_with("Promise {number.trim()},"))
      else panic("not in the book")
    expect entry.contains(first_word(line))
    expect if text.contains("broke") {
      entry.ends_with("BROKEN.")
    } else {
      entry.contains("pledged to {bill},")
    }
  }

  expect line.contains(
    if total > 0 { ", AYE:" } else if total < 0 { ", NO:" } else { ", ABSTAIN:" }
  )
}

// Returns whether a vote was held.
fn audit_vote(edit play: Session, bill: Str) -> Bool {
  present =
    ask(edit play, "roll").filter(row => row.ends_with("PRESENT")).map(row => first_word(row))
  laws_before = play.game.journal.laws
  sitting = ask(edit play, "sit")
  if not sitting[0].starts_with("Vote") {
    expect play.game.journal.laws == laws_before
    if sitting[0].starts_with("No vote can be held") { expect present.size < 15 }
    _ = ask(edit play, "drop {bill}")
    return false
  }

  (ayes, noes) = (lobby(sitting, "Ayes"), lobby(sitting, "Noes"))
  expect present.size >= 15
  expect (ayes + noes + lobby(sitting, "Abstaining")).sorted() == present.sorted()
  verdict = if ayes.size > noes.size { "CARRIED" } else { "LOST" }
  expect sitting.has("{verdict} {ayes.size}-{noes.size}, with {present.size} present.")
  expect (play.game.journal.laws != laws_before) == (ayes.size > noes.size)

  why = ask(edit play, "why")
  ballots = why[1..why.size - 1]
  expect ballots.map(row => first_word(row)) == present
  expect ballots.filter(row => row.contains(", AYE:")).map(row => first_word(row)) == ayes
  expect ballots.filter(row => row.contains(", NO:")).map(row => first_word(row)) == noes
  book = ask(edit play, "promises")
  for ballot in ballots { audit_reasons(ballot, bill, book) }
  true
}

// Checks the record, if a year has ended since `spring`, and then moves `spring` on.
fn audit_record(edit play: Session, edit spring: Game) {
  if play.game.records.size == spring.records.size { return }

  record = ask(edit play, "record")
  for province in Province.all {
    is_defiant = play.game.realm.standing(province).loyalty < 30
    expect record.any(row => row.starts_with("{province.title}: DEFIANT")) == is_defiant
    expect record.any(row => row.starts_with("{province.title}: pays")) == not is_defiant
  }

  expect record.join(" ") == Year { spring, winter: play.game }.record()
  spring = copy play.game
}

// Returns how many votes were held. A random Speaker may never find a quorum.
fn audit_game(seed: Int) -> Int {
  var play = Session(seed), rng = random.new(seed), votes = 0
  var spring = copy play.game
  while play.game.ending() is none {
    line = random_line(edit rng, play.game.host())
    _ = ask(edit play, line)
    audit_record(edit play, edit spring)

    // A bill that has just been bargained for is put at once, so that pledges are seen.
    if line.cut_text(" for ").1 is some(bill) { _ = ask(edit play, "move {bill}") }
    if play.game.agenda.first() is some(bill) and audit_vote(edit play, bill.title()) { votes += 1 }
    audit_record(edit play, edit spring)
  }

  votes
}

test "every printed tally, reason and record stands up" {
  expect List.filled_by(50, seed => audit_game(seed)).sum() >= 300
}

test "no line of nonsense upsets the game" (verb: commands.Verb, rest: Text) {
  var play = Session(1)
  _ = ask(edit play, "{verb.name} {rest}")
}

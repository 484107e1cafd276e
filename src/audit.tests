// Plays at random, and checks what's printed against what else is printed, as a suspicious player
// would. The proofs stop at the game's records, and this covers the way from there to the screen.
import random
import ./accounts { Cause }
import ./game { Game }
import ./horses { Pace }
import ./land { Province, Road }
import ./laws { Bill }
import ./ledger { Year }
import ./members { Member }
import ./promises { Citation, Promise }
import ./screen { business_in, rows_in }
import ./session { Session }
import ./calendar
import ./commands
import ./prose
import ./voting { Ballot, Vote }

// A line to type, and the bill that it bargains over if it's an offer.
data Turn { line: Text, bargained_over: Text? = none }

fn random_turn(edit rng: random.Rng, game: Game) -> Turn {
  host = game.host()
  var bills = laws.all_bills()

  // The host's petition and its repeal have rules of their own, so they come up more often.
  if game.realm.standing(host).petition is some(wish) {
    for _ in 0..5 { bills.extend([wish, wish.repeal() else wish]) }
  }

  bill = bills[rng.below(bills.size)].title()
  towns = host.neighbors() + [host]
  town = towns[rng.below(towns.size)].title
  glances = ["map", "bills", "scout", "count tax wool", "promises", "record", "why 3", "rules"]
  match rng.below(20) {
    0..=4 => Turn { line: "ride {town} {Pace.all[rng.below(3)].name}" }
    5..=7 => Turn { line: "wait {rng.between(1, 4)}" }
    8..=10 => {
      price = if rng.chance(0.5) { "visit" } else { "petition" }
      side = if rng.chance(0.5) { "for" } else { "against" }
      Turn { line: "offer {town} {price} {side} {bill}", bargained_over: bill }
    }
    11..=17 => Turn { line: "move {bill}" }
    else => Turn { line: glances[rng.below(glances.size)] }
  }
}

// Returns the answer's lines, with those that were wrapped joined up again.
fn ask(edit play: Session, line: Str) -> List<Text> {
  answer = play.answer(line)
  expect answer.ends_with("\n")
  expect answer.lines().filter(row => row.size > 80) == []
  rows_in(answer)
}

fn first_word(line: Str) -> Text { line.cut(' ').0.trim_suffix(",") }

// Reads a line such as "Ayes 2: Abney, Burr", and checks its number against its names.
fn lobby(sitting: [Text], label: Str) -> List<Text> {
  line = sitting.first_where(row => row.starts_with(label)) else panic("no {label}")
  (total, listed) = line.cut(':')
  names = (listed else "").words().map(word => first_word(word))
  expect total == "{label} {names.size}"
  names
}

// Checks a line such as "Burr, AYE: pays this tax (-4); pledged in promise 2 (+5)".
fn audit_reasons(line: Str, bill: Str, book: [Text]) {
  var total = 0
  for reason in line.split(';') {
    (text, weight) = reason.cut('(')
    total += (weight else "").trim_suffix(")").to_int() else panic("no weight")
    number = text.cut_text(" promise ").1 else continue
    entry = book.first_where(row => row.starts_with("Promise {number.trim()},"))
      else panic("not in the book")
    expect entry.contains(first_word(line))
    expect if text.contains("broke") {
      entry.ends_with("BROKEN.")
    } else {
      entry.contains(if weight == "-5)" { "pledged not to {bill}," } else { "pledged to {bill}," })
    }
  }

  expect line.contains(
    if total > 0 { ", AYE:" } else if total < 0 { ", NO:" } else { ", ABSTAIN:" }
  )
}

// Whether the roll's words for where a member is, and why, are true today.
fn is_true_of(member: Member, words: [Str], game: Game) -> Bool {
  is_home = member.place == :town(member.home)
  match words {
    ["PRESENT"] => member.errand == :attending and member.place == game.house.camp
    [leagues, "league" | "leagues", "off"] => member.errand == :attending
      and member.place != game.house.camp
      and leagues.to_int() == land.distance(member.place, game.house.camp)
    ["at", "home"] => member.errand == :too_far and is_home
    ["riding", "home"] => member.errand == :too_far and not is_home
    ["at", "home,", "hungry"] => member.errand == :hungry and is_home
    ["leaving", "hungry"] => member.errand == :hungry and not is_home
    ["harvest", "to", "day", last] => member.errand == :harvesting
      and calendar.is_harvest(member.home, game.house.date.day)
      and last.to_int() == calendar.harvest_end(member.home)
    ["defies", "the", "summons"] => member.errand == :defying and not game.realm.obeys(member.home)
    else => false
  }
}

// Returns the names of those whom the roll calls present.
fn audit_roll(edit play: Session) -> List<Text> {
  rows = ask(edit play, "roll")
  for seat, member in play.game.house.members {
    row = rows[seat + 1]
    expect row.starts_with(member.name)
    expect row.contains(" {member.horse.pace()}/{member.horse.breed.best} ")
    expect is_true_of(member, row.words().list()[6..], play.game)
    expect row.ends_with("defies the summons") == (member.errand == :defying)
    if row.ends_with("PRESENT") {
      expect play.game.realm.obeys(member.home) or member.home == play.game.host()
    }
  }

  present = rows.filter(row => row.ends_with("PRESENT")).map(row => first_word(row))
  coming = rows.count(row => row.ends_with(" off"))
  shortfall = if present.size < 15 { ", {15 - present.size} short of a quorum" } else { "" }
  on_the_way = if coming > 0 { ", and {coming} on the way" } else { "" }
  expect rows.last() == "{present.size} of 36 present{shortfall}{on_the_way}."
  present
}

// Whether the Speaker has done what a row of the book says is owed, taking it at its word.
fn is_done_as_worded(row: Str, promise: Promise, game: Game) -> Bool {
  debt = (row.cut_text(" in return for ").1 else "").cut_text(" before winter.").0
  held = game.journal.votes.filter(vote => vote.date.year == promise.year)
  match debt {
    "a hearing in its town" => held.any(vote => ledger.is_hearing_of(promise.province, vote))
    else => held.any(vote => vote.ayes > vote.noes and debt == "a law to {vote.bill.title()}")
  }
}

// Returns the printed book of promises.
fn audit_book(edit play: Session) -> List<Text> {
  (book, look) = (ask(edit play, "promises"), ask(edit play, "look"))
  var owed = List<Text>()
  for at, promise in play.game.book.entries {
    names = prose.series(promise.pledged.map(seat => play.game.house.members[seat].name))
    price = if promise.price is :law(bill) {
      "a law to {bill.title()}"
    } else {
      "a hearing in its town"
    }

    stance = if promise.side == :in_favor { "to" } else { "not to" }
    expect book[at]
      == "Promise {at + 1}, year {promise.year}: {names} of {promise.province.title} "
        + "pledged {stance} {promise.bill.title()}, in return for {price} before winter. "
        + "{promise.status.name.upper_ascii()}."
    expect book[at].ends_with("KEPT.") == is_done_as_worded(book[at], promise, play.game)
    if promise.status == :owed { owed.push("You owe {promise.province.title} {price}.") }
  }

  expect look.filter(row => row.starts_with("You owe")) == owed
  book
}

fn plain_number(cited: Citation, game: Game) -> Int {
  made = game.book.entries.map(promise => (promise.province, promise.year))
  1 + (made.find((cited.province, cited.year)) else panic("not in the book"))
}

// Checks that a ballot's line gives the very reasons that were recorded.
fn audit_wording(line: Str, ballot: Ballot, bill: Bill, game: Game) {
  recorded = ballot.reasons.map(reason => match reason {
    :interest(interest) => "{interest.text} ({prose.signed(reason.weight(bill))})"
    :petition => "home has petitioned for it (+3)"
    :pledge(cited, :in_favor) => "pledged in promise {plain_number(cited, game)} (+5)"
    :pledge(cited, :against) => "pledged in promise {plain_number(cited, game)} (-5)"
    :grudge(cited) => "you broke promise {plain_number(cited, game)} (-3)"
  })

  expect line.cut_text(": ").1 == recorded.join("; ")
}

// The host's motion and its mover's name, from the rules' own words and not by `Game.motion`.
fn plain_motion(game: Game) -> (Bill, Text)? {
  this_year = game.journal.votes.filter(vote => vote.date.year == game.year())
  if this_year.any(vote => ledger.is_hearing_of(game.host(), vote)) { return none }

  // A petition would change the law in spring, so only this year's laws can stand in its way.
  wish = try game.realm.standing(game.host()).petition
  for vote in this_year.filter(vote => vote.ayes > vote.noes) {
    if vote.bill == wish or vote.bill.repeal() == wish { return none }
  }

  if wish is :pave(_) and game.realm.treasury < 20 { return none }
  present = game.house.roll().map(seat => game.house.members[seat])
  (wish, (try present.first_where(member => member.home == game.host())).name)
}

// Each bill in the order of business, with its mover's name if it's the motion.
fn plain_business(game: Game) -> List<(Bill, Text?)> {
  var listed: List<(Bill, Text?)> = game.agenda.map(bill => (bill, none))
  (wish, mover) = plain_motion(game) else return listed
  if game.agenda.find(wish) is some(at) { listed[at].1 = mover } else { listed.push((wish, mover)) }
  listed
}

// Checks the printed order of business, and that no `drop` gets rid of the motion.
fn audit_business(edit play: Session) {
  rows = business_in(play.answer("look"))
  listed = plain_business(play.game)
  expect rows.size == listed.size
  for at, (bill, mover) in listed {
    credit = mover.map(name => ", moved by {name}") else ""
    expect rows[at].starts_with("{at + 1}. {bill.title()}{credit}: ")
  }

  (wish, _) = plain_motion(play.game) else return
  var trial = copy play
  _ = trial.answer("drop {wish.title()}")
  expect trial.answer("drop {wish.title()}")
    == "That's {play.game.host().title}'s motion, and you can't withdraw it.\n"
  expect trial.game.business().last() == wish
}

// Checks each row of `scout motions` against the order of business after that ride is really made.
fn audit_scouts(edit play: Session) {
  for row in ask(edit play, "scout motions") {
    [town, pace, days, ..] = row.words().list() else continue
    count = days.to_int() else continue
    told = row.words().list()[3..].join(" ")
    if count == play.game.house.date.days_left() {
      expect told == "none" or told.ends_with("too late to sit")
      continue
    }

    var trial = copy play
    _ = trial.answer("ride {town} {pace}")
    listed = business_in(trial.answer("look")).first_where(line => line.contains(", moved by "))
    expect told == match plain_motion(trial.game) {
      some((wish, _)) => "{wish.title()} {(listed else "").cut_text(": ").1 else ""}"
      none => "none"
    }
  }
}

// Returns the count of the first bill, whose forecast has to be the same wherever it's printed.
fn audit_forecast(edit play: Session, bill: Str) -> List<Text> {
  count = ask(edit play, "count {bill}")
  fate = (count[0].cut_text(": ").1 else panic("no forecast")).trim_suffix(".")
  expect business_in(play.answer("look"))[0].ends_with(": {fate}")
  expect ask(edit play, "bills").any(row => row.starts_with(bill) and row.contains(fate))
  count
}

// The game as it stood just before `sit`, and what the player was shown of it.
data BeforeSitting {
  game: Game,
  present: List<Text>,   // the names that the roll called present
  forecast: List<Text>,  // the count of the first bill
  listed: List<Text>,    // the order of business
}

// A bill that can't be put has to be forecast as such, and for the same reason.
fn audit_refusal(refusal: Str, before: BeforeSitting, after: Game) {
  forecast = before.forecast[0]
  expect not forecast.contains("would")
  expect forecast.contains("too late") == refusal.starts_with("That takes 2 days")
  expect forecast.contains("too dear") == refusal.contains("costs 20 crowns")
  expect forecast.contains("no quorum") == refusal.starts_with("No vote can be held")
  if refusal.starts_with("No vote can be held") { expect before.present.size < 15 }
  expect after == before.game
}

// Checks the vote that these rows begin with against the game as it stood, and takes it there too.
// Returns the lines that explain its ballots.
fn audit_vote(edit play: Session, rows: [Text], edit game: Game) -> List<Text> {
  present = game.house.roll().map(seat => game.house.members[seat].name)
  (number, date) = (game.journal.votes.size + 1, game.house.date)
  (bill, mover) = plain_business(game)[0]
  var heading: List<Text> = [
    "Vote {number}, at {game.host().title}, year {date.year}, day {date.day}: {bill.title()}",
  ]
  if mover is some(name) { heading.push("Moved by {name}.") }
  expect rows[..heading.size] == heading and rows[heading.size].starts_with("Ayes")

  (ayes, noes) = (lobby(rows, "Ayes"), lobby(rows, "Noes"))
  expect present.size >= 15
  expect (ayes + noes + lobby(rows, "Abstaining")).sorted() == present.sorted()
  verdict = if ayes.size > noes.size { "CARRIED" } else { "LOST" }
  expect rows[heading.size + 3] == "{verdict} {ayes.size}-{noes.size}, with {present.size} present."
  before = game
  game.hold_vote()
  expect (game.journal.laws != before.journal.laws) == (ayes.size > noes.size)

  is_hearing = mover is not none or plain_motion(before) is none
  expect game.is_heard(game.host()) == is_hearing
  cited = Citation { province: game.host(), year: date.year }
  if game.book.get(cited) is some(promise) and promise.price == :visit {
    expect (promise.status == :kept) == is_hearing
  }

  why = ask(edit play, "why {number}")
  ballots = why[heading.size..why.size - 1]
  expect ballots.map(row => first_word(row)) == present
  expect ballots.filter(row => row.contains(", AYE:")).map(row => first_word(row)) == ayes
  expect ballots.filter(row => row.contains(", NO:")).map(row => first_word(row)) == noes
  expect why[..heading.size] == heading
  expect why.last() == "{verdict} {ayes.size}-{noes.size}."

  book = audit_book(edit play)
  vote = play.game.journal.votes[number - 1]
  for at, line in ballots {
    expect mover is none or not line.contains("you broke")
    audit_reasons(line, bill.title(), book)
    audit_wording(line, vote.ballots[at], bill, play.game)
  }

  copy ballots
}

// Whether the vote has the fate that this printed order of business gave its bill.
fn goes_as_listed(vote: Vote, listed: [Text]) -> Bool {
  row = listed.first_where(line => line.contains(". {vote.bill.title()}")) else panic("not listed")
  row.contains(if vote.ayes > vote.noes { ": would pass " } else { ": would fail " })
}

// The first vote of a sitting has to match its forecast, ballot for ballot.
fn audit_first_vote(sitting: [Text], ballots: [Text], before: BeforeSitting) {
  (ayes, noes) = (lobby(sitting, "Ayes"), lobby(sitting, "Noes"))
  fate = if ayes.size > noes.size { "pass" } else { "fail" }
  expect before.forecast[0].ends_with("would {fate} {ayes.size}-{noes.size}.")
  expect before.forecast[1..] == ballots and ballots.map(row => first_word(row)) == before.present
}

// Checks each vote that the sitting printed, and returns the game as those votes alone leave it.
fn audit_votes(edit play: Session, sitting: [Text], before: BeforeSitting) -> Game {
  var game = copy before.game
  for at, row in sitting {
    if not row.starts_with("Vote") { continue }
    ballots = audit_vote(edit play, sitting[at..], edit game)
    if at == 0 { audit_first_vote(sitting, ballots, before) }
  }

  held = game.journal.votes[before.game.journal.votes.size..]
  for vote in held { expect goes_as_listed(vote, before.listed) }

  // The sitting printed every vote that it held.
  expect play.game.journal == game.journal
  expect ask(edit play, "why") == ask(edit play, "why {game.journal.votes.size}")
  game
}

// The vote that would be held next if nothing paused, or none if no more could be.
fn vote_after(game: Game) -> Vote? {
  var unpaused = copy game
  unpaused.hold_vote() catch _ { return none }
  unpaused.journal.votes[game.journal.votes.size]
}

// A pause changes nothing, and sitting again holds the very vote that it put off.
fn audit_pause(play: Session, after_votes: Game, put_off: Vote) {
  expect play.game == after_votes
  var resumed = copy play
  _ = resumed.answer("sit")
  expect resumed.game.journal.votes[after_votes.journal.votes.size] == put_off
}

// Sits, with this bill first in the order of business. Returns whether any vote was held.
fn audit_sitting(edit play: Session, bill: Str) -> Bool {
  present = audit_roll(edit play)
  forecast = audit_forecast(edit play, bill)
  listed = business_in(play.answer("look"))
  before = BeforeSitting { game: play.game, present, forecast, listed }
  sitting = ask(edit play, "sit")
  if not sitting[0].starts_with("Vote") {
    audit_refusal(sitting[0], before, play.game)
    return false
  }

  after_votes = audit_votes(edit play, sitting, before)

  // It stopped only when no more could be held, or else paused before a bill whose fate had turned.
  next = vote_after(after_votes)
  expect sitting.any(row => row.contains("the sitting pauses")) == (next is not none)
  if next is some(put_off) {
    expect not goes_as_listed(put_off, before.listed)
    audit_pause(play, after_votes, put_off)
  }

  true
}

// Sits if there's any business. A first bill that can't be put is dropped, so that it doesn't hold
// up the rest of a random game.
fn sit_or_drop(edit play: Session) {
  bill = (play.game.business().first() else return).title()
  if not audit_sitting(edit play, bill) { _ = ask(edit play, "drop {bill}") }
}

// Checks that adjourning now would charge parliament with just what's gone from the barns.
fn audit_barns(town: Province, now: Game, year: Year) {
  left = now.realm.standing(town).stores.rations
  eaten = year.spring.realm.standing(town).stores.rations - left
  shifts = year.winter.records[now.year() - 1].accounts[Int(town)].shifts
  for (cause, lost) in [(Cause.eaten, eaten / 40), (Cause.bare, if left == 0 { 8 } else { 0 })] {
    expect shifts.filter(shift => shift.cause == cause).sum(shift => shift.points) == -lost
  }
}

// Checks that the map owns up to each fence and paving on the books that it doesn't show at work.
fn audit_defied(map: [Text], game: Game) {
  defied = map.last_where(line => line.starts_with("Defied, but still the law: ")) else ""
  for town in Province.all {
    is_shown = map.any(row => row.starts_with(town.title) and row.contains(" fenced "))
    expect game.journal.laws.is_enclosed(town)
      == (is_shown or defied.contains("{town.title}'s fences"))
  }

  for road in Road.all {
    is_kept_up = game.realm.obeys(road.start) and game.realm.obeys(road.end)
    expect defied.count("the {road.start.title}-{road.end.title} paving")
      == if game.journal.laws.is_paved(road) and not is_kept_up { 1 } else { 0 }
  }
}

// Checks the map against the present, and against what adjourning now would really bring.
fn audit_map(edit play: Session, spring: Game) {
  (map, look) = (ask(edit play, "map"), ask(edit play, "look"))
  now = play.game
  var winter = copy now
  winter.adjourn()
  year = Year { spring, winter }

  var income = 0
  for town in Province.all {
    standing = now.realm.standing(town)
    loyalty = winter.realm.standing(town).loyalty
    obeys = standing.loyalty >= 30
    row = map.last_where(line => line.starts_with(town.title)) else panic("no row")
    [_, outlook, _, food, _, grass, ..] = row.words().list() else panic("a short row")
    expect outlook == "{standing.loyalty}>{loyalty}{if loyalty < 30 { "!" } else { "" }}"
    expect look.any(line => line.starts_with("As things stand") and line.contains(town.title))
      == (loyalty < 30)
    expect row.ends_with("granted") == year.passed().any(bill => standing.petition == bill)
    expect row.starts_with("{town.title}*") == now.journal.votes[spring.journal.votes.size..].any(
      vote => ledger.is_hearing_of(town, vote)
    )
    expect food == "{standing.stores.rations}"
    expect (grass == "fenced") == (obeys and now.journal.laws.is_enclosed(town))
    expect map.any(line => line.lower_ascii().contains("{town.name}!")) == not obeys
    audit_barns(town, now, year)
    if obeys { income += year.dues(town) }
  }

  expect map.has(
    "Treasury: {now.realm.treasury} of the Hall's 700 crowns, and {income} a year coming in."
  )
  expect look.any(line => line.contains("DEFIANT")) == not now.realm.obeys(now.host())
  drawing = map.filter(line => not line.starts_with("Distances are in leagues."))
  expect drawing.any(line => line.contains("#")) == now.laws_in_force().paved.has(true)
  audit_defied(map, now)
}

// Checks the record, if a year has ended since `spring`, and then moves `spring` on.
fn audit_record(edit play: Session, edit spring: Game) {
  if play.game.records.size == spring.records.size { return }

  record = ask(edit play, "record")
  for province in Province.all {
    is_defiant = play.game.realm.standing(province).loyalty < 30
    expect record.any(row => row.starts_with("{province.title}: DEFIANT")) == is_defiant
    expect record.any(row => row.starts_with("{province.title}: pays")) == not is_defiant
  }

  expect record.join(" ") == Year { spring, winter: play.game }.record()
  spring = copy play.game
}

// A row of the printed book, from its year on.
fn unnumbered(entry: Str) -> Text { entry.cut(',').1 else panic("not a promise") }

fn printed_promises(edit play: Session) -> List<Text> {
  ask(edit play, "promises").filter(row => row.starts_with("Promise ")).map(row => unnumbered(row))
}

// What `why` says of a vote, with each promise's terms in place of its number, which may change.
fn explanation(edit play: Session, vote: Int) -> Text {
  var text = ask(edit play, "why {vote}").join("\n")
  for at, entry in printed_promises(edit play) {
    text = text.replace("promise {at + 1} (", "promise of{entry.cut_last(' ').0} (")
  }

  text
}

// Voids a promise if it can, and checks the answer against the printed book and votes.
fn audit_void(edit play: Session, town: Str) {
  before = play.game
  var book = printed_promises(edit play)
  at = book.find_where(row => row.contains(" of {town} pledged") and row.ends_with("OWED.")) else {
    expect ask(edit play, "void {town}") == ["You owe {town} nothing."] and play.game == before
    return
  }

  for vote in 1..=before.journal.votes.size {
    if ask(edit play, "why {vote}").any(row => row.contains("promise {at + 1} (")) {
      expect ask(edit play, "void {town}")
        == ["{town}'s pledges were counted in vote {vote}, so your promise stands."]
      expect play.game == before
      return
    }
  }

  (news, some(agenda)) = play.answer("void {town}").cut('\n') else panic("one line")
  expect news == "Your promise to {town} is struck from the book."
  expect agenda.contains("business") and play.answer("look").ends_with(agenda)
  _ = book.remove(at)
  expect printed_promises(edit play) == book
  _ = audit_book(edit play)
}

// Types the turn's line, and checks what it showed or brought about.
fn audit_turn(edit play: Session, turn: Turn, edit spring: Game) {
  _ = audit_roll(edit play)
  _ = ask(edit play, turn.line)
  if turn.line == "scout" { audit_scouts(edit play) }
  if turn.line == "map" { audit_map(edit play, spring) }
  audit_record(edit play, edit spring)
}

// Returns how many votes were held. A random Speaker may never find a quorum.
fn audit_game(seed: Int) -> Int {
  var play = Session(seed), rng = random.new(seed), explained = List<Text>()
  var spring = copy play.game
  while play.game.ending() is none {
    turn = random_turn(edit rng, play.game)
    audit_turn(edit play, turn, edit spring)

    // A bill that has just been bargained over is put at once, so that pledges are seen.
    if turn.bargained_over is some(bill) { _ = ask(edit play, "move {bill}") }

    if play.game.ending() is not none { break }
    if rng.chance(0.1) and rng.choice(play.game.book.entries.last_items(3)) is some(promise) {
      audit_void(edit play, promise.province.title)
    }

    audit_business(edit play)

    // A motion with nothing before it is sometimes left waiting.
    if not play.game.agenda.is_empty() or rng.chance(0.3) { sit_or_drop(edit play) }

    while explained.size < play.game.journal.votes.size {
      explained.push(explanation(edit play, explained.size + 1))
    }

    audit_record(edit play, edit spring)
  }

  // Years later, each vote is still explained as it was on the day.
  for at, why in explained { expect explanation(edit play, at + 1) == why }
  explained.size
}

test "every printed tally, reason and record stands up" {
  expect List.filled_by(50, seed => audit_game(seed)).sum() >= 300
}

test "a visit is kept just as it's worded, whichever bill is put in that town" {
  (town, bill) = (each(Province.emberley.neighbors()).title, each(laws.all_bills()).title())
  var play = Session(1)
  for line in ["offer {town} visit for {bill}", "move {bill}", "ride {town}", "sit", "adjourn"] {
    _ = ask(edit play, line)
    _ = audit_book(edit play)
  }
}

// Moves several bills at each stop, so that the house has time to change under them.
test "long sittings go as the order of business said" {
  seed = each(0..12)
  var play = Session(seed), rng = random.new(seed)
  bills = laws.all_bills()
  while play.game.year() <= 2 and play.game.ending() is none {
    for _ in 0..3 {
      _ = ask(edit play, "move {bills[rng.below(bills.size)].title()}")
    }

    sit_or_drop(edit play)
    towns = play.game.host().neighbors()
    _ = ask(edit play, "ride {towns[rng.below(towns.size)].title} {Pace.all[rng.below(3)].name}")
    if play.game.house.date.days_left() < 3 { _ = ask(edit play, "adjourn") }
  }
}

test "no line of nonsense upsets the game" (verb: commands.Verb, rest: Text) {
  var play = Session(1)
  _ = ask(edit play, "{verb.name} {rest}")
}

// A plain model of the yearly record. It works from the votes and the promises, and mustn't call
// the game's own sums, since a slip in one would then be in both.
import ./game { Game }
import ./land { Province, Road }
import ./laws { Bill }
import ./prose
import ./voting { Vote }

// The game as a year began, and just after its record was written.
pub data Year { spring: Game, winter: Game }

pub fn Year.passed(self) -> List<Bill> {
  @winter.journal.votes[@spring.journal.votes.size..]
    .filter(vote => vote.ayes > vote.noes)
    .map(vote => vote.bill)
}

// A host is heard only by a vote on its motion, or by one that's taken while it has none.
pub fn is_hearing_of(town: Province, vote: Vote) -> Bool {
  vote.host == town and (vote.motion?.bill else vote.bill) == vote.bill
}

fn Year.taxes(self, town: Province) -> Int {
  @winter.journal.laws.rates.sum(rate => Int(rate)) + 2 * @winter.journal.laws.rate(town.staple)
}

fn Year.paved_roads(self, town: Province) -> Int {
  Road.all.count(road => road.touches(town) and @winter.journal.laws.is_paved(road))
}

fn Year.is_fenced(self, town: Province) -> Bool { @winter.journal.laws.is_enclosed(town) }

pub fn Year.dues(self, town: Province) -> Int {
  @taxes(town) + 4 * @paved_roads(town) + if @is_fenced(town) { 5 } else { 0 }
}

fn Year.shifts(self, town: Province) -> List<(Text, Int)> {
  year = @spring.year()
  standing = @spring.realm.standing(town)
  hearings = @winter.journal.votes.filter(vote => is_hearing_of(town, vote))
  unheard = year - (hearings.map(vote => vote.date.year).max() else 0)

  var found = List<(Text, Int)>()
  found.push(if unheard == 0 { ("heard", 10) } else { ("neglected", -8 * unheard) })
  if @passed().any(bill => standing.petition == bill) { found.push(("petition granted", 12)) }
  for promise in @winter.book.entries[@spring.book.entries.size..] {
    is_kept = match promise.price {
      :visit => unheard == 0
      :law(bill) => @passed().has(bill)
    }

    if promise.province == town and not is_kept { found.push(("promise broken", -15)) }
  }

  // The barns have been restocked by now, so these two are taken on trust.
  for shift in @winter.records[year - 1].accounts[Int(town)].shifts {
    if shift.cause is :eaten | :bare { found.push((shift.cause.text, shift.points)) }
  }

  if standing.loyalty >= 30 and @taxes(town) != 6 { found.push(("taxes", 6 - @taxes(town))) }
  if standing.loyalty >= 30 and @is_fenced(town) { found.push(("fences", -4)) }
  found
}

fn Year.defiance(self, town: Province) -> Text {
  var acts: List<Text> = ["withholds {prose.crowns(@dues(town))}", "keeps its members home"]
  if @is_fenced(town) { acts.push("pulls down the fences") }
  if @paved_roads(town) > 0 { acts.push("lets the paving go to mud") }
  "It {prose.series(acts)}."
}

// All that the year's record should say, on one line.
pub fn Year.record(self) -> Text {
  titles = @passed().map(bill => bill.title()).join(", ")
  var text = "==== THE RECORD OF YEAR {@spring.year()} ==== "
  text += "Laws passed: {if titles.is_empty() { "none" } else { titles }}. "

  var income = 0, payers = 0, notices = ""
  for town in Province.all {
    before = @spring.realm.standing(town).loyalty
    loyalty = (before + @shifts(town).sum(shift => shift.1)).clamp(0, 100)
    causes = @shifts(town).map(((cause, points)) => "{cause} {prose.signed(points)}").join(", ")
    if loyalty >= 30 {
      text += "{town.title}: pays {@dues(town)}, loyalty {loyalty} ({causes}) "
      income += @dues(town)
      payers += 1
      if before < 30 { notices += "{town.title} obeys the law again. " }
    } else {
      text += "{town.title}: DEFIANT, loyalty {loyalty} ({causes}) "
      state = if before < 30 { "still won't obey" } else { "HAS STOPPED OBEYING" }
      notices += "{town.title} {state}. {@defiance(town)} "
    }
  }

  if payers == 9 { notices += "Every province obeys. " }
  treasury = @spring.realm.treasury - 20 * @passed().count(bill => bill is :pave(_)) + income
  "{text}{notices}The year brought in {prose.crowns(income)}. "
    + "The treasury has {treasury} of the Hall's 700."
}

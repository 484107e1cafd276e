// Answers each line of the player's with whole lines of text.
import ./commands { Command, Misread }
import ./game { Game, Refusal }
import ./prose
import ./views/annals
import ./views/atlas
import ./views/bargains
import ./views/company
import ./views/country
import ./views/guide
import ./views/scouts
import ./views/votes

pub type Session { pub readonly game: Game, pub readonly has_quit: Bool = false }
  // No bill is carried or lost against its forecast, as that stood when the line was typed.
  claim every pub method { goes_as_forecast(old @game, @game) }

spec fn goes_as_forecast(before: Game, after: Game) -> Bool {
  every at, vote in after.journal.votes {
    at < before.journal.votes.size or vote.outcome() == before.count(vote.bill).outcome()
  }
}

pub fn Session.new(seed: Int) -> Session { Session { game: Game(seed) } }

pub fn Session.opening(self) -> Text {
  [guide.welcome(@game.seed), @map(), country.look(@game)].join("\n")
}

fn Session.map(self) -> Text {
  atlas.map(@game.host(), @game.laws_in_force(), @game.realm.defiant())
    + "\n{country.survey(@game)}"
}

pub fn Session.answer(edit self, line: Str) -> Text {
  // Whatever is typed, no move is taken after the end.
  claim if old @game.ending() is not none { identical(@game, old @game) }

  if line.is_blank() { return "" }
  @obey(commands.parse(line)) catch e {
    match e {
      Misread(misread) => prose.paragraph(misread.message)
      Refusal(reason) => guide.refusal(reason, @game)
    }
  }
}

fn works_after_the_end(command: Command) -> Bool {
  command is :why(_) | :record(_) | :promises | :rules | :help | :quit
}

fn Session.obey(edit self, command: Command) -> Text {
  // A command that's refused changes nothing.
  claim if fails { identical(self, old self) }

  if @game.ending() is not none and not works_after_the_end(command) { return guide.after_the_end }

  match command {
    :ride(town, pace) => {
      days = prose.days(@game.days_to(town, pace))
      news = @pass_time((edit game) => game.ride(town, pace))
      "Parliament {pace.name}s to {town.title} in {days}.\n" + news + @end_turn()
    }
    :wait(days) => {
      news = @pass_time((edit game) => game.rest(days))
      "The horses graze for {prose.days(days)}.\n" + news + @end_turn()
    }
    :move(bill, is_first) => {
      @game.move(bill, is_first)
      votes.agenda(@game)
    }
    :drop(bill) => {
      @game.withdraw(bill)
      votes.agenda(@game)
    }
    :offer(province, offer, side, bill) => {
      @game.bargain(province, offer, bill, side)
      bargains.entry(@game.book.entries.size, @game)
        + "Today's count to {bill.title()}: {votes.forecast(bill, @game)}.\n"
    }
    :void(province) => {
      @game.void(province)
      "Your promise to {province.title} is struck from the book.\n" + votes.agenda(@game)
    }
    :promises => bargains.book(@game)
    :sit => @sit() + @end_turn()
    :bills => votes.bills(@game)
    :count(bill) => {
      if @game.objection_to(bill) is some(objection) { fail objection }
      votes.count(bill, @game)
    }
    :scout(bill) => {
      if bill is some(asked) and @game.objection_to(asked) is some(objection) { fail objection }
      scouts.report(bill else @game.agenda.first(), @game)
    }
    :scout_motions => scouts.motions(@game)
    :why(number) => votes.why(number, @game)
    :adjourn => @end_year()
    :record(year) => annals.past_record(year, @game)
    :look => country.look(@game)
    :map => @map()
    :roll => company.roll(@game.house)
    :rules => guide.rules()
    :help => guide.help()
    :quit => {
      @has_quit = true
      "The Speaker dismounts.\n"
    }
  }
}

// Makes a move that takes some days, and tells what happened in them.
fn Session.pass_time(edit self, move: fn(edit Game) fails Refusal) -> Text {
  before = @game.house
  move(edit @game)
  company.comings_and_goings(before, @game.house)
}

// What happens when a sitting comes to its next bill.
type SittingStep = voted(report: Text) | finished | stopped(Refusal) | paused

// Takes the bills in order. Any that the sitting doesn't reach wait for the next one.
fn Session.sit(edit self) -> Text {
  claim goes_as_forecast(old @game, @game)

  // If the first bill can't be put, `sit` itself is refused, before anything is copied.
  _ = @game.next_vote()

  // That bill's fate can't have turned yet, so a sitting never begins with a pause.
  game_at_sit = @game
  var text = @vote_and_report()
  loop {
    match @continue_sitting(game_at_sit) {
      :voted(report) => text += "\n{report}"
      :finished => return text
      :stopped(reason) => return "{text}\n{guide.refusal(reason, @game)}"
      :paused => return "{text}\n{guide.pause}"
    }
  }
}

// A sitting is finished when its business or its year is. Until then, it stops at a bill that can't
// be put, pauses before one that would have gone the other way when the player said `sit`, and
// votes on any other.
fn Session.continue_sitting(edit self, game_at_sit: Game) -> SittingStep {
  claim if goes_as_forecast(game_at_sit, old @game) { goes_as_forecast(game_at_sit, @game) }

  // A pause changes nothing, and nor does a bill that can't be put.
  claim if result is not :voted(_) { identical(self, old self) }

  if @game.business().is_empty() or @game.house.date.is_winter() { return :finished }

  // A vote can't be taken back, so the house is counted first to see how it would go.
  {
    vote = @game.next_vote()
    has_turned = vote.outcome() != game_at_sit.count(vote.bill).outcome()
    if has_turned { :paused } else { :voted(@vote_and_report()) }
  } catch reason {
    :stopped(reason)
  }
}

// Holds the vote on the first bill, and tells how it went and who came and went meanwhile.
fn Session.vote_and_report(edit self) -> Text {
  claim goes_as_forecast(old @game, @game)

  news = @pass_time((edit game) => game.hold_vote())
  votes.roll_call(@game.journal.votes.size, @game)
    + if news.is_empty() { news } else { "While the clerks write it up:\n{news}" }
}

fn Session.end_turn(edit self) -> Text {
  "\n" + if @game.house.date.is_winter() { @end_year() } else { country.look(@game) }
}

fn Session.end_year(edit self) -> Text {
  @game.adjourn()
  next = if @game.ending() is some(ending) {
    "{annals.verdict(ending, @game)}\n{guide.after_the_end}"
  } else {
    country.look(@game)
  }

  "{annals.past_record(none, @game)}\n{next}"
}

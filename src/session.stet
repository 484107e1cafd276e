// Answers each line of the player's with whole lines of text.
import ./commands { Command, Misread }
import ./game { Game, Refusal }
import ./prose
import ./views/company
import ./views/country
import ./views/guide

pub type Session { pub readonly game: Game, pub readonly has_quit: Bool = false }

pub fn Session.new(seed: Int) -> Session { Session { game: Game(seed) } }

pub fn Session.answer(edit self, line: Str) -> Text {
  if line.is_blank() { return "" }
  @obey(commands.parse(line)) catch e {
    match e {
      Misread(misread) => prose.paragraph(misread.message)
      Refusal(reason) => guide.refusal(reason, @game)
    }
  }
}

fn Session.obey(edit self, command: Command) -> Text {
  match command {
    :ride(town, pace) => {
      days = prose.days(@game.days_to(town, pace))
      news = @pass_time((edit game) => game.ride(town, pace))
      "Parliament {pace.name}s to {town.title} in {days}.\n" + news + @end_turn()
    }
    :wait(days) => {
      news = @pass_time((edit game) => game.rest(days))
      "The horses graze for {prose.days(days)}.\n" + news + @end_turn()
    }
    :look => country.look(@game)
    :roll => company.roll(@game.house)
    :help => guide.help()
    :quit => {
      @has_quit = true
      "The Speaker dismounts.\n"
    }
  }
}

// Makes a move that takes some days, and tells what happened in them.
fn Session.pass_time(edit self, move: fn(edit Game) fails Refusal) -> Text {
  before = @game
  move(edit @game)
  company.comings_and_goings(before.house, @game.house)
}

fn Session.end_turn(self) -> Text { "\n" + country.look(@game) }

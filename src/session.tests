// Helpers for playing by typed lines, and tests of how a game is ended or left. The other tests of
// typed lines are in session/, with a file for each subject.

// How the order of business lists the motion as seed 1 opens.
pub const emberleys_motion = "pave Emberley-Fenmarch, moved by Eames: would pass 8-7"

const adjourn_in_full = "To end the year, say adjourn in full.\n"
const quit_in_full = "To leave the game, say quit in full.\n"

// Answers lines that are separated by semicolons, and returns the last answer.
pub fn play(edit session: Session, lines: Str) -> Text {
  var last = ""
  for line in lines.split(';') { last = session.answer(line) }
  last
}

test "once the game is over, no move can be made, but the books can be read" {
  var session = Session(1)
  _ = play(
    edit session,
    "offer dunwold visit for tax wool; move tax wool; sit; move tax wine; adjourn; adjourn; adjourn",
  )
  ended = session.game
  expect ended.ending() == :dissolved
  for line in [
    "ride dunwold",
    "wait",
    "sit",
    "adjourn",
    "move tax cargo",
    "drop tax wine",
    "offer hartvale visit for tax wine",
    "void dunwold",
  ] {
    expect session.answer(line) == guide.after_the_end and session.game == ended
  }

  expect session.answer("why").starts_with("Vote 2,")
  expect session.answer("promises").contains("BROKEN.")
  expect session.answer("record 1").contains("YEAR 1")
}

test "adjourn and quit have to be typed in full" {
  var session = Session(1)
  expect play(edit session, "a") == adjourn_in_full
    and play(edit session, "adjour") == adjourn_in_full
  expect play(edit session, "q") == quit_in_full and play(edit session, "qui now") == quit_in_full
  expect session == Session(1)
  expect play(edit session, "adjourn").starts_with("==== THE RECORD OF YEAR 1 ====")
  expect play(edit session, "quit") == "The Speaker dismounts.\n" and session.has_quit
}

test "adjourn and quit have to be typed in full even once the game is over" {
  var session = Session(1)
  expect play(edit session, "adjourn; adjourn; adjourn").ends_with(guide.after_the_end)
  expect play(edit session, "A") == adjourn_in_full and play(edit session, "Q") == quit_in_full
  expect not session.has_quit
  expect play(edit session, "QUIT") == "The Speaker dismounts.\n" and session.has_quit
}

test "no command that's cut short ends the year or leaves the game" {
  verb = each(commands.Verb.all)
  var start = Session(1)
  _ = play(edit start, each("look", "adjourn; adjourn; adjourn"))
  for size in 1..verb.name.size {
    for rest in ["", " ", " now", " 2", " dunwold", " tax wool"] {
      for word in [verb.name[..size].lower_ascii(), verb.name[..size].upper_ascii()] {
        var session = copy start
        _ = session.answer(word + rest)
        expect not session.has_quit and session.game.records.size == start.game.records.size
      }
    }
  }
}

test "the route determines the majority, just as the scouts foretell" {
  var session = Session(1)
  _ = session.answer("move tax wool")
  var verdicts = Set<Text>()
  for line in session.answer("scout").lines() {
    [town, pace, _, present, _, _, "would", fate, tally] = line.words().list() else continue
    var trial = copy session
    _ = trial.answer("ride {town} {pace}")
    verdict = if fate == "pass" { "CARRIED" } else { "LOST" }
    expect trial.answer("sit").contains("  {verdict} {tally}, with {present} present.\n")
    verdicts.add(verdict)
  }

  expect verdicts.size == 2
}

fn Session.play(edit self, lines: Str) -> Text {
  var last = ""
  for line in lines.split(';') { last = @answer(line) }
  last
}

test "a road that can't be paid for isn't forecast to pass" {
  var session = Session(1)
  expect session.play("move pave e b; move pave e d; sit; move pave e h").contains("too dear")
}

test "the Speaker is warned before a province stops obeying" {
  var session = Session(1)
  expect not session.play("ride hartvale walk; wait").contains("will defy you")
  expect session.play("offer inchport petition for tax wool; look")
    .contains("Inchport will defy you")
  expect session.play("adjourn").contains("Inchport HAS STOPPED OBEYING.")
}

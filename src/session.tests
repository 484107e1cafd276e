test "the route determines the majority, just as the scouts foretell" {
  var session = Session(1)
  _ = session.answer("move tax wool")
  var verdicts = Set<Text>()
  for line in session.answer("scout").lines() {
    [town, pace, _, present, _, _, "would", fate, tally] = line.words().list() else continue
    var trial = copy session
    _ = trial.answer("ride {town} {pace}")
    verdict = if fate == "pass" { "CARRIED" } else { "LOST" }
    expect trial.answer("sit").contains("  {verdict} {tally}, with {present} present.\n")
    verdicts.add(verdict)
  }

  expect verdicts.size == 2
}

test "the verdict names those who defied the Speaker, or the crowns that are lacking" {
  var game = Game(1)
  game.bargain(:hartvale, :petition, :tax(:wool))
  game.move(:tax(:wool))
  game.hold_vote()
  game.adjourn()
  expect game.realm.defiant() == [:hartvale]

  (ending, words) = each(
    (Ending.whole_realm, "A TRIUMPH."),
    (Ending.smaller_realm, "the benches of Hartvale."),
    (Ending.no_hall, "The masons want {700 - game.realm.treasury} crowns more"),
  )

  expect verdict(ending, game).replace("\n", " ").contains(words)
}

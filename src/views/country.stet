// What the player is told about the provinces.
import ../game { Game }
import ../prose
import ./bargains
import ./company
import ./votes

fn larder(game: Game) -> Text {
  rations = game.realm.standing(game.host()).stores.rations
  mouths = game.house.roll().size
  if rations == 0 { return "The barns are bare, and hungry members will leave." }
  if mouths == 0 { return "Rations in store: {rations}." }
  "Rations in store: {rations}, enough for {prose.days(rations / mouths)}."
}

pub fn look(game: Game) -> Text {
  host = game.host()
  date = game.house.date
  var text = "== {host.title}, {date.title()} ({prose.days(date.days_left())} to winter) ==\n"
  text += prose.item("{company.attendance(game.house)}.")
  text += prose.item(larder(game))
  text += prose.item("Roads lead to {prose.series(host.neighbors().map(town => "{town.title}"))}.")
  text + bargains.reminders(game) + votes.agenda(game)
}

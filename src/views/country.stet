// What the player is told about the provinces.
import ../game { Game }
import ../prose
import ./company

pub fn look(game: Game) -> Text {
  host = game.host()
  date = game.house.date
  var text = "== {host.title}, {date.title()} ({prose.days(date.days_left())} to winter) ==\n"
  text += prose.item("{company.attendance(game.house)}.")
  text + prose.item("Roads lead to {prose.series(host.neighbors().map(town => "{town.title}"))}.")
}

// Foretells each ride by making it on a copy of the game, so the report is always exact.
import ../game { Game }
import ../horses { Pace }
import ../laws { Bill }
import ../prose
import ./votes

pub fn report(bill: Bill?, game: Game) -> Text {
  var rows: List<List<Text>> = [["To", "Pace", "Days", "Present", "Coming", "Food"]]
  if bill is some(asked) { rows[0].push(asked.title()) }
  for town in game.host().neighbors() {
    for pace in Pace.all {
      var future = copy game
      future.ride(town, pace) catch _ { continue }  // Winter would come first.

      var row: List<Text> = [
        town.title,
        pace.name,
        "{game.days_to(town, pace)}",
        "{future.house.roll().size}",
        "{future.house.stragglers()}",
        "{future.realm.standing(town).stores.rations}",
      ]
      if bill is some(asked) { row.push(votes.forecast(asked, future)) }
      rows.push(row)
    }
  }

  if rows.size == 1 {
    return "No town can be reached before winter. Wait, sit or adjourn.\n"
  }

  "The scouts report how the house would stand on arrival.\n" + prose.columns(rows)
}

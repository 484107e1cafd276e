// Foretells each ride by making it on a copy of the game, so the report is always exact.
import ../game { Game }
import ../horses { Pace }
import ../laws { Bill }
import ../prose
import ./votes

pub fn report(bill: Bill?, game: Game) -> Text {
  var headings: List<Text> = ["Present", "Coming", "Food"]
  if bill is some(asked) { headings.push(asked.title()) }
  each_ride(headings, game, future => {
    var cells: List<Text> = [
      "{future.house.roll().size}",
      "{future.house.stragglers()}",
      "{future.realm.standing(future.host()).stores.rations}",
    ]
    if bill is some(asked) { cells.push(votes.forecast(asked, future)) }
    cells
  })
}

pub fn motions(game: Game) -> Text {
  each_ride(["Motion", "On arrival"], game, future => {
    motion = future.motion() else return ["none"]
    [motion.bill.title(), votes.forecast(motion.bill, future)]
  })
}

// A table with a row for each ride, which ends with what `describe` says of the game on arrival.
fn each_ride(headings: [Text], game: Game, describe: fn(Game) -> List<Text>) -> Text {
  var rows: List<List<Text>> = [["To", "Pace", "Days"]]
  rows[0].extend(headings)
  for town in game.host().neighbors() {
    for pace in Pace.all {
      var future = copy game
      future.ride(town, pace) catch _ { continue }  // Winter would come first.

      ride: List<Text> = [town.title, pace.name, "{game.days_to(town, pace)}"]
      rows.push(ride + describe(future))
    }
  }

  if rows.size == 1 {
    return "No town can be reached before winter. Wait, sit or adjourn.\n"
  }

  "The scouts report how the house would stand on arrival.\n" + prose.columns(rows)
}

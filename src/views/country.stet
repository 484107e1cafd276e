// What the player is told about the provinces.
import ../accounts
import ../calendar
import ../game { Game, hall_cost }
import ../land { Province, Road, Trade }
import ../laws { Laws }
import ../prose
import ./bargains
import ./company
import ./votes

fn larder(game: Game) -> Text {
  rations = game.realm.standing(game.host()).stores.rations
  mouths = game.house.roll().size
  if rations == 0 { return "The barns are bare, and hungry members will leave." }
  if mouths == 0 { return "Rations in store: {rations}." }
  "Rations in store: {rations}, enough for {prose.days(rations / mouths)}."
}

fn petition(province: Province, game: Game) -> Text {
  wish = game.realm.standing(province).petition else return "none"
  if game.journal.passed_in(game.year()).has(wish) { "granted" } else { wish.title() }
}

fn mood(province: Province, game: Game) -> Text {
  defiance = if game.realm.obeys(province) { "" } else { ", DEFIANT" }
  heard = if game.is_heard(province) { "heard" } else { "not yet heard" }
  "Loyalty {game.realm.standing(province).loyalty}{defiance}, {heard} this year. "
    + "Petition: {petition(province, game)}."
}

fn finances(game: Game) -> Text {
  laws = game.journal.laws
  rates = Trade.all.map(trade => "{trade.name} {laws.rate(trade)}").join(", ")
  income = game.realm.income(laws)
  "  Tax rates: {rates}.\n"
    + "  Treasury: {game.realm.treasury} of the Hall's {hall_cost} crowns, and {income} a year coming in.\n"
}

// The tables of provinces and roads are both in alphabetical order.
fn defied(enacted: Laws, in_force: Laws) -> Text {
  fences = Province.all.filter(town => enacted.is_enclosed(town) and not in_force.is_enclosed(town))
  roads = Road.all.filter(road => enacted.is_paved(road) and not in_force.is_paved(road))
  names =
    fences.map(town => "{town.title}'s fences") + roads.map(road => "the {road.title()} paving")
  if names.is_empty() { return "" }
  prose.item("Defied, but still the law: {prose.series(names)}.")
}

pub fn survey(game: Game) -> Text {
  var rows: List<List<Text>> = [
    ["Province", "Loyalty", "Trade", "Food", "Harvest", "Grass", "Petition"],
  ]
  for account in game.outlook().accounts {
    province = account.province
    standing = game.realm.standing(province)
    rows.push([
      "{province.title}{if game.is_heard(province) { "*" } else { "" }}",
      "{account.before}>{account.loyalty}{if account.obeys { "" } else { "!" }}",
      province.staple.name,
      "{standing.stores.rations}",
      "{calendar.harvest_start(province)}-{calendar.harvest_end(province)}",
      if game.laws_in_force().is_enclosed(province) { "fenced" } else { "open" },
      petition(province, game),
    ])
  }

  prose.columns(rows)
    + "  * has been heard this year. Loyalty is given as it is, and as it would be if\n"
    + "  the year ended today. Under {accounts.least_to_obey} (!) a province stops obeying.\n"
    + finances(game)
    + defied(game.journal.laws, game.laws_in_force())
}

fn warning(game: Game) -> Text {
  restless = game.outlook().accounts.filter(account => not account.obeys)
  if restless.is_empty() { return "" }
  names = prose.series(restless.map(account => "{account.province.title}"))
  prose.item("As things stand, {names} will defy you this winter.")
}

pub fn look(game: Game) -> Text {
  host = game.host()
  date = game.house.date
  var text = "== {host.title}, {date.title()} ({prose.days(date.days_left())} to winter) ==\n"
  text += prose.item("{company.attendance(game.house)}.")
  text += prose.item(larder(game))
  text += prose.item(mood(host, game))
  text += prose.item("Roads lead to {prose.series(host.neighbors().map(town => "{town.title}"))}.")
  text + warning(game) + bargains.reminders(game) + votes.agenda(game)
}

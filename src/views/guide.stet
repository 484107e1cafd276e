// How to play, and why a move was refused.
import ../commands { Verb }
import ../game { Game, Refusal }
import ../prose
import ./company

pub fn help() -> Text {
  rows: List<List<Text>> = Verb.all.map(verb => [verb.usage(), verb.summary])
  prose.columns(rows) + """
    A PACE is walk, trot or gallop. A TRADE is grain, wool, wine or cargo.
    A BILL is tax TRADE, ease TRADE, enclose TOWN, open TOWN or pave TOWN-TOWN.
    Any word can be cut short: "ri d g" rides to Dunwold at a gallop.

    """
}

pub fn refusal(reason: Refusal, game: Game) -> Text {
  host = game.host()
  prose.paragraph(match reason {
    :no_road(town) if town == host => "Parliament is already at {host.title}."
    :no_road(town) => "No road runs straight from {host.title} to {town.title}. Ride to "
      + "{prose.series(host.neighbors().map(next => "{next.title}"), "or")}."
    :winter_first(days) => "That takes {prose.days(days)}, and winter comes in "
      + "{prose.days(game.house.date.days_left())}."
    :changes_nothing(bill) => "A bill to {bill.title()} would change nothing. Try bills."
    :settled(law) => "The house voted this year to {law.title()}, and that stands until spring."
    :not_moved => "That bill isn't in the order of business."
    :no_business => "There's nothing to vote on. Move a bill first."
    :too_dear(bill) => "To {bill.title()} costs {prose.crowns(bill.cost())}, and the treasury has "
      + "{game.realm.treasury}. Drop that bill, or put another first."
    :nobody_from(province) => "No member for {province.title} is here to bargain with."
    :already_bargained(province) => "{province.title} has struck its bargain for this year."
    :already_visited(province) => "Parliament has already come to {province.title} this year."
    :no_petition(province) => "{province.title} has nothing left to ask for."
    :no_quorum => "No vote can be held: {company.attendance(game.house)}."
  })
}

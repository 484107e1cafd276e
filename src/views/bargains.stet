// What the player is told about promises.
import ../game { Game }
import ../promises { Promise }
import ../prose

fn debt(promise: Promise) -> Text {
  match promise.price {
    :visit => "a hearing in its town"
    :law(bill) => "a law to {bill.title()}"
  }
}

pub fn entry(number: Int, game: Game) -> Text {
  promise = game.book.entries[number - 1]
  names = prose.series(promise.pledged.map(seat => game.house.members[seat].name))
  pledged = if promise.side == :against { "pledged not" } else { "pledged" }
  prose.item(
    "Promise {number}, year {promise.year}: {names} of {promise.province.title} {pledged} to "
      + "{promise.bill.title()}, in return for {debt(promise)} before winter. "
      + "{promise.status.name.upper_ascii()}."
  )
}

pub fn book(game: Game) -> Text {
  if game.book.entries.is_empty() { return "The book of promises is blank.\n" }
  List.filled_by(game.book.entries.size, at => entry(at + 1, game)).join("")
}

pub fn reminders(game: Game) -> Text {
  owed = game.book.entries.filter(promise => promise.status == :owed)
  owed.map(promise => prose.item("You owe {promise.province.title} {debt(promise)}.")).join("")
}

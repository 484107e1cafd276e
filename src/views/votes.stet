// What the player is told about bills and votes.
import ../game { Game }
import ../interests { Reason }
import ../laws { Bill }
import ../promises { Book }
import ../prose
import ../voting { Ballot, Vote, Choice }

fn tally(vote: Vote) -> Text { "{vote.ayes}-{vote.noes}" }

pub fn forecast(bill: Bill, game: Game) -> Text {
  if not game.has_time_to_vote() { return "too late to sit" }
  vote = game.count(bill)
  if not game.can_afford(bill) { return "too dear, {tally(vote)}" }

  match vote.outcome() {
    :carried => "would pass {tally(vote)}"
    :lost => "would fail {tally(vote)}"
    :no_quorum => "no quorum, {tally(vote)}"
  }
}

fn verdict(vote: Vote) -> Text {
  "{if vote.outcome() == :carried { "CARRIED" } else { "LOST" }} {tally(vote)}"
}

fn lobby(label: Str, choice: Choice, total: Int, vote: Vote, game: Game) -> Text {
  voters = vote.ballots.filter(ballot => ballot.choice == choice)
  names = voters.map(ballot => game.house.members[ballot.seat].name).join(", ")
  prose.item("{label} {total}{if names.is_empty() { "" } else { ": " }}{names}")
}

fn heading(number: Int, vote: Vote, game: Game) -> Text {
  "Vote {number}, at {vote.host.title}, {vote.date.title()}: {vote.bill.title()}\n"
    + if vote.mover() is some(seat) { "  Moved by {game.house.members[seat].name}.\n" } else { "" }
}

pub fn roll_call(number: Int, game: Game) -> Text {
  vote = game.journal.votes[number - 1]
  heading(number, vote, game)
    + lobby("Ayes", :aye, vote.ayes, vote, game)
    + lobby("Noes", :no, vote.noes, vote, game)
    + lobby("Abstaining", :abstain, vote.abstentions, vote, game)
    + "  {verdict(vote)}, with {vote.ballots.size} present.\n"
}

fn reason_text(reason: Reason, book: Book) -> Text {
  match reason {
    :interest(interest) => interest.text
    :petition => "home has petitioned for it"
    :pledge(cited, _) => "pledged in promise {book.number_of(cited)}"
    :grudge(cited) => "you broke promise {book.number_of(cited)}"
  }
}

fn explain_ballot(ballot: Ballot, bill: Bill, game: Game) -> Text {
  reasons = ballot.reasons.map(
    reason => "{reason_text(reason, game.book)} ({prose.signed(reason.weight(bill))})"
  )
  name = game.house.members[ballot.seat].name
  prose.item("{name}, {ballot.choice.name.upper_ascii()}: {reasons.join("; ")}")
}

fn explain_ballots(vote: Vote, game: Game) -> Text {
  vote.ballots.map(ballot => explain_ballot(ballot, vote.bill, game)).join("")
}

// Gives the reasons that were recorded on the day, for the latest vote if there's no number.
pub fn why(asked: Int?, game: Game) -> Text {
  held = game.journal.votes.size
  if held == 0 { return "There has been no vote yet.\n" }
  number = asked else held
  vote = game.journal.votes.get(number - 1) else return "The latest vote is number {held}.\n"
  heading(number, vote, game) + explain_ballots(vote, game) + "  {verdict(vote)}.\n"
}

pub fn count(bill: Bill, game: Game) -> Text {
  "If the house voted today to {bill.title()}: {forecast(bill, game)}.\n"
    + explain_ballots(game.count(bill), game)
}

pub fn agenda(game: Game) -> Text {
  (business, motion) = (game.business(), game.motion())
  if business.is_empty() { return "  No business is waiting. Try bills.\n" }
  var text = "  Order of business, as the house stands today:\n"
  for at, bill in business {
    text += "    {at + 1}. {bill.title()}"
    if interests.mover_of(bill, motion) is some(seat) {
      text += ", moved by {game.house.members[seat].name}"
    }

    text += ": {forecast(bill, game)}\n"
  }

  text
}

fn yearly_gain(bill: Bill, game: Game) -> Int {
  var amended = game.journal.laws
  amended.enact(bill)
  game.realm.income(amended) - game.realm.income(game.journal.laws)
}

pub fn bills(game: Game) -> Text {
  var rows: List<List<Text>> = [["Bill", "A year", "Today", "Petition of"]]
  for bill in laws.all_bills().filter(bill => game.objection_to(bill) is none) {
    gain = yearly_gain(bill, game)
    askers = game.realm.petitioners(bill).map(province => "{province.title}").join(" ")
    rows.push([bill.title(), prose.signed(gain), forecast(bill, game), askers])
  }

  prose.columns(rows)
    + "  A year is in crowns. Paving also costs {laws.paving_cost} when it passes.\n"
}

// How to play, and why a move was refused.
import ../accounts
import ../calendar
import ../commands { Verb }
import ../game { Game, Refusal, defiant_to_dissolve, hall_cost, term_years }
import ../horses { Pace }
import ../laws
import ../prose
import ../voting { quorum }
import ./company

pub const after_the_end =
  "The game is over. You can still ask for why, record or promises, or quit.\n"

pub const pause = "The order of business has changed, so the sitting pauses. Say sit to go on.\n"

pub fn welcome(seed: Int) -> Text {
  "PARLIAMENT IN THE SADDLE (seed {seed})\n\n"
    + prose.paragraph(
      """
        The Hall of Verrany has burned down, and its parliament has taken to the road. You are the
        Speaker. You have {term_years} years to save {hall_cost} crowns for a new Hall, and to keep all
        nine provinces obeying. Only the members who keep up with you can vote, and nothing passes with
        fewer than {quorum}. Everyone would rather tax somebody else, so choose your road with care.
        """.replace("\n", " ")
    )
    + "\nTry: bills, move tax wool, scout, ride hartvale, sit, why. Or: help, rules.\n"
}

pub fn rules() -> Text {
  topics: List<Text> = [
    """
      RIDING. A year has {calendar.season_days} days before winter. A walk covers {Pace.walk.leagues}
      leagues a day, a trot {Pace.trot.leagues} and a gallop {Pace.gallop.leagues}, and paving adds
      {horses.paving_bonus}. Anything above a walk tires a horse, and slows it. Ponies can trot for
      twelve days, and coursers are quick but soon spent. Rest mends them, three times as fast on
      open grass as among fences.
      """,
    """
      MEMBERS. They set out when you make for a town near their home. The homely soon turn back, the
      steady follow farther, and the zealous go anywhere. All but merchants leave for their own
      province's harvest. Each eats a ration a night from the host, and leaves if kept hungry.
      """,
    """
      VOTES. A vote needs {quorum} present, and a tie is lost. Each member adds up their reasons, and
      abstains if they come to 0. Members come and go between votes, so the order matters. A bill that
      fails can be moved again, but one that passes settles its subject until spring. A sitting pauses
      before a bill that would now pass, but would have failed when you said sit, or the reverse. No
      time is lost, and you may bargain before you say sit again.
      """,
    """
      MOTIONS. A host that's unheard this year moves its own petition, if one of its members is present
      and the bill could be moved and paid for. The motion stands last, unless you move it yourself. You
      can't withdraw it, and it doesn't ride on with you. Outvote it, bargain against it or pay.
      """,
    """
      LAWS. A tax rate runs from 0 to {laws.top_rate}. Each winter a province pays the rate on every
      trade, and three times the rate on its own. Enclosing its pasture adds {accounts.rent} crowns of
      rent. Paving costs {laws.paving_cost}, and earns {accounts.toll} a year in tolls at each end.
      """,
    """
      PROMISES. Once a year you may offer each province a visit, which means a hearing in its town, or
      the law that it has petitioned for. Its members who are present then pledge for or against a
      bill, which is a strong reason, though not always enough. They won't pledge against their own
      petition. To buy pledges for one bill with a different law, you need the days and the money for
      both. Separate bargains that can't all be kept are your own risk. If you haven't paid by winter,
      the pledged members hold it against every bill next year, except a host's motion. You may void a
      promise that you still owe, at no cost, until its pledges have been counted in a vote. That
      frees its members, and the province may bargain again.
      """,
    """
      LOYALTY. A host is heard by a vote on its motion, won or lost, or by any vote while it has no
      motion. Only that keeps a promised visit. Each winter, a province's loyalty rises if it was
      heard or its petition passed. It falls for neglect, faster every year, and for high taxes,
      fences, eaten stores and broken promises. Under {accounts.least_to_obey}, a province pays
      nothing, ignores fences and paving, and sends members only to its own town. Its fences and
      paving are still the law, as the map says, and come back once it obeys. If
      {defiant_to_dissolve} are defiant, the realm dissolves.
      """,
  ]

  topics.map(topic => prose.paragraph(topic.replace("\n", " "))).join("\n")
}

pub fn help() -> Text {
  rows: List<List<Text>> = Verb.all.map(verb => [verb.usage(), verb.summary])
  prose.columns(rows) + """
    A PACE is walk, trot or gallop. A TRADE is grain, wool, wine or cargo.
    A BILL is tax TRADE, ease TRADE, enclose TOWN, open TOWN or pave TOWN-TOWN.
    A PRICE is visit or petition: you promise to hear that town, or to pass it.
    Say against in place of for, to buy pledges that oppose the bill.
    A sitting pauses if a later bill's fate has turned. Say sit to go on.
    Say scout motions, to see the motion that waits at the end of each ride.
    Type adjourn and quit in full. Any other word can be cut short: "ri d g"
    rides to Dunwold at a gallop.

    """
}

pub fn refusal(reason: Refusal, game: Game) -> Text {
  host = game.host()
  prose.paragraph(match reason {
    :no_road(town) if town == host => "Parliament is already at {host.title}."
    :no_road(town) => "No road runs straight from {host.title} to {town.title}. Ride to "
      + "{prose.series(host.neighbors().map(next => "{next.title}"), "or")}."
    :winter_first(days) => "That takes {prose.days(days)}, and winter comes in "
      + "{prose.days(game.house.date.days_left())}. Say adjourn to end the year."
    :changes_nothing(bill) => "A bill to {bill.title()} would change nothing. Try bills."
    :settled(law) => "The house voted this year to {law.title()}, and that stands until spring."
    :not_moved => "That bill isn't in the order of business."
    :hosts_motion => "That's {host.title}'s motion, and you can't withdraw it."
    :no_business => "There's nothing to vote on. Move a bill first."
    :too_dear(bill) => "To {bill.title()} costs {prose.crowns(bill.cost())}, and the treasury has "
      + "{game.realm.treasury}."
      + if game.agenda.first() == bill { " Drop that bill, or put another first." } else { "" }
    :too_late_to_bargain => "Nobody will bargain now, since it's too late to sit before winter."
    :nobody_from(province) => "No member for {province.title} is here to bargain with."
    :already_bargained(province) => "{province.title} has struck its bargain for this year."
    :already_visited(province) => "Parliament has already come to {province.title} this year."
    :out_of_reach(province) =>
      "Parliament can't reach {province.title} in time to sit there before winter."
    :no_petition(province) => "{province.title} has nothing left to ask for."
    :own_repeal(bill, repeal) =>
      "The house can't both {bill.title()} and {repeal.title()} in one year."
    :no_time_for_both(bill, price) =>
      "There isn't time both to {bill.title()} and to {price.title()}."
    :no_money_for_both(bill, price) =>
      "There isn't the money both to {bill.title()} and to {price.title()}."
    :own_petition(province) => "{province.title} won't pledge against its own petition."
    :nothing_owed(province) => "You owe {province.title} nothing."
    :already_counted(province, vote) =>
      "{province.title}'s pledges were counted in vote {vote}, so your promise stands."
    :no_quorum => "No vote can be held: {company.attendance(game.house)}."
  })
}

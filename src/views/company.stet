// What the player is told about the members and their travels.
import ../assembly { Assembly }
import ../calendar
import ../land { Province }
import ../members { Member }
import ../prose
import ../voting { quorum }

pub fn attendance(house: Assembly) -> Text {
  present = house.roll().size
  coming = house.stragglers()
  var text = "{present} of {house.members.size} present"
  if present < quorum { text += ", {quorum - present} short of a quorum" }
  if coming > 0 { text += ", and {coming} on the way" }
  text
}

fn whereabouts(member: Member, house: Assembly) -> Text {
  is_home = member.place == :town(member.home)
  leagues = land.distance(member.place, house.camp)
  match member.errand {
    :attending if leagues == 0 => "PRESENT"
    :attending => "{leagues.with_noun("league", "leagues")} off"
    :too_far => if is_home { "at home" } else { "riding home" }
    :harvesting => "harvest to day {calendar.harvest_end(member.home)}"
    :hungry => if is_home { "at home, hungry" } else { "leaving hungry" }
    :defying => "defies the summons"
  }
}

pub fn roll(house: Assembly) -> Text {
  var rows: List<List<Text>> = [["Member", "Home", "Trade", "Temper", "Horse, pace", "Where"]]
  for member in house.members {
    horse = member.horse
    rows.push([
      member.name,
      member.home.title,
      member.trade.worker,
      member.temper.name,
      "{horse.breed.name} {horse.pace()}/{horse.breed.best}",
      whereabouts(member, house),
    ])
  }

  prose.columns(rows) + "{attendance(house)}.\n"
}

table Movement | heading: Str {
  joined       | "Joined"
  fell_behind  | "Fell behind"
  harvesting   | "Left for the harvest"
  hungry       | "Left hungry"
  went_home    | "Turned for home"
}

fn movement(member: Member, house: Assembly) -> Movement {
  match member.left_on {
    :attending => if member.place == house.camp { :joined } else { :fell_behind }
    :harvesting => :harvesting
    :hungry => :hungry
    :too_far | :defying => :went_home
  }
}

// Lists members by province, as in "Abney and Alder of Ashfell; Burr of Brackmoor".
pub fn names(listed: [Member]) -> Text {
  Province.all
    .filter_map(home => {
      neighbors = listed.filter(member => member.home == home).map(member => member.name)
      if neighbors.is_empty() { none } else { "{prose.series(neighbors)} of {home.title}" }
    })
    .join("; ")
}

pub fn comings_and_goings(before: Assembly, after: Assembly) -> Text {
  var moved = List<Member>(), text = ""
  for seat, member in after.members {
    was_present = before.members[seat].is_present(before.camp)
    if member.is_present(after.camp) != was_present { moved.push(member) }
  }

  for kind in Movement.all {
    group = moved.filter(member => movement(member, after) == kind)
    if not group.is_empty() { text += prose.item("{kind.heading}: {names(group)}.") }
  }

  text
}

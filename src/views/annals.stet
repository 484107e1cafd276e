// The yearly record, and the verdict on the Speaker.
import ../accounts { Account }
import ../game { Ending, Game, hall_cost }
import ../land { Road }
import ../laws { Laws }
import ../prose
import ../realm { Record }

fn account_line(account: Account) -> Text {
  causes = account.shifts.map(shift => "{shift.cause.text} {prose.signed(shift.points)}").join(", ")
  conduct = if account.obeys { "pays {account.paid}" } else { "DEFIANT" }
  prose.item("{account.province.title}: {conduct}, loyalty {account.loyalty} ({causes})")
}

fn defiance(account: Account, laws: Laws) -> Text {
  province = account.province
  var acts: List<Text> = ["withholds {prose.crowns(account.due)}", "keeps its members home"]
  if laws.is_enclosed(province) { acts.push("pulls down the fences") }
  if Road.all.any(road => road.touches(province) and laws.is_paved(road)) {
    acts.push("lets the paving go to mud")
  }

  state = if accounts.is_obedient(account.before) {
    "HAS STOPPED OBEYING"
  } else {
    "still won't obey"
  }

  prose.paragraph("{province.title} {state}. It {prose.series(acts)}.")
}

pub fn record(year: Record) -> Text {
  passed = if year.passed.is_empty() {
    "none"
  } else {
    year.passed.map(bill => bill.title()).join(", ")
  }

  var text =
    "==== THE RECORD OF YEAR {year.year} ====\n" + prose.paragraph("Laws passed: {passed}.")
  for account in year.accounts { text += account_line(account) }
  for account in year.accounts {
    if not account.obeys {
      text += defiance(account, year.laws)
    } else if not accounts.is_obedient(account.before) {
      text += "{account.province.title} obeys the law again.\n"
    }
  }

  if year.accounts.all(account => account.obeys) { text += "Every province obeys.\n" }
  income = prose.crowns(year.accounts.sum(account => account.paid))
  text
    + "The year brought in {income}. The treasury has {year.treasury} of the Hall's {hall_cost}.\n"
}

// Gives the latest record if no year is asked for.
pub fn past_record(asked: Int?, game: Game) -> Text {
  written = game.records.size
  year = game.records.get((asked else written) - 1) else return "That record isn't written yet.\n"
  record(year)
}

pub fn verdict(ending: Ending, game: Game) -> Text {
  defiant = prose.series(game.realm.defiant().map(province => "{province.title}"))
  prose.paragraph(match ending {
    :whole_realm => "A TRIUMPH. The new Hall opens, and all nine provinces take their seats. The "
      + "members vote, without one against, for cushions."
    :smaller_realm => "A HOLLOW VICTORY. The new Hall opens, but nobody comes to fill the benches "
      + "of {defiant}. You have a roof, and less country to put under it."
    :no_hall =>
      "A DEFEAT. The masons want {prose.crowns(hall_cost - game.realm.treasury)} more than "
        + "you have. Parliament elects another Speaker, and saddles up again."
    :dissolved => "THE REALM IS DISSOLVED. {defiant} have stopped listening, and parliament is now "
      + "just some people on horses."
  })
}

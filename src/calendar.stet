// The riding season, and when each province needs its members at home.
import ./land { Province }

pub const season_days = 60
const winter_days = 50
const harvest_days = 10

// Days count from 1. Those after `season_days` are winter.
pub data Date { year: Int, day: Int }

pub fn Date.title(self) -> Text { "year {@year}, day {@day}" }

pub fn Date.is_winter(self) -> Bool { @day > season_days }

// This counts today.
pub fn Date.days_left(self) -> Int { season_days - @day + 1 }

pub spec fn Date.days_since(self, earlier: Date) -> Int {
  (@year - earlier.year) * (season_days + winter_days) + @day - earlier.day
}

pub fn Date.next(self) -> Date {
  claim result.days_since(self) == 1

  if @day == season_days + winter_days { return Date { year: @year + 1, day: 1 } }
  Date { year: @year, day: @day + 1 }
}

pub table harvest_start(province: Province) -> Int {
  :inchport  => 7
  :brackmoor => 11
  :ashfell   => 16
  :coldhaven => 23
  :emberley  => 27
  :dunwold   => 33
  :fenmarch  => 39
  :hartvale  => 45
  :goldcombe => 50
}

pub fn harvest_end(province: Province) -> Int { harvest_start(province) + harvest_days - 1 }

pub fn is_harvest(province: Province, day: Int) -> Bool {
  harvest_start(province) <= day <= harvest_end(province)
}

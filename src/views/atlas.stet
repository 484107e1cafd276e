// Draws the map from the table of roads, so that it shows the roads that members really ride.
import ../land { Province, Road }
import ../laws { Laws }

const width = 76
const height = 9

// The column and row of the middle of a town's name.
table spot(town: Province) -> (Int, Int) {
  :ashfell   => (18, 0)
  :brackmoor => (42, 0)
  :coldhaven => (66, 0)
  :dunwold   => (7, 4)
  :emberley  => (31, 4)
  :fenmarch  => (55, 4)
  :goldcombe => (18, 8)
  :hartvale  => (42, 8)
  :inchport  => (66, 8)
}

type Sheet { rows: List<List<u8>> }

fn Sheet.center(edit self, column: Int, row: Int, text: Str) {
  for at, letter in text.bytes { @rows[row][column - text.size / 2 + at] = letter }
}

// Each road starts above its end, or to the left of it.
fn Sheet.draw_road(edit self, road: Road, is_paved: Bool) {
  (left, top) = spot(road.start)
  (right, bottom) = spot(road.end)
  if top == bottom {
    @center((left + right) / 2, top, (if is_paved { "#" } else { "-" }).repeat(right - left))
  }

  stroke = if is_paved {
    "#"
  } else if right < left {
    "/"
  } else if right > left {
    "\\"
  } else {
    "|"
  }

  for row in top + 1..bottom {
    @center(left + (right - left) * (row - top) / (bottom - top), row, stroke)
  }

  @center(left + (right - left) / 2, (top + bottom) / 2, "{road.leagues}")
}

pub fn map(host: Province, laws: Laws, defiant: [Province]) -> Text {
  var sheet = Sheet { rows: List.filled(height, List.filled(width, u8(' '))) }
  for road in Road.all { sheet.draw_road(road, laws.is_paved(road)) }
  for town in Province.all {
    (column, row) = spot(town)
    name = "{town.title}{if defiant.has(town) { "!" } else { "" }}"
    sheet.center(column, row, if town == host { " [{name.upper_ascii()}] " } else { " {name} " })
  }

  sheet.rows.map(row => "{row.trim_end().utf8_lossy()}\n").join("")
    + "\n  Distances are in leagues.   [HERE]   ### paved   ! defiant\n"
}

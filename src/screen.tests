// Helpers that pick out parts of what the game prints.
import ./prose

// The lines of an answer without their indents, and with those that were wrapped joined up again.
pub fn rows_in(answer: Str) -> List<Text> {
  prose.unwrap_items(answer).lines().map(row => "{row.trim()}")
}

// The lines of an answer that list the order of business.
pub fn business_in(answer: Str) -> List<Text> {
  (answer.cut_text("as the house stands today:\n").1 else "").lines().map(line => "{line.trim()}")
}

// Each vote's heading, mover and verdict.
pub fn votes_in(sitting: Str) -> List<Text> {
  starts = ["Vote ", "  Moved by ", "  CARRIED ", "  LOST "]
  sitting.lines().filter(line => starts.any(start => line.starts_with(start))).map(line => "{line}")
}

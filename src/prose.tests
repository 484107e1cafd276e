// Joins up the lines that `item` wrapped, so that a test needn't know where they break.
pub fn unwrap_items(text: Str) -> Text { text.replace("\n    ", " ") }

test "an item that was wrapped can be joined up again" {
  words = "oats ".repeat(40).trim()
  expect item(words).lines().size == 3 and unwrap_items(item(words)) == "  {words}\n"
}

// Replays the owner's cases on seed 1. In a transcript, "> " marks each line that's typed, and its
// answer follows, word for word.
import ../session { Session }

const opening: [u8] = embed "opening.txt"
const transcripts = embed "transcripts/"

test "the game opens with the welcome, the map and the capital" {
  expect Session(1).opening() == opening.utf8_lossy()
}

test "each line of a transcript gets just the answer that it shows" {
  name = each(transcripts.map(file => file.0))
  (_, bytes) = transcripts.first_where(file => file.0 == name) else panic("it was just listed")
  transcript = bytes.utf8_lossy()
  var session = Session(1)
  typed = transcript.lines().filter_map(line => line.strip_prefix("> "))
  expect not typed.is_empty()
  expect typed.map(line => "> {line}\n{session.answer(line)}").join("\n") == transcript
}

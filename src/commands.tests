expect parse("  RIDE  Dunwold gallop ") == :ride(:dunwold, :gallop)
expect parse("ri d") == :ride(:dunwold, :trot)
expect parse("wait") == :wait(1)
expect parse("wait 0") fails Misread { .. }
expect parse("wait -1") fails Misread { .. }
expect parse("wait 99999999999999999999") fails Misread { .. }

expect parse("ride paris") fails Misread {
  message: "The clerk knows of no such province. Try help.",
}

expect parse("look out") fails Misread { message: "Too many words. Say: look" }

expect parse("first p f e") == :move(:pave(:causeway), true)
expect parse("move e wool") fails Misread { message: "Do you mean ease or enclose?" }
expect parse("move tax") fails Misread { message: "Which trade? Say grain, wool, wine or cargo." }
expect parse("move pave a-i") fails Misread { message: "No road joins Ashfell and Inchport." }

test "every bill can be typed just as it's printed" {
  for bill in laws.all_bills() { expect parse("count {bill.title()}") == :count(bill) }
}

expect parse("offer dunwold visit for tax wine") == :offer(:dunwold, :visit, :in_favor, :tax(:wine))
expect parse("o d p t wi") == :offer(:dunwold, :petition, :in_favor, :tax(:wine))
expect parse("o d p f t wi") == :offer(:dunwold, :petition, :in_favor, :tax(:wine))
expect parse("o d p for against t wi") fails Misread { .. }
expect parse("o d p against for t wi") fails Misread { .. }

test "against can be cut short" {
  word = "against"[..each(1..=7)]
  expect parse("o d v {word} t wi") == :offer(:dunwold, :visit, :against, :tax(:wine))
}

test "motions can be cut short" {
  expect parse("scout {"motions"[..each(1..=7)]}") == :scout_motions
}

expect parse("scout motions tax wool") fails Misread { .. }

expect parse("V d") == :void(:dunwold)
expect parse("void dunwold now") fails Misread { message: "Too many words. Say: void TOWN" }

fn sample_of(placeholder: Str) -> Text {
  match placeholder.trim_prefix("[").trim_suffix("]") {
    "TOWN" => "dunwold"
    "PACE" => "gallop"
    "BILL" => each("tax wine", "enclose ashfell", "pave emberley fenmarch")
    "PRICE" => each("visit", "petition")
    "DAYS" | "NUMBER" | "YEAR" => "2"
    else => placeholder
  }
}

test "adjourn and quit are refused if they're cut short, whatever follows" (rest: Text) {
  (word, effect) = each(("adjourn", "end the year"), ("quit", "leave the game"))
  for size in 1..word.size {
    expect parse("{word[..size]} {rest}") fails Misread {
      message: "To {effect}, say {word} in full.",
    }
  }
}

expect parse(" Adjourn ") == :adjourn and parse("QUIT") == :quit
expect parse("quit now") fails Misread { message: "Too many words. Say: quit" }

test "any other word of help's usages can be cut short, unless it then begins two words" {
  verbs = Verb.all.filter(verb => verb is not :adjourn | :quit)
  line = each(verbs).usage().words().map(word => sample_of(word)).join(" ")
  words = line.words().list()
  command = parse(words.join(" "))
  for at, word in words {
    for size in 1..=word.size {
      var cut = copy words
      cut[at] = word[..size]
      parsed = parse(cut.join(" ")) catch misread {
        expect size == 1 and misread.message.starts_with("Do you mean")
        continue
      }

      expect parsed == command
    }
  }
}

expect parse("  RIDE  Dunwold gallop ") == :ride(:dunwold, :gallop)
expect parse("ri d") == :ride(:dunwold, :trot)
expect parse("wait") == :wait(1)
expect parse("wait 0") fails Misread { .. }
expect parse("wait -1") fails Misread { .. }
expect parse("wait 99999999999999999999") fails Misread { .. }

expect parse("ride paris") fails Misread {
  message: "The clerk knows of no such province. Try help.",
}

expect parse("look out") fails Misread { message: "Too many words. Say: look" }

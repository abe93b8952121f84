fn rows_of(message: Str) -> List<Text> { set_lines(message).map(line => line.text) }

test "lines break between words, and where the sender broke them" {
  expect rows_of("Will you marry me?") == ["Will you ", "marry me?"]
  expect rows_of("Sam,\n\nprom?") == ["Sam,\n", "\n", "prom?"]
}

test "a long word shrinks before it breaks" {
  expect rows_of("Congratulations!") == ["Congratulations!"]
}

test "writing without spaces breaks between characters, and never inside an emoji" {
  couple = "👩‍❤️‍👨"
  expect rows_of(couple.repeat(12)) == [couple.repeat(10), couple.repeat(2)]
}

const characters: List<Text> = ["a", "W", " ", "結", "i", "e\u{301}", "💍", "\t"]

test "any message that's allowed fits on the sheet" (runs: [(u8, u8)], breaks: [u8]) {
  var typed = runs.flat_map(((kind, length)) => List.filled(length % 30, characters[kind % 8]))
  typed.grow_by(80, "💍")
  typed.truncate(80)
  for place in breaks[..min(breaks.size, 5)] { typed[place % 80] = "\n" }

  lines = set_lines(typed.join(""))
  expect lines.all(line => line.width <= 840)
  expect lines.sum(line => line.height()) <= 620
}

import ./secret

fn rows_of(message: Str) -> List<Text> { set_lines(message).map(line => line.text) }

test "lines break between words, and where the sender broke them" {
  expect rows_of("Will you marry me?") == ["Will you ", "marry me?"]
  expect rows_of("Sam,\n\nprom?") == ["Sam,\n", "\n", "prom?"]
}

test "a long word shrinks before it breaks" {
  expect rows_of("Congratulations!") == ["Congratulations!"]
}

test "writing without spaces breaks between characters, and never inside an emoji" {
  couple = "👩‍❤️‍👨"
  expect rows_of(couple.repeat(12)) == [couple.repeat(10), couple.repeat(2)]
}

// The lines go down the sheet without touching, inside the part that tearing is proved to cover.
fn expect_on_paper(lines: [Line]) {
  for index, line in lines {
    for up in [line.up - line.height() / 2, line.up + line.height() / 2] {
      expect line.width / 2 < 473 and -93 < up < 693
    }

    expect line.size >= 40 and (line.width > 0 or line.text.is_blank())
    if index > 0 { expect lines[index - 1].up - line.up >= line.height() }
  }
}

const characters: List<Text> = ["a", "W", " ", "結", "i", "e\u{301}", "💍", "\t"]

test "any message that's allowed fits on the sheet" (runs: [(u8, u8)], breaks: [u8]) {
  var typed = runs.flat_map(((kind, length)) => List.filled(length % 30, characters[kind % 8]))
  typed.grow_by(80, "💍")
  typed.truncate(80)
  for place in breaks[..min(breaks.size, 5)] { typed[place % 80] = "\n" }

  lines = set_lines(typed.join(""))
  expect lines.all(line => line.width <= 840)
  expect lines.sum(line => line.height()) <= 620 or (lines.size <= 13 and lines[0].size == 40)
  expect_on_paper(lines)
}

// A space that's left alone on its row wastes the most room, and takes the type past `tallest`.
test "the most rows that a message can have are still on the paper" {
  long = " {"💍".repeat(18)}\n"
  message = "{long.repeat(3)}\n\n{"💍".repeat(18)}"
  expect secret.message_problem(message) is none and set_lines(message).size == 13
  expect_on_paper(set_lines(message))
}

test "a short message, or one in any script, is on the paper" (message: Text) {
  if secret.message_problem(message) is none { expect_on_paper(set_lines(message)) }
}

const dot = Drawing { strokes: [Stroke { paper: :rose, dots: [Dot { x: 5, y: 5 }] }] }

fn problem_with(message: Str, clues: [Drawing] = []) -> Problem? {
  Secret { seed: 0, clues: clues.map(drawing => Clue { drawing }), message }.problem()
}

test "a message has from one to eighty characters, on up to six lines" {
  expect problem_with(" \n\u{3000}") == :no_message
  expect problem_with("👩‍❤️‍👨".repeat(80)) is none
  expect problem_with("é".repeat(83)) == :too_long(3)
  expect problem_with("1\n2\n3\n4\n5\n6") is none
  expect problem_with("1\n2\n3\n4\n5\n6\n7") == :too_many_lines
}

test "there are up to five clues, and none is blank or overfull" {
  expect problem_with("Hi", clues: List.filled(5, dot)) is none
  expect problem_with("Hi", clues: List.filled(6, dot)) == :too_many_clues
  expect problem_with("Hi", clues: [dot, Drawing {}]) == :blank_clue(2)
  crowded = Drawing { strokes: List.filled(301, dot.strokes[0]) }
  expect problem_with("Hi", clues: [crowded]) == :too_much_ink
}

// These are spaces, joiners, direction marks, fillers, selectors, tags and controls.
const unseen = " \t\u{A0}\u{3000}\u{200B}\u{200D}\u{2060}\u{FEFF}\u{AD}\u{200E}\u{202E}\u{2066}"
  + "\u{3164}\u{115F}\u{2800}\u{FE0F}\u{E0041}\u{0}\u{7F}"

test "a message is blank exactly when none of its characters shows" (picks: [u8], place: u8) {
  choices = unseen.chars.list()
  var typed = picks[..min(picks.size, 79)].map(pick => "{choices[pick % choices.size]}")
  expect problem_with(typed.join("")) == :no_message
  typed.insert(place % (typed.size + 1), each(".", "א", "⠁", "💍"))
  expect problem_with(typed.join("")) is none
}

fn worded(words: Str = "", to: Str = "", from: Str = "") -> Secret {
  Secret {
    seed: 0,
    clues: [Clue { drawing: dot }, Clue { drawing: dot, words }],
    message: "Hi",
    to,
    from,
  }
}

fn advice_for(secret: Secret) -> Text? { secret.problem()?.advice() }

test "words have up to forty characters, and names up to twenty-four" {
  character = each("W", "é", "e\u{301}", "👩‍❤️‍👨")
  (words, name) = (character.repeat(40), character.repeat(24))
  expect worded(words: words, to: name, from: name).problem() is none
  expect advice_for(worded(words: "{words}!")) == "Clue 2’s words are 1 character too long."
  expect advice_for(worded(to: " {name}")) == "The name in “To” is 1 character too long."
  expect advice_for(worded(from: "{name}Jo")) == "The name in “From” is 2 characters too long."
}

test "words and names have no line break of any kind" {
  text = "A{each("\n", "\r", "\u{B}", "\u{C}", "\u{85}", "\u{2028}", "\u{2029}")}B"
  expect worded(words: text).problem() == :line_break(:words(2))
  expect worded(to: text).problem() == :line_break(:to)
  expect worded(from: text).problem() == :line_break(:from)
}

test "only a clue with neither a drawing nor words is blank" {
  (words, problem) =
    each(("", some(Problem.blank_clue(1))), (unseen, some(Problem.blank_clue(1))), (".", none))
  expect Secret { ..worded(), clues: [Clue { words }] }.problem() == problem
}

test "a box with nothing to see counts as empty, however full, and any other is kept as it is" {
  blank = unseen.repeat(5)
  expect worded(words: blank, to: blank, from: blank).without_blank_names_or_words() == worded()
  kept = worded(words: " a ", to: "\u{200F}Sam ", from: " Jo")
  expect kept.without_blank_names_or_words() == kept
}

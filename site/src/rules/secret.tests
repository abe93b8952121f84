const dot = Drawing { strokes: [Stroke { paper: :rose, dots: [Dot { x: 5, y: 5 }] }] }

fn problem_with(message: Str, clues: [Drawing] = []) -> Problem? {
  Secret { seed: 0, clues: clues.map(drawing => Clue { drawing }), message }.problem()
}

test "a message has from one to eighty characters, on up to six lines" {
  expect problem_with(" \n\u{3000}") == :no_message
  expect problem_with("👩‍❤️‍👨".repeat(80)) is none
  expect problem_with("é".repeat(83)) == :too_long(3)
  expect problem_with("1\n2\n3\n4\n5\n6") is none
  expect problem_with("1\n2\n3\n4\n5\n6\n7") == :too_many_lines
}

test "there are up to five clues, and none is blank or overfull" {
  expect problem_with("Hi", clues: List.filled(5, dot)) is none
  expect problem_with("Hi", clues: List.filled(6, dot)) == :too_many_clues
  expect problem_with("Hi", clues: [dot, Drawing {}]) == :blank_clue(2)
  crowded = Drawing { strokes: List.filled(301, dot.strokes[0]) }
  expect problem_with("Hi", clues: [crowded]) == :too_much_ink
}

// These are spaces, joiners, direction marks, fillers, selectors, tags and controls.
const unseen = " \t\u{A0}\u{3000}\u{200B}\u{200D}\u{2060}\u{FEFF}\u{AD}\u{200E}\u{202E}\u{2066}"
  + "\u{3164}\u{115F}\u{2800}\u{FE0F}\u{E0041}\u{0}\u{7F}"

test "a message is blank exactly when none of its characters shows" (picks: [u8], place: u8) {
  choices = unseen.chars.list()
  var typed = picks[..min(picks.size, 79)].map(pick => "{choices[pick % choices.size]}")
  expect problem_with(typed.join("")) == :no_message
  typed.insert(place % (typed.size + 1), each(".", "א", "⠁", "💍"))
  expect problem_with(typed.join("")) is none
}

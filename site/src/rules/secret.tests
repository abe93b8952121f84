const dot = Drawing { strokes: [Stroke { paper: :rose, dots: [Dot { x: 5, y: 5 }] }] }

fn problem_with(message: Str, clues: [Drawing] = []) -> Problem? {
  Secret { seed: 0, clues, message }.problem()
}

test "a message has from one to eighty characters, on up to six lines" {
  expect problem_with(" \n\u{3000}") == :no_message
  expect problem_with("👩‍❤️‍👨".repeat(80)) is none
  expect problem_with("é".repeat(83)) == :too_long(3)
  expect problem_with("1\n2\n3\n4\n5\n6") is none
  expect problem_with("1\n2\n3\n4\n5\n6\n7") == :too_many_lines
}

test "there are up to five clues, and none is blank or overfull" {
  expect problem_with("Hi", clues: List.filled(5, dot)) is none
  expect problem_with("Hi", clues: List.filled(6, dot)) == :too_many_clues
  expect problem_with("Hi", clues: [dot, Drawing {}]) == :blank_clue(2)
  crowded = Drawing { strokes: List.filled(301, dot.strokes[0]) }
  expect problem_with("Hi", clues: [crowded]) == :too_much_ink
}

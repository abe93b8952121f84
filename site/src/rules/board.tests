type Edit = add | remove | choose(u8)

test "one clue is chosen whenever there are any, and there are never more than five" (
  edits: [Edit],
) {
  var board = Board(List.filled(3, Drawing {}))
  for step in edits {
    match step {
      :add => board.add()
      :remove => board.remove()
      :choose(place) => if board.clues.get(place % 5) is some(clue) { board.chosen_id = clue.id }
    }

    expect board.clues.count(clue => clue.id == board.chosen_id) == min(1, board.clues.size)
    expect board.clues.size <= 5
  }
}

type Edit = add | remove | choose(u8)

test "one clue is chosen whenever there are any, and there are never more than five" (
  edits: [Edit],
) {
  var board = Board(List.filled(3, Clue {}))
  for step in edits {
    match step {
      :add => board.add()
      :remove => board.remove()
      :choose(place) => if board.cards.get(place % 5) is some(card) { board.chosen_id = card.id }
    }

    expect board.cards.count(card => card.id == board.chosen_id) == min(1, board.cards.size)
    expect board.cards.size <= 5
  }
}

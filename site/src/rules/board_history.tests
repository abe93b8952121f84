import ./secret { Clue }

test "a run of typing is one step, and a change that changes nothing is none" {
  start = Board([Clue {}])
  var board = copy start, history = BoardHistory()
  expect not history.change(edit board, it => it.redraw(Clue {}.drawing))
  expect not history.can_undo(board)

  for words in ["H", "Hi"] { history.type_words(edit board, words) }
  typed = copy board
  expect history.change(edit board, it => it.add())
  for earlier in [copy typed, copy start] { expect history.undo(edit board) and board == earlier }
  expect not history.undo(edit board)
  expect history.redo(edit board) and board == typed
}

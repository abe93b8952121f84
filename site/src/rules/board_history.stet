// Undo and Redo for the clues.
import extra/undo { History }
import ./board { Board }

// A run of typing in a clue is one step, which goes among the others when the run ends.
pub type BoardHistory { steps: History<Board>, before_typing: Board? }

pub fn BoardHistory.new() -> BoardHistory {
  BoardHistory { steps: History<Board>.new(), before_typing: none }
}

fn BoardHistory.has_typed(self, board: Board) -> Bool {
  @before_typing is some(before) and before != board
}

pub fn BoardHistory.can_undo(self, board: Board) -> Bool { @has_typed(board) or @steps.can_undo() }

pub fn BoardHistory.can_redo(self, board: Board) -> Bool {
  not @has_typed(board) and @steps.can_redo()
}

pub fn BoardHistory.type_words(edit self, edit board: Board, words: Str) {
  if @before_typing is none { @before_typing = board }
  board.reword(words)
}

pub fn BoardHistory.end_typing(edit self, board: Board) {
  if @before_typing.take() is some(before) and before != board { @steps.record(before) }
}

// Each of these three returns false if the board is as it was.
pub fn BoardHistory.change(edit self, edit board: Board, make_change: fn(edit Board)) -> Bool {
  @end_typing(board)
  var changed = board
  make_change(edit changed)
  if changed == board { return false }
  @steps.record(replace(edit board, changed))
  true
}

pub fn BoardHistory.undo(edit self, edit board: Board) -> Bool {
  @end_typing(board)
  @steps.undo(edit board)
}

pub fn BoardHistory.redo(edit self, edit board: Board) -> Bool {
  @end_typing(board)
  @steps.redo(edit board)
}

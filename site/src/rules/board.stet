// The clues while they're being edited.
import ./secret { Drawing, most_clues }

// The id lets a clue stay chosen, and keep the focus, as it's moved.
pub data Clue { key id: Int, drawing: Drawing }

pub data Board { clues: List<Clue>, chosen_id: Int = 0 }

pub fn Board.new(drawings: [Drawing]) -> Board {
  Board { clues: List.filled_by(drawings.size, id => Clue { id, drawing: drawings[id] }) }
}

// Where the chosen clue comes in the walk. It's none if there are no clues.
pub fn Board.position(self) -> Int? { @clues.find_where(clue => clue.id == @chosen_id) }

pub fn Board.chosen(self) -> Clue? { @clues[try @position()] }

pub fn Board.add(edit self) {
  if @clues.size >= most_clues { return }
  @chosen_id = 1 + (@clues.map(clue => clue.id).max() else 0)
  @clues.push(Clue { id: @chosen_id, drawing: Drawing {} })
}

pub fn Board.remove(edit self) {
  position = @position() else return
  _ = @clues.remove(position)
  if not @clues.is_empty() { @chosen_id = @clues[min(position, @clues.size - 1)].id }
}

pub fn Board.redraw(edit self, drawing: Drawing) {
  position = @position() else return
  @clues[position].drawing = drawing
}

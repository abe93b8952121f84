// The clues while they're being edited.
import ./secret { Clue, Drawing, most_clues }

// The id lets a clue stay chosen, and keep the focus, as it's moved.
pub data Card { key id: Int, clue: Clue }

pub data Board { cards: List<Card>, chosen_id: Int = 0 }

pub fn Board.new(clues: [Clue]) -> Board {
  Board { cards: List.filled_by(clues.size, id => Card { id, clue: clues[id] }) }
}

// Where the chosen clue comes in the walk. It's none if there are no clues.
pub fn Board.position(self) -> Int? { @cards.find_where(card => card.id == @chosen_id) }

pub fn Board.chosen(self) -> Clue? { @cards[try @position()].clue }

pub fn Board.add(edit self) {
  if @cards.size >= most_clues { return }
  @chosen_id = 1 + (@cards.map(card => card.id).max() else 0)
  @cards.push(Card { id: @chosen_id, clue: Clue {} })
}

pub fn Board.remove(edit self) {
  position = @position() else return
  _ = @cards.remove(position)
  if not @cards.is_empty() { @chosen_id = @cards[min(position, @cards.size - 1)].id }
}

pub fn Board.redraw(edit self, drawing: Drawing) {
  claim @cards.map(card => card.clue.words) == (old @cards).map(card => card.clue.words)

  position = @position() else return
  @cards[position].clue.drawing = drawing
}

pub fn Board.reword(edit self, words: Str) {
  // Only the chosen clue's words change, and they're just what was typed.
  claim @chosen_id == old @chosen_id, @cards.size == old @cards.size
  claim every i, card in old @cards {
    @cards[i]
      == if old @position() == i {
        Card { ..card, clue: Clue { ..card.clue, words } }
      } else {
        card
      }
  }

  position = @position() else return
  @cards[position].clue.words = words
}

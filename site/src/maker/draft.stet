// The garden that's being made, and all the ways that it can be edited or replaced.
import extra/sortable
import ../rules/board { Board }
import ../rules/board_history { BoardHistory }
import ../rules/drafting { Draft }
import ../rules/link
import ../rules/pencil
import ../rules/secret { Drawing, Secret, Stroke, most_dots }
import ../rules/stamps { Stamp }
import ../walk/progress
import ./saving

live store = saving.store(on.outside_change: load())

var draft = @store.read() else sample()
var history = BoardHistory()

// A view starts over when its key changes. The boxes do so whenever the draft is replaced, since
// the browser's own undo would bring back what they held.
pub var key_for_boxes = 0

// The dialog that shows the link only starts over, and so closes, when the garden is forgotten. It
// stays open through another tab's edit, and shows the new link.
pub var key_for_link = 0

// These are as they were typed. In the secret, a box with nothing to see is empty.
pub live board = @draft.board
pub live to = @draft.to
pub live from = @draft.from

pub live secret = @draft.as_typed().without_blank_names_or_words()
pub live code = link.encode(@secret)

pub live can_undo = @history.can_undo(@draft.board)
pub live can_redo = @history.can_redo(@draft.board)

fn sample() -> Draft {
  clues = [Stamp.cup, Stamp.boat, Stamp.ring].map(stamp => stamp.clue())
  Draft(
    Secret { seed: any_seed(), clues, message: "Will you marry me?" },
    is_untouched_sample: true,
  )
}

fn any_seed() -> u16 { u16(Random.below(65_536)) }

// The history is cleared, or Undo would erase another tab's work, or bring back a forgotten garden.
fn replace_with(take other: Draft) {
  @draft = other
  @history = BoardHistory()
  @key_for_boxes += 1
}

fn start_over() {
  replace_with(sample())
  @key_for_link += 1
}

// Follows another tab, unless what it has saved is damaged.
fn load() {
  if @store.is_empty() { start_over() } else if @store.read() is some(saved) { replace_with(saved) }
}

pub fn forget() {
  progress.forget(@secret)
  @store.erase()
  start_over()
}

// Another tab may have begun a draft that this one hasn't heard of.
pub fn is_only_the_sample() -> Bool {
  @store.catch_up()
  @draft.is_untouched_sample
}

// Makes a link's garden the draft.
pub fn adopt(linked: Secret) {
  replace_with(Draft(linked))
  save()
}

// Even the sample is saved when it's tried or sent, so that it keeps its planting.
pub fn save() { @store.write(@code, @draft.is_untouched_sample) }

fn save_edit() {
  @draft.is_untouched_sample = false
  save()
}

pub fn set_message(message: Str) {
  @draft.message = message
  save_edit()
}

pub fn set_to(name: Str) {
  @draft.to = name
  save_edit()
}

pub fn set_from(name: Str) {
  @draft.from = name
  save_edit()
}

pub fn replant() {
  @draft.seed = any_seed()
  save_edit()
}

pub fn set_words(words: Str) {
  @history.type_words(edit @draft.board, words)
  save_edit()
}

pub fn end_typing() { @history.end_typing(@draft.board) }

fn change_board(change: fn(edit Board)) {
  if @history.change(edit @draft.board, change) { save_edit() }
}

pub fn choose_clue(id: Int) {
  end_typing()
  @draft.board.chosen_id = id
}

pub fn add_clue() { change_board(it => it.add()) }

pub fn remove_clue() { change_board(it => it.remove()) }

pub fn move_clue(move: sortable.Move<Int>) {
  change_board(it => move.apply(edit it.cards, card => card.id))
}

pub fn redraw(drawing: Drawing) { change_board(it => it.redraw(drawing)) }

// Returns false if the clue ran out of ink, and so kept only the start of the stroke.
pub fn add_stroke(stroke: Stroke) -> Bool {
  clue = @draft.board.chosen() else return true
  dots = pencil.simplified(stroke.dots)
  room = min(dots.size, most_dots - clue.drawing.dot_count())
  if room > 0 {
    redraw(Drawing { strokes: clue.drawing.strokes + [Stroke { ..stroke, dots: dots[..room] }] })
  }

  room == dots.size
}

pub fn undo() {
  if @history.undo(edit @draft.board) { save_edit() }
}

pub fn redo() {
  if @history.redo(edit @draft.board) { save_edit() }
}

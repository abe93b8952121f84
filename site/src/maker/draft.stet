// The garden that's being made, which is kept in the browser from one visit to the next.
import storage
import extra/sortable
import ../rules/board { Board }
import ../rules/board_history { BoardHistory }
import ../rules/link
import ../rules/pencil
import ../rules/secret { Drawing, Secret, Stroke, most_dots }
import ../rules/stamps { Stamp }
import ../walk/progress

const storage_key = "draft"

// This follows the saved code of a sample that hasn't been edited. `link.decode` skips it.
const untouched_mark = "."

data Draft { seed: u16, board: Board, message: Text, to: Text, from: Text }

live saved = storage.slot(storage_key, "", on.outside_change: load())

var draft = Draft(link.decode(@saved.value) else example())
var is_untouched = link.decode(@saved.value) is none or @saved.value.ends_with(untouched_mark)
var history = BoardHistory()
pub var times_replaced = 0
pub var times_forgotten = 0

pub live can_undo = @history.can_undo(@draft.board)
pub live can_redo = @history.can_redo(@draft.board)

// These are as they were typed. In the secret, a box with nothing to see is empty.
pub live board = @draft.board
pub live to = @draft.to
pub live from = @draft.from

pub live secret = @draft.as_typed().tidied()
pub live code = link.encode(@secret)

fn Draft.new(secret: Secret) -> Draft {
  claim result.as_typed() == secret
  claim result.board.chosen() == secret.clues.first()

  Draft {
    seed: secret.seed,
    board: Board(secret.clues),
    message: secret.message,
    to: secret.to,
    from: secret.from,
  }
}

fn Draft.as_typed(self) -> Secret {
  clues = @board.cards.map(card => card.clue)
  Secret { seed: @seed, clues, message: @message, to: @to, from: @from }
}

fn example() -> Secret {
  clues = [Stamp.cup, Stamp.boat, Stamp.ring].map(stamp => stamp.clue())
  Secret { seed: any_seed(), clues, message: "Will you marry me?" }
}

fn any_seed() -> u16 { u16(Random.below(65_536)) }

fn load() {
  if Storage.get(:local, storage_key) is none {
    start_over()  // It has been forgotten.
    return
  }

  replace_with(link.decode(@saved.value) else return)
  @is_untouched = @saved.value.ends_with(untouched_mark)
}

// The history is cleared, or Undo would erase another tab's work, or bring back a forgotten garden.
fn replace_with(other: Secret) {
  @draft = Draft(other)
  @history = BoardHistory()
  @times_replaced += 1
}

// A tab that was frozen, or left for another page, may not have heard that its garden is forgotten.
task catch_up {
  loop {
    await Window.wait_for(["visibilitychange", "pageshow"])
    @saved.read_again()
  }
}

fn start_over() {
  replace_with(example())
  @is_untouched = true
  @times_forgotten += 1
}

// A slot sets aside any text that it couldn't read, under a key that begins with its own.
pub fn forget() {
  progress.forget(@secret)
  for key in Storage.keys(:local) {
    if key.cut('.').0 == storage_key { _ = Storage.set(:local, key, none) }
  }

  start_over()
}

// Another tab may have begun a draft that this one hasn't heard of.
pub fn is_only_the_sample() -> Bool {
  @saved.read_again()
  @is_untouched
}

// Makes a link's garden the draft.
pub fn adopt(linked: Secret) {
  replace_with(linked)
  save_edit()
}

// Even the sample is saved when it's tried or sent, so that it keeps its planting.
pub fn save() {
  @saved.set(if @is_untouched { @code + untouched_mark } else { @code })
}

fn save_edit() {
  @is_untouched = false
  save()
}

pub fn set_message(message: Str) {
  @draft.message = message
  save_edit()
}

pub fn set_to(name: Str) {
  @draft.to = name
  save_edit()
}

pub fn set_from(name: Str) {
  @draft.from = name
  save_edit()
}

pub fn replant() {
  @draft.seed = any_seed()
  save_edit()
}

pub fn set_words(words: Str) {
  @history.type_words(edit @draft.board, words)
  save_edit()
}

pub fn end_typing() { @history.end_typing(@draft.board) }

fn change_board(change: fn(edit Board)) {
  if @history.change(edit @draft.board, change) { save_edit() }
}

pub fn choose_clue(id: Int) {
  end_typing()
  @draft.board.chosen_id = id
}

pub fn add_clue() { change_board(it => it.add()) }

pub fn remove_clue() { change_board(it => it.remove()) }

pub fn move_clue(move: sortable.Move<Int>) {
  change_board(it => move.apply(edit it.cards, card => card.id))
}

pub fn redraw(drawing: Drawing) { change_board(it => it.redraw(drawing)) }

// Returns false if the clue ran out of ink, and so kept only the start of the stroke.
pub fn add_stroke(stroke: Stroke) -> Bool {
  clue = @draft.board.chosen() else return true
  dots = pencil.simplified(stroke.dots)
  room = min(dots.size, most_dots - clue.drawing.dot_count())
  if room > 0 {
    redraw(Drawing { strokes: clue.drawing.strokes + [Stroke { ..stroke, dots: dots[..room] }] })
  }

  room == dots.size
}

pub fn undo() {
  if @history.undo(edit @draft.board) { save_edit() }
}

pub fn redo() {
  if @history.redo(edit @draft.board) { save_edit() }
}

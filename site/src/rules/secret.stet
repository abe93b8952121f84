// All that a sender chooses. The whole garden is worked out from this.
import unicode

pub const most_clues = 5
pub const most_characters = 80
pub const most_lines = 6
pub const longest_words = 40
pub const longest_name = 24

// This keeps a link short enough to paste into a chat.
pub const most_dots = 300

// A drawing is this many steps across and down. A link uses the bytes above it as punctuation.
pub const pad_size = 240

pub type Coordinate = u8 where it < pad_size

pub data Dot { x: Coordinate, y: Coordinate }

// A link stores these by position, so add new ones at the end.
pub table Paper | label: Str | hue: Int | lightness: Int {
  rose          | "Rose"     | 342      | 44
  marigold      | "Marigold" | 27       | 47
  fern          | "Fern"     | 158      | 30
  lagoon        | "Lagoon"   | 200      | 39
  iris          | "Iris"     | 268      | 52
}

pub data Stroke { paper: Paper, dots: List<Dot> }

pub data Drawing { strokes: List<Stroke> = [] }

pub data Clue { drawing: Drawing = Drawing {}, words: Text = "" }

pub data Secret { seed: u16, clues: List<Clue>, message: Text, to: Text = "", from: Text = "" }

// A box that takes one line.
pub type Field = to | from | words(clue_number: Int)

pub type Problem =
  | no_message
  | too_long(excess: Int)
  | too_many_lines
  | too_many_clues
  | blank_clue(number: Int)
  | too_much_ink
  | overfull(field: Field, excess: Int)
  | line_break(field: Field)

// A place beyond the pad gives a dot on its edge.
pub fn Dot.nearest(x: F64, y: F64) -> Dot {
  Dot { x: nearest_coordinate(x), y: nearest_coordinate(y) }
}

fn nearest_coordinate(place: F64) -> Coordinate {
  u8(place.round().to_int_clamped(0, pad_size - 1))
}

pub fn Drawing.dot_count(self) -> Int { @strokes.sum(stroke => stroke.dots.size) }

// An emoji, or a letter with its accents, counts as one.
pub fn character_count(text: Str) -> Int { unicode.graphemes(text).list().size }

const blank_braille = '\u{2800}'

fn is_unseen(character: Char) -> Bool {
  character.is_space()
    or unicode.is_default_ignorable(character)
    or unicode.category(character) == :control
    or character == blank_braille
}

pub fn visible_part(text: Str) -> Str { unicode.trim_where(text, is_unseen) }

// A box with nothing to see in it counts as empty. Any other keeps all that was typed.
pub fn as_sent(text: Str) -> Str {
  if visible_part(text).is_empty() { "" } else { text }
}

pub fn Secret.without_blank_names_or_words(self) -> Secret {
  clues = @clues.map(clue => Clue { ..clue, words: as_sent(clue.words) })
  Secret { ..self, clues, to: as_sent(@to), from: as_sent(@from) }
}

pub fn Clue.is_blank(self) -> Bool { @drawing.dot_count() == 0 and as_sent(@words).is_empty() }

fn is_line_break(character: Char) -> Bool {
  character is '\n'..='\r' | '\u{85}' | '\u{2028}' | '\u{2029}'
}

pub fn Field.limit(self) -> Int {
  if self is :words(_) { longest_words } else { longest_name }
}

pub fn Field.problem_with(self, text: Str) -> Problem? {
  excess = character_count(text) - @limit()
  if excess > 0 { return :overfull(self, excess) }
  if text.chars.list().any(is_line_break) { return :line_break(self) }
  none
}

// A message is never trimmed to fit.
pub fn message_problem(message: Str) -> Problem? {
  excess = character_count(message) - most_characters
  if visible_part(message).is_empty() { return :no_message }
  if excess > 0 { return :too_long(excess) }
  if message.bytes.count(byte => byte == '\n') >= most_lines { return :too_many_lines }
  none
}

spec fn is_line_of(most: Int, text: Str) -> Bool {
  character_count(text) <= most and not text.chars.list().any(is_line_break)
}

// Why this can't be sent, if there's a reason.
pub fn Secret.problem(self) -> Problem? {
  claim if result is none {
    is_line_of(24, @to)
      and is_line_of(24, @from)
      and every clue in @clues { is_line_of(40, clue.words) }
  }

  if message_problem(@message) is some(problem) { return problem }
  if Field.to.problem_with(@to) is some(problem) { return problem }
  if Field.from.problem_with(@from) is some(problem) { return problem }
  if @clues.size > most_clues { return :too_many_clues }
  if @clues.any(clue => max(clue.drawing.dot_count(), clue.drawing.strokes.size) > most_dots) {
    return :too_much_ink
  }

  for index, clue in @clues {
    if Field.words(index + 1).problem_with(clue.words) is some(problem) { return problem }
  }

  blank = try @clues.find_where(clue => clue.is_blank())
  :blank_clue(blank + 1)
}

pub fn Problem.advice(self) -> Text {
  match self {
    :no_message => "Write a message to hide."
    :too_long(excess) => "The message is {too_long_by(excess)}."
    :too_many_lines => "The message can have up to {most_lines} lines."
    :too_many_clues => "A garden has room for {most_clues} clues."
    :blank_clue(number) => "Clue {number} is blank. Draw on it, give it words, or remove it."
    :too_much_ink => "A clue has too much detail."
    :overfull(field, excess) => "{field.subject()} {too_long_by(excess)}."
    :line_break(field) => "{field.subject()} on more than one line. Take out the line break."
  }
}

fn too_long_by(excess: Int) -> Text { "{excess.with_noun("character", "characters")} too long" }

fn Field.subject(self) -> Text {
  match self {
    :to => "The name in “To” is"
    :from => "The name in “From” is"
    :words(number) => "Clue {number}’s words are"
  }
}

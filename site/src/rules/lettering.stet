// Sets a message, or a clue's words, in lines on a sheet. Widths are estimated and never measured,
// so that a link gives the same scraps whatever fonts a device has. The painter squeezes a line
// that runs over.
import unicode

const widest = 840

// Type shrinks until it's no taller than `tallest`, or is as small as it may be. A caption is the
// words under a drawing.
pub table Setting | tallest: Int | largest_size: Int | smallest_size: Int {
  message         | 620          | 150               | 40
  words_alone     | 520          | 150               | 50
  caption         | 200          | 80                | 50
}

const message_middle = 290

// A clue's words keep above this, to leave room for its arrow.
pub const words_bottom = 130

// Below this size, it's better to break a long word than to go on shrinking it.
const word_breaking_size = 70

// A line is centered across the sheet, with its middle at `up`. `size` is the height of its type.
pub data Line { text: Text, up: Int, width: Int, size: Int }

pub fn Line.height(self) -> Int { leading(@size) }

fn leading(size: Int) -> Int { size * 13 / 10 }

pub fn spelled(lines: [Line]) -> Text { lines.map(line => line.text).join("") }

pub fn set_lines(text: Str, setting: Setting = :message) -> List<Line> {
  // Every character that was typed is there, once and in order.
  claim spelled(result) == text
  claim every line in result { line.size == result[0].size and line.up <= result[0].up }
  claim every line in result { line.size >= setting.smallest_size }

  size = best_size(text, setting)
  rows = cut(text, row_sizes(text, size))
  top = top_line_up(setting, rows.size, size)
  var lines = List<Line>()
  for index, row in rows {
    lines.push(Line {
      text: row,
      up: top - index * leading(size),
      width: width_of(row, size),
      size,
    })
  }

  lines
}

fn top_line_up(setting: Setting, row_count: Int, size: Int) -> Int {
  middle = match setting {
    :message => message_middle
    :words_alone => words_bottom + setting.tallest / 2
    :caption => words_bottom + row_count * leading(size) / 2
  }

  middle + (row_count - 1) * leading(size) / 2
}

// Whatever sizes are proposed, no text is lost, since the last row takes all that's left.
fn cut(text: Str, sizes: [Int]) -> List<Text> {
  claim result.join("") == text

  var rows = List<Text>(), rest = text
  for size in sizes {
    invariant rows.join("") + rest == text

    row = rest.first_bytes(size)
    rows.push(row)
    rest = rest[row.size..]
  }

  rows.push(rest)
  rows
}

fn best_size(text: Str, setting: Setting) -> Int {
  claim result >= setting.smallest_size

  var size = setting.largest_size
  while size > setting.smallest_size and not fits(text, size, setting.tallest) {
    invariant size >= setting.smallest_size and size % 5 == 0

    size -= 5
  }

  size
}

fn fits(text: Str, size: Int, tallest: Int) -> Bool {
  keeps_words = text.words().all(word => width_of(word, size) <= widest)
  row_count = row_sizes(text, size).size + 1
  row_count * leading(size) <= tallest and (keeps_words or size <= word_breaking_size)
}

// The size in bytes of each row but the last. A row keeps the space or line break that ends it.
fn row_sizes(text: Str, size: Int) -> List<Int> {
  var sizes = List<Int>(), row_start = 0, word_start = 0, at = 0
  for character in unicode.graphemes(text) {
    end = at + character.size
    if is_space(character) { word_start = end }
    while width_of(text[row_start..end], size) > widest {
      next_start = if word_start > row_start { word_start } else { at }
      sizes.push(next_start - row_start)
      row_start = next_start
    }

    if character.has('\n') {
      sizes.push(end - row_start)
      row_start = end
    }

    at = end
  }

  sizes
}

// Spaces at the end of a row take no room.
pub fn width_of(row: Str, size: Int) -> Int {
  unicode.graphemes(row.trim_end()).list().sum(percent_of_size) * size / 100
}

fn is_space(character: Str) -> Bool { character.trim_end().is_empty() }

fn percent_of_size(character: Str) -> Int {
  if unicode.display_width(character) >= 2 { return 120 }
  match character[0] {
    ' ' | 'i' | 'j' | 'l' | '.' | ',' | '\'' | '!' => 32
    'f' | 'r' | 't' | 'I' => 44
    'm' | 'w' | 'M' | 'W' => 92
    'a'..='z' | '0'..='9' | '?' => 57
    else => 72
  }
}

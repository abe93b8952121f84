// Sets a message in lines on a sheet. Widths are estimated and never measured, so that a link
// gives the same scraps whatever fonts a device has. The painter squeezes a line that runs over.
import unicode

const widest = 840
const tallest = 620
const middle_height = 290

const largest_size = 150
const smallest_size = 40

// Below this size, it's better to break a long word than to go on shrinking it.
const word_breaking_size = 70

// A line is centered across the sheet, with its middle at `up`. `size` is the height of its type.
pub data Line { text: Text, up: Int, width: Int, size: Int }

pub fn Line.height(self) -> Int { leading(@size) }

fn leading(size: Int) -> Int { size * 13 / 10 }

pub fn spelled(lines: [Line]) -> Text { lines.map(line => line.text).join("") }

pub fn set_lines(message: Str) -> List<Line> {
  // Every character that was typed is there, once and in order.
  claim spelled(result) == message

  size = best_size(message)
  rows = cut(message, row_sizes(message, size))
  top = middle_height + (rows.size - 1) * leading(size) / 2
  var lines = List<Line>()
  for index, text in rows {
    lines.push(Line { text, up: top - index * leading(size), width: width_of(text, size), size })
  }

  lines
}

// Whatever sizes are proposed, no text is lost, since the last row takes all that's left.
fn cut(message: Str, sizes: [Int]) -> List<Text> {
  claim result.join("") == message

  var rows = List<Text>(), rest = message
  for size in sizes {
    invariant rows.join("") + rest == message

    row = rest.first_bytes(size)
    rows.push(row)
    rest = rest[row.size..]
  }

  rows.push(rest)
  rows
}

fn best_size(message: Str) -> Int {
  var size = largest_size
  while size > smallest_size and not fits(message, size) { size -= 5 }
  size
}

fn fits(message: Str, size: Int) -> Bool {
  keeps_words = message.words().all(word => width_of(word, size) <= widest)
  row_count = row_sizes(message, size).size + 1
  row_count * leading(size) <= tallest and (keeps_words or size <= word_breaking_size)
}

// The size in bytes of each row but the last. A row keeps the space or line break that ends it.
fn row_sizes(message: Str, size: Int) -> List<Int> {
  var sizes = List<Int>(), row_start = 0, word_start = 0, at = 0
  for character in unicode.graphemes(message) {
    end = at + character.size
    if is_space(character) { word_start = end }
    while width_of(message[row_start..end], size) > widest {
      next_start = if word_start > row_start { word_start } else { at }
      sizes.push(next_start - row_start)
      row_start = next_start
    }

    if character.has('\n') {
      sizes.push(end - row_start)
      row_start = end
    }

    at = end
  }

  sizes
}

// Spaces at the end of a row take no room.
fn width_of(row: Str, size: Int) -> Int {
  unicode.graphemes(row.trim_end()).list().sum(percent_of_size) * size / 100
}

fn is_space(character: Str) -> Bool { character.trim_end().is_empty() }

fn percent_of_size(character: Str) -> Int {
  if unicode.display_width(character) >= 2 { return 120 }
  match character[0] {
    ' ' | 'i' | 'j' | 'l' | '.' | ',' | '\'' | '!' => 32
    'f' | 'r' | 't' | 'I' => 44
    'm' | 'w' | 'M' | 'W' => 92
    'a'..='z' | '0'..='9' | '?' => 57
    else => 72
  }
}

// Which way the lines of a message run.
import unicode
import ./lettering { Line, spelled }

pub type Direction = from_left | from_right

// Where a sentence wraps mustn't change the order of its words. So a line goes by the first letter
// of its whole paragraph, and has no direction if there's no letter in that.
pub fn direction_of(lines: [Line], index: Int) -> Direction? {
  last_break = lines[..index].find_last_where(line => line.text.has('\n')) else -1
  rest = spelled(lines[last_break + 1..])
  rest.cut('\n').0.chars.list().filter_map(own_direction).first()
}

fn own_direction(character: Char) -> Direction? {
  match character {
    // These marks are typed to choose a direction.
    '\u{200E}' => :from_left
    '\u{200F}' | '\u{61C}' => :from_right
    _ if not unicode.is_letter(character) => none

    // Unicode keeps these ranges for scripts that run from the right.
    '\u{590}'..='\u{8FF}' | '\u{FB1D}'..='\u{FEFF}' => :from_right
    '\u{10800}'..='\u{10FFF}' | '\u{1E800}'..='\u{1EFFF}' => :from_right
    else => :from_left
  }
}

// Fonts differ, so these tests count strokes. Across its middle, an I has one in any font.
import test_tabs { BrowserTab, wait }
import ../driving { be_led_to, be_led_to_message, enter, open_slowly, store_draft }
import ../pixels { Screen }
import ../rules/garden
import ../rules/lettering { set_lines }
import ../rules/secret { Clue, Secret }
import ../rules/stamps { Stamp }
import ../rules/tearing { Piece }
import ../samples

with test_tabs

fn strokes_by_line(message: Str) -> List<Int> {
  tab = enter(Secret { seed: 2, clues: [], message })
  be_led_to_message(tab)
  wait(1500ms)
  screen = Screen(tab)
  set_lines(message).map(line => screen.strokes_in(line))
}

test "every letter of a full message is painted, each on its own line" {
  set_time_limit(180s)
  counts = [3, 11, 1, 9, 12, 4]
  message = counts.map(count => List.filled(count, "I").join(" ")).join("\n")
  expect message.size == 79 and strokes_by_line(message) == counts
}

test "lines that wrap are painted too, even past the sixth" {
  set_time_limit(180s)
  strokes = strokes_by_line("I\nI\nI\nI\nI\n{"I ".repeat(35)}")
  expect strokes.size > 6 and strokes.sum() == 40
}

// An em space is wider than it's estimated to be in any font, and would push both I's off the
// paper.
test "a line that's wider than its estimate is squeezed onto its paper" {
  set_time_limit(180s)
  expect strokes_by_line("I{"\u{2003}".repeat(8)}I") == [2]
}

// Sweeps a line's room, from its middle outward.
fn has_ink(screen: Screen, line: Line) -> Bool {
  for rise in 0..line.height() / 2 by 2 {
    for across in 0..line.size by 5 {
      for up in [line.up - rise, line.up + rise] {
        if screen.has_ink_at(across + rise % 5, up) { return true }
      }
    }
  }

  false
}

// The preview shows each saved draft joined up at once, which is quicker than a walk.
fn preview(tab: BrowserTab, message: Str) -> Screen {
  store_draft(tab, Secret { seed: 2, clues: [], message })
  wait(500ms)
  Screen(tab)
}

test "every character on a keyboard leaves ink, and so do some that aren't, but a space doesn't" {
  set_time_limit(180s)
  tab = open_slowly("/")
  characters = List.filled_by(95, code => Char(u8(32 + code))) + "éß¿’…Жωא♥".chars.list()
  for batch in characters.chunks(6) {
    message = batch.map(character => "{character}".repeat(8)).join("\n")
    screen = preview(tab, message)
    for index, line in set_lines(message) {
      expect (batch[index], has_ink(screen, line)) == (batch[index], batch[index] != ' ')
    }
  }
}

// How much green there is at each place on a character, which is a lot for ink and little for
// paper. The zero-width spaces give it so much room that it isn't squeezed.
fn shape_of(tab: BrowserTab, character: Char) -> List<Int> {
  message = "\u{200B}{character}\u{200B}"
  (screen, line) = (preview(tab, message), set_lines(message)[0])
  List.filled_by(180, i => screen.color_at(i * 37 % 101 - 50, line.up - 70 + i * 140 / 180).g)
}

test "no character is painted as another one" {
  set_time_limit(600s)
  tab = open_slowly("/")
  tab.resize(900, 500)
  characters = List.filled_by(94, code => Char(u8(33 + code))) + "éëñß¿’…Жωא♥".chars.list()
  shapes = characters.map(character => shape_of(tab, character))
  for later, shape in shapes {
    for earlier, other in shapes[..later] {
      // A soft edge differs a little with the paper under it, so that doesn't count.
      differs = List.filled_by(shape.size, i => (shape[i] - other[i]).abs()).any(gap => gap > 120)
      pair = "{characters[earlier]} {characters[later]}"
      expect (pair, differs) == (pair, true)
    }
  }
}

// The letter is read from one garden, and laid over another whose paper is torn close beside it.
test "the tail of a j isn't torn off" {
  set_time_limit(180s)
  screen = preview(open_slowly("/"), "j")
  scraps = garden.grow(Secret { seed: 989, clues: [], message: "j" }).pictures[0].scraps
  pieces =
    scraps.map(it => Piece { corners: it.corners.map(corner => corner.mark), paper: it.paper })
  for across in -60..0 by 3 {
    for up in 200..260 by 6 {
      if screen.has_ink_at(across, up) { expect pieces.any(it => tearing.covers(it, across, up)) }
    }
  }
}

// The places with ink on a frame that's just outside a line's room.
fn spills(screen: Screen, line: Line) -> List<(Int, Int)> {
  (side, rise) = (line.width / 2 + 4, line.height() / 2 + 4)
  var frame = List<(Int, Int)>()
  for across in -side..=side by 5 {
    frame.extend([(across, line.up - rise), (across, line.up + rise)])
  }

  for up in line.up - rise..=line.up + rise by 5 { frame.extend([(-side, up), (side, up)]) }
  frame.filter(((across, up)) => screen.has_ink_at(across, up))
}

test "ink stays in the room that's proved to have paper, however its letters lean or stack" {
  set_time_limit(180s)
  tab = open_slowly("/")
  letters: List<Text> = ["j", "f", "W", "ל", "غ", "⸻", "💍"]
  accents: List<Text> = ["", "\u{302}\u{301}".repeat(3), "\u{323}\u{331}".repeat(3)]
  for letter in letters {
    for message in accents.map(it => letter + it) {
      (screen, line) = (preview(tab, message), set_lines(message)[0])
      expect has_ink(screen, line)
      expect (message, spills(screen, line)) == (message, [])
    }
  }
}

type Side = left | right

// The halves of a line that have a run of ink which is too long to be anything but "███".
fn sides_with_blocks(screen: Screen, line: Line) -> List<Side> {
  Side.all.filter(side => {
    sign = if side == :left { -1 } else { 1 }
    List
      .filled_by(12, i => screen.has_ink_at(sign * line.size * (3 + i) / 10, line.up))
      .all(it => it)
  })
}

test "an English sentence still reads from the left when it wraps before a Hebrew name" {
  set_time_limit(180s)
  message = "My dearest שרה, ███"
  lines = set_lines(message)
  expect lines[1].text == "שרה, ███"
  expect sides_with_blocks(preview(open_slowly("/"), message), lines[1]) == [:right]
}

test "each typed line runs the way of its first letter, whatever its later rows begin with" {
  set_time_limit(180s)
  tab = open_slowly("/")
  scripts: List<(Text, Side)> = [("A", :right), ("א", :left), ("Ж", :right), ("ب", :left)]
  for (first, first_end) in scripts {
    for (second, second_end) in scripts {
      for start in [first[..], second[..], "7"] {
        message = [first, second].map(it => "({it.repeat(10)} {start.repeat(2)} ███").join("\n")
        (screen, lines) = (preview(tab, message), set_lines(message))
        ends = [1, 3].flat_map(row => sides_with_blocks(screen, lines[row]))
        expect (message, ends) == (message, [first_end, second_end])
      }
    }
  }
}

test "on an upright phone, each of five clues is painted with its own strokes" {
  set_time_limit(180s)
  secret = Secret { seed: 7, clues: Stamp.all[..5].map(stamp => stamp.clue()), message: "?" }
  marks = garden.grow(secret).pictures.map(it => it.sheet.traces.flat_map(line => line.marks))
  tab = enter(secret)
  tab.resize(390, 800)
  for clue in 0..5 {
    be_led_to(tab, "Clue {clue + 1} of 5")
    screen = Screen(tab)
    for other in 0..5 {
      expect marks[other].all(mark => screen.has_ink_at(mark.across, mark.up)) == (other == clue)
    }
  }
}

test "on the smallest phone, each letter of forty is painted apart, under a drawing or alone" {
  set_time_limit(180s)
  words = "I ".repeat(20)
  secret = Secret {
    seed: 7,
    clues: [Clue { ..Stamp.cup.clue(), words }, Clue { words }],
    message: "?",
  }

  tab = enter(secret)
  tab.resize(320, 568)
  for clue in 0..2 {
    be_led_to(tab, "Clue {clue + 1} of 2")
    (screen, sheet) = (Screen(tab), garden.grow(secret).pictures[clue].sheet)
    expect sheet.lines.sum(line => screen.strokes_in(line)) == 20
    expect sheet.traces.all(it => it.marks.all(mark => screen.has_ink_at(mark.across, mark.up)))
  }
}

test "a clue's words run the way of their first letter, even after they wrap" {
  set_time_limit(180s)
  (first, later, side) = each(("A", "א", Side.right), ("א", "A", Side.left))
  clue = Clue { ..Stamp.cup.clue(), words: "({first.repeat(13)} {later.repeat(2)} ███" }
  secret = Secret { seed: 7, clues: [clue], message: "?" }
  tab = enter(secret)
  be_led_to(tab, "Clue 1 of 1")
  expect sides_with_blocks(Screen(tab), garden.grow(secret).pictures[0].sheet.lines[1]) == [side]
}

// Fern paper has little red in it, unlike ink or a ring.
fn is_marked(screen: Screen, line: Line, middle: Int, width: Int) -> Bool {
  for rise in [0, -1, 1, -2, 2] {
    for across in middle - width / 2..middle + width / 2 by 3 {
      if screen.color_at(across, line.up + rise * line.size / 8).r > 130 { return true }
    }
  }

  false
}

// W's and rings are evenly spaced, so each is looked for. Other lines are tried on either side.
fn expect_painted(screen: Screen, line: Line) {
  count = if line.text.has(' ') or line.text.contains("؟") { 2 } else { line.text.char_count() }
  width = line.width / count
  for index in 0..count {
    middle = width * index + width / 2 - line.width / 2
    expect (copy line.text, index, is_marked(screen, line, middle, width))
      == (copy line.text, index, true)
  }
}

test "the hardest words are all painted, inside their room and under no panel" {
  set_time_limit(360s)
  (width, height) = each((320, 568), (568, 320), (1280, 800))
  tab = enter(samples.wordiest())
  tab.resize(width, height)
  for clue, picture in garden.grow(samples.wordiest()).pictures[..5] {
    be_led_to(tab, "Clue {clue + 1} of 5")
    (screen, lines) = (Screen(tab), picture.sheet.lines)
    expect screen.panels_over(picture.sheet) == []
    for line in lines { expect_painted(screen, line) }

    // There's bare paper between the words and the drawing above, and the arrow below.
    (first, last) = (lines[0], lines[lines.size - 1])
    for up in [first.up + first.height() / 2 + 10, last.up - last.height() / 2 - 10] {
      for across in -140..=140 by 7 { expect not screen.has_ink_at(across, up) }
    }
  }

  be_led_to(tab, "?")
}

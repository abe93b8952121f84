// Turns a secret into a garden: a picture for each clue and one for the message, each torn up and
// hung along the lines of sight from its own viewpoint.
import random { Rng }
import ./grounds { Grounds, never_blocks, views_never_meet }
import ./lettering { set_lines, spelled }
import ./planting
import ./secret { Paper, Secret }
import ./sheet { Sheet, for_clue }
import ./sight {
  Mark, Point, Viewpoint, appears_on, average, farthest_depth, is_in_view, nearest_depth,
}
import ./tearing { Piece }

// A scrap leans by up to this slope, in hundredths, so that it can be seen from the side too.
const steepest_lean = 130

// Each picture has its own stream of dice, so editing one leaves the others' scraps as they were.
const message_stream = 0

fn clue_stream(index: Int) -> Int { index + 1 }

pub data Corner { mark: Mark, depth: Int }

// `whim` is a number of its own, from which a scrap gets its shade and its way of swaying.
pub data Scrap { corners: List<Corner>, paper: Paper, whim: Int }

pub data Picture { sheet: Sheet, scraps: List<Scrap> }

pub type Garden {
  pub readonly seed: Int,
  pub readonly grounds: Grounds,
  pub readonly pictures: List<Picture>,
}
  claim @pictures.size == @grounds.viewpoints.size, @pictures.size > 0
  claim every picture in @pictures { picture.is_in_wedge() }
  claim every picture in @pictures { not picture.scraps.is_empty() }
  claim every picture in @pictures { picture.is_whole() }

fn Corner.is_in_wedge(self) -> Bool {
  @mark.is_on_sheet() and nearest_depth <= @depth <= farthest_depth
}

fn Scrap.is_in_wedge(self) -> Bool { @corners.all(corner => corner.is_in_wedge()) }

fn Picture.is_in_wedge(self) -> Bool { @scraps.all(scrap => scrap.is_in_wedge()) }

// From its viewpoint, no scraps overlap, and there's no hole where a letter could be.
spec fn Picture.is_whole(self) -> Bool {
  tearing.is_whole(@sheet, @scraps.map(scrap => scrap.corners.map(corner => corner.mark)))
}

// Each piece that was torn from the picture's sheet is hung once, and nothing else is.
spec fn Picture.is_all_hung(self, seed: Int, stream: Int) -> Bool {
  pieces = torn(@sheet, seed, stream)
  @scraps.size == pieces.size and every i, piece in pieces { @scraps[i].is_made_of(piece) }
}

// Only claims call this.
fn torn(sheet: Sheet, seed: Int, stream: Int) -> List<Piece> {
  var dice = random.stream(seed, stream)
  tearing.tear(sheet, edit dice)
}

spec fn Scrap.is_made_of(self, piece: Piece) -> Bool {
  @corners.map(corner => corner.mark) == piece.corners and @paper == piece.paper
}

// The message mustn't be blank, and no clue's words may be too long.
pub fn grow(secret: Secret) -> Garden {
  claim result.pictures.size == secret.clues.size + 1

  // Each clue's picture is of its own drawing and words, with an arrow to the next viewpoint.
  claim every i, clue in secret.clues {
    result.pictures[i].sheet == for_clue(clue, result.viewpoint(i), result.viewpoint(i + 1).spot)
  }

  claim every i, clue in secret.clues { spelled(result.pictures[i].sheet.lines) == clue.words }

  // The last picture spells out exactly what was typed, with nothing drawn over it.
  claim result.message() == secret.message
  claim result.pictures[secret.clues.size].sheet.traces.is_empty()
  claim result.pictures[secret.clues.size].sheet == Sheet { lines: set_lines(secret.message) }

  // No piece of any picture is lost or doubled on its way into the garden.
  claim every i in 0..secret.clues.size {
    result.pictures[i].is_all_hung(secret.seed, clue_stream(i))
  }

  claim result.pictures[secret.clues.size].is_all_hung(secret.seed, message_stream)

  // Each picture is worked out from its own sheet and the seed alone, and the grounds from neither.
  claim identical(result.grounds, planting.lay_out(secret.seed, secret.clues.size + 1))
  claim every i, picture in result.pictures {
    picture == tear_and_hang(
      picture.sheet,
      secret.seed,
      if i < secret.clues.size { clue_stream(i) } else { message_stream },
    )
  }

  grounds = planting.lay_out(secret.seed, secret.clues.size + 1)
  var pictures = List<Picture>()
  for index, clue in secret.clues {
    sheet = for_clue(clue, grounds.viewpoints[index], grounds.viewpoints[index + 1].spot)
    pictures.push(tear_and_hang(sheet, secret.seed, clue_stream(index)))
  }

  message_sheet = Sheet { lines: set_lines(secret.message) }
  pictures.push(tear_and_hang(message_sheet, secret.seed, message_stream))
  Garden { seed: secret.seed, grounds, pictures }
}

pub fn Garden.words(self, picture: Int) -> Text { spelled(@pictures[picture].sheet.lines) }

pub fn Garden.message(self) -> Text { @words(@pictures.size - 1) }

pub fn Garden.viewpoint(self, index: Int) -> Viewpoint { @grounds.viewpoints[index] }

// Where a corner of one of a picture's scraps hangs.
pub fn Garden.place_of(self, index: Int, corner: Corner) -> Point {
  @viewpoint(index).point_at(corner.mark, corner.depth)
}

fn tear_and_hang(take sheet: Sheet, seed: Int, stream: Int) -> Picture {
  claim result.is_in_wedge(), identical(result.sheet, sheet)
  claim result.is_all_hung(seed, stream), result.is_whole(), not result.scraps.is_empty()

  var dice = random.stream(seed, stream)
  pieces = tearing.tear(sheet, edit dice)
  if pieces.is_empty() { panic("a picture has ink, and so has scraps") }
  Picture { sheet, scraps: hang_all(pieces, edit dice) }
}

fn hang_all(pieces: [Piece], edit dice: Rng) -> List<Scrap> {
  proved require every piece in pieces { piece.corners.all(mark => mark.is_on_sheet()) }
  claim every scrap in result { scrap.is_in_wedge() }

  // Each piece is hung once, and nothing else is.
  claim result.size == pieces.size
  claim every i, piece in pieces { result[i].is_made_of(piece) }

  var scraps = List<Scrap>()
  for piece in pieces { scraps.push(hang(piece, edit dice)) }
  scraps
}

fn hang(piece: Piece, edit dice: Rng) -> Scrap {
  proved require piece.corners.all(mark => mark.is_on_sheet())
  claim result.is_in_wedge(), result.is_made_of(piece)

  center = tearing.middle_of(piece.corners)
  depth = dice.between(nearest_depth, farthest_depth)
  turn = dice.between(-steepest_lean, steepest_lean)
  tilt = dice.between(-steepest_lean, steepest_lean) / 2
  corners = piece.corners.map(mark => {
    lean = turn * (mark.across - center.across) + tilt * (mark.up - center.up)
    leaned = depth + depth * lean / (100 * sight.sheet_distance)
    Corner { mark, depth: leaned.clamp(nearest_depth, farthest_depth) }
  })

  Scrap { corners, paper: piece.paper, whim: dice.below(1000) }
}

// A picture depends on no other clue's words or drawing, and nothing depends on the names.
pub proof fn edits_move_nothing_else(before: Secret, after: Secret, picture: Int) {
  require before.seed == after.seed, before.clues.size == after.clues.size
  require 0 <= picture <= before.clues.size
  require if picture < before.clues.size {
    identical(before.clues[picture], after.clues[picture])
  } else {
    before.message == after.message
  }

  claim if grow(before) returns first {
    if grow(after) returns second {
      first.grounds == second.grounds and first.pictures[picture] == second.pictures[picture]
    }
  }
}

// From a picture's viewpoint, each corner of its scraps is seen where it was torn from.
pub proof fn joins_up(garden: Garden, own: Int, scrap: Scrap, corner: Corner) {
  require 0 <= own < garden.pictures.size
  require garden.pictures[own].scraps.has(scrap), scrap.corners.has(corner)
  claim appears_on(garden.viewpoint(own), garden.place_of(own, corner), corner.mark)

  prove scrap.is_in_wedge()
  prove corner.is_in_wedge()

  sight.lines_up(garden.viewpoint(own), corner.mark, corner.depth)
}

// From any other viewpoint, it's on no line of sight to the sheet.
pub proof fn belongs_to_one_picture(
  garden: Garden,
  own: Int,
  scrap: Scrap,
  corner: Corner,
  other: Int,
  mark: Mark,
  depth: Int,
) {
  require 0 <= own < garden.pictures.size, 0 <= other < garden.pictures.size, own != other
  require garden.pictures[own].scraps.has(scrap), scrap.corners.has(corner)
  require mark.is_on_sheet(), 0 <= depth <= farthest_depth
  claim garden.place_of(own, corner) != garden.viewpoint(other).point_at(mark, depth)

  prove scrap.is_in_wedge()
  prove corner.is_in_wedge()

  (mine, theirs) = (garden.viewpoint(own), garden.viewpoint(other))
  if own < other {
    never_blocks(mine, corner.mark, corner.depth, theirs, mark, depth)
  } else {
    never_blocks(theirs, mark, depth, mine, corner.mark, corner.depth)
  }
}

// The same goes for the paper between a scrap's corners. All of it is in view of its own picture,
// and none of it is in view of any other.
pub proof fn paper_never_blocks(
  garden: Garden,
  own: Int,
  scrap: Scrap,
  corners: [Corner],
  other: Int,
) {
  require 0 <= own < garden.pictures.size, 0 <= other < garden.pictures.size, own != other
  require garden.pictures[own].scraps.has(scrap)
  require corners.size > 0, every corner in corners { scrap.corners.has(corner) }

  spec points = corners.map(corner => garden.place_of(own, corner))
  claim is_in_view(garden.viewpoint(own), average(points))
  claim not is_in_view(garden.viewpoint(other), average(points))

  mine = garden.viewpoint(own)
  prove scrap.is_in_wedge()
  prove every corner in corners { is_in_view(mine, average([garden.place_of(own, corner)])) } by {
    sight.hangs_in_view(mine, corner.mark, corner.depth)
  }

  sight.average_is_in_view(mine, points)
  views_never_meet(garden.grounds, min(own, other), max(own, other), average(points))
}

// Paints the hanging scraps.
import browser
import ../rules/garden { Garden, Scrap }
import ../rules/pose { ramp }
import ../rules/secret { Paper }
import ./brush { Pen }
import ./camera { Camera, Place, Seen }
import ./ink

// Scraps fade out as they brush past the face, between these distances.
const faded_at = 100.0
const solid_at = 190.0

// No corner gets farther than this from where its scrap's center hangs at rest.
pub const widest_swing = 110.0

// A canvas leaves a hairline between shapes that only touch, so lit scraps grow by this many
// pixels.
const seam_overlap = 1.2

const thread_length = 150.0

// This is half the width of the largest scrap, so one that reaches into a line's room has a corner
// at least this near to it.
const word_margin = 23

// Each paper in each lightness, from 0 to 100, so that no color has to be written out per frame.
const shades: List<List<Text>> = Paper.all.map(paper => {
  List.filled_by(101, lightness => "hsl({paper.hue} 72% {lightness}%)")
})

// How a picture's scraps look just now. `stir` is the breeze that moves them, which has to be 0
// for them to join up exactly, and `glow` turns their mixed colors into the picture's true ones.
// The scraps that have a clue's words on them are moved by `word_stir` instead.
pub data Look { stir: F64, word_stir: F64, glow: F64, opacity: F64 }

// A scrap, with all that doesn't change from frame to frame worked out.
pub data Hanging {
  picture: Int,
  center: Place,
  hung_depth: F64,
  corners: List<Place>,
  print_corners: List<(F64, F64)>,
  disguise: Paper,
  true_color: Text,
  has_words: Bool,
  whim: F64,
}

pub fn Hanging.new(garden: Garden, picture: Int, scrap: Scrap) -> Hanging {
  corners = scrap.corners.map(corner => Place.of(garden.place_of(picture, corner)))
  var center = corners[0]
  for index, corner in corners { center = center.toward(corner, 1.0 / F64(index + 1)) }
  print_corners = scrap.corners.map(corner => ink.pixel_of(corner.mark))
  (sheet, is_clue) = (garden.pictures[picture].sheet, picture < garden.pictures.size - 1)
  Hanging {
    picture,
    center,
    hung_depth: F64(scrap.corners[0].depth),
    corners,
    print_corners,
    disguise: if scrap.whim % 4 == 0 {
      scrap.paper
    } else {
      Paper.all[scrap.whim % Paper.all.size]
    },
    true_color: true_color(scrap),
    has_words: is_clue and scrap.corners.any(it => sheet.has_type_near(it.mark, word_margin)),
    whim: F64(scrap.whim) / 1000.0,
  }
}

// The hue drifts across the sheet, and each scrap is a little lighter or darker, as in a mosaic.
fn true_color(scrap: Scrap) -> Text {
  hue = scrap.paper.hue + scrap.corners[0].mark.across / 32
  "hsl({hue} 70% {scrap.paper.lightness + scrap.whim % 11 - 5}%)"
}

fn Hanging.stir(self, look: Look) -> F64 {
  if @has_words { look.word_stir } else { look.stir }
}

fn Hanging.swung_center(self, stir: F64, seconds: F64) -> Place {
  phase = seconds * (0.6 + 0.4 * @whim) + @whim * 700.0
  Place {
    east: @center.east + 16.0 * stir * phase.sin(),
    north: @center.north + 16.0 * stir * (phase * 0.8).cos(),
    height: @center.height + 9.0 * stir * (phase * 1.3).sin(),
  }
}

// Adds the thread to the pen's path, so that many can be stroked at once.
pub fn Hanging.add_thread(self, pen: Pen, camera: Camera, look: Look, seconds: F64) {
  seen = camera.see(@swung_center(@stir(look), seconds), 0.0) else return
  pen.move_to(seen.x, seen.y)
  pen.line_to(seen.x, seen.y - thread_length * (0.5 + @whim) * seen.scale)
}

pub fn Hanging.paint(
  self,
  pen: Pen,
  camera: Camera,
  print: CanvasPattern,
  look: Look,
  seconds: F64,
) {
  center = @swung_center(@stir(look), seconds)
  depth = camera.depth_of(center)
  if depth <= faded_at { return }

  twirl = @stir(look) * 1.4 * (seconds * (0.7 + @whim) + @whim * 300.0).sin()
  corners = @seen_corners(camera, center, twirl)
  lightness = F64(@disguise.lightness) + 16.0 + 10.0 * @whim + 8.0 * twirl
  opacity = look.opacity * ramp(depth, faded_at, solid_at)
  outline(pen, corners, camera.project(center), seam_overlap * look.glow)
  if look.glow < 1.0 {
    fill(pen, shades[Int(@disguise)][lightness.to_int_clamped(0, 100)], opacity)
  }

  if look.glow > 0.0 {
    fill(pen, @true_color, opacity * look.glow)

    // The ink goes further still, to cover the soft edge of its own paper.
    outline(pen, corners, camera.project(center), 3.0 * seam_overlap * look.glow)
  }

  // Ink takes the longest to paint, so it fades from scraps that look too small to show it.
  ink_opacity = opacity * ramp(@hung_depth / depth, 0.5, 0.7)
  if ink_opacity > 0.0 {
    pen.global_alpha = ink_opacity
    fill_with_print(pen, print, @print_corners, corners)
  }

  pen.global_alpha = 1
}

fn Hanging.seen_corners(self, camera: Camera, center: Place, twirl: F64) -> List<Seen> {
  (sine, cosine) = (twirl.sin(), twirl.cos())
  @corners.map(corner => {
    (east, north) = (corner.east - @center.east, corner.north - @center.north)
    camera.project(Place {
      east: center.east + east * cosine - north * sine,
      north: center.north + east * sine + north * cosine,
      height: corner.height,
    })
  })
}

fn outline(pen: Pen, corners: [Seen], center: Seen, overlap: F64) {
  pen.begin_path()
  for corner in corners {
    (x, y) = (corner.x - center.x, corner.y - center.y)
    stretch = overlap / max(1.0, (x * x + y * y).sqrt())
    pen.line_to(corner.x + x * stretch, corner.y + y * stretch)
  }
}

fn fill(pen: Pen, color: Str, opacity: F64) {
  pen.global_alpha = opacity
  pen.fill_style = color
  pen.fill()
}

// Fills the pen's path with the print, stretched so that three corners of `from` land on `to`.
fn fill_with_print(pen: Pen, print: CanvasPattern, from: [(F64, F64)], to: [Seen]) {
  (u, v) = from[0]
  (u1, v1, u2, v2) = (from[1].0 - u, from[1].1 - v, from[2].0 - u, from[2].1 - v)
  (x1, y1, x2, y2) = (to[1].x - to[0].x, to[1].y - to[0].y, to[2].x - to[0].x, to[2].y - to[0].y)
  area = u1 * v2 - u2 * v1
  (a, b) = ((x1 * v2 - x2 * v1) / area, (y1 * v2 - y2 * v1) / area)
  (c, d) = ((x2 * u1 - x1 * u2) / area, (y2 * u1 - y1 * u2) / area)
  pen.save()
  pen.transform(a, b, c, d, to[0].x - a * u - c * v, to[0].y - b * u - d * v)
  pen.fill_style = print
  pen.fill()
  pen.restore()
}

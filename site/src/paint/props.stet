// All that stands on the ground. Each prop is a flat cutout that turns to face the camera.
import browser
import math { tau }
import ../rules/grounds { Feature, Grounds, Kind }
import ../rules/pose { Pose, ramp }
import ./brush { Pen, around, disc, halo, lamplight, scatter }
import ./camera { Camera, Place }
import ./lawn { middle }

// `half_width` is how far a shape extends to either side. Beyond `range`, it isn't worth painting.
pub table Shape | half_width: F64 | range: F64 {
  tree          | 170.0           | 9000.0
  lamp          | 110.0           | 9000.0
  flower        | 15.0            | 2600.0
  tuft          | 10.0            | 1200.0
  bush          | 90.0            | 9000.0
  cypress       | 90.0            | 9000.0
}

pub data Prop { shape: Shape, place: Place, whim: Int }

const petals: List<Text> = ["#d98cb3", "#a892e0", "#e8d5c4", "#e0a070"]
const blossom: List<Text> = ["#4d3168", "#6b3f7a", "#8a4f88", "#ab6796"]
const leaves: List<Text> = ["#173a44", "#1d4a4e", "#265c57", "#357062"]

pub fn plant(grounds: Grounds) -> List<Prop> {
  radius = F64(grounds.radius)
  var props = List<Prop>()
  for index, feature in grounds.features { props.append(props_of(feature, index)) }

  bushes = grounds.radius / 16
  for whim in 0..bushes {
    place = around(middle, radius + 90.0, F64(whim) / F64(bushes))
    props.push(Prop { shape: :bush, place, whim })
  }

  for whim in 0..40 {
    place = around(middle, radius + 700.0 + 1800.0 * scatter(whim, 6), scatter(whim, 7))
    props.push(Prop { shape: :cypress, place, whim })
  }

  for whim in 0..600 {
    place = around(middle, radius * scatter(whim, 8).sqrt(), scatter(whim, 9))
    spot = Pose { east: place.east, north: place.north }.spot()
    if grounds.is_walkable(spot) { props.push(Prop { shape: :tuft, place, whim }) }
  }

  props
}

fn props_of(feature: Feature, whim: Int) -> List<Prop> {
  place = Place.above(Pose.on(feature.spot), 0.0)
  match feature.kind {
    :pond => []
    :tree => [Prop { shape: :tree, place, whim }]
    :lamp => [Prop { shape: :lamp, place, whim }]
    :flower_bed => List.filled_by(26, index => {
      // Seeds in a sunflower are spaced like this.
      distance = F64(feature.kind.radius - 15) * (F64(index) / 26.0).sqrt()
      root = around(place, distance, F64(index) * 0.382)
      Prop { shape: :flower, place: root, whim: whim + index * 4 + index % 2 }
    })
  }
}

// Shapes are drawn in centimeters, from where they meet the ground.
pub fn Prop.paint(self, pen: Pen, camera: Camera, seconds: F64) {
  (seen, depth) = (camera.project(@place), camera.depth_of(@place))
  pen.save()
  pen.transform(seen.scale, 0, 0, -seen.scale, seen.x, seen.y)
  pen.global_alpha = ramp(depth, 20.0, 90.0) * ramp(depth, @shape.range, 0.75 * @shape.range)
  match @shape {
    :tree => paint_tree(pen, @whim)
    :lamp => paint_lamp(pen)
    :flower => paint_flower(pen, @whim, seconds)
    :tuft => paint_tuft(pen, @whim)
    :bush => paint_bush(pen, @whim, seconds)
    :cypress => paint_leaf(pen, 0.0, 520.0 + 380.0 * scatter(@whim, 10), 150.0, "#1d2347")
  }

  pen.restore()
}

// A pointed shape that grows from the ground to (x, y).
fn paint_leaf(pen: Pen, x: F64, y: F64, bulge: F64, color: Str) {
  pen.fill_style = color
  pen.begin_path()
  pen.move_to(0, 0)
  pen.quadratic_curve_to(-bulge, y * 0.25, x, y)
  pen.quadratic_curve_to(bulge, y * 0.25, 0, 0)
  pen.fill()
}

fn paint_tree(pen: Pen, whim: Int) {
  pen.fill_style = "#241c36"
  pen.begin_path()
  pen.move_to(-24, 0)
  pen.bezier_curve_to(-4, 50, -4, 170, -60, 290)
  pen.quadratic_curve_to(0, 130, 55, 290)
  pen.bezier_curve_to(6, 170, 6, 50, 24, 0)
  pen.fill()
  colors = if whim % 2 == 0 { blossom } else { leaves }
  for clump in foliage(whim) {
    disc(pen, clump.x, clump.y, clump.radius, colors[clump.layer])
  }
}

data Clump { layer: Int, x: F64, y: F64, radius: F64 }

// Each layer is smaller, higher and lighter, and all stay within the tree's spread.
fn foliage(whim: Int) -> List<Clump> {
  var clumps = List<Clump>()
  for layer in 0..leaves.size {
    size = 56.0 - 12.0 * F64(layer)
    for clump in 0..16 {
      angle = F64(clump) * 2.4 + F64(whim + layer)
      distance = (F64(Kind.tree.spread) - 58.0) * (F64(clump) / 15.0).sqrt()
      clumps.push(Clump {
        layer,
        x: distance * angle.cos(),
        y: 335.0 + 17.0 * F64(layer) + 0.72 * distance * angle.sin(),
        radius: size * (0.6 + 0.4 * scatter(clump, whim + layer)),
      })
    }
  }

  clumps
}

fn paint_lamp(pen: Pen) {
  pen.fill_style = "#171530"
  pen.fill_rect(-2.5, 0, 5, 205)
  pen.fill_rect(-6, 0, 12, 26)
  pen.fill_rect(-7, 196, 14, 7)
  halo(pen, 0.0, 215.0, 110.0, lamplight, 0.55)
  disc(pen, 0.0, 215.0, 14.0, "#ffecc2")
}

const petal_corners = [(4.0, 7.0), (2.0, 3.5), (0.0, 7.5), (-2.0, 3.5), (-4.0, 7.0)]

fn stem_height(whim: Int) -> F64 { 28.0 + 26.0 * scatter(whim, 11) }

fn paint_flower(pen: Pen, whim: Int, seconds: F64) {
  (x, y) = (2.5 * (seconds + F64(whim)).sin(), stem_height(whim))
  paint_leaf(pen, x, y, 7.0, leaves[2 + whim % 2])
  pen.fill_style = petals[whim % petals.size]
  pen.begin_path()
  pen.arc(x, y, 4.5, tau / 2.0, tau)
  for (right, up) in petal_corners { pen.line_to(x + right, y + up) }

  pen.fill()
}

fn paint_tuft(pen: Pen, whim: Int) {
  pen.fill_style = "#33695b"
  pen.begin_path()
  for (x, y) in [(-3, 0), (-7, 8), (-1, 2), (0, 12), (1, 2), (6, 9), (3, 0)] { pen.line_to(x, y) }
  pen.fill()
  if whim % 3 == 0 { disc(pen, 0.0, 12.0, 1.8, petals[whim % petals.size]) }
}

// The hedge is a ring of these, strung with fairy lights.
fn paint_bush(pen: Pen, whim: Int, seconds: F64) {
  pen.fill_style = "#142d39"
  pen.begin_path()
  pen.ellipse(0, 42, 90, 52, 0, 0, tau)
  pen.ellipse(0, 90, 76, 62.0 + 34.0 * scatter(whim, 12), 0, 0, tau)
  pen.fill()
  for clump in 0..5 {
    (x, y) = (100.0 * scatter(whim, 20 + clump) - 50.0, 45.0 + 27.0 * F64(clump))
    disc(pen, x, y, 34.0 - 2.0 * F64(clump), if clump < 3 { "#16333e" } else { "#193a44" })
  }

  for light in 0..3 {
    x = 120.0 * scatter(whim, light) - 60.0
    y = 50.0 + 38.0 * F64(light) + 25.0 * scatter(whim, light + 3)
    pen.global_alpha = 0.65 + 0.35 * (seconds * 1.3 + F64(whim * 3 + light)).sin()
    disc(pen, x, y, 2.6, "#ffd98f")
  }
}

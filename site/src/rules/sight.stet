// The geometry of standing in one spot and looking at a picture. It's all in whole numbers, so
// nothing is rounded, and what's proved here is exact.

// Lengths in the garden are in centimeters.
pub const eye_height = 160
pub const nearest_depth = 300
pub const farthest_depth = 950

// A picture is laid out on a sheet, which is imagined this many of its own units from the eye.
pub const sheet_distance = 1000
pub const sheet_half_width = 480
pub const sheet_bottom = -100
pub const sheet_top = 700

// Many right triangles have a hypotenuse of 65, which gives 36 headings of exactly that length.
pub const heading_length = 65

// A Point's units are fine enough to place a corner of a scrap without dividing.
pub const fine_per_centimeter = heading_length * sheet_distance

// Ten kilometers is far beyond any hedge, and keeps the products below from overflowing.
pub type Coordinate = Int where -1_000_000 <= it <= 1_000_000

// A place on the ground, measured from the middle of the garden.
pub data Spot { east: Coordinate, north: Coordinate }

pub data Point { east: Int, north: Int, height: Int }

pub type Component = Int where -heading_length <= it <= heading_length

pub data Heading { east: Component, north: Component }
  where east * east + north * north == heading_length * heading_length

// A place on a sheet, measured from the point that's straight ahead at eye level.
pub data Mark { across: Int, up: Int }

pub data Viewpoint { spot: Spot, heading: Heading }

pub const headings: List<Heading> = all_headings()

fn all_headings() -> List<Heading> {
  var found = List<Heading>()
  for east in -heading_length..=heading_length {
    for north in -heading_length..=heading_length {
      if east * east + north * north == heading_length * heading_length {
        found.push(Heading { east, north })
      }
    }
  }

  found
}

pub fn Spot.is_within(self, distance: Int, other: Spot) -> Bool {
  (east, north) = (@east - other.east, @north - other.north)
  east * east + north * north < distance * distance
}

pub fn Mark.is_on_sheet(self) -> Bool {
  -sheet_half_width <= @across <= sheet_half_width and sheet_bottom <= @up <= sheet_top
}

pub fn Heading.opposite(self) -> Heading { Heading { east: -@east, north: -@north } }

// How far a move goes along this heading, times `heading_length`.
pub fn Heading.ahead(self, east: Int, north: Int) -> Int { @east * east + @north * north }

// How far a move goes to the right of this heading, times `heading_length`.
pub fn Heading.rightward(self, east: Int, north: Int) -> Int { @north * east - @east * north }

// The point that's `depth` ahead, on the line of sight from the eye through `mark`.
pub fn Viewpoint.point_at(self, mark: Mark, depth: Int) -> Point {
  east = sheet_distance * @heading.east + mark.across * @heading.north
  north = sheet_distance * @heading.north - mark.across * @heading.east
  Point {
    east: @spot.east * fine_per_centimeter + depth * east,
    north: @spot.north * fine_per_centimeter + depth * north,
    height: eye_height * fine_per_centimeter + depth * mark.up * heading_length,
  }
}

// Whether someone at the viewpoint sees `point` at `mark`, by the usual rule of perspective.
pub spec fn appears_on(viewpoint: Viewpoint, point: Point, mark: Mark) -> Bool {
  east = point.east - viewpoint.spot.east * fine_per_centimeter
  north = point.north - viewpoint.spot.north * fine_per_centimeter
  ahead = east * viewpoint.heading.east + north * viewpoint.heading.north
  right = east * viewpoint.heading.north - north * viewpoint.heading.east
  above = (point.height - eye_height * fine_per_centimeter) * heading_length
  ahead > 0
    and right * sheet_distance == mark.across * ahead
    and above * sheet_distance == mark.up * ahead
}

// However deep a corner is hung, from the viewpoint it's seen exactly where it was torn from.
pub proof fn lines_up(viewpoint: Viewpoint, mark: Mark, depth: Int) {
  require mark.is_on_sheet(), 0 < depth <= farthest_depth
  claim appears_on(viewpoint, viewpoint.point_at(mark, depth), mark)
}

// From above, a viewpoint's lines of sight fill a wedge. This is how far that wedge extends in a
// direction, from the middle of the garden, in a Point's units times `heading_length`.
pub fn Viewpoint.reach(self, direction: Heading) -> Int {
  forward = direction.ahead(@heading.east, @heading.north)
  sideways = direction.rightward(@heading.east, @heading.north).abs()
  far_corner = farthest_depth * (sheet_distance * forward + sheet_half_width * sideways)
  direction.ahead(@spot.east, @spot.north) * fine_per_centimeter + max(0, far_corner)
}

// Whether a straight wall, square to `direction`, would fit between the two wedges.
pub fn is_parted(first: Viewpoint, second: Viewpoint, direction: Heading) -> Bool {
  first.reach(direction) + second.reach(direction.opposite()) < 0
}

pub fn are_apart(first: Viewpoint, second: Viewpoint) -> Bool {
  headings.any(direction => is_parted(first, second, direction))
}

// Whether the wedge stays out of a circle on the ground.
pub fn Viewpoint.looks_past(self, center: Spot, radius: Int) -> Bool {
  headings.any(direction => @stops_short(center, radius, direction))
}

// Whether a straight wall, square to `direction`, would fit between the wedge and the circle.
pub fn Viewpoint.stops_short(self, center: Spot, radius: Int, direction: Heading) -> Bool {
  near_side = direction.ahead(center.east, center.north) - radius * heading_length
  @reach(direction) < near_side * fine_per_centimeter
}

pub spec fn extent(point: Point, direction: Heading) -> Int {
  point.east * direction.east + point.north * direction.north
}

pub proof fn stays_in_wedge(viewpoint: Viewpoint, mark: Mark, depth: Int, direction: Heading) {
  require mark.is_on_sheet(), 0 <= depth <= farthest_depth
  claim extent(viewpoint.point_at(mark, depth), direction) <= viewpoint.reach(direction)

  heading = viewpoint.heading
  forward = direction.east * heading.east + direction.north * heading.north
  sideways = direction.north * heading.east - direction.east * heading.north
  far_corner_is_farthest(forward, sideways, mark.across, depth)
}

proof fn far_corner_is_farthest(forward: Int, sideways: Int, across: Int, depth: Int) {
  require -sheet_half_width <= across <= sheet_half_width, 0 <= depth <= farthest_depth

  spec slope = sheet_distance * forward - across * sideways
  spec steepest = sheet_distance * forward + sheet_half_width * max(sideways, -sideways)
  claim depth * slope <= max(0, farthest_depth * steepest)
}

// A place as it's seen from above, which may lie between whole Points. Its `east` and `north` have
// yet to be divided by `parts`.
pub spec data Speck { east: Int, north: Int, parts: Int }

// A point may be listed many times, so this gives any fraction of the way between the points.
pub spec fn average(points: [Point]) -> Speck {
  Speck {
    east: points.sum(point => point.east),
    north: points.sum(point => point.north),
    parts: points.size,
  }
}

// Whether a speck is between a picture's left and right edges, by the usual rule of perspective,
// and no farther off than scraps can hang. Only such a speck could block the picture.
pub spec fn is_in_view(viewpoint: Viewpoint, speck: Speck) -> Bool {
  east = speck.east - viewpoint.spot.east * fine_per_centimeter * speck.parts
  north = speck.north - viewpoint.spot.north * fine_per_centimeter * speck.parts
  ahead = east * viewpoint.heading.east + north * viewpoint.heading.north
  right = east * viewpoint.heading.north - north * viewpoint.heading.east
  ahead <= farthest_depth * fine_per_centimeter * heading_length * speck.parts
    and -sheet_half_width * ahead <= right * sheet_distance <= sheet_half_width * ahead
}

pub spec fn is_within_reach(viewpoint: Viewpoint, speck: Speck, direction: Heading) -> Bool {
  speck.east * direction.east + speck.north * direction.north
    <= viewpoint.reach(direction) * speck.parts
}

pub proof fn view_is_within_reach(viewpoint: Viewpoint, speck: Speck, direction: Heading) {
  require speck.parts > 0, is_in_view(viewpoint, speck)
  claim is_within_reach(viewpoint, speck, direction)

  heading = viewpoint.heading
  east = speck.east - viewpoint.spot.east * fine_per_centimeter * speck.parts
  north = speck.north - viewpoint.spot.north * fine_per_centimeter * speck.parts
  ahead = east * heading.east + north * heading.north
  right = east * heading.north - north * heading.east
  forward = direction.east * heading.east + direction.north * heading.north
  sideways = direction.north * heading.east - direction.east * heading.north
  prove ahead * forward - right * sideways
    == heading_length * heading_length * (east * direction.east + north * direction.north)
  far_corner_bounds_view(
    forward,
    sideways,
    ahead,
    right,
    farthest_depth * fine_per_centimeter * heading_length * speck.parts,
  )
}

proof fn far_corner_bounds_view(forward: Int, sideways: Int, ahead: Int, right: Int, far: Int) {
  require ahead <= far,
    -sheet_half_width * ahead <= right * sheet_distance <= sheet_half_width * ahead

  spec steepest = sheet_distance * forward + sheet_half_width * max(sideways, -sideways)
  claim sheet_distance * (ahead * forward - right * sideways) <= far * max(0, steepest)
}

pub proof fn hangs_in_view(viewpoint: Viewpoint, mark: Mark, depth: Int) {
  require mark.is_on_sheet(), 0 <= depth <= farthest_depth
  claim is_in_view(viewpoint, average([viewpoint.point_at(mark, depth)]))
}

// A view has no dents, so whatever is between points in view is in view too.
pub proof fn average_is_in_view(viewpoint: Viewpoint, points: [Point]) {
  require every point in points { is_in_view(viewpoint, average([point])) }
  claim is_in_view(viewpoint, average(points))

  if points.size > 0 { average_is_in_view(viewpoint, points[1..]) }
}

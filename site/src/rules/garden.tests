import ./stamps { Stamp }

fn full_garden(seed: u16) -> Garden {
  grow(Secret { seed, clues: Stamp.all[..5].map(stamp => stamp.drawing()), message: "Prom? 💃" })
}

test "a picture's scraps are spread through the depth of its wedge" {
  for picture in full_garden(7).pictures {
    expect picture.scraps.size > 150
    near = picture.scraps.count(scrap => scrap.corners[0].depth < 625)
    expect picture.scraps.size / 3 < near < picture.scraps.size * 2 / 3
  }
}

// This looks through each viewpoint as a camera would, and knows nothing of wedges or walls.
test "whatever else is seen inside a picture's frame is behind all of its scraps" {
  garden = full_garden(u16(each(0..12)))
  for index, picture in garden.pictures {
    (spot, heading) = (garden.viewpoint(index).spot, garden.viewpoint(index).heading)
    deepest = picture.scraps.flat_map(scrap => scrap.corners).map(it => it.depth).max() else 0
    for other, stranger in garden.pictures {
      if other == index { continue }
      for corner in stranger.scraps.flat_map(scrap => scrap.corners) {
        point = garden.place_of(other, corner)
        east = F64(point.east) / 65_000.0 - F64(spot.east)
        north = F64(point.north) / 65_000.0 - F64(spot.north)
        ahead = (east * F64(heading.east) + north * F64(heading.north)) / 65.0
        right = (east * F64(heading.north) - north * F64(heading.east)) / 65.0
        expect right.abs() > 0.48 * ahead or ahead > F64(deepest)
      }
    }
  }
}

test "each clue's arrow points at the next viewpoint" {
  garden = full_garden(u16(each(0..12)))
  for index in 0..5 {
    (here, next) = (garden.viewpoint(index), garden.viewpoint(index + 1).spot)
    shaft = garden.pictures[index].sheet.traces.last() else panic("a clue ends with its arrow")
    (tail, tip) = (shaft.marks[0], shaft.marks[1])
    shown = F64(tip.across - tail.across).atan2(F64(tip.up - tail.up))
    facing = F64(here.heading.east).atan2(F64(here.heading.north))
    bearing = F64(next.east - here.spot.east).atan2(F64(next.north - here.spot.north))
    expect (facing + shown - bearing).cos() > 0.999
  }
}

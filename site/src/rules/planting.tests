test "grounds are a comfortable size, and can be entered" (seed: u16) {
  grounds = lay_out(seed, each(1, 6))
  expect grounds.radius <= 1900
  expect grounds.is_walkable(grounds.gate())
  expect grounds.features.size >= 8
}

test "another seed gives another garden" {
  expect lay_out(1, 4).viewpoints != lay_out(2, 4).viewpoints
}

test "a mark chooses a line's direction, and one with no letter takes none from its neighbors" {
  lines = lettering.set_lines("\u{200F}Sam\n💍?\n\u{200E}שרה\n12 結\n\u{1E900}")
  expect List.filled_by(5, index => direction_of(lines, index))
    == [some(:from_right), none, some(:from_left), some(:from_left), some(:from_right)]
}

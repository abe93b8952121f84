import test_tabs { BrowserTab, css, open_blank_tab, wait }
import ../driving { caption, open_maker, open_slowly, shared_secret }
import ../pixels { Screen }
import ../rules/lettering { set_lines }

with test_tabs

test "the preview opens on confetti, gathers it, and counts the scraps" {
  set_time_limit(180s)
  tab = open_slowly("/")
  expect tab.is_visible("The message, off its spot")
  wait(5s)
  expect tab.is_visible("The message, from its spot")
  expect tab.texts(css(".stop")) == ["1", "2", "3", "★"]
  scraps = grow(shared_secret(tab)).pictures.flat_map(picture => picture.scraps)
  expect tab.is_visible("{scraps.size.with_commas()} scraps hang in this garden")
}

// Which places in the room for "…" have ink.
fn ink_in_ellipsis(tab: BrowserTab) -> List<Bool> {
  wait(500ms)
  (screen, line) = (Screen(tab), set_lines("…")[0])
  List.filled_by(200, i => screen.has_ink_at(i % 25 * 4 - 50, line.up - i / 25 * 8))
}

test "a message of seven lines is shown as … in the preview" {
  set_time_limit(180s)
  tab = open_maker()
  tab.type("Your message", "…")
  (ellipsis, scrap_count) = (ink_in_ellipsis(tab), tab.texts(css("figcaption small")))
  expect ellipsis.has(true)
  tab.type("Your message", "1\n2\n3\n4\n5\n6")
  expect ink_in_ellipsis(tab) != ellipsis
  tab.type("Your message", "1\n2\n3\n4\n5\n6\n7")
  expect ink_in_ellipsis(tab) == ellipsis and tab.texts(css("figcaption small")) == scrap_count
}

test "on a device that asks for less motion, the preview stays on the message's spot" {
  set_time_limit(180s)
  tab = open_blank_tab()
  tab.set_frame_rate(2)
  tab.set_reduced_motion(true)
  tab.visit("/")
  always(() => caption(tab) == "The message, from its spot", () => wait(15s))
}

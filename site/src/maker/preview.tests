import test_tabs { BrowserTab, css, open_blank_tab, wait }
import ../driving { open_maker }
import ../pixels { Screen }
import ../rules/lettering { set_lines }

with test_tabs

fn caption(tab: BrowserTab) -> Text { tab.texts(css("figcaption strong")).join("") }

// Which places in the room for "…" have ink.
fn ink_in_ellipsis(tab: BrowserTab) -> List<Bool> {
  wait(500ms)
  (screen, line) = (Screen(tab), set_lines("…")[0])
  List.filled_by(200, i => screen.has_ink_at(i % 25 * 4 - 50, line.up - i / 25 * 8))
}

test "a message of seven lines is shown as … in the preview" {
  set_time_limit(180s)
  tab = open_maker()
  tab.type("Your message", "…")
  (ellipsis, scrap_count) = (ink_in_ellipsis(tab), tab.texts(css("figcaption small")))
  expect ellipsis.has(true)
  tab.type("Your message", "1\n2\n3\n4\n5\n6")
  expect ink_in_ellipsis(tab) != ellipsis
  tab.type("Your message", "1\n2\n3\n4\n5\n6\n7")
  expect ink_in_ellipsis(tab) == ellipsis and tab.texts(css("figcaption small")) == scrap_count
}

test "on a device that asks for less motion, the preview stays on the message's spot" {
  set_time_limit(180s)
  tab = open_blank_tab()
  tab.set_frame_rate(2)
  tab.set_reduced_motion(true)
  tab.visit("/")
  always(() => caption(tab) == "The message, from its spot", () => wait(15s))
}

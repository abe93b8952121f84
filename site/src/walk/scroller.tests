import test_tabs { BrowserTab, becomes_true, css }
import ../driving { be_led_to, enter }
import ../rules/secret { Secret }
import ../samples

with test_tabs

fn is_cut_off(tab: BrowserTab) -> Bool {
  (frame, last) = (tab.bounding_box(css(".frame")), tab.bounding_box(css(".guide p")))
  last.y + last.height > frame.y + frame.height + 2.0
}

fn expect_hint(tab: BrowserTab, has_more: Bool) {
  expect becomes_true(5s, () => is_cut_off(tab) == has_more)
  expect becomes_true(5s, () => (tab.count(css(".more")) == 1) == has_more)
}

test "the guide says that there's more just when there is, as its text or its window changes" {
  set_time_limit(180s)
  tab = enter(Secret { seed: 77, clues: [], message: "1\n2\n3\n4\n5\n6" })
  tab.resize(568, 320)
  expect_hint(tab, false)
  be_led_to(tab, "1 2 3 4 5 6")
  expect_hint(tab, true)
  tab.scroll_by(css(".frame"), 0.0, 500.0)
  expect_hint(tab, false)
  tab.scroll_by(css(".frame"), 0.0, -500.0)
  expect_hint(tab, true)
  tab.resize(400, 1000)
  expect_hint(tab, false)
}

test "the guide says that there's more when a clue's words push its directions out of sight" {
  set_time_limit(180s)
  tab = enter(samples.wordiest())
  tab.resize(568, 320)
  be_led_to(tab, "Clue 1 of 5")
  expect_hint(tab, true)
  tab.scroll_by(css(".frame"), 0.0, 500.0)
  expect_hint(tab, false)
}

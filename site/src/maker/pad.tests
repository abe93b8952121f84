import test_tabs { BoundingBox, BrowserTab, css, wait }
import ../samples { open_slowly }

with test_tabs

const blank_advice: List<Text> = ["Clue 4 is blank. Draw on it, give it words, or remove it."]

fn open_with_blank_clue(width: Int, height: Int) -> BrowserTab {
  tab = open_slowly("/")
  tab.resize(width, height)
  tab.click("Add a clue")
  tab
}

fn scroll(tab: BrowserTab, pixels: F64) {
  tab.scroll_by(css(".panel > footer"), 0.0, pixels)
  wait(500ms)
}

fn pad_box(tab: BrowserTab) -> BoundingBox { tab.bounding_box(css(".pad")) }

test "at the bottom of the page, two taps on one point of the screen make dots in one place" {
  set_time_limit(180s)
  (width, height) = each((320, 568), (390, 700), (1280, 800))
  tab = open_with_blank_clue(width, height)
  scroll(tab, 5000.0)
  before = pad_box(tab)
  tab.point_at(css(".pad"), 120.0, 120.0)
  for _ in 0..2 {
    tab.pointer_down()
    tab.pointer_up()
    expect pad_box(tab) == before
  }

  first = tab.attribute(css(".pad .ink:nth-last-child(2)"), "points")
  expect tab.attribute(css(".pad .ink:last-child"), "points") == first
  tab.click("Clear the pad")
  expect pad_box(tab) == before and tab.texts(css(".alert")) == blank_advice
  expect not tab.is_visible("Get the link") and not tab.is_visible("Try the walk")
  tab.click("Undo")
  expect pad_box(tab) == before and tab.is_visible("Get the link")
}

import test_tabs { BrowserTab, css }
import ../samples { open_slowly }

with test_tabs

const question = "Move in with me?"
const words_box = "Words for this clue"

// A small window is quicker to paint.
fn open_maker(browser: Str = "tab") -> BrowserTab {
  tab = open_slowly("/", browser: browser)
  tab.resize(820, 900)
  tab
}

fn draw_stroke(tab: BrowserTab) {
  tab.point_at(css(".pad"), 20.0, 20.0)
  tab.pointer_down()
  tab.point_at(css(".pad"), 100.0, 20.0)
  tab.pointer_up()
}

test "after drawing, Ctrl+Z takes back the stroke and then the words, and never the message" {
  set_time_limit(180s)
  (tab, held) = (open_maker(), each("ctrl", "meta"))
  cup = tab.count(css(".pad .ink"))
  tab.type("Your message", question)
  tab.type(words_box, "Our first flat")
  draw_stroke(tab)
  for (key, strokes, words) in [
    ("z", 0, "Our first flat"),
    ("z", 0, ""),
    ("z", 0, ""),
    ("shift+z", 0, "Our first flat"),
    ("shift+z", 1, "Our first flat"),
  ] {
    tab.press("{held}+{key}")
    expect (tab.count(css(".pad .ink")) - cup, tab.value(words_box)) == (strokes, words)
    expect tab.value("Your message") == question
  }

  tab.reload()
  expect tab.value("Your message") == question
  draw_stroke(tab)
  tab.click("Get the link")
  address = tab.value("Link to your garden")
  tab.press("{held}+z")
  expect tab.value("Link to your garden") == address
}

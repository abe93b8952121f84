// Both screens, in windows of many shapes.
import test_tabs { BoundingBox, BrowserTab, css }
import ./driving { be_led_to, be_led_to_message, open_as_draft, open_slowly, store_finds }
import ./pixels { Screen }
import ./rules/garden { grow }
import ./rules/link
import ./rules/secret { Clue, Dot, Drawing, Secret, Stroke }
import ./rules/sheet { Sheet }
import ./samples { proposal }

with test_tabs

const widths = [320, 390, 480, 568, 667, 768, 844, 1024, 1280]
const heights = [320, 390, 480, 568, 667, 800, 1024]

// Its clues reach each corner of the pad, and its message is as wide and as tall as any can be.
fn largest_secret() -> Secret {
  edge: List<(u8, u8)> = [(0, 0), (120, 0), (239, 0), (239, 120), (239, 239), (0, 239), (0, 120)]
  drawing = Drawing { strokes: [Stroke { paper: :fern, dots: edge.map(((x, y)) => Dot { x, y }) }] }
  long = "💍".repeat(18)
  Secret {
    seed: 7,
    clues: List.filled(5, Clue { drawing }),
    message: "{long}\n\n{"\n {long}".repeat(3)}",
  }
}

fn holds(outer: BoundingBox, inner: BoundingBox) -> Bool {
  outer.x <= inner.x
    and inner.x + inner.width <= outer.x + outer.width
    and outer.y <= inner.y
    and inner.y + inner.height <= outer.y + outer.height
}

// The picture is clear, and that isn't because the controls have been crushed or pushed away.
fn expect_clear_in_any_window(tab: BrowserTab, sheet: Sheet) {
  for width in widths {
    for height in heights {
      tab.resize(width, height)
      expect (width, height, Screen(tab).panels_over(sheet)) == (width, height, [])
      (canvas, panels) = (tab.bounding_box(css("canvas")), tab.bounding_boxes(css("canvas ~ *")))
      unusable = tab.bounding_boxes(css("canvas ~ * :is(a, button)")).filter(control => {
        min(control.width, control.height) < 20.0
          or not holds(canvas, control)
          or panels.count(panel => panel.overlaps(control)) > 1
          or not panels.any(panel => holds(panel, control))
      })

      expect (width, height, unusable) == (width, height, [])
    }
  }
}

test "in a window of any shape, nothing covers a picture in the preview" {
  set_time_limit(360s)
  tab = open_as_draft(largest_secret())
  pictures = grow(largest_secret()).pictures
  expect_clear_in_any_window(tab, pictures[5].sheet)
  tab.click("Clue 1")
  expect_clear_in_any_window(tab, pictures[0].sheet)
}

test "in a window of any shape, nothing covers a picture on a walk" {
  set_time_limit(360s)
  tab = open_as_draft(largest_secret())
  pictures = grow(largest_secret()).pictures
  for control in ["Try the walk", "Step into the garden"] { tab.click(control) }
  for clue in 1..=5 { be_led_to(tab, "Clue {clue} of 5") }
  expect_clear_in_any_window(tab, Sheet { traces: pictures.flat_map(it => it.sheet.traces) })
  be_led_to_message(tab)
  expect_clear_in_any_window(tab, pictures[5].sheet)
}

test "in a window of any shape, the tray has room for Edit this garden" {
  set_time_limit(360s)
  tab = open_slowly("/")
  store_finds(tab, largest_secret(), 6)
  tab.visit("/#{link.encode(largest_secret())}")
  tab.click("Carry on")
  expect tab.is_visible("Edit this garden")
  pictures = grow(largest_secret()).pictures
  all = Sheet { ..pictures[5].sheet, traces: pictures.flat_map(it => it.sheet.traces) }
  expect_clear_in_any_window(tab, all)
}

test "in a window of any shape, nothing covers a clue's words, with a drawing or without" {
  set_time_limit(360s)
  var secret = samples.wordiest()
  secret.clues[0] = Clue { words: "💍".repeat(40) }
  pictures = grow(secret).pictures[..5]
  all = Sheet {
    traces: pictures.flat_map(it => it.sheet.traces),
    lines: pictures.flat_map(it => it.sheet.lines),
  }

  tab = open_as_draft(secret)
  if each(true, false) {
    tab.click("Clue 1")
  } else {
    for control in ["Try the walk", "Step into the garden"] { tab.click(control) }
    be_led_to(tab, "Clue 1 of 5")
  }

  expect_clear_in_any_window(tab, all)
}

test "in a window of any shape, the welcome shows the longest names whole, and its buttons" {
  set_time_limit(360s)
  name = each("W".repeat(24), "💍".repeat(24), "W".repeat(7))
  secret = Secret { ..proposal(), to: name, from: name }
  tab = open_slowly("/")
  store_finds(tab, secret, 1)
  tab.resize(320, 320)
  tab.visit("/#{link.encode(secret)}")
  for width in widths {
    for height in heights {
      tab.resize(width, height)
      (window, dialog) = (tab.bounding_box(css("canvas")), tab.bounding_box(css("dialog")))
      parts = tab.bounding_boxes(css("dialog :is(bdi, button)"))
      choices = tab.bounding_box(css(".choices"))
      is_whole =
        parts.size == 4 and holds(window, dialog) and parts.all(part => holds(dialog, part))
      expect (width, height, is_whole) == (width, height, true)
      expect (width, height, tab.bounding_box(css("h1")).overlaps(choices))
        == (width, height, false)
    }
  }
}

// A finger can land a little outside a button.
fn with_slack(box: BoundingBox) -> BoundingBox {
  BoundingBox { x: box.x - 8.0, y: box.y - 8.0, width: box.width + 16.0, height: box.height + 16.0 }
}

test "in a window of any shape, no control takes the place of Lead me there" {
  set_time_limit(360s)
  (message, has_touch) = each(("?", true), (largest_secret().message, false))
  tab = test_tabs.open_blank_tab()
  if has_touch { tab.add_touch_screen() }
  tab.set_frame_rate(2)
  tab.visit("/#{link.encode(Secret { seed: 7, clues: [], message })}")
  tab.click("Step into the garden")
  var places = List<(Int, Int, BoundingBox)>()
  for width in widths {
    for height in heights {
      tab.resize(width, height)
      places.push((width, height, with_slack(tab.bounding_box("Lead me there"))))
    }
  }

  tab.click("Lead me there")
  expect test_tabs.becomes_true(25s, () => tab.is_visible("Hide a message of your own"))
  for (width, height, place) in places {
    tab.resize(width, height)
    in_its_place = tab.bounding_boxes(css("a, button")).filter(it => it.overlaps(place))
    expect (width, height, in_its_place) == (width, height, [])
  }
}

import test_tabs { BrowserTab, css }
import ../driving { open_maker, stored_draft, words_box }

with test_tabs

const question = "Move in with me?"

fn draw_stroke(tab: BrowserTab) {
  tab.point_at(css(".pad"), 20.0, 20.0)
  tab.pointer_down()
  tab.point_at(css(".pad"), 100.0, 20.0)
  tab.pointer_up()
}

test "after drawing, Ctrl+Z takes back the stroke and then the words, and never the message" {
  set_time_limit(180s)
  (tab, held) = (open_maker(), each("ctrl", "meta"))
  cup = tab.count(css(".pad .ink"))
  tab.type("Your message", question)
  tab.type(words_box, "Our first flat")
  draw_stroke(tab)
  for (key, strokes, words) in [
    ("z", 0, "Our first flat"),
    ("z", 0, ""),
    ("z", 0, ""),
    ("shift+z", 0, "Our first flat"),
    ("shift+z", 1, "Our first flat"),
  ] {
    tab.press("{held}+{key}")
    expect (tab.count(css(".pad .ink")) - cup, tab.value(words_box)) == (strokes, words)
    expect tab.value("Your message") == question
  }

  tab.reload()
  expect tab.value("Your message") == question
  draw_stroke(tab)
  tab.click("Get the link")
  address = tab.value("Link to your garden")
  tab.press("{held}+z")
  expect tab.value("Link to your garden") == address
}

fn type_everywhere(tab: BrowserTab) {
  for (box, text) in [(words_box, "Hi"), ("To", "Al"), ("From", "Jo"), ("Your message", "Tea?")] {
    tab.type(box, text)
  }
}

fn message_and_names(tab: BrowserTab) -> List<Text> {
  [tab.value("Your message"), tab.value("To"), tab.value("From")]
}

// The chosen clue, what's in the row, and what the preview and the buttons say.
fn clues_shown(tab: BrowserTab) -> Text {
  chosen = tab.name_of(css(".clue[aria-pressed='true']"))
  "{chosen} of {tab.count(css(".clue"))}: {tab.value(words_box)}, {tab.count(css(".pad .ink"))} of "
    + "{tab.count(css(".clue .ink"))} strokes. {tab.texts(css("figcaption strong")).join("")} "
    + "{tab.is_enabled("Undo")} {tab.is_enabled("Redo")}"
}

type Leaving = by_mouse | by_finger | by_pressing(Text)

fn leave_the_boxes(tab: BrowserTab, leaving: Leaving) {
  match leaving {
    :by_mouse => draw_stroke(tab)
    :by_finger => {
      tab.finger_down(css(".pad"), 20.0, 20.0)
      tab.finger_move(css(".pad"), 100.0, 20.0)
      tab.finger_up()
    }
    :by_pressing(target) => tab.click(target)
  }
}

const ways_of_leaving: List<Leaving> = [
  :by_mouse,
  :by_finger,
  :by_pressing("Star"),
  :by_pressing("Add a clue"),
  :by_pressing("Remove this clue"),
  :by_pressing("Undo"),
  :by_pressing("Replant"),
  :by_pressing("Fern"),
]

test "however the boxes were left, the keys do just what Undo and Redo do, to the end and past it" {
  set_time_limit(180s)
  (by_key, by_button) = (open_maker(), open_maker("other"))
  leaving = each(ways_of_leaving)
  for tab in [by_key, by_button] {
    type_everywhere(tab)
    leave_the_boxes(tab, leaving)
  }

  for (key, button) in [("ctrl+z", "Undo"), ("ctrl+shift+z", "Redo")] {
    for _ in 0..3 {
      by_key.press(key)
      if by_button.is_enabled(button) { by_button.click(button) }
      expect clues_shown(by_key) == clues_shown(by_button)
      expect message_and_names(by_key) == ["Tea?", "Al", "Jo"]
    }
  }
}

test "outside the boxes, no other key of the browser's own redo changes the message" {
  set_time_limit(180s)
  tab = open_maker()
  tab.press_in("Your message", "x")
  tab.press("ctrl+z")
  expect tab.value("Your message") == "Will you marry me?"
  tab.click("Fern")
  tab.press("ctrl+y")
  expect tab.value("Your message") == "Will you marry me?"

  tab.press_in("Your message", "ctrl+shift+z")
  expect tab.value("Your message").has('x')
}

test "wherever the focus is in a dialog, the keys change nothing, then or once it has closed" {
  set_time_limit(180s)
  (opener, closer) = each(("Get the link", "Done"), ("Forget this garden", "Cancel"))
  tab = open_maker()
  type_everywhere(tab)
  for control in ["Star", "Heart", "Undo", opener] { tab.click(control) }
  saved = stored_draft(tab)
  for _ in 0..4 {
    for key in ["ctrl+z", "ctrl+shift+z", "meta+z"] {
      tab.press(key)
      expect stored_draft(tab) == saved
    }

    tab.press("tab")
  }

  tab.click(closer)
  expect stored_draft(tab) == saved and message_and_names(tab) == ["Tea?", "Al", "Jo"]
  expect tab.value(words_box) == "Hi" and tab.is_enabled("Undo") and tab.is_enabled("Redo")
}

test "inside a box, the keys undo its typing and leave the drawing" {
  set_time_limit(180s)
  (tab, box) = (open_maker(), each("Your message", "To", "From", words_box))
  draw_stroke(tab)
  (before, strokes) = (tab.value(box), tab.count(css(".pad .ink")))
  tab.press_in(box, "x")
  typed = tab.value(box)
  for (key, text) in [("ctrl+z", before), ("ctrl+z", before), ("ctrl+shift+z", typed)] {
    tab.press(key)
    expect tab.value(box) == text and tab.count(css(".pad .ink")) == strokes
  }
}

import test_tabs { BrowserTab, TabStorageArea, css }
import ../driving {
  as_stored, be_led_to, code_after_hash, forget_garden, open_maker, shared_secret, store_as_draft,
  words_box,
}
import ../rules/secret { Clue }
import ../samples

with test_tabs

const question = "Marry me, Sam?"
const boxes: List<Text> = ["To", "From", words_box]

fn expect_forgotten(tab: BrowserTab) {
  expect tab.value("Your message") == "Will you marry me?" and tab.count(css(".clue")) == 3
  expect boxes.all(box => tab.value(box) == "")
  expect tab.is_disabled("Undo") and tab.is_disabled("Redo")
  expect TabStorageArea.all.flat_map(area => tab.stored_keys(area)) == []
}

test "a garden is forgotten once that's confirmed, and its link still works" {
  set_time_limit(180s)
  (tab, second) = (open_maker(), open_maker())
  tab.type("Your message", question)
  for control in [
    "Add a clue", css(".pad"), "Star", "Undo", "Get the link", "Copy the link", "Done",
  ] {
    tab.click(control)
  }

  before = shared_secret(tab)
  for control in ["Try the walk", "Step into the garden"] { tab.click(control) }
  be_led_to(tab, "Clue 1 of 4")
  for control in ["Back to editing", "Forget this garden"] { tab.click(control) }
  expect tab.has_text(css("dialog"), "still work") and tab.has_text(css("dialog"), "history")
  tab.click("Cancel")
  expect shared_secret(tab) == before and second.value("Your message") == question
  expect tab.is_enabled("Undo") and tab.is_enabled("Redo")

  forget_garden(tab)
  for it in [tab, second] {
    expect_forgotten(it)
    it.reload()
    expect_forgotten(it)
  }

  sent = code_after_hash(tab.copied() else "")
  tab.visit("/#{sent}")
  tab.click("Step into the garden")
  expect link.decode(sent) == before and not tab.is_visible("Back to editing")
  tab.visit("/")
  expect_forgotten(tab)
}

test "nothing that's done in any tab brings a forgotten garden back" {
  set_time_limit(180s)
  tabs = [open_maker(), open_maker()]
  for tab in tabs {
    for control in ["Add a clue", "Star", "Heart", "Undo"] { tab.click(control) }

    // The box has an undo of its own, which holds what was deleted.
    tab.type("Your message", question)
    for key in ["ctrl+a", "backspace"] { tab.press_in("Your message", key) }
  }

  forget_garden(tabs[0])
  tab = tabs[each(0, 1)]
  for key in ["ctrl+z", "ctrl+z", "ctrl+shift+z", "ctrl+shift+z"] {
    tab.press_in("Your message", key)
    expect_forgotten(tab)
  }

  tab.click("Replant")
  for it in tabs {
    kept = shared_secret(it)
    expect kept.message == "Will you marry me?"
    expect kept.clues == [Stamp.cup, Stamp.boat, Stamp.ring].map(stamp => stamp.clue())
  }
}

test "a garden is forgotten by a tab that's showing its link, or is on its walk" {
  set_time_limit(180s)
  (tab, sharing, walking) = (open_maker(), open_maker(), open_maker())
  tab.type("Your message", question)
  sharing.click("Get the link")
  walking.click("Try the walk")
  forget_garden(tab)
  walking.back()
  for it in [sharing, walking] {
    expect it.count(css("dialog")) == 0
    expect_forgotten(it)
  }
}

test "a garden is forgotten by a tab that slept through it" {
  set_time_limit(180s)
  tab = open_maker()
  tab.type("Your message", question)
  tab.hide()
  store_as_draft(tab, none, is_heard: false)
  tab.show()
  expect_forgotten(tab)
}

test "a garden is forgotten even if storage is full, and so is a copy that couldn't be read" {
  set_time_limit(180s)
  tab = open_maker()
  if each(true, false) {
    store_as_draft(tab, "\"{samples.question_code}")
    tab.click("Replant")
    expect tab.stored_keys(:local).size == 2
  }

  tab.set_storage_full(true)
  tab.type("Your message", question)
  forget_garden(tab)
  expect_forgotten(tab)
}

test "a garden isn't forgotten just because another tab saves something unreadable" {
  set_time_limit(180s)
  tab = open_maker()
  tab.type("Your message", question)
  for junk in ["\{", as_stored("AQ"), as_stored("")] {
    store_as_draft(tab, junk)
    expect tab.value("Your message") == question
  }
}

test "a garden that couldn't be saved isn't forgotten when its tab is shown again" {
  set_time_limit(180s)
  tab = open_maker()
  if each(true, false) { tab.click("Replant") }
  tab.set_storage_full(true)
  tab.type("Your message", question)
  tab.hide()
  tab.show()
  expect tab.value("Your message") == question
}

test "a forgotten garden can't be undone in a tab that slept until the next one was begun" {
  set_time_limit(180s)
  tab = open_maker()
  tab.type("Your message", question)
  if each(true, false) {
    for key in ["ctrl+a", "backspace"] { tab.press_in("Your message", key) }
  }

  tab.hide()
  store_as_draft(tab, as_stored(samples.question_code), is_heard: false)
  tab.show()
  for key in ["ctrl+z", "ctrl+z", "ctrl+shift+z", "ctrl+shift+z"] {
    tab.press_in("Your message", key)
    expect tab.value("Your message") == "Will you marry me?"
  }
}

test "names and words are forgotten in every tab, and no box's own undo brings them back" {
  set_time_limit(180s)
  (tab, second) = (open_maker(), open_maker())
  is_deleted = each(false, true)
  for it in [second, tab] {
    for box in boxes {
      it.type(box, "Sam")
      if is_deleted {
        for key in ["ctrl+a", "backspace"] { it.press_in(box, key) }
      }
    }
  }

  forget_garden(each(tab, second))
  for it in [tab, second] {
    for box in boxes {
      for key in ["ctrl+z", "ctrl+z", "ctrl+shift+z"] {
        it.press_in(box, key)
        expect it.value(box) == ""
      }
    }

    expect_forgotten(it)
  }
}

test "a walk with words in it is forgotten with its draft" {
  set_time_limit(180s)
  tab = open_maker()
  for (box, text) in [("To", " "), ("From", "Jo"), (words_box, "Hi")] { tab.type(box, text) }

  for control in ["Try the walk", "Step into the garden"] { tab.click(control) }
  be_led_to(tab, "Clue 1 of 3")
  tab.click("Back to editing")
  forget_garden(tab)
  expect_forgotten(tab)
}

test "another tab's edit ends a run of typing, so that Undo can't erase that edit" {
  set_time_limit(180s)
  (tab, second) = (open_maker(), open_maker())
  tab.type(words_box, "One")
  second.click("Star")
  expect tab.is_disabled("Undo") and tab.value(words_box) == "One"
  tab.press_in(words_box, "s")
  tab.click("Undo")
  expect shared_secret(second).clues[0] == Clue { ..Stamp.star.clue(), words: "One" }
}

import test_tabs { BrowserTab, TabStorageArea, css }
import ../samples { be_led_to, open_slowly, shared_secret }

with test_tabs

const question = "Marry me, Sam?"

// A small window is quicker to paint.
fn open_maker() -> BrowserTab {
  tab = open_slowly("/")
  tab.resize(820, 800)
  tab
}

fn forget_garden(tab: BrowserTab) {
  for control in ["Forget this garden", "Forget it"] { tab.click(control) }
}

fn expect_forgotten(tab: BrowserTab) {
  expect tab.value("Your message") == "Will you marry me?" and tab.count(css(".clue")) == 3
  expect tab.is_disabled("Undo") and tab.is_disabled("Redo")
  expect TabStorageArea.all.flat_map(area => tab.stored_keys(area)) == []
}

test "a garden is forgotten once that's confirmed, and its link still works" {
  set_time_limit(180s)
  (tab, second) = (open_maker(), open_maker())
  tab.type("Your message", question)
  for control in [
    "Add a clue", css(".pad"), "Star", "Undo", "Get the link", "Copy the link", "Done",
  ] {
    tab.click(control)
  }

  before = shared_secret(tab)
  for control in ["Try the walk", "Step into the garden"] { tab.click(control) }
  be_led_to(tab, "Clue 1 of 4")
  for control in ["Back to editing", "Forget this garden"] { tab.click(control) }
  expect tab.has_text(css("dialog"), "still work") and tab.has_text(css("dialog"), "history")
  tab.click("Cancel")
  expect shared_secret(tab) == before and second.value("Your message") == question
  expect tab.is_enabled("Undo") and tab.is_enabled("Redo")

  forget_garden(tab)
  for it in [tab, second] {
    expect_forgotten(it)
    it.reload()
    expect_forgotten(it)
  }

  sent = (tab.copied() else "").cut('#').1 else ""
  tab.visit("/#{sent}")
  tab.click("Step into the garden")
  expect link.decode(sent) == before and not tab.is_visible("Back to editing")
  tab.visit("/")
  expect_forgotten(tab)
}

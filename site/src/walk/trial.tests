// Handing over the browser that a garden was made in.
import test_tabs { BrowserTab, css, wait }
import ../samples { be_led_to, open_slowly }

with test_tabs

const question = "Move in?"

// A small window is quicker to paint.
fn open_small(address: Str) -> BrowserTab {
  tab = open_slowly(address)
  tab.resize(400, 600)
  tab
}

fn address_of_garden(tab: BrowserTab) -> Text {
  tab.click("Get the link")
  code = tab.value("Link to your garden").cut('#').1 else ""
  tab.click("Done")
  "/#{code}"
}

fn pencils(tab: BrowserTab) -> List<Text> {
  labels: List<Text> = ["Back to editing", "Edit this garden"]
  labels.filter(label => tab.count(label) > 0)
}

test "in a new tab, the sender's own link has no pencil until its message is found" {
  set_time_limit(180s)
  maker = open_small("/")
  maker.type("Your message", question)
  tab = open_small(address_of_garden(maker))
  tab.click("Step into the garden")
  for title in ["Clue 1 of 3", "Clue 2 of 3", "Clue 3 of 3", question] {
    expect pencils(tab) == []
    be_led_to(tab, title)
  }

  expect pencils(tab) == ["Back to editing"]
  tab.click("Back to editing")
  expect tab.count(css("dialog")) == 0 and tab.value("Your message") == question
}

test "Try the walk has Back to editing at the gate, but a pasted link or a reload doesn't" {
  set_time_limit(180s)
  tab = open_small("/")
  tab.type("Your message", question)
  address = address_of_garden(tab)
  for control in ["Try the walk", "Step into the garden", "Back to editing"] { tab.click(control) }
  tab.visit(address)
  tab.click("Step into the garden")
  expect pencils(tab) == []

  tab.visit("/")
  tab.click("Try the walk")
  tab.reload()
  tab.click("Step into the garden")
  expect pencils(tab) == []
}

// Handing over the browser that a garden was made in.
import test_tabs { BrowserTab, css }
import ../driving { be_led_to, heading, open_small, shared_code, shared_secret, store_finds }
import ../samples

with test_tabs

const question = "Move in?"

fn pencils(tab: BrowserTab) -> List<Text> {
  labels: List<Text> = ["Back to editing", "Edit this garden"]
  labels.filter(label => tab.count(label) > 0)
}

test "in a new tab, the sender's own link has no pencil until its message is found" {
  set_time_limit(180s)
  maker = open_small("/")
  maker.type("Your message", question)
  tab = open_small("/#{shared_code(maker)}")
  tab.click("Step into the garden")
  for title in ["Clue 1 of 3", "Clue 2 of 3", "Clue 3 of 3", question] {
    expect pencils(tab) == []
    be_led_to(tab, title)
  }

  expect pencils(tab) == ["Back to editing"]
  tab.click("Back to editing")
  expect tab.count(css("dialog")) == 0 and tab.value("Your message") == question
}

test "Try the walk has Back to editing at the gate, but a pasted link or a reload doesn't" {
  set_time_limit(180s)
  tab = open_small("/")
  tab.type("Your message", question)
  address = "/#{shared_code(tab)}"
  for control in ["Try the walk", "Step into the garden", "Back to editing"] { tab.click(control) }
  tab.visit(address)
  tab.click("Step into the garden")
  expect pencils(tab) == []

  tab.visit("/")
  tab.click("Try the walk")
  tab.reload()
  tab.click("Step into the garden")
  expect pencils(tab) == []
}

type Arrival =
  | try_the_walk
  | reload
  | paste
  | paste_in_a_sentence
  | back_and_forward
  | back_from_editing
  | back_from_another_garden

// Each of these goes from the garden at `address` to that same garden.
fn arrive(tab: BrowserTab, address: Str, arrival: Arrival) {
  match arrival {
    :try_the_walk => {
      tab.visit("/#")
      tab.click("Try the walk")
    }
    :reload => tab.reload()
    :paste => tab.visit(address)
    :paste_in_a_sentence => tab.visit("{address}).")
    :back_and_forward => {
      tab.back()
      tab.forward()
    }
    :back_from_editing => {
      tab.visit("/#")
      tab.back()
    }
    :back_from_another_garden => {
      tab.visit("/#{samples.question_code}")
      tab.back()
    }
  }
}

// Enters the garden, and uses each control that Tab reaches, whatever it's called. No time passes,
// so nothing more is found.
fn can_skip_to_message(tab: BrowserTab) -> Bool {
  if tab.count(css("dialog")) > 0 { tab.press("enter") }
  for _ in 0..=tab.count(css("a, button")) {
    for key in ["tab", "enter"] { tab.press(key) }
    if tab.count(css("textarea")) > 0 or tab.screen().contains(question) { return true }
  }

  false
}

test "whatever went before, only Try the walk has a control that gives the message away early" {
  set_time_limit(360s)
  (earlier, tab) = (each(Arrival.all), open_small("/"))
  tab.type("Your message", question)
  for _ in 0..2 { tab.click("Remove this clue") }  // A smaller garden is quicker to grow.
  address = "/#{shared_code(tab)}"
  for latest in Arrival.all {
    for arrival in [:try_the_walk, earlier, latest] { arrive(tab, address, arrival) }
    expect (latest, can_skip_to_message(tab)) == (latest, latest == :try_the_walk)
  }
}

test "with every clue found, there's still no way to skip to the sender's own message" {
  set_time_limit(180s)
  tab = open_small("/")
  tab.type("Your message", question)
  store_finds(tab, shared_secret(tab), 3)
  tab.visit("/#{shared_code(tab)}")
  expect not can_skip_to_message(tab) and heading(tab) == "Clue 3 of 3"
}

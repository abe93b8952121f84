// Coming back to a garden.
import test_tabs { BrowserTab, css, wait }
import ../driving {
  be_led_to, dialog_buttons, enter, heading, open_slowly, place_on_map, shared_secret,
}
import ../pixels { Screen }
import ../rules/garden { grow }
import ../rules/link
import ../rules/stamps { Stamp }
import ../samples { proposal }

with test_tabs

fn three_clues() -> Secret {
  Secret { ..proposal(), clues: proposal().clues + [Stamp.cup.clue()] }
}

// Nothing has been found, and the visitor is at the gate, facing in.
fn expect_at_gate(tab: BrowserTab, secret: Secret) {
  wait(500ms)
  gate = grow(secret).grounds.gate()
  expect place_on_map(tab) == "translate(0 {-gate.north}) rotate(0)"
  expect tab.count(css(".unfound")) == secret.clues.size + 1
}

fn expect_fresh_start(tab: BrowserTab, secret: Secret) {
  expect dialog_buttons(tab) == ["Step into the garden"]
  tab.click("Step into the garden")
  expect_at_gate(tab, secret)
}

test "after a reload, a visitor can carry on or start again" {
  set_time_limit(180s)
  tab = enter(three_clues())
  for clue in 1..=2 { be_led_to(tab, "Clue {clue} of 3") }
  tab.reload()
  expect dialog_buttons(tab) == ["Carry on", "Start again"] and tab.is_focused("Carry on")
  tab.click("Carry on")
  wait(1500ms)
  expect heading(tab) == "Clue 2 of 3"
  expect tab.count(css("button.find")) == 2 and tab.count(css(".unfound")) == 2
  (screen, sheet) = (Screen(tab), grow(three_clues()).pictures[1].sheet)
  expect sheet.traces.all(line => line.marks.all(mark => screen.has_ink_at(mark.across, mark.up)))

  tab.reload()
  tab.click("Start again")
  expect_at_gate(tab, three_clues())
  tab.reload()
  expect_fresh_start(tab, three_clues())
}

test "after Back, a visitor can carry on, but not in a garden with another message" {
  set_time_limit(180s)
  tab = open_slowly("/#{samples.question_code}")
  tab.click("Step into the garden")
  be_led_to(tab, "Will you marry me?")
  tab.click("Hide a message of your own")
  tab.back()
  tab.click("Carry on")
  expect heading(tab) == "Will you marry me?"
  tab.visit("/#{samples.signed_code}")
  expect_fresh_start(tab, Secret { seed: 77, clues: [], message: "Marry me\nSam" })
}

// A small window is quicker to paint.
fn find_first_clue() -> BrowserTab {
  tab = enter(proposal())
  tab.resize(400, 600)
  be_led_to(tab, "Clue 1 of 2")
  tab
}

test "after each find, a visitor can carry on just where they were, even by Escape" {
  set_time_limit(180s)
  tab = enter(proposal())
  tab.resize(400, 600)
  for title in ["Clue 1 of 2", "Clue 2 of 2", "Zoë, marry me? 💍"] {
    be_led_to(tab, title)
    before = (place_on_map(tab), tab.screen())
    tab.scroll_by(css("canvas"), 0.0, 500.0)
    for key in ["enter", "escape"] {
      tab.reload()
      expect not tab.screen().contains("marry")
      tab.press(key)
      wait(1s)
      expect (place_on_map(tab), tab.screen()) == before
    }
  }

  tab.visit("/")
  tab.visit("/#{link.encode(proposal())}).")
  expect dialog_buttons(tab) == ["Carry on", "Start again"]
}

test "nobody can carry on in a garden that differs in anything, or in another tab" {
  set_time_limit(180s)
  (tab, same) = (find_first_clue(), proposal())
  var moved = proposal(), recolored = proposal()
  moved.clues[1].drawing.strokes[0].dots[0].x = 1
  recolored.clues[1].drawing.strokes[0].paper = :iris
  for other in [
    Secret { ..same, seed: 15 },
    Secret { ..same, message: "{same.message} " },
    Secret { ..same, clues: same.clues.reversed() },
    three_clues(),
    moved,
    recolored,
  ] {
    tab.visit("/#{link.encode(other)}")
    expect_fresh_start(tab, other)
  }

  expect_fresh_start(open_slowly("/#{link.encode(same)}"), same)
  tab.visit("/#{link.encode(same)}")
  expect dialog_buttons(tab) == ["Carry on", "Start again"]
}

test "two tabs in one garden each carry on with their own finds" {
  set_time_limit(180s)
  (first, second) = (find_first_clue(), find_first_clue())
  be_led_to(second, "Clue 2 of 2")
  for tab in [first, second] {
    tab.reload()
    tab.click("Carry on")
  }

  expect heading(first) == "Clue 1 of 2" and heading(second) == "Clue 2 of 2"
}

test "a sender can carry on after a reload, but each Try the walk starts at the gate" {
  set_time_limit(180s)
  tab = open_slowly("/")
  tab.resize(400, 600)
  secret = shared_secret(tab)
  for _ in 0..2 {
    tab.click("Try the walk")
    expect_fresh_start(tab, secret)
    be_led_to(tab, "Clue 1 of 3")
    tab.reload()
    tab.click("Carry on")
    tab.back()
  }
}

test "with nothing readable to carry on from, the walk works from the gate" {
  set_time_limit(180s)
  tab = find_first_clue()
  saved = tab.stored_keys(:session).map(key => (key, tab.stored(:session, key) else ""))
  expect not saved.is_empty()
  for junk in ["", "1", "99", "-1", "\{", "null"] {
    for (key, text) in saved {
      tab.store(:session, key, "{junk}{text.first_bytes(junk.size - 1)}")
    }

    tab.reload()
    expect_fresh_start(tab, proposal())
  }

  tab.set_storage_full(true)
  be_led_to(tab, "Clue 1 of 2")
  expect tab.texts(test_tabs.role(:alert)).all(text => text.is_empty())
  tab.reload()
  expect_fresh_start(tab, proposal())
}

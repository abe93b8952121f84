// In this garden the gate is at (0, -1100), and the viewpoints are at (272, -109), (-229, 651)
// and (949, -488). The figures below were worked out from those by hand.
import test_tabs { BrowserTab, becomes_true, css, wait }
import ../driving {
  advice, be_led_to, enter, heading, open_slowly, open_small, place_on_map, shared_secret,
}
import ../pixels { Screen, ink_along }
import ../rules/garden { grow }
import ../rules/link
import ../rules/secret { Clue }
import ../rules/stamps { Stamp }
import ../samples { proposal }

with test_tabs

test "a visitor finds each clue, and only then the message" {
  set_time_limit(180s)
  tab = enter(proposal())
  expect ink_along(tab, 419.0, 520.0, 760.0) < 5
  be_led_to(tab, "Clue 1 of 2")
  expect advice(tab) == "Follow its arrow: 13 paces ahead and to your left."

  // The floor of the house is whole, and there's no ink in its attic.
  expect ink_along(tab, 419.0, 520.0, 760.0) == 20 and ink_along(tab, 220.0, 520.0, 760.0) == 0
  be_led_to(tab, "Clue 2 of 2")
  expect advice(tab) == "Follow its arrow: 23 paces ahead and to your left."
  expect not tab.screen().contains("marry")
  be_led_to(tab, "Zoë, marry me? 💍")
  expect tab.screen().contains("marry") and not tab.is_visible("Lead me there")
}

test "the last viewpoint shows each line of the message, in order" {
  set_time_limit(180s)
  tab = enter(Secret { seed: 2, clues: [], message: "███\n. ." })
  be_led_to(tab, "███ . .")
  expect ink_along(tab, 258.0, 560.0, 720.0) >= 18 and ink_along(tab, 403.0, 560.0, 720.0) == 0
}

test "tapping the lawn near a viewpoint walks there, and settles on it" {
  set_time_limit(180s)
  tab = enter(proposal())
  tab.finger_down(css("canvas"), 780.0, 580.0)
  tab.finger_up()
  expect becomes_true(15s, () => heading(tab) == "Clue 1 of 2")
}

test "the arrow keys walk and turn, for as long as they're held" {
  set_time_limit(180s)
  tab = enter(proposal())
  expect heading(tab) == "Cool"
  for key in ["up", "left"] {
    tab.key_down(key)
    wait(1s)
    tab.key_up(key)
  }

  wait(2s)
  expect heading(tab) == "Warm" and advice(tab) == "The spot is somewhere behind you, to the right."
}

test "a drag turns the view, and one that's interrupted doesn't hold the walker still" {
  set_time_limit(180s)
  tab = enter(proposal())
  tab.finger_down(css("canvas"), 1200.0, 400.0)
  tab.finger_move(css("canvas"), 200.0, 400.0)
  tab.cancel_touch()
  expect advice(tab) == "The spot is a good way off, to your left."
  be_led_to(tab, "Clue 1 of 2")
}

test "the chimes can be turned off" {
  set_time_limit(180s)
  tab = enter(proposal())
  expect tab.attribute("Chimes", "aria-pressed") == "true"
  tab.click("Chimes")
  expect tab.attribute("Chimes", "aria-pressed") == "false"
}

test "the map and the tray show only what's been found, and the tray leads back" {
  set_time_limit(180s)
  tab = enter(proposal())
  expect tab.count(css(".stop")) == 0 and tab.count(css("nav .ink")) == 0
  be_led_to(tab, "Clue 1 of 2")
  expect tab.texts(css(".stop")) == ["1"] and tab.count(css("nav .ink")) == 4
  expect tab.attribute(css(".stop"), "transform") == "translate(272 109)"

  tab.scroll_by(css("canvas"), 0.0, 250.0)
  wait(500ms)
  expect place_on_map(tab) == "translate(272 209) rotate(0)"
  tab.click("Go back to clue 1")
  expect becomes_true(10s, () => heading(tab) == "Clue 1 of 2")
  expect tab.texts(css(".stop")) == ["1"]
}

test "on a phone held sideways, the tray doesn't hide the top of a clue" {
  set_time_limit(180s)
  secret = Secret { ..proposal(), clues: List.filled(5, Stamp.cup.clue()) }
  tab = enter(secret)
  tab.resize(568, 320)
  be_led_to(tab, "Clue 1 of 5")
  expect Screen(tab).panels_over(grow(secret).pictures[0].sheet) == []
}

test "the ring on the spot shows once it's near" {
  set_time_limit(180s)
  tab = enter(proposal())

  // From the gate the spot is green and not gold, though passing fireflies change its brightness.
  from_gate = tab.color_at(css("canvas"), 791.0, 576.0)
  expect from_gate.g > from_gate.r

  // This walks to (0, -500), from where the left footprint is 259 cm across and 400 cm ahead.
  tab.scroll_by(css("canvas"), 0.0, -1500.0)
  wait(500ms)
  expect heading(tab) == "Very warm" and tab.color_at(css("canvas"), 1013.0, 713.0).r > 240
}

test "D steps to the right, and pulling the lawn down walks forward" {
  set_time_limit(180s)
  tab = enter(proposal())
  tab.key_down("d")
  wait(500ms)
  tab.key_up("d")
  tab.finger_down(css("canvas"), 600.0, 400.0)
  tab.finger_move(css("canvas"), 600.0, 560.0)
  tab.finger_up()
  expect place_on_map(tab) == "translate(160 920) rotate(0)"
}

// Hiding a tab takes the focus from its window, which then never hears that the key came up.
test "held keys are let go when the window loses the focus, each time that it does" {
  set_time_limit(180s)
  tab = enter(proposal())
  for (key, place) in [("d", "160 1100"), ("up", "160 940")] {
    tab.key_down(key)
    wait(500ms)
    tab.hide()
    tab.show()
    wait(2s)
    expect place_on_map(tab) == "translate({place}) rotate(0)"
  }
}

test "a finger that was down when the window lost the focus doesn't hold the walker still" {
  set_time_limit(180s)
  tab = enter(proposal())
  tab.finger_down(css("canvas"), 600.0, 400.0)
  tab.hide()
  tab.show()
  be_led_to(tab, "Clue 1 of 2")
}

test "letting go of Command lets go of held keys, since a Mac won't report them" {
  set_time_limit(180s)
  tab = enter(proposal())
  tab.key_down("d")
  wait(500ms)
  tab.key_down("meta")
  tab.key_up("meta")
  wait(2s)
  expect place_on_map(tab) == "translate(160 1100) rotate(0)"
}

test "someone who is holding W keeps walking after a tap on the up arrow" {
  set_time_limit(180s)
  tab = enter(proposal())
  tab.key_down("w")
  tab.press("up")
  wait(500ms)
  expect place_on_map(tab) == "translate(0 940) rotate(0)"
}

test "each key works until it's let go, whatever other key comes and goes" {
  set_time_limit(180s)
  tab = enter(proposal())
  tab.resize(400, 300)
  names: List<Text> = ["up", "down", "w", "s", "a", "d", "left", "right"]
  for held in names {
    tab.key_down(held)
    for tapped in names.filter(name => name != held) + [held] {
      before = place_on_map(tab)
      if tapped == held { tab.key_up(held) } else { tab.press(tapped) }
      wait(500ms)
      has_moved = place_on_map(tab) != before
      expect (held, tapped, has_moved) == (held, tapped, tapped != held)
    }
  }
}

test "one tap too many on Lead me there, or an Enter, doesn't leave the message" {
  set_time_limit(180s)
  (width, height) = each((320, 568), (390, 800), (568, 320), (1280, 800))
  tab = enter(Secret { seed: 77, clues: [], message: "Tea?" })
  tab.resize(width, height)
  button = tab.bounding_box("Lead me there")
  be_led_to(tab, "Tea?")
  expect not tab.is_focused("Hide a message of your own")
  tab.press("enter")
  tab.finger_down(css("main"), button.x + button.width / 2.0, button.y + button.height / 2.0)
  tab.finger_up()
  tab.press("enter")
  wait(1s)
  expect heading(tab) == "Tea?"
  tab.click("Hide a message of your own")
  expect tab.is_visible("Get the link")
}

test "a name that's signed below the message is below it in the guide too" {
  set_time_limit(180s)
  tab = open_slowly("/#{samples.signed_code}")
  tab.click("Step into the garden")
  one_line = tab.bounding_box(css(".guide h1")).height
  be_led_to(tab, "Marry me Sam")
  expect (tab.bounding_box(css(".guide h1")).height / one_line).round() == 2.0
}

test "each typed line has its own row and direction in the guide, even if it's blank" {
  set_time_limit(180s)
  (message, from_right) = each(
    ("Marry me\nSam", ""),
    ("שרה,\nmarry me?", "שרה,"),
    ("Jo,\n\n(أحبك) Jo\n7 שרה\nJo שרה\n💍", "(أحبك) Jo|7 שרה"),
  )
  tab = enter(Secret { seed: 77, clues: [], message })
  one_line = tab.bounding_box(css(".guide h1")).height
  be_led_to(tab, message.words().list().join(" "))
  whole = tab.bounding_box(css(".guide h1"))
  expect (whole.height / one_line).round() == F64(message.lines().size)
  expect tab.texts(css(".guide h1 > *")) == message.lines().map(line => copy line)
  expect tab.texts(css(".guide h1 > :dir(rtl)")).join("|") == from_right
  for index, row in tab.bounding_boxes(css(".guide h1 > *")) {
    expect ((row.y - whole.y) / one_line).round() == F64(index)
  }
}

fn three_clues() -> Secret {
  Secret { ..proposal(), clues: proposal().clues + [Stamp.cup.clue()] }
}

fn offers(tab: BrowserTab) -> List<Text> { tab.texts(css("dialog button")) }

// Nothing has been found, and the visitor is at the gate, facing in.
fn expect_at_gate(tab: BrowserTab, secret: Secret) {
  wait(500ms)
  gate = grow(secret).grounds.gate()
  expect place_on_map(tab) == "translate(0 {-gate.north}) rotate(0)"
  expect tab.count(css(".unfound")) == secret.clues.size + 1
}

fn expect_fresh_start(tab: BrowserTab, secret: Secret) {
  expect offers(tab) == ["Step into the garden"]
  tab.click("Step into the garden")
  expect_at_gate(tab, secret)
}

test "after a reload, a visitor can carry on or start again" {
  set_time_limit(180s)
  tab = enter(three_clues())
  for clue in 1..=2 { be_led_to(tab, "Clue {clue} of 3") }
  tab.reload()
  expect offers(tab) == ["Carry on", "Start again"] and tab.is_focused("Carry on")
  tab.click("Carry on")
  wait(1500ms)
  expect heading(tab) == "Clue 2 of 3"
  expect tab.count(css("button.find")) == 2 and tab.count(css(".unfound")) == 2
  (screen, sheet) = (Screen(tab), grow(three_clues()).pictures[1].sheet)
  expect sheet.traces.all(line => line.marks.all(mark => screen.has_ink_at(mark.across, mark.up)))

  tab.reload()
  tab.click("Start again")
  expect_at_gate(tab, three_clues())
  tab.reload()
  expect_fresh_start(tab, three_clues())
}

test "after Back, a visitor can carry on, but not in a garden with another message" {
  set_time_limit(180s)
  tab = open_slowly("/#{samples.question_code}")
  tab.click("Step into the garden")
  be_led_to(tab, "Will you marry me?")
  tab.click("Hide a message of your own")
  tab.back()
  tab.click("Carry on")
  expect heading(tab) == "Will you marry me?"
  tab.visit("/#{samples.signed_code}")
  expect_fresh_start(tab, Secret { seed: 77, clues: [], message: "Marry me\nSam" })
}

// A small window is quicker to paint.
fn find_first_clue() -> BrowserTab {
  tab = enter(proposal())
  tab.resize(400, 600)
  be_led_to(tab, "Clue 1 of 2")
  tab
}

test "after each find, a visitor can carry on just where they were, even by Escape" {
  set_time_limit(180s)
  tab = enter(proposal())
  tab.resize(400, 600)
  for title in ["Clue 1 of 2", "Clue 2 of 2", "Zoë, marry me? 💍"] {
    be_led_to(tab, title)
    before = (place_on_map(tab), tab.screen())
    tab.scroll_by(css("canvas"), 0.0, 500.0)
    for key in ["enter", "escape"] {
      tab.reload()
      expect not tab.screen().contains("marry")
      tab.press(key)
      wait(1s)
      expect (place_on_map(tab), tab.screen()) == before
    }
  }

  tab.visit("/")
  tab.visit("/#{link.encode(proposal())}).")
  expect offers(tab) == ["Carry on", "Start again"]
}

test "nobody can carry on in a garden that differs in anything, or in another tab" {
  set_time_limit(180s)
  (tab, same) = (find_first_clue(), proposal())
  var moved = proposal(), recolored = proposal()
  moved.clues[1].drawing.strokes[0].dots[0].x = 1
  recolored.clues[1].drawing.strokes[0].paper = :iris
  for other in [
    Secret { ..same, seed: 15 },
    Secret { ..same, message: "{same.message} " },
    Secret { ..same, clues: same.clues.reversed() },
    three_clues(),
    moved,
    recolored,
  ] {
    tab.visit("/#{link.encode(other)}")
    expect_fresh_start(tab, other)
  }

  expect_fresh_start(open_slowly("/#{link.encode(same)}"), same)
  tab.visit("/#{link.encode(same)}")
  expect offers(tab) == ["Carry on", "Start again"]
}

test "two tabs in one garden each carry on with their own finds" {
  set_time_limit(180s)
  (first, second) = (find_first_clue(), find_first_clue())
  be_led_to(second, "Clue 2 of 2")
  for tab in [first, second] {
    tab.reload()
    tab.click("Carry on")
  }

  expect heading(first) == "Clue 1 of 2" and heading(second) == "Clue 2 of 2"
}

test "a sender can carry on after a reload, but each Try the walk starts at the gate" {
  set_time_limit(180s)
  tab = open_slowly("/")
  tab.resize(400, 600)
  secret = shared_secret(tab)
  for _ in 0..2 {
    tab.click("Try the walk")
    expect_fresh_start(tab, secret)
    be_led_to(tab, "Clue 1 of 3")
    tab.reload()
    tab.click("Carry on")
    tab.back()
  }
}

test "with nothing readable to carry on from, the walk works from the gate" {
  set_time_limit(180s)
  tab = find_first_clue()
  saved = tab.stored_keys(:session).map(key => (key, tab.stored(:session, key) else ""))
  expect not saved.is_empty()
  for junk in ["", "1", "99", "-1", "\{", "null"] {
    for (key, text) in saved {
      tab.store(:session, key, "{junk}{text.first_bytes(junk.size - 1)}")
    }

    tab.reload()
    expect_fresh_start(tab, proposal())
  }

  tab.set_storage_full(true)
  be_led_to(tab, "Clue 1 of 2")
  expect tab.texts(test_tabs.role(:alert)).all(text => text.is_empty())
  tab.reload()
  expect_fresh_start(tab, proposal())
}

// Which of the story's words are in any text or label, whether or not that's in sight.
fn words_on_page(tab: BrowserTab) -> List<Text> {
  phrases: List<Text> = ["Where we met", "You can guess"]
  phrases.filter(words => {
    tab.screen().contains(words)
      or tab.has_text(css("body"), words)
      or tab.count(css("[aria-label*='{words}'], [title*='{words}'], [data-tip*='{words}']")) > 0
  })
}

test "a clue's words are nowhere until it's found, and then are in the guide and the tray" {
  set_time_limit(180s)
  tab = open_slowly("/#{link.encode(samples.story())}")
  tab.resize(400, 600)
  expect words_on_page(tab) == []
  tab.click("Step into the garden")
  expect words_on_page(tab) == []

  be_led_to(tab, "Clue 1 of 3")
  expect tab.texts(css(".guide blockquote")) == ["Where we met"]
  expect advice(tab).starts_with("Follow its arrow: ") and words_on_page(tab) == ["Where we met"]
  be_led_to(tab, "Clue 2 of 3")
  expect tab.count(css(".guide blockquote")) == 0 and words_on_page(tab) == ["Where we met"]
  be_led_to(tab, "Clue 3 of 3")
  expect tab.texts(css(".guide blockquote")) == ["You can guess"]

  tab.click("Go back to clue 1: Where we met")
  expect becomes_true(25s, () => tab.texts(css(".guide blockquote")) == ["Where we met"])
}

test "a visitor carries on with the words that they found, unless a name or some words differ" {
  set_time_limit(180s)
  tab = enter(samples.story())
  tab.resize(400, 600)
  for clue in 1..=2 { be_led_to(tab, "Clue {clue} of 3") }
  tab.reload()
  expect words_on_page(tab) == []
  tab.click("Carry on")
  expect heading(tab) == "Clue 2 of 3" and words_on_page(tab) == ["Where we met"]
  expect tab.is_visible("Go back to clue 1: Where we met") and tab.is_visible("Go back to clue 2")

  var reworded = samples.story()
  reworded.clues[2].words = "You can guess!"
  for other in [
    Secret { ..samples.story(), from: "Joe" },
    Secret { ..samples.story(), to: "" },
    reworded,
  ] {
    tab.visit("/#{link.encode(other)}")
    expect offers(tab) == ["Step into the garden"]
  }
}

test "once it's found, a clue with only words has a face, and the guide keeps their direction" {
  set_time_limit(180s)
  clues: List<Clue> = [Clue { words: " Look behind you" }, Clue { words: "(שרה) Jo" }]
  tab = enter(Secret { seed: 77, clues, message: "?" })
  tab.resize(400, 600)
  expect tab.texts(css("nav text")) == []
  be_led_to(tab, "Clue 1 of 2")
  expect tab.texts(css("nav text")) == ["Look…"] and tab.count(css("blockquote:dir(rtl)")) == 0
  be_led_to(tab, "Clue 2 of 2")
  expect tab.texts(css("nav text")) == ["Look…", "(שרה…"]
    and tab.count(css("blockquote:dir(rtl)")) == 1
}

fn welcome(to: Str, from: Str) -> BrowserTab {
  open_slowly("/#{link.encode(Secret { ..proposal(), to, from })}")
}

test "the welcome says who the message is for, and who it's from" {
  set_time_limit(180s)
  for (to, from, greeting) in [
    ("Sam", "Jo", "A message for Sam, from Jo"),
    ("Sam", "", "A message for Sam"),
    ("", "Jo", "A message for you, from Jo"),
    ("Sam ", "Jo", "A message for Sam, from Jo"),
    ("", "", "Someone has hidden a message for you"),
    ("   ", "\u{200B}", "Someone has hidden a message for you"),
    ("<b>Al</b> & 💍", "", "A message for <b>Al</b> & 💍"),
  ] {
    tab = welcome(to, from)
    expect tab.texts(css("dialog h1")) == [greeting]
    tab.close()
  }
}

test "a name that runs from the right keeps its place in the welcome" {
  set_time_limit(180s)
  tab = welcome(each("שרה!", "\u{202E}Sam"), "7 دانة دانة دانة")
  [to, from] = tab.bounding_boxes(css("h1 bdi")) else panic("there are two names")
  sender = tab.bounding_box(css("h1 span"))
  expect tab.count(css("h1:dir(ltr) span:dir(ltr) bdi:dir(rtl)")) == 1
  expect to.x + to.width < sender.x or to.y + to.height / 2.0 < sender.y
  expect from.x > sender.x + 20.0
}

test "a visitor who steps off the message's spot has found everything, and can go back to it" {
  set_time_limit(180s)
  tab = open_small("/#{samples.question_code}")
  expect tab.has_text(css("dialog"), "from 1 spot in this garden")
  tab.click("Step into the garden")
  be_led_to(tab, "Will you marry me?")
  tab.key_down("down")
  wait(1s)
  tab.key_up("down")
  expect heading(tab) == "You’ve found everything" and advice(tab) == "Stay as long as you like."
  expect tab.is_visible("Edit this garden") and not tab.is_visible("Lead me there")
  tab.click("Go back to the message")
  expect becomes_true(25s, () => heading(tab) == "Will you marry me?")
}

import test_tabs { becomes_true, css, wait }
import ../driving { advice, be_led_to, enter, heading, open_slowly, open_small }
import ../rules/secret { Secret }
import ../samples

with test_tabs

test "one tap too many on Lead me there, or an Enter, doesn't leave the message" {
  set_time_limit(180s)
  (width, height) = each((320, 568), (390, 800), (568, 320), (1280, 800))
  tab = enter(Secret { seed: 77, clues: [], message: "Tea?" })
  tab.resize(width, height)
  button = tab.bounding_box("Lead me there")
  be_led_to(tab, "Tea?")
  expect not tab.is_focused("Hide a message of your own")
  tab.press("enter")
  tab.finger_down(css("main"), button.x + button.width / 2.0, button.y + button.height / 2.0)
  tab.finger_up()
  tab.press("enter")
  wait(1s)
  expect heading(tab) == "Tea?"
  tab.click("Hide a message of your own")
  expect tab.is_visible("Get the link")
}

test "a name that's signed below the message is below it in the guide too" {
  set_time_limit(180s)
  tab = open_slowly("/#{samples.signed_code}")
  tab.click("Step into the garden")
  one_line = tab.bounding_box(css(".guide h1")).height
  be_led_to(tab, "Marry me Sam")
  expect (tab.bounding_box(css(".guide h1")).height / one_line).round() == 2.0
}

test "each typed line has its own row and direction in the guide, even if it's blank" {
  set_time_limit(180s)
  (message, from_right) = each(
    ("Marry me\nSam", ""),
    ("שרה,\nmarry me?", "שרה,"),
    ("Jo,\n\n(أحبك) Jo\n7 שרה\nJo שרה\n💍", "(أحبك) Jo|7 שרה"),
  )
  tab = enter(Secret { seed: 77, clues: [], message })
  one_line = tab.bounding_box(css(".guide h1")).height
  be_led_to(tab, message.words().list().join(" "))
  whole = tab.bounding_box(css(".guide h1"))
  expect (whole.height / one_line).round() == F64(message.lines().size)
  expect tab.texts(css(".guide h1 > *")) == message.lines().map(line => copy line)
  expect tab.texts(css(".guide h1 > :dir(rtl)")).join("|") == from_right
  for index, row in tab.bounding_boxes(css(".guide h1 > *")) {
    expect ((row.y - whole.y) / one_line).round() == F64(index)
  }
}

test "a visitor who steps off the message's spot has found everything, and can go back to it" {
  set_time_limit(180s)
  tab = open_small("/#{samples.question_code}")
  expect tab.has_text(css("dialog"), "from 1 spot in this garden")
  tab.click("Step into the garden")
  be_led_to(tab, "Will you marry me?")
  tab.key_down("down")
  wait(1s)
  tab.key_up("down")
  expect heading(tab) == "You’ve found everything" and advice(tab) == "Stay as long as you like."
  expect tab.is_visible("Edit this garden") and not tab.is_visible("Lead me there")
  tab.click("Go back to the message")
  expect becomes_true(25s, () => heading(tab) == "Will you marry me?")
}

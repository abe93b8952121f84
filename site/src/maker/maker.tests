import test_tabs { css }
import ../driving {
  as_stored, be_led_to, code_after_hash, open_maker, open_slowly, shared_code, shared_link,
  shared_secret, store_as_draft, words_box,
}
import ../samples

with test_tabs

test "the copied link opens the same garden in another browser" {
  set_time_limit(180s)
  tab = open_slowly("/")
  tab.type("Your message", "Prom? 💃")
  expect tab.texts(css(".count")) == ["7 / 80"]
  first_stop = tab.attribute(css(".stop", text: "1"), "transform")
  tab.click("Get the link")
  tab.click("Copy the link")
  expect tab.copied() == tab.value("Link to your garden")

  code = code_after_hash(tab.value("Link to your garden"))
  phone = open_slowly("/#{code}", browser: "phone")
  phone.click("Step into the garden")
  expect not phone.is_visible("Back to editing")
  be_led_to(phone, "Clue 1 of 3")
  expect phone.attribute(css(".stop"), "transform") == first_stop
}

test "a message that's blank or too long can't be sent, and isn't cut" {
  set_time_limit(180s)
  tab = open_slowly("/")
  tab.type("Your message", "")
  expect tab.texts(css(".alert")) == ["Write a message to hide."]
  tab.paste("Your message", "x".repeat(82))
  expect tab.texts(css(".alert")) == ["The message is 2 characters too long."]
  expect tab.value("Your message").size == 82 and not tab.is_visible("Get the link")
  tab.type("Your message", " Hi ")
  expect shared_secret(tab).message == " Hi "
}

test "a draft outlasts a trial walk and a reload" {
  set_time_limit(180s)
  tab = open_slowly("/")
  tab.type("Your message", "Tea?")
  before = shared_secret(tab)
  tab.click("Try the walk")
  tab.reload()
  tab.click("Step into the garden")
  tab.back()
  expect tab.value("Your message") == "Tea?" and shared_secret(tab) == before
}

test "two tabs take turns at one draft, and lose neither's change" {
  set_time_limit(180s)
  (first, second) = (open_slowly("/"), open_slowly("/"))
  first.type("Your message", "Tea?")
  first.click("Star")
  before = shared_secret(first)
  second.click("Replant")
  after = shared_secret(first)
  expect after.message == "Tea?" and after.clues == before.clues and after.seed != before.seed
  expect first.is_disabled("Undo")
}

test "a garden can be made when the browser's storage is full" {
  set_time_limit(180s)
  tab = open_slowly("/")
  tab.set_storage_full(true)
  tab.type("Your message", "Tea?")
  expect shared_secret(tab).message == "Tea?"
}

test "a box that holds only a pasted zero-width space has no message to send" {
  set_time_limit(180s)
  tab = open_slowly("/")
  tab.type("Your message", "")
  tab.paste("Your message", "\u{200B}")
  expect tab.texts(css(".alert")) == ["Write a message to hide."]
}

test "on a small laptop, a ready-made clue can be seen when Tab reaches it" {
  set_time_limit(180s)
  tab = open_slowly("/")
  tab.resize(1280, 650)
  tab.press_in("Remove this clue", "tab")
  expect not tab.bounding_box(css(".stamps :focus"))
    .overlaps(tab.bounding_box(css(".panel > footer")))
}

test "no control that Tab reaches is left behind the footer" {
  set_time_limit(180s)
  tab = open_slowly("/")
  (width, height) = each((820, 400), (820, 560), (820, 690), (390, 660), (568, 320))
  tab.resize(width, height)
  for _ in 0..40 {
    tab.press("tab")
    if tab.is_focused("Try the walk") { break }
    expect not tab.bounding_box(css(":focus")).overlaps(tab.bounding_box(css(".panel > footer")))
  }

  expect tab.is_focused("Try the walk")
}

test "names are in the link and in every tab, and spaces count as no name" {
  set_time_limit(180s)
  (tab, second) = (open_slowly("/"), open_slowly("/"))
  expect tab.value("To") == "" and tab.value("From") == ""
  nameless = shared_link(tab)
  for box in ["To", "From"] { tab.type(box, "   ") }
  expect shared_link(tab) == nameless and tab.value("To") == "   "

  tab.type("To", "<b>Al</b> & 💍")
  second.type("From", " Jo")
  for it in [tab, second] {
    expect it.value("To") == "<b>Al</b> & 💍" and it.value("From") == " Jo"
    expect shared_secret(it).to == "<b>Al</b> & 💍" and shared_secret(it).from == " Jo"
    expect it.is_disabled("Undo")
  }
}

test "a name that's too long can't be sent, and isn't cut" {
  set_time_limit(180s)
  (tab, box) = (open_slowly("/"), each("To", "From"))
  tab.paste(box, "x".repeat(24))
  expect tab.is_visible("Try the walk") and tab.is_visible("Get the link")
  tab.paste(box, "yz")
  tab.reload()
  expect tab.texts(css(".alert")) == ["The name in “{box}” is 2 characters too long."]
  expect tab.value(box).size == 26 and tab.attribute(box, "aria-invalid") == "true"
  expect not tab.is_visible("Try the walk") and not tab.is_visible("Get the link")
}

test "a draft from before clues had words opens without any, and keeps its link" {
  set_time_limit(180s)
  tab = open_slowly("/")
  store_as_draft(tab, as_stored(samples.house_and_star_code), is_heard: false)
  tab.reload()
  tab.click("Clue 2")
  for box in ["To", "From", words_box] { expect tab.value(box) == "" }
  expect shared_code(tab) == samples.house_and_star_code
  tab.type(words_box, "Hi")
  expect shared_code(tab) != samples.house_and_star_code
  for _ in 0..2 { tab.press_in(words_box, "backspace") }
  expect shared_code(tab) == samples.house_and_star_code

  tab.click("Try the walk")
  expect tab.texts(css("dialog h1")) == ["Someone has hidden a message for you"]
}

test "a message of seven lines can't be sent, and isn't cut" {
  set_time_limit(180s)
  (tab, six_lines) = (open_maker(), "1\n2\n3\n4\n5\n6")
  tab.type("Your message", "{six_lines}\n7")
  for _ in 0..2 {
    expect tab.value("Your message") == "{six_lines}\n7"
    expect tab.texts(css(".alert")) == ["The message can have up to 6 lines."]
    expect not tab.is_visible("Get the link")
    tab.reload()
  }

  for key in ["ctrl+end", "backspace", "backspace"] { tab.press_in("Your message", key) }
  expect tab.count(css(".alert")) == 0 and shared_secret(tab).message == six_lines
}

test "a link that's being shown follows another tab's edit" {
  set_time_limit(180s)
  (tab, second) = (open_maker(), open_maker())
  tab.click("Get the link")
  second.type("Your message", "Tea?")
  expect tab.value("Link to your garden") == shared_link(second)
}

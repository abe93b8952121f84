import test_tabs { BrowserTab, css }
import ../driving { open_slowly }
import ../rules/link
import ../rules/secret { Secret }
import ../samples { proposal }

with test_tabs

fn welcome(to: Str, from: Str) -> BrowserTab {
  open_slowly("/#{link.encode(Secret { ..proposal(), to, from })}")
}

test "the welcome says who the message is for, and who it's from" {
  set_time_limit(180s)
  for (to, from, greeting) in [
    ("Sam", "Jo", "A message for Sam, from Jo"),
    ("Sam", "", "A message for Sam"),
    ("", "Jo", "A message for you, from Jo"),
    ("Sam ", "Jo", "A message for Sam, from Jo"),
    ("", "", "Someone has hidden a message for you"),
    ("   ", "\u{200B}", "Someone has hidden a message for you"),
    ("<b>Al</b> & 💍", "", "A message for <b>Al</b> & 💍"),
  ] {
    tab = welcome(to, from)
    expect tab.texts(css("dialog h1")) == [greeting]
    tab.close()
  }
}

test "a name that runs from the right keeps its place in the welcome" {
  set_time_limit(180s)
  tab = welcome(each("שרה!", "\u{202E}Sam"), "7 دانة دانة دانة")
  [to, from] = tab.bounding_boxes(css("h1 bdi")) else panic("there are two names")
  sender = tab.bounding_box(css("h1 span"))
  expect tab.count(css("h1:dir(ltr) span:dir(ltr) bdi:dir(rtl)")) == 1
  expect to.x + to.width < sender.x or to.y + to.height / 2.0 < sender.y
  expect from.x > sender.x + 20.0
}

import test_tabs { becomes_true, css, wait }
import ../driving { be_led_to, enter, heading, place_on_map }
import ../pixels { Screen }
import ../rules/garden { grow }
import ../rules/stamps { Stamp }
import ../samples { proposal }

with test_tabs

test "the chimes can be turned off" {
  set_time_limit(180s)
  tab = enter(proposal())
  expect tab.attribute("Chimes", "aria-pressed") == "true"
  tab.click("Chimes")
  expect tab.attribute("Chimes", "aria-pressed") == "false"
}

test "the map and the tray show only what's been found, and the tray leads back" {
  set_time_limit(180s)
  tab = enter(proposal())
  expect tab.count(css(".stop")) == 0 and tab.count(css("nav .ink")) == 0
  be_led_to(tab, "Clue 1 of 2")
  expect tab.texts(css(".stop")) == ["1"] and tab.count(css("nav .ink")) == 4
  expect tab.attribute(css(".stop"), "transform") == "translate(272 109)"

  tab.scroll_by(css("canvas"), 0.0, 250.0)
  wait(500ms)
  expect place_on_map(tab) == "translate(272 209) rotate(0)"
  tab.click("Go back to clue 1")
  expect becomes_true(10s, () => heading(tab) == "Clue 1 of 2")
  expect tab.texts(css(".stop")) == ["1"]
}

test "on a phone held sideways, the tray doesn't hide the top of a clue" {
  set_time_limit(180s)
  secret = Secret { ..proposal(), clues: List.filled(5, Stamp.cup.clue()) }
  tab = enter(secret)
  tab.resize(568, 320)
  be_led_to(tab, "Clue 1 of 5")
  expect Screen(tab).panels_over(grow(secret).pictures[0].sheet) == []
}

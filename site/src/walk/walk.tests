import test_tabs { css, wait }
import ../driving { advice, be_led_to, enter, heading }
import ../pixels { ink_along }
import ../samples { proposal }

with test_tabs

test "a visitor finds each clue, and only then the message" {
  set_time_limit(180s)
  tab = enter(proposal())
  expect ink_along(tab, 419.0, 520.0, 760.0) < 5
  be_led_to(tab, "Clue 1 of 2")
  expect advice(tab) == "Follow its arrow: 13 paces ahead and to your left."

  // The floor of the house is whole, and there's no ink in its attic.
  expect ink_along(tab, 419.0, 520.0, 760.0) == 20 and ink_along(tab, 220.0, 520.0, 760.0) == 0
  be_led_to(tab, "Clue 2 of 2")
  expect advice(tab) == "Follow its arrow: 23 paces ahead and to your left."
  expect not tab.screen().contains("marry")
  be_led_to(tab, "Zoë, marry me? 💍")
  expect tab.screen().contains("marry") and not tab.is_visible("Lead me there")
}

test "the last viewpoint shows each line of the message, in order" {
  set_time_limit(180s)
  tab = enter(Secret { seed: 2, clues: [], message: "███\n. ." })
  be_led_to(tab, "███ . .")
  expect ink_along(tab, 258.0, 560.0, 720.0) >= 18 and ink_along(tab, 403.0, 560.0, 720.0) == 0
}

test "the ring on the spot shows once it's near" {
  set_time_limit(180s)
  tab = enter(proposal())

  // From the gate the spot is green and not gold, though passing fireflies change its brightness.
  from_gate = tab.color_at(css("canvas"), 791.0, 576.0)
  expect from_gate.g > from_gate.r

  // This walks to (0, -500), from where the left footprint is 259 cm across and 400 cm ahead.
  tab.scroll_by(css("canvas"), 0.0, -1500.0)
  wait(500ms)
  expect heading(tab) == "Very warm" and tab.color_at(css("canvas"), 1013.0, 713.0).r > 240
}

import test_tabs { becomes_true, css }
import ../driving { advice, be_led_to, enter, heading }
import ../samples { proposal }

with test_tabs

test "tapping the lawn near a viewpoint walks there, and settles on it" {
  set_time_limit(180s)
  tab = enter(proposal())
  tab.finger_down(css("canvas"), 780.0, 580.0)
  tab.finger_up()
  expect becomes_true(15s, () => heading(tab) == "Clue 1 of 2")
}

test "a drag turns the view, and one that's interrupted doesn't hold the walker still" {
  set_time_limit(180s)
  tab = enter(proposal())
  tab.finger_down(css("canvas"), 1200.0, 400.0)
  tab.finger_move(css("canvas"), 200.0, 400.0)
  tab.cancel_touch()
  expect advice(tab) == "The spot is a good way off, to your left."
  be_led_to(tab, "Clue 1 of 2")
}

test "a finger that was down when the window lost the focus doesn't hold the walker still" {
  set_time_limit(180s)
  tab = enter(proposal())
  tab.finger_down(css("canvas"), 600.0, 400.0)
  tab.hide()
  tab.show()
  be_led_to(tab, "Clue 1 of 2")
}

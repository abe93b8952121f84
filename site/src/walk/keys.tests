import test_tabs { css, wait }
import ../driving { advice, enter, heading, place_on_map }
import ../samples { proposal }

with test_tabs

test "the arrow keys walk and turn, for as long as they're held" {
  set_time_limit(180s)
  tab = enter(proposal())
  expect heading(tab) == "Cool"
  for key in ["up", "left"] {
    tab.key_down(key)
    wait(1s)
    tab.key_up(key)
  }

  wait(2s)
  expect heading(tab) == "Warm" and advice(tab) == "The spot is somewhere behind you, to the right."
}

test "D steps to the right, and pulling the lawn down walks forward" {
  set_time_limit(180s)
  tab = enter(proposal())
  tab.key_down("d")
  wait(500ms)
  tab.key_up("d")
  tab.finger_down(css("canvas"), 600.0, 400.0)
  tab.finger_move(css("canvas"), 600.0, 560.0)
  tab.finger_up()
  expect place_on_map(tab) == "translate(160 920) rotate(0)"
}

// Hiding a tab takes the focus from its window, which then never hears that the key came up.
test "held keys are let go when the window loses the focus, each time that it does" {
  set_time_limit(180s)
  tab = enter(proposal())
  for (key, place) in [("d", "160 1100"), ("up", "160 940")] {
    tab.key_down(key)
    wait(500ms)
    tab.hide()
    tab.show()
    wait(2s)
    expect place_on_map(tab) == "translate({place}) rotate(0)"
  }
}

test "letting go of Command lets go of held keys, since a Mac won't report them" {
  set_time_limit(180s)
  tab = enter(proposal())
  tab.key_down("d")
  wait(500ms)
  tab.key_down("meta")
  tab.key_up("meta")
  wait(2s)
  expect place_on_map(tab) == "translate(160 1100) rotate(0)"
}

test "someone who is holding W keeps walking after a tap on the up arrow" {
  set_time_limit(180s)
  tab = enter(proposal())
  tab.key_down("w")
  tab.press("up")
  wait(500ms)
  expect place_on_map(tab) == "translate(0 940) rotate(0)"
}

test "each key works until it's let go, whatever other key comes and goes" {
  set_time_limit(180s)
  tab = enter(proposal())
  tab.resize(400, 300)
  names: List<Text> = ["up", "down", "w", "s", "a", "d", "left", "right"]
  for held in names {
    tab.key_down(held)
    for tapped in names.filter(name => name != held) + [held] {
      before = place_on_map(tab)
      if tapped == held { tab.key_up(held) } else { tab.press(tapped) }
      wait(500ms)
      has_moved = place_on_map(tab) != before
      expect (held, tapped, has_moved) == (held, tapped, tapped != held)
    }
  }
}

import test_tabs { css }
import ./rules/secret { Secret }
import ./samples { open_slowly, proposal }

with test_tabs

test "a link that's cut short, or that holds no message, says so" {
  code = link.encode(proposal())
  blank = link.encode(Secret { ..proposal(), message: " " })
  tab = open_slowly("/#{each(code[..code.size - 3], blank[..], "%%%")}")
  expect tab.is_visible("This link has lost some scraps") and tab.count(css("canvas")) == 0
}

test "a second link in the same tab starts a new walk" {
  set_time_limit(180s)
  tab = samples.enter(Secret { seed: 2, clues: [], message: "Tea?" })
  samples.be_led_to(tab, "Tea?")
  tab.visit("/#{link.encode(proposal())}")
  expect tab.has_text(css("dialog"), "from 3 spots") and not tab.screen().contains("Tea?")
}

test "random use of either screen breaks nothing" {
  set_time_limit(180s)
  tab = open_slowly(if each(true, false) { "/" } else { "/#{link.encode(proposal())}" })
  tab.resize(400, 700)
  tab.run_random_steps(30)
}

import test_tabs { css }
import ./rules/secret { Secret }
import ./samples { open_slowly, proposal }

with test_tabs

test "a link that's cut short, or that holds no message, says so" {
  code = link.encode(proposal())
  blank = link.encode(Secret { ..proposal(), message: " " })
  tab = open_slowly("/#{each(code[..code.size - 3], blank[..], "%%%")}")
  expect tab.is_visible("This link has lost some scraps") and tab.count(css("canvas")) == 0
}

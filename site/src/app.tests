// Which screen an address leads to.
import test_tabs { BrowserTab, css }
import ./driving { be_led_to, enter, open_as_draft, open_slowly, open_small, shared_code }
import ./rules/secret { Secret }
import ./samples { proposal, question_code, typo_code }

with test_tabs

test "a link that's cut short, or that holds no message, says so" {
  code = link.encode(proposal())
  blank = link.encode(Secret { ..proposal(), message: " " })
  tab = open_slowly("/#{each(code[..code.size - 3], blank[..], "%%%x")}")
  expect tab.is_visible("This link has lost some scraps") and tab.count(css("canvas")) == 0
}

test "a link whose words or names are too long, or have a line break, is damaged" {
  set_time_limit(180s)
  tab = open_slowly("/")
  for (words, to, from, is_damaged) in [
    ("W".repeat(41), "", "", true),
    ("", "W".repeat(25), "", true),
    ("", "", "W".repeat(25), true),
    ("W".repeat(40), "W".repeat(24), "W".repeat(24), false),
    ("A\nB", "", "", true),
    ("", "A\rB", "", true),
    ("", "", "\n", true),
  ] {
    var secret = Secret { ..proposal(), to, from }
    secret.clues[1].words = words
    tab.visit("/#{link.encode(secret)}")
    expect tab.is_visible("This link has lost some scraps") == is_damaged
  }
}

test "a link opens with the end of a sentence after it, but not with a letter more or less" {
  set_time_limit(180s)
  tab = open_slowly("/")
  for code in ["{question_code}x", "{question_code[..question_code.size - 1]}."] {
    tab.visit("/#{code}")
    expect tab.is_visible("This link has lost some scraps")
  }

  for ending in [".", ").", "!", "%20", "%22%3e%2C"] {
    other = open_slowly("/#{question_code}{ending}")
    other.click("Step into the garden")
    be_led_to(other, "Will you marry me?")
    other.close()
  }
}

// Each is opened afresh, so that the last one's garden can't pass for it.
fn heading_for(tab: BrowserTab, fragment: Str) -> Text {
  tab.visit("/#{fragment}")
  tab.reload()
  tab.texts(css("h1")).join("")
}

test "a link opens with a phone's quotes or any other marks after it" {
  set_time_limit(180s)
  tab = open_slowly("/")
  for ending in ["”", "’", "…", "。", "*", "»", "💍", "%E2%80%9D", "”).", "\u{A0}"] {
    expect (ending, heading_for(tab, typo_code + ending)) == (ending, "A message for Sam, from Jo")
  }

  cut = typo_code[..typo_code.size - 1]
  for fragment in ["{typo_code}x", "{typo_code}”x", "{cut}", "{cut}”"] {
    expect heading_for(tab, fragment) == "This link has lost some scraps"
  }
}

test "an ending is ignored even if its percent escapes are cut short, or aren't UTF-8" {
  set_time_limit(180s)
  tab = open_slowly("/")
  for ending in ["%", "”%", "%E2%80", "%A0", "%ff%2e", "%00", "#", "/", "%25", "?!%0D%0A"] {
    expect (ending, heading_for(tab, typo_code + ending)) == (ending, "A message for Sam, from Jo")
  }

  for ending in ["%41", "%2D", "%2", "%zz", "%252E", "%FF%41"] {
    expect (ending, heading_for(tab, typo_code + ending))
      == (ending, "This link has lost some scraps")
  }
}

test "an address with marks after it and no code is the bare address" {
  set_time_limit(180s)
  tab = open_slowly("/")
  for marks in [".", "”", "%%%"] { expect heading_for(tab, marks) == "Stand Exactly Here" }
}

test "an old link that ends in a dash opens, and its draft now gets one that doesn't" {
  set_time_limit(180s)
  secret = Secret { seed: 132, clues: [], message: "Marry me, Jo?" }
  tab = open_as_draft(secret)
  code = shared_code(tab)
  expect code[code.size - 1] is 'a'..='z' | 'A'..='Z' | '0'..='9'
  for it in [code[..], "AQCE_01hcnJ5IG1lLCBKbz8yvbM-", "AQCE_01hcnJ5IG1lLCBKbz8yvbM-."] {
    other = open_slowly("/#{it}")
    other.click("Step into the garden")
    be_led_to(other, "Marry me, Jo?")
    expect other.is_visible("Back to editing")
    other.close()
  }
}

test "a second link in the same tab starts a new walk" {
  set_time_limit(180s)
  tab = enter(Secret { seed: 2, clues: [], message: "Tea?" })
  be_led_to(tab, "Tea?")
  tab.visit("/#{link.encode(proposal())}")
  expect tab.has_text(css("dialog"), "from 3 spots") and not tab.screen().contains("Tea?")
}

test "a damaged link's page leads to the sender's screen, which still has its draft" {
  set_time_limit(180s)
  tab = open_small("/")
  tab.type("Your message", "Tea?")
  tab.visit("/#{typo_code}x")
  tab.click("Make a garden of your own")
  expect tab.value("Your message") == "Tea?"
}

test "random use of either screen breaks nothing" {
  set_time_limit(180s)
  tab = open_slowly(if each(true, false) { "/" } else { "/#{link.encode(proposal())}" })
  tab.resize(400, 700)
  tab.run_random_steps(30)
}

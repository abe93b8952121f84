// A clue's words, before it's found and after.
import test_tabs { BrowserTab, becomes_true, css }
import ../driving { advice, be_led_to, dialog_buttons, enter, heading, open_slowly }
import ../rules/link
import ../rules/secret { Clue, Secret }
import ../samples

with test_tabs

// Which of the story's words are in any text or label, whether or not that's in sight.
fn words_on_page(tab: BrowserTab) -> List<Text> {
  phrases: List<Text> = ["Where we met", "You can guess"]
  phrases.filter(words => {
    tab.screen().contains(words)
      or tab.has_text(css("body"), words)
      or tab.count(css("[aria-label*='{words}'], [title*='{words}'], [data-tip*='{words}']")) > 0
  })
}

test "a clue's words are nowhere until it's found, and then are in the guide and the tray" {
  set_time_limit(180s)
  tab = open_slowly("/#{link.encode(samples.story())}")
  tab.resize(400, 600)
  expect words_on_page(tab) == []
  tab.click("Step into the garden")
  expect words_on_page(tab) == []

  be_led_to(tab, "Clue 1 of 3")
  expect tab.texts(css(".guide blockquote")) == ["Where we met"]
  expect advice(tab).starts_with("Follow its arrow: ") and words_on_page(tab) == ["Where we met"]
  be_led_to(tab, "Clue 2 of 3")
  expect tab.count(css(".guide blockquote")) == 0 and words_on_page(tab) == ["Where we met"]
  be_led_to(tab, "Clue 3 of 3")
  expect tab.texts(css(".guide blockquote")) == ["You can guess"]

  tab.click("Go back to clue 1: Where we met")
  expect becomes_true(25s, () => tab.texts(css(".guide blockquote")) == ["Where we met"])
}

test "a visitor carries on with the words that they found, unless a name or some words differ" {
  set_time_limit(180s)
  tab = enter(samples.story())
  tab.resize(400, 600)
  for clue in 1..=2 { be_led_to(tab, "Clue {clue} of 3") }
  tab.reload()
  expect words_on_page(tab) == []
  tab.click("Carry on")
  expect heading(tab) == "Clue 2 of 3" and words_on_page(tab) == ["Where we met"]
  expect tab.is_visible("Go back to clue 1: Where we met") and tab.is_visible("Go back to clue 2")

  var reworded = samples.story()
  reworded.clues[2].words = "You can guess!"
  for other in [
    Secret { ..samples.story(), from: "Joe" },
    Secret { ..samples.story(), to: "" },
    reworded,
  ] {
    tab.visit("/#{link.encode(other)}")
    expect dialog_buttons(tab) == ["Step into the garden"]
  }
}

test "once it's found, a clue with only words has a face, and the guide keeps their direction" {
  set_time_limit(180s)
  clues: List<Clue> = [Clue { words: " Look behind you" }, Clue { words: "(שרה) Jo" }]
  tab = enter(Secret { seed: 77, clues, message: "?" })
  tab.resize(400, 600)
  expect tab.texts(css("nav text")) == []
  be_led_to(tab, "Clue 1 of 2")
  expect tab.texts(css("nav text")) == ["Look…"] and tab.count(css("blockquote:dir(rtl)")) == 0
  be_led_to(tab, "Clue 2 of 2")
  expect tab.texts(css("nav text")) == ["Look…", "(שרה…"]
    and tab.count(css("blockquote:dir(rtl)")) == 1
}

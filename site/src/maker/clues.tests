import test_tabs { css, wait }
import ../driving { open_maker, open_slowly, shared_secret, words_box }
import ../pixels { Screen }
import ../rules/lettering
import ../rules/secret { Clue, Secret }
import ../samples

with test_tabs

test "there can be from no clues to five" {
  set_time_limit(180s)
  tab = open_slowly("/")
  for _ in 0..2 { tab.click("Add a clue") }
  expect tab.is_disabled("Add a clue")
  for _ in 0..5 { tab.click("Remove this clue") }
  expect tab.texts(css(".stop")) == ["★"] and shared_secret(tab).clues.is_empty()
  expect not tab.is_visible(words_box)
}

test "a clue that's moved stays chosen, and the link has the new order" {
  set_time_limit(180s)
  tab = open_slowly("/")
  tab.press_in("Move Clue 1", "space")
  for key in ["right", "space"] { tab.press(key) }
  wait(500ms)
  expect tab.attribute("Clue 2", "aria-pressed") == "true"
  expect shared_secret(tab).clues == [Stamp.boat, Stamp.cup, Stamp.ring].map(it => it.clue())
}

test "five clues fit on a phone" {
  set_time_limit(180s)
  tab = open_slowly("/")
  tab.resize(340, 700)
  for _ in 0..2 { tab.click("Add a clue") }
  expect not tab.overflows_horizontally(css("html"))
}

test "what's typed in the sample is in its link, with the clue that it was typed for" {
  set_time_limit(180s)
  tab = open_maker()
  expect tab.value(words_box) == ""
  for (label, text) in [("To", "Sam"), ("From", "Jo"), (words_box, "Where we met")] {
    tab.type(label, text)
  }

  tab.click("Clue 3")
  expect tab.value(words_box) == ""
  tab.type(words_box, "You can guess")
  sent = shared_secret(tab)
  expect sent == Secret { ..samples.story(), seed: sent.seed }

  second = open_maker()
  expect second.value(words_box) == "Where we met"
  second.click("Clear the pad")
  expect shared_secret(tab).clues[0] == Clue { words: "Where we met" }
}

test "words that are too long can't be sent, and aren't cut" {
  set_time_limit(180s)
  (tab, words) = (open_maker(), samples.flat_white.replace("é", each("é", "e\u{301}")))
  tab.click("Clue 2")
  tab.paste(words_box, words)
  expect shared_secret(tab).clues[1].words == words and tab.texts(css(".tally")) == ["40 / 40"]
  tab.paste(words_box, "!")
  for _ in 0..2 {
    expect tab.value(words_box) == "{words}!"
    expect tab.texts(css(".alert")) == ["Clue 2’s words are 1 character too long."]
    expect not tab.is_visible("Try the walk") and not tab.is_visible("Get the link")
    tab.reload()
    tab.click("Clue 2")
  }

  tab.paste(words_box, "💍".repeat(5000))
  wait(500ms)
  expect tab.texts(css(".alert")) == ["Clue 2’s words are 5,001 characters too long."]
  expect tab.is_visible("Clue 2, from its spot")
}

test "a clue can have only words, which are in the row and the preview as they're typed" {
  set_time_limit(180s)
  tab = open_slowly("/")
  tab.click("Add a clue")
  tab.type(words_box, "  ")
  expect tab.has_text(css(".alert"), "Clue 4 is blank") and tab.texts(css(".clue text")) == []
  tab.type(words_box, "Look behind you")
  expect tab.texts(css(".clue text")) == ["Look…"]
  expect shared_secret(tab).clues[3] == Clue { words: "Look behind you" }

  for words in ["I I", "I I I"] {
    tab.type(words_box, words)
    wait(500ms)
    line = lettering.set_lines(words, setting: :words_alone)[0]
    expect Screen(tab).strokes_in(line) == words.bytes.count(byte => byte == 'I')
  }
}

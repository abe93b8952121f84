// Editing a garden from its link.
import test_tabs { BrowserTab, TabStorageArea, becomes_true, css, wait }
import ../driving {
  as_stored, be_led_to, dialog_buttons, forget_garden, heading, open_small, place_on_map, secret_in,
  shared_code, shared_secret, store_as_draft, store_finds, stored_draft, words_box,
}
import ../rules/link
import ../rules/secret { Clue, Dot, Drawing, Paper, Secret, Stroke }
import ../samples { typo_code }

with test_tabs

const mended_code = "AlNhbf5Kb_5PdXIgZmlyc3QgZmxhdP5OZWFybHkgdGhlcmX-_wEATQMoKHjIyCjIbihuyMj9_v7_"
  + "V2lsbCB5b3UgbWFycnkgbWU_gE-w3Q"

const boxes: List<Text> = ["Your message", "To", "From", words_box]
const typo_texts: List<Text> = ["Will you mary me?", "Sam", "Jo", "Our first flat"]

fn walk_to_message(tab: BrowserTab, code: Str) {
  tab.visit("/#{code}")
  tab.click("Step into the garden")
  count = secret_in(code).clues.size
  for clue in 1..=count { be_led_to(tab, "Clue {clue} of {count}") }
  be_led_to(tab, secret_in(code).message.words().list().join(" "))
}

fn resume_at_message(tab: BrowserTab, code: Str) {
  store_finds(tab, secret_in(code), secret_in(code).clues.size + 1)
  tab.visit("/#{code}")
  tab.click("Carry on")
}

fn texts_in(tab: BrowserTab) -> List<Text> { boxes.map(box => tab.value(box)) }

fn is_asking(tab: BrowserTab) -> Bool { tab.is_visible("Replace your draft?") }

fn expect_typo_draft(tab: BrowserTab) {
  expect tab.count(css("dialog")) == 0 and texts_in(tab) == typo_texts
  expect tab.count(css(".clue")) == 2 and tab.attribute("Clue 1", "aria-pressed") == "true"
  expect tab.count(css(".pad .ink")) == 1 and tab.texts(css(".clue text")) == ["Near…"]
  expect tab.is_disabled("Undo") and tab.is_disabled("Redo")
}

test "a typo is mended from the link, which goes on having it" {
  set_time_limit(180s)
  tab = open_small("/#{typo_code}")
  walk_to_message(tab, typo_code)
  expect heading(tab) == "Will you mary me?" and tab.stored_keys(:local) == []
  tab.click("Edit this garden")
  expect_typo_draft(tab)
  tab.reload()
  expect_typo_draft(tab)
  tab.click("Clue 2")
  expect tab.value(words_box) == "Nearly there" and tab.count(css(".pad .ink")) == 0
  expect shared_code(tab) == typo_code

  tab.type("Your message", "Will you marry me?")
  expect shared_code(tab) == mended_code
  for control in ["Try the walk", "Step into the garden"] { tab.click(control) }
  expect tab.count(css(".unfound")) == 3 and tab.is_visible("Back to editing")
  for title in ["Clue 1 of 2", "Clue 2 of 2", "Will you marry me?"] { be_led_to(tab, title) }
  expect tab.is_visible("Back to editing") and not tab.is_visible("Edit this garden")

  walk_to_message(tab, typo_code)
  expect heading(tab) == "Will you mary me?"
  expect tab.is_visible("Edit this garden") and not tab.is_visible("Back to editing")
  tab.click("Hide a message of your own")
  expect shared_code(tab) == mended_code
}

test "a garden can't be edited until its message is found, since that would give it away" {
  set_time_limit(180s)
  tab = open_small("/#{typo_code}")
  tab.click("Step into the garden")
  for title in ["Clue 1 of 2", "Clue 2 of 2", "Will you mary me?"] {
    expect tab.count("Edit this garden") == 0
    be_led_to(tab, title)
  }

  expect tab.count("Edit this garden") == 1
  tab.click("Go back to clue 1: Our first flat")
  expect becomes_true(25s, () => heading(tab) == "Clue 1 of 2")
  expect tab.is_visible("Edit this garden")
  tab.reload()
  tab.click("Start again")
  expect tab.count("Edit this garden") == 0
}

test "a draft is only replaced after a yes, and then no tab's undo brings any of it back" {
  set_time_limit(360s)
  (first, second) = (open_small("/"), open_small("/"))
  for (tab, text, stamp) in [(second, "Tea?", "Heart"), (first, "Move in with me?", "Star")] {
    for box in boxes { tab.type(box, text) }
    tab.click(stamp)
  }

  before = shared_secret(first)
  walk_to_message(second, typo_code)
  walk = (second.address(), second.screen(), place_on_map(second))
  for is_by_key in [false, true] {
    second.click("Edit this garden")
    expect is_asking(second) and dialog_buttons(second) == ["Cancel", "Replace it"]
    for words in ["your draft will be lost", "already copied still work"] {
      expect second.has_text(css("dialog"), words)
    }

    second.key_down("down")
    wait(1s)
    second.key_up("down")
    if is_by_key { second.press("escape") } else { second.click("Cancel") }
    wait(1s)
    expect (second.address(), second.screen(), place_on_map(second)) == walk
    expect second.count(css(".unfound")) == 0 and second.is_focused("Edit this garden")
    expect shared_secret(first) == before and first.is_enabled("Undo")
  }

  for control in ["Edit this garden", "Replace it"] { second.click(control) }
  for tab in [first, second] {
    expect_typo_draft(tab)
    for box in boxes {
      for key in ["ctrl+z", "ctrl+z", "ctrl+shift+z"] {
        tab.press_in(box, key)
        expect texts_in(tab) == typo_texts
      }
    }

    expect shared_code(tab) == typo_code
  }
}

test "a garden with no words or names, or no clues, keeps its code when it's edited" {
  set_time_limit(180s)
  (code, message, clue_count) = each(
    (samples.house_and_star_code, "Will you marry me?", 2),
    ("AQAF_0Rpbm5lcj8KQXQgOCDwn5KNg7vnfw", "Dinner?\nAt 8 💍", 0),
  )
  tab = open_small("/")
  walk_to_message(tab, code)
  tab.click("Edit this garden")
  expect tab.value("Your message") == message and tab.value("To") == "" and tab.value("From") == ""
  expect tab.count(css(".clue")) == clue_count and shared_code(tab) == code
  for clue in 1..=clue_count {
    tab.click("Clue {clue}")
    expect tab.value(words_box) == "" and tab.count(css(".pad .ink")) == 1
  }
}

test "a garden from a link can be forgotten, and then edited again with nothing asked" {
  set_time_limit(180s)
  tab = open_small("/")
  for _ in 0..2 {
    walk_to_message(tab, typo_code)
    tab.click("Edit this garden")
    expect_typo_draft(tab)
    expect shared_code(tab) == typo_code
    forget_garden(tab)
    expect texts_in(tab) == ["Will you marry me?", "", "", ""] and tab.count(css(".clue")) == 3
    expect TabStorageArea.all.flat_map(area => tab.stored_keys(area)) == []
  }
}

test "a browser that can't save edits a link in that tab, and asks before replacing that" {
  set_time_limit(180s)
  tab = open_small("/")
  tab.set_storage_full(true)
  walk_to_message(tab, typo_code)
  tab.click("Edit this garden")
  expect_typo_draft(tab)
  expect tab.is_visible("Your changes couldn't be saved on this device.")
  tab.type("To", "Sammy")
  tab.click("Dismiss")

  walk_to_message(tab, typo_code)
  tab.click("Edit this garden")
  expect is_asking(tab)
  for control in ["Cancel", "Hide a message of your own"] { tab.click(control) }
  expect tab.value("To") == "Sammy" and tab.stored_keys(:local) == []
}

test "a draft is asked about even if this tab hasn't heard of it" {
  set_time_limit(180s)
  (tab, saved) = (open_small("/"), as_stored(samples.signed_code))
  resume_at_message(tab, typo_code)
  store_as_draft(tab, saved, is_heard: false)
  tab.click("Edit this garden")
  expect is_asking(tab) and stored_draft(tab) == saved
}

// The draft is begun in one tab. The link is then opened there, there after a reload, or in
// another.
type Place = same_tab | reloaded | other_tab

fn asks_after(place: Place, begin: fn(BrowserTab)) -> Bool {
  tab = open_small("/")
  other = if place == :other_tab { open_small("/") } else { tab }
  begin(other)
  if place == :reloaded { tab.reload() }
  resume_at_message(tab, typo_code)
  tab.click("Edit this garden")
  if is_asking(tab) { return true }
  expect_typo_draft(tab)
  false
}

test "the sample is still untouched once it has been tried or sent, or a clue has been chosen" {
  set_time_limit(180s)
  (place, control) = (each(Place.all), each("Try the walk", "Get the link", "Clue 2"))
  expect not asks_after(place, tab => tab.click(control))
}

test "any edit makes the sample a draft, even one that's undone or that can't be sent" {
  set_time_limit(180s)
  controls: List<Text> = each(["Replant", "Try the walk"], ["Star", "Undo"], ["Add a clue"])
  expect asks_after(each(Place.all), tab => {
    for control in controls { tab.click(control) }
  })
}

test "typing in any box makes the sample a draft, even if it was sent before" {
  set_time_limit(180s)
  box = each(boxes)
  expect asks_after(:reloaded, tab => {
    _ = shared_code(tab)
    tab.type(box, "Hi")
  })
}

test "a sample that has been sent keeps its link through a reload" {
  set_time_limit(180s)
  tab = open_small("/")
  code = shared_code(tab)
  tab.reload()
  expect shared_code(tab) == code and shared_code(open_small("/")) == code
}

test "a garden that came from a link is a draft, before it's edited at all" {
  set_time_limit(180s)
  expect asks_after(each(Place.all), tab => {
    resume_at_message(tab, samples.signed_code)
    tab.click("Edit this garden")
  })
}

test "a question that's left for another garden replaces nothing" {
  set_time_limit(180s)
  tab = open_small("/")
  tab.type("Your message", "Tea?")
  resume_at_message(tab, typo_code)
  tab.click("Edit this garden")
  expect is_asking(tab)
  if each(true, false) { tab.back() } else { resume_at_message(tab, samples.signed_code) }
  expect tab.count(css("dialog")) == 0
  tab.visit("/")
  expect tab.value("Your message") == "Tea?"
}

test "a yes still counts if another tab has taken the same garden while it was being asked for" {
  set_time_limit(180s)
  tabs = [open_small("/"), open_small("/")]
  tabs[0].type("Your message", "Tea?")
  for tab in tabs {
    resume_at_message(tab, typo_code)
    tab.click("Edit this garden")
  }

  for tab in tabs { tab.click("Replace it") }
  for tab in tabs { expect_typo_draft(tab) }
}

test "a key that's let go during the question doesn't go on walking after Cancel" {
  set_time_limit(180s)
  tab = open_small("/")
  tab.type("Your message", "Tea?")
  resume_at_message(tab, typo_code)
  tab.key_down("left")
  tab.click("Edit this garden")
  tab.key_up("left")
  place = place_on_map(tab)
  tab.click("Cancel")
  wait(2s)
  expect place_on_map(tab) == place
}

// It has as many clues, dots and characters as a garden may, and nearly all are joined emoji.
fn fullest() -> Secret {
  couple = "👩‍❤️‍👨"
  strokes = List.filled_by(300, i => {
    Stroke { paper: Paper.all[i % 5], dots: [Dot { x: u8(i % 20 * 12), y: u8(i / 20 * 17) }] }
  })

  Secret {
    seed: 65_535,
    clues: List.filled_by(5, i => Clue {
      drawing: Drawing { strokes },
      words: "{couple.repeat(39)}{i}",
    }),
    message: "{"{couple.repeat(12)}\n".repeat(5)}{couple.repeat(15)}",
    to: couple.repeat(24),
    from: " {couple.repeat(22)} ",
  }
}

test "the fullest garden can be edited on a phone or a laptop, by pointer or by keyboard" {
  set_time_limit(360s)
  (width, height) = each((320, 568), (568, 320), (1280, 800))
  (tab, code) = (open_small("/"), link.encode(fullest()))
  tab.type("Your message", "Tea?")
  resume_at_message(tab, code)
  tab.resize(width, height)
  expect not tab.bounding_box(css("nav")).overlaps(tab.bounding_box(css(".plan")))
  for control in ["Edit this garden", "Cancel"] { tab.click(control) }

  tab.press_in("Chimes", "tab")
  expect tab.is_focused("Edit this garden")
  tab.press("enter")
  expect tab.is_focused("Cancel")
  for key in ["tab", "enter"] { tab.press(key) }
  expect tab.value("Your message") == fullest().message and shared_code(tab) == code
}

test "a saved code is the untouched sample if a full stop follows it, and otherwise is a draft" {
  set_time_limit(180s)
  (ending, is_draft) = each((".", false), ("", true))
  tab = open_small("/")
  store_as_draft(tab, as_stored(samples.question_code + ending), is_heard: false)
  tab.reload()
  expect shared_code(tab) == samples.question_code
  expect stored_draft(tab) == as_stored(samples.question_code + ending)
  walk_to_message(tab, typo_code)
  tab.click("Edit this garden")
  expect is_asking(tab) == is_draft
  if not is_draft { expect_typo_draft(tab) }
}

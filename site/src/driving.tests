// The ways of driving the page that tests share. pixels.tests has those of reading its canvas.
import test_tabs { BrowserTab, becomes_true, css, open_blank_tab, wait }
import ./rules/bookmark
import ./rules/link
import ./rules/secret { Secret }

// Painting is slow without a GPU, so the tests ask for few frames.
pub fn open_slowly(address: Str, browser: Str = "tab") -> BrowserTab {
  tab = open_blank_tab(browser: browser)
  tab.set_frame_rate(2)
  tab.visit(address)
  tab
}

// A small window is quicker to paint.
pub fn open_small(address: Str) -> BrowserTab {
  tab = open_slowly(address)
  tab.resize(400, 600)
  tab
}

// This window is small too, but has the preview beside the boxes.
pub fn open_maker(browser: Str = "tab") -> BrowserTab {
  tab = open_slowly("/", browser: browser)
  tab.resize(820, 800)
  tab
}

pub const words_box = "Words for this clue"

// What Get the link gives just now.
pub fn shared_link(tab: BrowserTab) -> Text {
  tab.click("Get the link")
  address = tab.value("Link to your garden")
  tab.click("Done")
  address
}

pub fn shared_code(tab: BrowserTab) -> Text { code_after_hash(shared_link(tab)) }

pub fn shared_secret(tab: BrowserTab) -> Secret { secret_in(shared_code(tab)) }

pub fn code_after_hash(address: Str) -> Text { address.cut('#').1 else "" }

pub fn secret_in(code: Str) -> Secret {
  link.decode(code) else panic("the link should be readable")
}

// Drags the mouse through these places on the pad.
pub fn draw(tab: BrowserTab, places: [(Int, Int)]) {
  for index, (x, y) in places {
    tab.point_at(css(".pad"), F64(x), F64(y))
    if index == 0 { tab.pointer_down() }
  }

  tab.pointer_up()
}

pub fn forget_garden(tab: BrowserTab) {
  for control in ["Forget this garden", "Forget it"] { tab.click(control) }
}

// This key and these quotes are spelled out, and not taken from the page's code, since browsers
// already hold drafts like this.
const draft_key = "draft"

pub fn as_stored(code: Str) -> Text { "\"{code}\"" }

pub fn stored_draft(tab: BrowserTab) -> Text? { tab.stored(:local, draft_key) }

// The page hears of these as it does of another tab's saves, unless `is_heard` is false.
pub fn store_as_draft(tab: BrowserTab, text: Str?, is_heard: Bool = true) {
  tab.store(:local, draft_key, text, is_heard: is_heard)
}

pub fn store_draft(tab: BrowserTab, secret: Secret) {
  store_as_draft(tab, as_stored(link.encode(secret)))
}

pub fn open_as_draft(secret: Secret) -> BrowserTab {
  tab = open_slowly("/")
  store_draft(tab, secret)
  tab
}

// The tab can then carry on in that garden, which is quicker than walking there.
pub fn store_finds(tab: BrowserTab, secret: Secret, found: Int) {
  tab.store(:session, "walk", bookmark.after(secret, found))
}

pub fn caption(tab: BrowserTab) -> Text { tab.texts(css("figcaption strong")).join("") }

pub fn enter(secret: Secret) -> BrowserTab {
  tab = open_slowly("/#{link.encode(secret)}")
  tab.click("Step into the garden")
  wait(500ms)
  tab
}

pub fn heading(tab: BrowserTab) -> Text { tab.texts(css(".guide h1")).join("") }

pub fn advice(tab: BrowserTab) -> Text { tab.texts(css(".guide p")).join("") }

// Where the map puts the visitor, and which way they face.
pub fn place_on_map(tab: BrowserTab) -> Text? { tab.attribute(css(".visitor"), "transform") }

pub fn be_led_to(tab: BrowserTab, title: Str) {
  tab.click("Lead me there")
  expect becomes_true(25s, () => heading(tab) == title)
  wait(1500ms)
}

// This returns as soon as the message is found, before it has lit up.
pub fn be_led_to_message(tab: BrowserTab) {
  tab.click("Lead me there")
  expect becomes_true(25s, () => tab.is_visible("You’re standing exactly here."))
}

pub fn dialog_buttons(tab: BrowserTab) -> List<Text> { tab.texts(css("dialog button")) }

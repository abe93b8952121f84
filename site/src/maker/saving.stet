// Where the browser keeps the draft, for all of its tabs.
import storage
import ../rules/drafting { Draft }

const storage_key = "draft"

// `on.outside_change` runs when the draft has been saved by another tab, or erased.
pub helper store(on.outside_change) {
  live slot = storage.slot(storage_key, "", on.outside_change: on.outside_change())

  // Returns none if nothing is saved, or if it's damaged.
  pub fn read() -> Draft? { drafting.read_saved(@slot.value) }

  pub fn is_empty() -> Bool { Storage.get(:local, storage_key) is none }

  pub fn write(code: Str, is_untouched_sample: Bool) {
    @slot.set(drafting.saved_text(code, is_untouched_sample))
  }

  // A slot sets aside any text that it couldn't read, under a key that begins with its own.
  pub fn erase() {
    for key in Storage.keys(:local) {
      if key.cut('.').0 == storage_key { _ = Storage.set(:local, key, none) }
    }
  }

  // Runs `on.outside_change` at once, if there's a change that this tab hasn't heard of.
  pub fn catch_up() { @slot.read_again() }

  // A tab that was frozen, or left for another page, may not have heard that its garden is
  // forgotten.
  task catch_up_on_waking {
    loop {
      await Window.wait_for(["visibilitychange", "pageshow"])
      catch_up()
    }
  }
}

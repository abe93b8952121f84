// The keys for Undo and Redo. In a box, they're left to the browser's own undo.
import browser
import widgets/shortcuts { Command }

pub type Shortcut = undo | redo

// These are listed even with nothing to undo, so that the browser never acts on them.
const commands: List<Command<Shortcut>> = [
  Command { id: :undo, label: "Undo", keys: "mod+z" },
  Command { id: :redo, label: "Redo", keys: "mod+shift+z" },
]

var listener = shortcuts.Listener()

pub fn shortcut_for(event: KeyEvent) -> Shortcut? {
  if document.query_selector("dialog[open]") is not none { return none }
  @listener.press(event, commands)
}

fn box_with_cursor() -> Element? { document.query_selector(":read-write:focus") }

// Wherever the focus is, the browser's own undo would change the box that was typed in last. Other
// keys and its menus lead to it too.
pub fn confine_to_boxes(screen: HTMLElement) {
  screen.on_beforeinput(event => {
    if event.input_type.starts_with("history") and box_with_cursor() is none {
      event.prevent_default()
    }
  })
}

pub fn leave_box() {
  if box_with_cursor() is some(box) { box.blur() }
}

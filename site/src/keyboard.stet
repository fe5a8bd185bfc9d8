// Shortcuts that work wherever the focus is. A screen's own `on.keydown` doesn't hear keys while
// the focus is in the page's bars.
import browser
import widgets/shortcuts { Command }
import ./clicker { Tap }

// Draws nothing. While it's there, it hears each press of a command's key, unless a menu or a
// dialog is open or someone is typing.
pub view Keyboard(commands: List<Command<Tap>>, on.tap: Tap) {
  var listener = shortcuts.Listener()

  fn hear(event: KeyboardEvent) {
    // When nothing has the focus, a press comes twice, and the second says if the first was used.
    if event.repeat or event.default_prevented { return }
    if document.query_selector("dialog[open], [role=menu]") is not none { return }
    key = KeyEvent {
      key: event.key,
      code: event.code,
      shift: event.shift_key,
      ctrl: event.ctrl_key,
      alt: event.alt_key,
      meta: event.meta_key,
      in_text_field: event.in_text_field,
    }

    tap = @listener.press(key, commands) else return
    event.prevent_default()
    on.tap(tap)
  }

  task listen { document.on_keydown(event => hear(event)) }
}

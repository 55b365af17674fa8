// Text that's half typed in a field. The browser's own undo is never used on it, since that goes
// back through every field in turn, and knows nothing of what's been entered.
import browser
import router
import widgets/shortcuts

pub const undo_keys: shortcuts.Keys = "mod+z"
pub const redo_keys: shortcuts.Keys = "mod+shift+z"

// It shows `text`, unless something else is half typed. While that's so, Undo's keys take back just
// the typing, and Redo's do nothing.
pub view DraftInput(text: Str, edit half_typed: Text?, ...input) {
  live shown: Text = @half_typed else text
  var is_typing = false

  task warn_of_loss {
    run while @is_typing and @half_typed is not none

    await ask_before_leaving()
  }

  fn press(key: KeyEvent) {
    keys = shortcuts.keys_of(key)
    if @half_typed is none or (keys != undo_keys and keys != redo_keys) { return }
    key.prevent_default()
    key.stop_propagation()
    if keys == undo_keys { @half_typed = none }
  }

  // These come from the browser's menus, and from keys that the page doesn't know.
  fn hold_off_history(handle: EventHandle) {
    request = browser.event_of(handle)?.as<InputEvent>() else return
    if request.input_type.starts_with("history") { request.prevent_default() }
    if request.input_type == "historyUndo" { @half_typed = none }
  }

  <input
    ...
    value={@shown}
    on.input={(@half_typed, @is_typing) = (if value == text { none } else { value }, true)}
    on.change={@is_typing = false}
    on.blur={@is_typing = false}
    on.keydown={press(event)}
    on.beforeinput={hold_off_history(event.handle)}
  />
}

pub fn ask_before_leaving() {
  await router.ask_before_leaving("Your latest change hasn't been saved. Leave anyway?")
}

// The buttons at the top of the page, and their keys.
import icons { Icon }
import widgets/shortcuts
import ./desk
import ./files_dialog { FilesDialog }
import ./help { HelpDialog }
import ./moving
import ./typing

type Command = undo | redo | cancel_drag

// As a const, it would give the claims in app.stet each shortcut's spelling to prove, which fails.
live commands: List<shortcuts.Command<Command>> = [
  shortcuts.Command { id: :undo, label: "Undo", keys: typing.undo_keys },
  shortcuts.Command { id: :redo, label: "Redo", keys: typing.redo_keys },
  shortcuts.Command {
    id: :cancel_drag,
    label: "Put back an antenna that's being dragged",
    keys: "escape",
  },
]

var listener = shortcuts.Listener()

// A field keeps the keys that its typing needs, so any that come from one are shortcuts too.
pub fn press(key: KeyEvent) {
  match @listener.press(KeyEvent { ..key, in_text_field: false }, @commands) else return {
    :undo => desk.undo_step()
    :redo => desk.redo_step()
    :cancel_drag => moving.let_go()
  }
}

pub view Toolbar() {
  var shows_files = false
  var shows_help = false

  <button
    class="ghost icon"
    aria-label="Undo"
    data-tip="Undo"
    disabled={not desk.can_undo}
    on.click={desk.undo_step()}
  >
    <Icon name={icons.undo_2}/>
  </button>
  <button
    class="ghost icon"
    aria-label="Redo"
    data-tip="Redo"
    disabled={not desk.can_redo}
    on.click={desk.redo_step()}
  >
    <Icon name={icons.redo_2}/>
  </button>
  <button class="ghost" aria-label="Files" on.click={@shows_files = true}>
    <Icon name={icons.folder_open}/><span class="wide-only">"Files"</span>
  </button>
  <button class="ghost" aria-label="How it works" on.click={@shows_help = true}>
    <Icon name={icons.info}/><span class="wide-only">"How it works"</span>
  </button>
  if @shows_files { <FilesDialog on.close={@shows_files = false}/> }
  if @shows_help {
    <HelpDialog on.close={@shows_help = false}>
      view keys() { <shortcuts.Sheet commands={@commands}/> }
    </HelpDialog>
  }
}

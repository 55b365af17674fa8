// Taking the work out of the browser, bringing it back, and starting again.
import browser
import json
import uploads
import widgets/dialog
import widgets/toasts
import ./desk
import ./example
import ./notices
import ./replacing
import ./screen
import ./spreadsheet
import ./workbook { Workbook }

// A browser stores about five million characters, so any backup of what it has kept is smaller.
const max_backup_bytes = 20_000_000

pub view FilesDialog(on.close) {
  action open_backup(file: File) {
    skip if running

    text = if Files.size(file) <= max_backup_bytes { await Files.read_text(file) } else { none }
    opened = json.try_decode<Workbook>(text else "")
      else return notices.refuse("That file isn't a backup from this page, so nothing has changed.")

    if await replacing.replace_everything(opened, "Open this backup?") { await on.close() }
  }

  action start_empty() {
    skip if running

    if not await replacing.replace_mast(:empty) { return }
    toasts.show("The mast is empty. Undo brings back what was there.")
    screen.open(:costs)
    await on.close()
  }

  action restore_example() {
    skip if running

    if await replacing.replace_everything(example.workbook(), "Bring back the example?") {
      await on.close()
    }
  }

  <dialog.Dialog aria-labelledby="files-title" on.close={on.close()}>
    <h2 id="files-title">"Files"</h2>
    <p>"Your work is saved as you go, but only in this browser."</p>
    <div class="choices">
      <button
        on.click={Files.download(File([spreadsheet.of_bills(desk.billing)], "mast-bills.csv"))}
      >
        "Download the bills as a spreadsheet"
      </button>
      <button on.click={Files.download(File([json.encode(desk.workbook)], "mast-backup.json"))}>
        "Download a backup"
      </button>
      <uploads.FileButton
        accept=".json"
        multiple={false}
        on.files={for file in value { open_backup(file) }}
      >
        "Open a backup"
      </uploads.FileButton>
      <hr/>
      <button on.click={start_empty()}>"Start an empty mast"</button>
      <button on.click={restore_example()}>"Bring back the example"</button>
    </div>
    <footer><button class="primary" on.click={on.close()}>"Done"</button></footer>
  </dialog.Dialog>
}

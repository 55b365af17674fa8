// Putting something else in the place of the owner's work. Each function returns whether it did.
import ./desk
import ./question
import ./workbook { Parting, Replacement, Workbook }

// For Use this and Start an empty mast. It asks first if work would be lost.
pub fn replace_mast(replacement: Replacement) -> Bool {
  today = copy desk.today
  parting = if desk.workbook.has_unsaved_work() {
    await question.ask_for_parting(today, replacement) else return false
  } else {
    Parting.unasked
  }

  desk.change(workbook => workbook.replace_mast(replacement, parting))
}

// For Open a backup and Bring back the example. It always asks first.
pub fn replace_everything(replacement: Workbook, title: Str) -> Bool {
  if not await question.ask(:replace_everything(title)) { return false }
  desk.change(workbook => workbook = copy replacement)
}

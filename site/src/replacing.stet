// Putting another mast in the place of today's, for Use this and for Start an empty mast.
import ./desk
import ./question
import ./workbook { Parting, Replacement }

// Asks first if work would be lost. Returns whether the mast was replaced.
pub fn replace_mast(replacement: Replacement) -> Bool {
  today = copy desk.today
  parting = if desk.workbook.has_unsaved_work() {
    match await question.ask(:replace(today, replacement)) {
      :agree => Parting.give_up(today)
      :save_first => Parting.save_first
      :cancel | :end(_) => return false
    }
  } else {
    Parting.unasked
  }

  desk.change(workbook => workbook.replace_mast(replacement, parting))
}

// The workbook that's open. Every change to it comes through here, to be saved in the browser and
// remembered for Undo.
//
// Other tabs share the store. This tab could erase their work in three ways, and each has a guard.
// - It could change a workbook that's out of date, if it was frozen and missed a save. So `save`
//   writes only over the workbook that's on the screen.
// - It could go back to a workbook from before their save. So `forget_history` runs whenever
//   `store` takes up another tab's workbook, as it also does when `save` finds one.
// - It could act on an answer to a question from before their save. So `question.ask` drops the
//   answer if `outside_changes` has gone up meanwhile.
import storage
import extra/undo
import ./blend { Method }
import ./example
import ./notices
import ./refusal { Refusal }
import ./workbook { Piece, Workbook }

// Changes that follow each other in the same run are one step for Undo.
pub type Run = slide(Method) | nudge(Piece)

const store_key = "workbook"

live store = storage.slot(store_key, example.workbook(), on.outside_change: forget_history())

// How often another tab has saved, even if it has taken its change back since. It needs a listener
// of its own, since `store` stops taking up other tabs' work once a save here has failed.
pub var outside_changes = 0
live other_tabs = storage.watch(store_key, on.outside_change: @outside_changes += 1)

var history = undo.History<Workbook>.new(200)
var run: Run? = none

// The workbook as it was before the latest step.
var previous: Workbook? = none

// What the workbook would be if the drag that's under way ended now.
var draft: Workbook? = none

pub live workbook = @draft else @store.value
pub live today = @workbook.current
pub live billing = @today.billing()
pub live is_unreadable = @store.is_unreadable
pub live has_unsaved_change = @store.has_failed
pub live can_undo = @history.can_undo()
pub live can_redo = @history.can_redo()

live baseline = if @draft is none { @previous else @workbook } else { @store.value }
pub live latest_shifts = @workbook.shifts_since(@baseline)

// Returns false, having said why, if the change was refused.
pub fn change(
  make_change: pure fn(edit Workbook) fails Refusal,
  in_run: Run? = none,
) -> ignorable Bool {
  @draft = none
  before = copy @store.value
  var changed = copy before
  make_change(edit changed) catch refusal {
    notices.refuse(refusal.message())
    return false
  }

  if changed == before { return true }
  if not save(changed) { return false }
  if in_run is none or in_run != @run {
    @previous = before
    @history.record(before)
  }

  @run = in_run
  true
}

// The only way to the store. Returns false, having said why, if another tab got there first.
fn save(changed: Workbook) -> ignorable Bool {
  shown = copy @store.value
  is_saved = @store.change(stored => {
    if stored != shown { return false }
    stored = copy changed
    true
  })

  if not is_saved {
    notices.refuse("Another tab has changed the mast, so that wasn't done. This is the latest.")
  }

  is_saved
}

// Shows a change without saving it, in place of any that was being shown.
pub fn preview(make_change: fn(edit Workbook) fails Refusal) {
  var changed = copy @store.value
  make_change(edit changed) catch _ { return }
  @draft = changed
}

pub fn keep_preview() {
  kept = replace(edit @draft, none) else return
  change(workbook => workbook = copy kept)
}

pub fn drop_preview() { @draft = none }

// The workbook as it was when this run began, or as it's saved now if the run isn't under way.
pub fn workbook_before(wanted: Run) -> Workbook {
  if @run == wanted { @previous else @store.value } else { @store.value }
}

pub fn undo_step() {
  var restored = copy @store.value
  if @history.undo(edit restored) { restore(restored) }
}

pub fn redo_step() {
  var restored = copy @store.value
  if @history.redo(edit restored) { restore(restored) }
}

fn restore(restored: Workbook) {
  @previous = @store.value
  @run = none
  @draft = none
  save(restored)
}

fn forget_history() {
  @history.clear()
  @run = none
  @draft = none
  @previous = none
}

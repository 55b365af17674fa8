// The workbook that's open. Every change to it comes through here, to be saved in the browser and
// remembered for Undo.
import storage
import extra/undo
import ./blend { Blend, Method, Percent }
import ./example
import ./notices
import ./refusal { Refusal }
import ./workbook { Piece, Workbook }

// Changes that follow each other in the same run are one step for Undo.
pub type Run = slide(Method) | nudge(Piece)

const store_key = "workbook"

live store = storage.slot(store_key, example.workbook(), on.outside_change: forget_history())

// How often another tab has saved, even if it has taken its change back since.
pub var outside_changes = 0
live other_tabs = storage.watch(store_key, on.outside_change: @outside_changes += 1)

var history = undo.History<Workbook>.new(200)
var run: Run? = none

// The workbook as it was before the latest step.
var previous: Workbook? = none

// What the workbook would be if the drag that's under way ended now.
var draft: Workbook? = none

pub live workbook = @draft else @store.value
pub live today = @workbook.current
pub live billing = @today.billing()
pub live is_unreadable = @store.is_unreadable
pub live has_unsaved_change = @store.has_failed
pub live can_undo = @history.can_undo()
pub live can_redo = @history.can_redo()

live baseline = if @draft is none { @previous else @workbook } else { @store.value }
pub live latest_shifts = @workbook.shifts_since(@baseline)

// Returns false, having said why, if the change was refused.
pub fn change(
  make_change: pure fn(edit Workbook) fails Refusal,
  in_run: Run? = none,
) -> ignorable Bool {
  @draft = none
  before = copy @store.value
  var changed = copy before
  make_change(edit changed) catch refusal {
    notices.refuse(refusal.message())
    return false
  }

  if changed == before { return true }
  if not save(changed) { return false }
  if in_run is none or in_run != @run {
    @previous = before
    @history.record(before)
  }

  @run = in_run
  true
}

// The only way to the store. A tab that's been frozen, or that couldn't save, may have missed
// another's work, so this replaces only the workbook that's on the screen.
fn save(changed: Workbook) -> ignorable Bool {
  shown = copy @store.value
  is_saved = @store.change(stored => {
    if stored != shown { return false }
    stored = copy changed
    true
  })

  if not is_saved {
    notices.refuse("Another tab has changed the mast, so that wasn't done. This is the latest.")
  }

  is_saved
}

// Shows a change without saving it, in place of any that was being shown.
pub fn preview(make_change: fn(edit Workbook) fails Refusal) {
  var changed = copy @store.value
  make_change(edit changed) catch _ { return }
  @draft = changed
}

pub fn keep_preview() {
  kept = replace(edit @draft, none) else return
  change(workbook => workbook = copy kept)
}

pub fn drop_preview() { @draft = none }

pub fn slide(method: Method, percent: Percent) {
  blend = blend_after(method, percent)
  change(workbook => workbook.current.blend = blend, in_run: Run.slide(method))
}

pub fn preview_slide(method: Method, percent: Percent) {
  blend = blend_after(method, percent)
  preview(workbook => workbook.current.blend = blend)
}

// The other sliders keep the proportions that they had when this one began to move, so taking it to
// 100% and back loses nothing.
fn blend_after(method: Method, percent: Percent) -> Blend {
  start = if @run == Run.slide(method) { @previous else @store.value } else { @store.value }
  start.current.blend.adjusted(method, percent)
}

pub fn undo_step() {
  var restored = copy @store.value
  if @history.undo(edit restored) { restore(restored) }
}

pub fn redo_step() {
  var restored = copy @store.value
  if @history.redo(edit restored) { restore(restored) }
}

fn restore(restored: Workbook) {
  @previous = @store.value
  @run = none
  @draft = none
  save(restored)
}

// Once another tab has saved, an Undo here would erase its work.
fn forget_history() {
  @history.clear()
  @run = none
  @draft = none
  @previous = none
}

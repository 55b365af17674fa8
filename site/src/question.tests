// What holds for every question.
import test_tabs { BrowserTab, css, open_tab, wait }
import ./page_helpers { open_workbook, stored_workbook, with_two_saved }

with test_tabs

// A button that asks, where to find it, and a way to agree.
table Asker      | opener: Str | button: Str              | yes: Str {
  sign           | "Newcomer"  | "Sign the lease"         | "Sign"
  end            | "Tenants"   | "End the lease"          | "April"
  remove         | "Tenants"   | "End the lease"          | "Remove from the whole year"
  use            | "Saved"     | "Use Taller"             | "Replace"
  save_and_use   | "Saved"     | "Use Taller"             | "Save it first"
  empty          | "Files"     | "Start an empty mast"    | "Replace"
  save_and_empty | "Files"     | "Start an empty mast"    | "Save it first"
  delete         | "Saved"     | "Delete Taller"          | "Delete"
  example        | "Files"     | "Bring back the example" | "Replace"
}

fn any_asker() -> Asker { Asker.all[each(0..Asker.all.size)] }

fn open_at(asker: Asker) -> BrowserTab {
  tab = open_workbook(with_two_saved())
  tab.click(asker.opener)
  tab
}

fn is_asking(tab: BrowserTab) -> Bool { tab.count(css("#question-title")) == 1 }

test "Cancel, Escape and a second Enter change nothing, and the question can be asked again" {
  set_time_limit(120s)
  asker = any_asker()
  tab = open_at(asker)
  for way_out in ["Cancel", "escape", "enter"] {
    tab.press_in(asker.button, "enter")
    expect is_asking(tab)
    if way_out == "Cancel" { tab.click(way_out) } else { tab.press(way_out) }
    expect not is_asking(tab) and tab.is_focused(asker.button)
    expect stored_workbook(tab) == with_two_saved() and tab.count(css(".toast")) == 0
  }
}

test "agreeing is one step to undo and redo" {
  set_time_limit(120s)
  asker = any_asker()
  tab = open_at(asker)
  tab.click(asker.button)
  tab.click(asker.yes)
  after = stored_workbook(tab)
  expect after != with_two_saved() and tab.count(css("dialog")) == 0
  tab.click("Undo")
  expect stored_workbook(tab) == with_two_saved() and tab.is_disabled("Undo")
  tab.click("Redo")
  expect stored_workbook(tab) == after
}

test "a look at another tab doesn't spoil the answer" {
  set_time_limit(120s)
  asker = any_asker()
  tab = open_at(asker)
  tab.click(asker.button)
  tab.hide()
  open_tab("/").click("Saved")
  tab.show()
  tab.click(asker.yes)
  expect stored_workbook(tab) != with_two_saved()
}

type Meddling = slides | deletes | slides_and_undoes | slides_while_this_tab_cannot_save

test "if another tab changes anything meanwhile, agreeing does nothing, and the page says so" {
  set_time_limit(5m)
  asker = any_asker()
  meddling = Meddling.all[each(0..Meddling.all.size)]
  tab = open_workbook(with_two_saved())
  other = open_tab("/")
  if meddling == :slides_while_this_tab_cannot_save {
    tab.set_storage_full(true)
    tab.click("Use only height")
    tab.set_storage_full(false)
  }

  tab.click(asker.opener)
  tab.click(asker.button)
  question = tab.texts(css("[role=alertdialog]"))
  if meddling == :deletes {
    other.click("Saved")
    other.click("Delete Taller")
    other.click("Delete")
  } else {
    other.click("Use only power")
  }

  if meddling == :slides_and_undoes { other.click("Undo") }
  theirs = stored_workbook(other)
  expect is_asking(tab) and tab.texts(css("[role=alertdialog]")) == question

  wait(10s)
  tab.click(asker.yes)
  expect stored_workbook(tab) == theirs and not is_asking(tab)
  expect tab.count(css(".toast")) == 1 and tab.has_text(css(".toast"), "Another tab has changed")
}

test "the second half of a double click doesn't answer, even if it lands on a button that agrees" {
  set_time_limit(120s)

  // These are the pairs of buttons that scrolling can bring to the same place on a phone.
  asker = each(Asker.sign, :save_and_use, :save_and_empty, :delete)
  tab = open_at(asker)
  tab.resize(430, 500)
  tab.click(asker.button)
  wait(1s)
  yes = tab.bounding_box(asker.yes)
  tab.press("escape")
  tab.scroll_by(asker.button, 0.0, tab.bounding_box(asker.button).y - yes.y)
  wait(1s)

  button = tab.bounding_box(asker.button)
  expect button.overlaps(yes)
  tab.point_at(asker.button, max(yes.x - button.x, 0.0) + 2.0, max(yes.y - button.y, 0.0) + 12.0)
  tab.double_click(asker.button)
  expect is_asking(tab) and stored_workbook(tab) == with_two_saved()

  // A later click in the same place does.
  wait(1s)
  tab.pointer_down()
  tab.pointer_up()
  expect stored_workbook(tab) != with_two_saved()
}

test "a question fits a small phone, with the widest names that can be typed" {
  set_time_limit(120s)
  var workbook = with_two_saved()
  workbook.newcomer.name = "W".repeat(40)
  workbook.saved[0].name = "W".repeat(60)
  workbook.rename_tenant(1, "W".repeat(39) + "1")
  (opener, button) = each(
    ("Newcomer", "Sign the lease"),
    ("Tenants", "End the lease"),
    ("Saved", "Use {workbook.saved[0].name}"),
    ("Saved", "Delete {workbook.saved[0].name}"),
  )
  tab = open_workbook(workbook)
  tab.resize(340, 700)
  tab.click(opener)
  tab.click(button)
  box = tab.bounding_box(css("dialog"))
  expect box.x >= 0.0 and box.x + box.width <= 340.0
  expect not tab.overflows_horizontally(css("dialog, dialog button"))
}

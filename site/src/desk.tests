import json
import test_tabs { css, open_tab, role }
import ./blend { Blend }
import ./helpers { bare_mast, rent, uneven_mast }
import ./page_helpers {
  enter, open_three_tenants, open_workbook, percents, pull, stored_workbook, with_two_saved,
}

with test_tabs

test "a run of moves on one slider is one step to undo and redo" {
  tab = open_three_tenants()
  expect tab.is_disabled("Undo")
  tab.click("Use only wind")
  tab.type("Height needed", "10")
  tab.type("Height needed", "20")
  tab.click("Undo")
  expect percents(tab) == ["0%", "100%", "0%"]
  tab.press("ctrl+z")
  expect percents(tab) == ["50%", "30%", "20%"] and tab.is_disabled("Undo")
  tab.click("Redo")
  tab.press("ctrl+shift+z")
  expect percents(tab) == ["20%", "80%", "0%"] and tab.is_disabled("Redo")
}

test "a change outlasts a reload" {
  tab = open_three_tenants()
  tab.click("Use only wind")
  tab.reload()
  expect percents(tab) == ["0%", "100%", "0%"]
}

test "the browser asks before the page is left just when a field's text isn't in the workbook" {
  (panel, field) = each(
    ("Costs", "Length of section 4"),
    ("Costs", "Yearly cost of section 4"),
    ("Tenants", "Tenant's name"),
    ("Tenants", "Power of antenna 1"),
    ("Newcomer", "Newcomer's name"),
    ("Newcomer", "Base height of the newcomer's antenna"),
  )
  ending = each("", "enter", "tab")
  tab = open_three_tenants()
  tab.click(role(:tab, panel))
  before = stored_workbook(tab)
  tab.type(field, "12")
  if ending != "" { tab.press(ending) }
  tab.reload()
  is_lost = stored_workbook(tab) == before
  expect is_lost == (ending == "") and tab.browser_messages().size == if is_lost { 1 } else { 0 }
}

test "it asks too while there's a change that the browser wouldn't save" {
  is_saved_later = each(false, true)
  tab = open_three_tenants()
  tab.set_storage_full(true)
  tab.click("Use only wind")
  tab.set_storage_full(false)
  if is_saved_later { tab.click("Use only power") }
  tab.reload()
  expect tab.browser_messages().size == if is_saved_later { 0 } else { 1 }
}

test "two tabs share the workbook, and neither can undo the other's work" {
  first = open_three_tenants()
  second = open_tab("/")
  first.click("Use only wind")
  second.type("Electricity used", "40")
  expect percents(first) == ["0%", "60%", "40%"]
  expect first.is_disabled("Undo") and second.is_enabled("Undo")
}

test "the page goes on working when the browser won't save" {
  tab = open_three_tenants()
  tab.set_storage_full(true)
  tab.click("Use only wind")
  tab.type("Electricity used", "40")
  expect percents(tab) == ["0%", "60%", "40%"]
  tab.click("Undo")
  expect percents(tab) == ["0%", "100%", "0%"]
}

test "Undo in a tab that couldn't save doesn't erase what another tab has saved since" {
  first = open_three_tenants()
  first.set_storage_full(true)
  first.click("Use only wind")
  first.set_storage_full(false)
  second = open_tab("/")
  second.click("Saved")
  second.click("Save")
  first.click("Undo")
  expect stored_workbook(second).saved.size == 1
}

type Write = undo | redo | drag | arrow_key | slider | field | button

// A frozen tab misses the other's save, so its rows and its history are those of an older workbook.
test "a tab that has missed another's save writes nothing over it, and catches up" {
  set_time_limit(120s)
  write = each(Write.undo, :redo, :drag, :arrow_key, :slider, :field, :button)
  caio = "Caio: Phone panels, 6 to 10 m, right face"
  tab = open_three_tenants()
  tab.click("Costs")
  tab.click("Use only wind")
  tab.click("Use only power")
  tab.click("Undo")

  var theirs = with_two_saved()
  theirs.current.mast = uneven_mast()
  tab.store(:local, "workbook", json.encode(theirs), is_heard: false)
  match write {
    :undo => tab.click("Undo")
    :redo => tab.click("Redo")
    :drag => {
      pull(tab, caio, 10.0)
      tab.pointer_up()
    }
    :arrow_key => tab.press_in(caio, "up")
    :slider => tab.type("Height needed", "10")
    :field => enter(tab, "Yearly cost of section 1", "5")
    :button => tab.click("Remove section 4")
  }

  expect stored_workbook(tab) == theirs
  expect tab.has_text(css(".toast"), "Another tab has changed")
  expect percents(tab) == ["50%", "30%", "20%"]
    and tab.is_disabled("Undo")
    and tab.is_disabled("Redo")

  tab.click("Use only wind")
  tab.click("Undo")
  expect stored_workbook(tab) == theirs
}

test "a change that's turned down for that reason isn't announced as done" {
  (panel, button, answer) = each(
    ("Saved", "Use Taller", "Replace"),
    ("Saved", "Delete Taller", "Delete"),
    ("Tenants", "End the lease", "Remove from the whole year"),
    ("Tenants", "End the lease", "April"),
    ("Newcomer", "Sign the lease", "Sign"),
    ("Files", "Start an empty mast", "Save it first"),
  )
  tab = open_workbook(with_two_saved())
  tab.click(panel)
  tab.store(:local, "workbook", json.encode(example.workbook()), is_heard: false)
  tab.click(button)
  tab.click(answer)
  expect tab.count(css(".toast")) == 1 and tab.has_text(css(".toast"), "Another tab has changed")
}

// Each changes today's mast, the sliders or the newcomer, from a panel of its own.
const edits: List<(Text, Text)> = [
  ("Bills", "Use only power"),
  ("Tenants", "Add an antenna"),
  ("Tenants", "Remove antenna 1"),
  ("Costs", "Add a section on top"),
  ("Costs", "Remove section 2"),
  ("Newcomer", "Sign the lease"),
  ("Tenants", "End the lease"),
  ("Saved", "Use Taller"),
]

test "no edit touches the saved arrangements, and Undo goes back through them all" {
  set_time_limit(120s)
  tab = open_workbook(with_two_saved())
  var earlier = List<Workbook>()
  for (panel, button) in edits {
    earlier.push(stored_workbook(tab))
    tab.click(role(:tab, panel))
    tab.click(button)
    if button == "Sign the lease" { tab.click("Sign") }
    if button == "End the lease" { tab.click("Remove from the whole year") }
    if button == "Use Taller" { tab.click("Replace") }
    expect stored_workbook(tab) != earlier.last()
    expect stored_workbook(tab).saved == with_two_saved().saved
  }

  expect stored_workbook(tab).current == with_two_saved().saved[0].arrangement
  for workbook in reverse earlier {
    tab.click("Undo")
    expect stored_workbook(tab) == workbook
  }
}

type Work = like_a_saved_one | other_sliders | other_cost | only_a_cost | only_a_tenant | blank

fn workbook_with(work: Work) -> Workbook {
  var built = with_two_saved()
  built.current = copy built.saved[1].arrangement
  edit current = built.current
  match work {
    :like_a_saved_one => {}
    :other_sliders => current.blend = Blend.only(:power)
    :other_cost => current.mast.add_section()
    :only_a_cost => current.mast = bare_mast([0, 0.01])
    :only_a_tenant | :blank => current.mast = bare_mast([0, 0])
  }

  if work == :only_a_tenant { rent(edit current.mast, "Ana", []) }
  built
}

test "one click never loses a mast that has tenants or costs, and asks only if it has to" {
  set_time_limit(5m)
  work = Work.all[each(0..Work.all.size)]
  (opener, button) =
    each(("Saved", "Use Taller"), ("Files", "Start an empty mast"), ("Saved", "Delete Só vento"))
  before = workbook_with(work)
  tab = open_workbook(before)
  tab.click(opener)
  tab.click(button)

  after = stored_workbook(tab)
  kept = after.saved.map(saved => saved.arrangement) + [after.current]
  expect before.saved.all(saved => kept.has(saved.arrangement))
  expect work == :blank or kept.has(before.current)

  must_ask = button.starts_with("Delete") or work is not (:like_a_saved_one | :blank)
  expect tab.count(css("[role=alertdialog]")) == if must_ask { 1 } else { 0 }
  expect (after == before) == must_ask
}

test "the last 200 changes can be undone" {
  set_time_limit(5m)
  tab = open_three_tenants()
  for step in 0..201 { tab.click(["Use only wind", "Use only power"][step % 2]) }
  for _ in 0..200 { tab.press("ctrl+z") }
  expect percents(tab) == ["0%", "100%", "0%"] and tab.is_disabled("Undo")
}

// What holds for every field that's typed in.
import json
import test_tabs { BrowserTab, css, open_tab, role }
import ./antenna { Antenna, max_area, max_foot, max_length, max_power }
import ./helpers { dearest_mast, rent }
import ./page_helpers { enter, open_on_touch_screen, stored_workbook, yearly_cost }
import ./rig { Rig }
import ./screen { Tab }
import ./workbook { Workbook }
import ./example

with test_tabs

// Asking for a box moves a test to Chromium, whose own undo is what a field has to hold off.
fn open_panel(panel: Str) -> BrowserTab {
  tab = open_tab("/")
  _ = tab.bounding_box(css(".app"))
  tab.click(role(:tab, panel))
  tab
}

test "with the focus still in a cost, Ctrl+Z takes back that entry, and then the one before" {
  set_time_limit(120s)
  tab = open_panel("Costs")
  enter(tab, "Yearly cost of section 2", "80.000,00")
  enter(tab, "Yearly cost of section 1", "1200000")
  expect yearly_cost(tab) == "R$ 1.501.350,00"
  tab.press("ctrl+z")
  expect yearly_cost(tab) == "R$ 419.750,00" and tab.is_focused("Yearly cost of section 1")
  expect tab.value("Yearly cost of section 1") == "118.400,00"
  expect tab.value("Yearly cost of section 2") == "80.000,00"
  tab.press("ctrl+z")
  expect yearly_cost(tab) == "R$ 416.000,00"
  tab.press("ctrl+shift+z")
  expect yearly_cost(tab) == "R$ 419.750,00"
  tab.click("Bills")
  tab.reload()
  expect yearly_cost(tab) == "R$ 419.750,00"
}

test "in Tenants, Ctrl+Z takes back the latest entry, or just what's half typed" {
  set_time_limit(120s)
  tab = open_panel("Tenants")
  enter(tab, "Power of antenna 1", "30")
  enter(tab, "Wind area of antenna 1", "6.5")
  expect tab.texts(css(".total .due")) == ["R$ 142.062,32"]
  tab.press("ctrl+z")
  expect tab.value("Power of antenna 1") == "30" and tab.value("Wind area of antenna 1") == "6"
  expect tab.texts(css(".total .due")) == ["R$ 140.108,33"]

  tab.type("Length of antenna 1", "9")
  tab.press("ctrl+z")
  expect tab.value("Length of antenna 1") == "12" and tab.value("Power of antenna 1") == "30"
  expect tab.texts(css(".total .due")) == ["R$ 140.108,33"]
}

// Each kind of field, with another on its panel. The page rewrites some of these entries, and
// leaves others as they were typed.
table Pair | panel: Str | earlier: Str               | later: Str                        | typed: Str {
  cost     | "Costs"    | "Length of section 1"      | "Yearly cost of section 1"        | "500"
  meters   | "Costs"    | "Yearly cost of section 1" | "Length of section 1"             | "25"
  measure  | "Tenants"  | "Power of antenna 2"       | "Wind area of antenna 1"          | "6.5"
  tenant   | "Tenants"  | "Power of antenna 1"       | "Tenant's name"                   | "TV Sol"
  newcomer | "Newcomer" | "Newcomer's name"          | "Power of the newcomer's antenna" | "7"
}

// What's saved, and what the two fields show.
fn state(tab: BrowserTab, pair: Pair) -> (Workbook, Text, Text) {
  (stored_workbook(tab), tab.value(pair.earlier), tab.value(pair.later))
}

test "in any field, the keys go through the entries in order, but only once nothing is half typed" {
  set_time_limit(5m)
  pair = Pair.all[each(0..Pair.all.size)]
  tab = open_panel(pair.panel)
  tab.click("Use only wind")
  start = state(tab, pair)
  enter(tab, pair.earlier, "30")
  first = state(tab, pair)
  enter(tab, pair.later, pair.typed)
  second = state(tab, pair)

  // Typing that's been taken back by hand isn't half typed.
  tab.press("1")
  tab.press("backspace")
  for (keys, expected) in [
    ("ctrl+z", first),
    ("ctrl+z", start),
    ("ctrl+shift+z", first),
    ("ctrl+shift+z", second),
    ("ctrl+z", first),
  ] {
    tab.press(keys)
    expect state(tab, pair) == expected and tab.is_focused(pair.later)

    tab.press("1")
    half_typed = state(tab, pair)
    expect half_typed != expected
    tab.press("ctrl+shift+z")
    expect state(tab, pair) == half_typed
    tab.press("ctrl+z")
    expect state(tab, pair) == expected and tab.is_focused(pair.later)
  }

  // Nothing is left to lose, and the same entry can be made again.
  enter(tab, pair.later, pair.typed)
  expect state(tab, pair) == second
  tab.press("1")
  tab.press("ctrl+z")
  tab.reload()
  expect stored_workbook(tab) == second.0 and tab.browser_messages().is_empty()
}

test "a figure that's been undone can be entered again, after typing was taken back" {
  set_time_limit(120s)
  tab = open_panel("Costs")
  enter(tab, "Length of section 1", "30")
  tab.press("1")
  for _ in 0..2 { tab.press("ctrl+z") }
  for key in ["ctrl+a", "3", "0", each("enter", "tab")] { tab.press(key) }
  expect stored_workbook(tab).current.mast.height() == 130
}

test "the name for a saved arrangement is a field like the others" {
  set_time_limit(120s)
  name = css(".save input")
  tab = open_panel("Saved")
  enter(tab, name, "Plano 2028")
  saved = stored_workbook(tab)
  tab.type(name, "Plano")
  tab.press("ctrl+z")
  expect tab.value(name) == "" and stored_workbook(tab) == saved
  tab.press("ctrl+z")
  expect tab.value(name) == "" and stored_workbook(tab).saved == saved.saved[1..]
  tab.press("ctrl+shift+z")
  expect stored_workbook(tab) == saved
}

// A dialog leaves Ctrl+Z to the browser, and Ctrl+Y is the browser's Redo.
test "the browser's own undo and redo never reach an entry" {
  set_time_limit(120s)
  pair = Pair.newcomer
  tab = open_panel(pair.panel)
  enter(tab, pair.earlier, "30")
  enter(tab, pair.later, pair.typed)
  before = state(tab, pair)
  tab.click("Files")
  for _ in 0..3 { tab.press("ctrl+z") }
  tab.press("escape")
  tab.focus(pair.later)
  for _ in 0..3 { tab.press("ctrl+y") }
  expect state(tab, pair) == before and tab.is_focused(pair.later)
}

fn open_screen(has_touch: Bool) -> BrowserTab {
  if has_touch { open_on_touch_screen(1366, 900) } else { open_tab("/") }
}

// The widths at which the page or Costs scrolls sideways, or a field cuts off its figure.
fn cramped(tab: BrowserTab, widths: [Int]) -> List<Int> {
  widths.filter(width => {
    tab.resize(width, 900)
    tab.overflows_horizontally(css("html, .costs, .fields, .entry, .entry input"))
  })
}

test "Costs, Tenants and Newcomer show the whole of their figures" {
  set_time_limit(5m)
  widths = [360, 620, 1060, 1080, 1100, 1200, 1366]
  tab = open_screen(has_touch: each(false, true))
  tab.click("Costs")
  expect cramped(tab, widths) == []
  enter(tab, "Length of section 1", "100")
  enter(tab, "Yearly cost of section 1", "100.000.000,00")
  expect cramped(tab, widths) == []
  for (panel, antenna) in [("Tenants", "antenna 1"), ("Newcomer", "the newcomer's antenna")] {
    tab.click(role(:tab, panel))
    enter(tab, "Wind area of {antenna}", "99,75")
    enter(tab, "Power of {antenna}", "499,75")
    expect cramped(tab, widths) == []
  }
}

// Every figure has as many digits as it can, and a name and the heights crowd the Costs table.
fn widest_workbook() -> Workbook {
  var mast = dearest_mast()
  antenna = Antenna {
    kind: :phone,
    face: :front,
    foot: max_foot - max_length,
    length: max_length,
    area: Measure(max_area) - 0.01,
    power: Measure(max_power) - 0.01,
  }

  rent(edit mast, "W".repeat(40), [antenna])
  var workbook = example.workbook()
  workbook.current.mast = mast
  workbook.set_newcomers_rig(Rig { ..Rig.of(antenna), faces: :all_three, foot: max_foot })
  workbook
}

test "from 360 px up, every field for a figure has room for the widest that it accepts" {
  set_time_limit(5m)
  tab = open_screen(has_touch: each(false, true))
  tab.store(:local, "workbook", json.encode(widest_workbook()))
  widths = List.filled_by(58, step => 360 + 20 * step)
  var with_fields = 0
  for panel in Tab.all {
    tab.click(role(:tab, panel.label))
    if tab.count(css(".entry")) == 0 { continue }
    with_fields += 1
    expect (panel, cramped(tab, widths)) == (panel, [])
  }

  expect with_fields >= 3
}

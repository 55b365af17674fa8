import test_tabs { BrowserTab, css, open_tab, role, wait }
import ./helpers { crowded_mast, three_tenants }
import ./page_helpers {
  cell_of, cells_under, enter, itemized_bill, open_mast, open_on_touch_screen, open_three_tenants,
  open_workbook, sign_lease, stored_workbook, tag_bills, with_two_saved,
}

with test_tabs

test "the first visit shows an example whose bills add up to its cost" {
  tab = open_tab("/")
  expect tab.texts(css("#sliders-title")) == ["How to share R$ 416.000,00 a year"]
  expect cells_under(tab, "Payer") == [
    "TV Horizonte", "Rádio Sabiá FM", "TV Ipê", "Tucano Celular", "Jandaia Móvel", "Rádio do Vale",
    "Owner", "All bills",
  ]
  expect cell_of(tab, "Owner", "Yearly bill") == "R$ 23.050,00"
  expect cell_of(tab, "All bills", "Yearly bill") == "R$ 416.000,00"
}

test "the help opens and closes" {
  tab = open_tab("/")
  tab.click("How it works")
  expect tab.is_visible("How the bills are worked out")
  tab.press("escape")
  expect not tab.is_visible("How the bills are worked out")
}

test "every panel of a crowded mast fits a small phone" {
  set_time_limit(120s)
  tab = open_mast(crowded_mast())
  tab.resize(340, 700)
  for panel in Tab.all {
    tab.click(role(:tab, panel.label))
    expect not tab.overflows_horizontally(css("html"))
  }
}

test "a long name with no spaces doesn't push the saved arrangements off a phone" {
  var mast = three_tenants()
  mast.rename_tenant(1, "RADIODIFUSAOETELECOMUNICACOESDOAMAZONAS")
  tab = open_mast(mast)
  tab.click("Saved")
  tab.click("Save")
  tab.resize(340, 700)
  expect not tab.overflows_horizontally(css("html"))
}

test "every panel fits a small phone when every name is as wide as its field allows" {
  set_time_limit(120s)
  var workbook = with_two_saved()
  for id in 1..=3 { workbook.rename_tenant(id, "W".repeat(39) + "{id}") }
  workbook.save_current("W".repeat(60))

  // The second is refused, with a sentence that has the name in it.
  workbook.newcomer.name = "W".repeat(39) + each("4", "1")
  tab = open_workbook(workbook)
  tab.resize(340, 700)
  too_wide = Tab.all.filter(panel => {
    tab.click(role(:tab, panel.label))
    tab.overflows_horizontally(css("html, .hint"))
  })

  expect too_wide == []
}

test "no table is cut off on a phone" {
  set_time_limit(120s)
  tab = open_three_tenants()
  tab.resize(360, 700)
  for panel in ["Bills", "Costs", "Newcomer", "Largest leaves"] {
    tab.click(role(:tab, panel))
    expect not tab.overflows_horizontally(css(".ledger"))
  }
}

// In each of these lists, another row moves up to where the one that's removed was.
test "a double click removes just what one click does, so that one Undo brings it back" {
  set_time_limit(120s)
  (opener, button) = each(
    ("Saved", "Delete Taller"),
    ("Saved", css(".saved:nth-of-type(2) [aria-label^=Delete]")),
    ("Costs", "Remove section 6"),
    ("Costs", "Remove section 2"),
    ("Bia: Phone panels, 4 to 6 m, left face", "Remove antenna 1"),
    ("Tenants", "End the lease"),
  )

  // A backup can give two arrangements the same name.
  var workbook = with_two_saved()
  workbook.saved.push(workbook.saved[1])
  for _ in 0..2 { workbook.current.mast.add_section() }
  tab = open_workbook(workbook)
  tab.click(opener)

  // Asking for a box moves the test to a browser with layout, where the second click really lands.
  _ = tab.bounding_box(button)
  tab.double_click(button)
  if opener == "Saved" {
    wait(1s)
    tab.click("Delete")
  } else if opener == "Tenants" {
    wait(1s)
    tab.click("Remove from the whole year")
  }

  expect stored_workbook(tab) != workbook
  tab.click("Undo")
  expect stored_workbook(tab) == workbook
}

// How a finger goes on from where it landed, in pixels to the right and down. They go down and up
// in turn, so that there's always room to scroll.
const swipes: List<List<(F64, F64)>> = [
  [(0.0, 50.0)],
  [(0.0, -50.0)],
  [(25.0, 35.0)],
  [(8.0, 0.0), (8.0, -50.0)],
]

// An antenna is left out, since a finger on it drags it and never scrolls.
const controls = "input, select, .sliders button, .request button, .tag.newcomer, .rate:first-child"

fn what_shows(tab: BrowserTab) -> (Text, Text?) { (tab.screen(), tab.stored(:local, "workbook")) }

// No bill may change, even while the finger is down.
fn expect_only_a_scroll(tab: BrowserTab, x: F64, y: F64, swipe: [(F64, F64)]) {
  page = css(".app")
  (before, bills) = (what_shows(tab), tag_bills(tab))
  tab.finger_down(page, x, y)
  top = tab.bounding_box(page).y
  for (across, down) in swipe {
    expect tag_bills(tab) == bills
    tab.finger_move(page, x + across, y + down)
  }

  expect what_shows(tab) == before
  tab.finger_up()
  expect tab.bounding_box(page).y != top and what_shows(tab) == before
}

test "a touch that scrolls changes nothing, whichever control it begins on and however it leans" {
  set_time_limit(5m)
  tab = open_on_touch_screen(390, 844)
  for button in ["Use only wind", "Use only height", "Undo", "Newcomer"] { tab.tap(button) }

  // Every control is in sight, and the page can still scroll a little.
  tab.resize(390, tab.bounding_box(css(".app")).height.to_int_clamped(0, 5000) - 20)
  page = tab.bounding_box(css(".app"))
  for box in tab.bounding_boxes(css(controls)) {
    (x, y) = (box.x - page.x + box.width * 0.4, box.y - page.y + box.height / 2.0)
    for swipe in swipes { expect_only_a_scroll(tab, x, y, swipe) }
  }
}

test "clicking and typing at random never breaks the page" {
  set_time_limit(120s)
  tab = open_tab("/")
  tab.click(role(:tab, each("Tenants", "Costs", "Newcomer", "Saved")))
  tab.run_random_steps(40)
}

fn enter_newcomer(tab: BrowserTab, name: Str, base_height: Str, power: Str) {
  tab.click(role(:tab, "Newcomer"))
  enter(tab, "Newcomer's name", name)
  enter(tab, "Base height of the newcomer's antenna", base_height)
  enter(tab, "Power of the newcomer's antenna", power)
}

test "README.md's worked example runs as shown" {
  tab = open_tab("/")
  tab.click("Files")
  tab.click("Start an empty mast")
  for _ in 0..2 { tab.click("Add a section on top") }
  for i, cost in ["12.000", "6.000", "6.000"] { enter(tab, "Yearly cost of section {i + 1}", cost) }
  for (name, base_height, power) in [("Rádio Sol", "28", "12"), ("Celular Sul", "8", "4")] {
    enter_newcomer(tab, name, base_height, power)
    sign_lease(tab)
  }

  expect cells_under(tab, "Payer") == ["Rádio Sol", "Celular Sul", "Owner", "All bills"]
  expect itemized_bill(tab, "Rádio Sol") == ["6.000,00", "5.400,00", "3.600,00", "R$ 15.000,00"]
  expect itemized_bill(tab, "Celular Sul") == ["3.000,00", "1.800,00", "1.200,00", "R$ 6.000,00"]
  expect itemized_bill(tab, "Owner") == ["3.000,00", "0,00", "0,00", "R$ 3.000,00"]
  expect itemized_bill(tab, "All bills") == ["12.000,00", "7.200,00", "4.800,00", "R$ 24.000,00"]

  enter_newcomer(tab, "TV Lua", "38", "8")
  expect tab.texts(css(".headline h3")) == ["TV Lua would pay R$ 11.700,00 a year"]
  expect cells_under(tab, "Today") == ["R$ 15.000,00", "R$ 6.000,00", "R$ 3.000,00"]
  expect cells_under(tab, "With the newcomer") == ["R$ 8.600,00", "R$ 3.700,00", "R$ 0,00"]
  expect cells_under(tab, "Change") == ["−6.400,00", "−2.300,00", "−3.000,00"]
}

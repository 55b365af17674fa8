// What holds for every field that's typed in.
import test_tabs { BrowserTab, css, open_tab, role }
import ./page_helpers { enter }

with test_tabs

// Asking for a box moves a test to Chromium, whose own undo is what a field has to hold off.
fn open_panel(panel: Str) -> BrowserTab {
  tab = open_tab("/")
  _ = tab.bounding_box(css(".app"))
  tab.click(role(:tab, panel))
  tab
}

fn total(tab: BrowserTab) -> Text { tab.texts(css("#sliders-title b")).join("") }

test "with the focus still in a cost, Ctrl+Z takes back that entry, and then the one before" {
  set_time_limit(120s)
  tab = open_panel("Costs")
  enter(tab, "Yearly cost of section 2", "80.000,00")
  enter(tab, "Yearly cost of section 1", "1200000")
  expect total(tab) == "R$ 1.501.350,00"
  tab.press("ctrl+z")
  expect total(tab) == "R$ 419.750,00" and tab.is_focused("Yearly cost of section 1")
  expect tab.value("Yearly cost of section 1") == "118.400,00"
  expect tab.value("Yearly cost of section 2") == "80.000,00"
  tab.press("ctrl+z")
  expect total(tab) == "R$ 416.000,00"
  tab.press("ctrl+shift+z")
  expect total(tab) == "R$ 419.750,00"
  tab.click("Bills")
  tab.reload()
  expect total(tab) == "R$ 419.750,00"
}

test "in Tenants, Ctrl+Z takes back the latest entry, or just what's half typed" {
  set_time_limit(120s)
  tab = open_panel("Tenants")
  enter(tab, "Power of antenna 1", "30")
  enter(tab, "Wind area of antenna 1", "6.5")
  expect tab.texts(css(".total .due")) == ["R$ 142.062,32"]
  tab.press("ctrl+z")
  expect tab.value("Power of antenna 1") == "30" and tab.value("Wind area of antenna 1") == "6"
  expect tab.texts(css(".total .due")) == ["R$ 140.108,33"]

  tab.type("Length of antenna 1", "9")
  tab.press("ctrl+z")
  expect tab.value("Length of antenna 1") == "12" and tab.value("Power of antenna 1") == "30"
  expect tab.texts(css(".total .due")) == ["R$ 140.108,33"]
}

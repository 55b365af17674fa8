import test_tabs { open_tab }
import ./page_helpers { open_three, percents }

with test_tabs

test "a run of moves on one slider is one step to undo and redo" {
  tab = open_three()
  expect tab.is_disabled("Undo")
  tab.click("Use only wind")
  tab.type("Height needed", "10")
  tab.type("Height needed", "20")
  tab.click("Undo")
  expect percents(tab) == ["0%", "100%", "0%"]
  tab.press("ctrl+z")
  expect percents(tab) == ["50%", "30%", "20%"] and tab.is_disabled("Undo")
  tab.click("Redo")
  tab.press("ctrl+shift+z")
  expect percents(tab) == ["20%", "80%", "0%"] and tab.is_disabled("Redo")
}

test "a change outlasts a reload" {
  tab = open_three()
  tab.click("Use only wind")
  tab.reload()
  expect percents(tab) == ["0%", "100%", "0%"]
}

test "two tabs share the workbook, and neither can undo the other's work" {
  first = open_three()
  second = open_tab("/")
  first.click("Use only wind")
  second.type("Electricity used", "40")
  expect percents(first) == ["0%", "60%", "40%"]
  expect first.is_disabled("Undo") and second.is_enabled("Undo")
}

test "the page goes on working when the browser won't save" {
  tab = open_three()
  tab.set_storage_full(true)
  tab.click("Use only wind")
  tab.type("Electricity used", "40")
  expect percents(tab) == ["0%", "60%", "40%"]
  tab.click("Undo")
  expect percents(tab) == ["0%", "100%", "0%"]
}

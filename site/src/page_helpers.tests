// Opens the page on a workbook whose figures are easy to check, and reads them back.
import json
import test_tabs { BrowserTab, css, open_tab }
import ./arrangement { Arrangement }
import ./blend { Blend }
import ./helpers { panel, three_tenants }
import ./mast { Mast }
import ./what_if { Newcomer }
import ./workbook { Workbook }

pub const usual_blend = Blend { height: 50, wind: 30, power: 20 }

pub fn open_mast(mast: Mast, blend: Blend = usual_blend) -> BrowserTab {
  tab = open_tab("/")
  tab.resize(1360, 900)
  newcomer = Newcomer { name: "Davi", antenna: panel(:left, 33, length: 4, power: 10) }
  workbook = Workbook { current: Arrangement { mast, blend }, newcomer }
  tab.store(:local, "workbook", json.encode(workbook))
  tab
}

pub fn open_three(blend: Blend = usual_blend) -> BrowserTab { open_mast(three_tenants(), blend) }

// The bills beside the mast, from the lowest up.
pub fn tag_bills(tab: BrowserTab) -> List<Text> { tab.texts(css(".tag .bill")) }

pub fn percents(tab: BrowserTab) -> List<Text> { tab.texts(css(".percent")) }

// The cells of one column of the table that's showing, counted from 1.
pub fn cells(tab: BrowserTab, number: Int) -> List<Text> {
  tab.texts(css(".ledger td:nth-child({number})"))
}

// Presses on an antenna of a 40 m mast, and moves the pointer without letting go.
pub fn pull(tab: BrowserTab, antenna: Str, meters_up: F64, pixels_across: F64 = 0.0) {
  plot = tab.bounding_box(css(".plot"))
  box = tab.bounding_box(antenna)
  (x, y) = (box.x + box.width / 2.0 - plot.x, box.y + box.height / 2.0 - plot.y)
  tab.point_at(css(".plot"), x, y)
  tab.pointer_down()
  tab.point_at(css(".plot"), x + pixels_across, y - meters_up * plot.height / 40.0)
}

pub fn enter(tab: BrowserTab, field: Str, text: Str) {
  tab.type(field, text)
  tab.press("enter")
}

// Opens the page on a workbook whose figures are easy to check, and reads them back.
import json
import test_tabs { BrowserTab, css, open_blank_tab, open_tab, role }
import ./antenna { Face }
import ./arrangement { Arrangement }
import ./blend { Blend }
import ./example
import ./helpers { antenna_at, three_tenants, uneven_mast }
import ./mast { Mast }
import ./month { Term }
import ./newcomer { Newcomer }
import ./workbook { Saved, Workbook }

pub const usual_blend = Blend { height: 50, wind: 30, power: 20 }

fn workbook_of(mast: Mast, blend: Blend) -> Workbook {
  newcomer = Newcomer("Davi", antenna_at(:left, 33, length: 4, power: 10))
  Workbook { current: Arrangement { mast, blend }, newcomer }
}

// Neither saved arrangement is the same as today's.
pub fn with_two_saved() -> Workbook {
  saved: List<Saved> = [
    Saved { name: "Taller", arrangement: Arrangement { mast: uneven_mast(), blend: usual_blend } },
    Saved {
      name: "Só vento",
      arrangement: Arrangement { mast: three_tenants(), blend: Blend.only(:wind) },
    },
  ]

  Workbook { ..workbook_of(three_tenants(), usual_blend), saved }
}

pub fn open_workbook(workbook: Workbook) -> BrowserTab {
  tab = open_tab("/")
  tab.resize(1360, 900)
  tab.store(:local, "workbook", json.encode(workbook))
  tab
}

pub fn open_mast(mast: Mast, blend: Blend = usual_blend) -> BrowserTab {
  open_workbook(workbook_of(mast, blend))
}

// The example, as a first visit shows it.
pub fn open_on_touch_screen(width: Int, height: Int) -> BrowserTab {
  tab = open_blank_tab()
  tab.add_touch_screen()
  tab.resize(width, height)
  tab.visit("/")
  tab
}

// What the browser would open after a reload.
pub fn stored_workbook(tab: BrowserTab) -> Workbook {
  json.try_decode<Workbook>(tab.stored(:local, "workbook") else "") else panic("it can't be read")
}

pub fn open_three_tenants(blend: Blend = usual_blend) -> BrowserTab {
  open_mast(three_tenants(), blend)
}

// The bills beside the mast, from the lowest up.
pub fn tag_bills(tab: BrowserTab) -> List<Text> { tab.texts(css(".tag .bill")) }

pub fn yearly_cost(tab: BrowserTab) -> Text { tab.texts(css("#sliders-title b")).join("") }

pub fn card_names(tab: BrowserTab) -> List<Text> { tab.texts(css(".saved h3")) }

pub fn percents(tab: BrowserTab) -> List<Text> { tab.texts(css(".percent")) }

// Months has this many.
const most_columns = 14

// Those of the table that's showing, or of each saved card's in turn.
pub fn headings(tab: BrowserTab) -> List<Text> { tab.texts(css(".ledger th")) }

// A phone hides some columns, so this counts them all, and not just the headings that show.
pub fn cells_under(tab: BrowserTab, heading: Str) -> List<Text> {
  for number in 1..=most_columns {
    if tab.texts(css(".ledger th:nth-child({number})")).has(heading) {
      return tab.texts(css(".ledger td:nth-child({number})"))
    }
  }

  panic("no column is headed {heading}")
}

// It's from the first card, if there are several.
pub fn cell_of(tab: BrowserTab, payer: Str, heading: Str) -> Text {
  row = tab.texts(css(".ledger td:first-child .payer, .ledger .totals td:first-child")).find(payer)
    else panic("{payer} has no row")
  cells_under(tab, heading)[row]
}

pub fn itemized_bill(tab: BrowserTab, payer: Str) -> List<Text> {
  ["Height", "Wind", "Power", "Yearly bill"].map(heading => cell_of(tab, payer, heading))
}

// Opens Months. Each row has its payer, January to December, and the year, so month 1 is January.
pub fn monthly_table(tab: BrowserTab) -> List<List<Text>> {
  tab.click(role(:tab, "Months"))
  tab.texts(css(".months td")).chunks(most_columns).map(row => row.map(cell => Text(cell)))
}

// Presses on an antenna, and moves the pointer without letting go.
pub fn pull(tab: BrowserTab, antenna: Str, meters_up: F64, pixels_across: F64 = 0.0) {
  plot = tab.bounding_box(css(".plot"))
  pixels_per_meter = plot.height / drawn_height(tab)
  box = tab.bounding_box(antenna)
  (x, y) = (box.x + box.width / 2.0 - plot.x, box.y + box.height / 2.0 - plot.y)
  tab.point_at(css(".plot"), x, y)
  tab.pointer_down()
  tab.point_at(css(".plot"), x + pixels_across, y - meters_up * pixels_per_meter)
}

fn drawn_height(tab: BrowserTab) -> F64 {
  tab.texts(css(".band .level")).last()?.strip_suffix(" m")?.to_float()
    else panic("the top section shows its height")
}

// The example, with TV Horizonte's lease ending in April.
pub fn ended_in_april() -> Workbook {
  var workbook = example.workbook()
  workbook.current.mast.set_term(1, Term { first: :january, last: :april })
  workbook
}

// The example's Newcomer panel, with All three chosen.
pub fn open_example_with_all_three() -> BrowserTab {
  tab = open_tab("/")
  tab.resize(1360, 900)
  tab.click("Newcomer")
  tab.type(newcomers_face, "All three")
  tab
}

pub const newcomers_face = "Face of the newcomer's antenna"

pub fn quoted_price(tab: BrowserTab) -> Text { tab.texts(css(".headline h3 b")).join("") }

// The heights at which the side view draws the newcomer, on the left, front and right faces.
pub fn newcomer_heights(tab: BrowserTab) -> List<Text> {
  Face.all.map(face => tab.texts(css(".antenna.newcomer.{face.name} .readout")).join(" and "))
}

pub fn enter(tab: BrowserTab, field: Str, text: Str) {
  tab.type(field, text)
  tab.press("enter")
}

// Signs the newcomer, whose panel has to be open.
pub fn sign_lease(tab: BrowserTab) {
  tab.click("Sign the lease")
  tab.click("Sign")
}

// Removes the tenant whose panel is open.
pub fn remove_tenant(tab: BrowserTab) {
  tab.click("End the lease")
  tab.click("Remove from the whole year")
}

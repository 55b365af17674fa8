import test_tabs { BrowserTab, css, open_tab }
import ./antenna { Face }
import ./helpers { antenna_at, bare_mast, rent }
import ./page_helpers {
  cell_of, cells_under, ended_in_april, enter, itemized_bill, monthly_table, open_mast,
  open_three_tenants, open_workbook, pull, remove_tenant, stored_workbook, tag_bills,
}

with test_tabs

fn open_bia() -> BrowserTab {
  tab = open_three_tenants()
  tab.click("Bia: Phone panels, 4 to 6 m, left face")
  tab
}

test "a click on an antenna explains its tenant's bill" {
  tab = open_bia()
  expect tab.texts(css(".due")) == ["R$ 300,00", "R$ 168,00", "R$ 120,00", "R$ 588,00"]
  expect tab.texts(css(".reason")) == [
    "Reaches 20 m, so it needs 2 of 4 sections",
    "Area times height is 28 m³, or 28% of the leverage",
    "Draws 3 kW, or 30% of the electricity",
    "29,4% of the mast's cost",
  ]
}

test "a drag leaves the bills in view" {
  tab = open_three_tenants()
  pull(tab, "Bia: Phone panels, 4 to 6 m, left face", 3.0)
  tab.pointer_up()
  expect tab.is_visible("All bills")
}

test "an antenna's area and power reach the bills" {
  tab = open_bia()
  enter(tab, "Wind area of antenna 2", "22")
  enter(tab, "Power of antenna 1", "12,0")
  expect tag_bills(tab) == ["R$ 230,00", "R$ 944,00", "R$ 776,00"]
}

test "a height, a length or a face that would overlap is refused, and put back" {
  tab = open_bia()
  enter(tab, "Base height of antenna 2", "15")
  expect tab.has_text(css(".toast"), "That would overlap an antenna of Bia on the same face.")
  enter(tab, "Length of antenna 2", "3")
  tab.type("Face of antenna 2", "Right")
  expect tab.value("Base height of antenna 2") == "4" and tab.value("Face of antenna 2") == "left"
  expect tab.is_visible("Bia: Phone panels, 4 to 7 m, left face")
}

test "a wind area of nothing is refused" {
  tab = open_bia()
  enter(tab, "Wind area of antenna 1", "0")
  expect tab.has_text(css(".toast"), "Wind area of antenna 1 has to be from 0,01 to 100 m²")
  expect tab.is_disabled("Undo")
}

test "antennas can be added and removed, and a tenant with none pays nothing" {
  tab = open_bia()
  tab.click("Add an antenna")
  expect tab.is_visible("Bia: Phone panels, 4 to 6 m, front face")
  for _ in 0..3 { tab.click("Remove antenna 1") }
  expect tab.texts(css(".due"))[3] == "R$ 0,00"
  tab.click("Add an antenna")
  tab.type("Kind of antenna 1", "FM array")
  expect tab.is_visible("Bia: FM array, 0 to 10 m, front face")
}

test "a tenant whose antenna is longer than any gap can still add a shorter one" {
  var mast = bare_mast([100, 100])
  for face in Face.all {
    rent(edit mast, "TV {face.label}", [antenna_at(face, 8, length: 12)])
  }

  tab = open_mast(mast)
  tab.click("Tenants")
  tab.click("Add an antenna")
  expect tab.is_visible("TV Left: Phone panels, 0 to 8 m, left face")
}

test "a tenant can be renamed, but not to a blank or to another's name" {
  tab = open_bia()
  enter(tab, "Tenant's name", " ANA ")
  enter(tab, "Tenant's name", "  ")
  expect tab.count(css(".toast")) == 2 and tab.value("Tenant's name") == "Bia"
  enter(tab, "Tenant's name", " Rádio Bia ")
  expect tab.texts(css(".tag b")) == ["Caio", "Rádio Bia", "Ana"]
}

test "ending a lease shows who makes up the difference" {
  tab = open_bia()
  remove_tenant(tab)
  expect cells_under(tab, "Payer") == ["Ana", "Caio", "Owner", "All bills"]
  expect cells_under(tab, "Last change") == ["+449,19", "+138,81", "", ""]
}

test "an empty mast has no tenant to show" {
  tab = open_mast(bare_mast([1]))
  tab.click("Tenants")
  expect tab.is_visible("Nobody rents space on this mast yet.")
}

test "neither a tenant nor the newcomer can be called Owner, though a name can have it in" {
  (opener, field, typed, kept) = each(
    ("TV Ipê: TV panels, 62 to 70 m, right face", "Tenant's name", "Owner", "TV Ipê"),
    ("Newcomer", "Newcomer's name", " OWNER ", "Arara Telecom"),
  )
  tab = open_tab("/")
  tab.click(opener)
  enter(tab, field, typed)
  expect tab.value(field) == kept and tab.is_disabled("Undo")
  expect tab.has_text(css(".toast"), "“Owner” is the name of your own row in the bills")
  enter(tab, field, "Owner FM")
  expect tab.texts(css(".tag b")).has("Owner FM")
}

fn months_shown(tab: BrowserTab) -> (Text, Text) {
  (tab.value("First month"), tab.value("Last month"))
}

test "a tenant's months start as the whole year, and are kept by Undo and by a reload" {
  tab = open_bia()
  expect months_shown(tab) == ("january", "december")
  tab.type("First month", "June")
  tab.type("Last month", "June")
  tab.click("Undo")
  expect months_shown(tab) == ("june", "december")
  tab.click("Redo")
  tab.reload()
  tab.click("Tenants")
  expect months_shown(tab) == ("january", "december")
  tab.click(css(".tag.color-1"))
  expect months_shown(tab) == ("june", "june")
}

test "a first month after the last is refused, with the reason, and put back" {
  tab = open_workbook(ended_in_april())
  tab.click("Tenants")
  tab.type("First month", "May")
  expect tab.has_text(css(".toast"), "A lease's first month, May, can't be after its last, April.")
  expect months_shown(tab) == ("january", "april") and stored_workbook(tab) == ended_in_april()

  tab.type("First month", "March")
  tab.type("Last month", "February")
  expect tab.has_text(css(".toast"), "first month, March, can't be after its last, February.")
  expect months_shown(tab) == ("march", "april")
}

test "a lease holds its antennas' spots in the months outside it" {
  tab = open_workbook(ended_in_april())
  tab.click(css(".tag.color-3"))
  tab.type("First month", "May")
  expect months_shown(tab) == ("may", "december")
  enter(tab, "Base height of antenna 2", "90")
  expect tab.has_text(css(".toast"), "That would overlap an antenna of TV Horizonte")
  expect tab.value("Base height of antenna 2") == "48"
}

test "ending a lease in April keeps the four months that were paid" {
  tab = open_tab("/")
  before = monthly_table(tab)
  tab.click("Tenants")
  tab.click("End the lease")
  tab.press("escape")
  expect tab.is_disabled("Undo")
  tab.click("End the lease")
  tab.click("April")
  tab.reload()
  expect stored_workbook(tab) == ended_in_april()
  expect itemized_bill(tab, "TV Horizonte")
    == ["20.461,07", "15.490,08", "8.250,56", "R$ 44.201,71"]

  after = monthly_table(tab)
  expect after.map(row => row[..5].join(" ")) == before.map(row => row[..5].join(" "))
  expect after[6][5] == "4.093,75" and after[6][13] == "R$ 40.433,36"
}

test "a tenant that's removed from the whole year is gone" {
  tab = open_tab("/")
  tab.click("Tenants")
  remove_tenant(tab)
  expect cells_under(tab, "Payer")[0] == "Rádio Sabiá FM"
  expect cell_of(tab, "Rádio Sabiá FM", "Yearly bill") == "R$ 106.498,15"
}

test "a lease can't be ended before its first month" {
  tab = open_bia()
  tab.type("First month", "June")
  tab.click("End the lease")
  expect tab.texts(css("#question-title")) == ["End the lease of Bia?"]
  expect tab.is_disabled("May")
  tab.click("June")
  tab.click("Tenants")
  expect months_shown(tab) == ("june", "june")
}

test "a percentage that varies over a tenant's months is given as the lowest and the highest" {
  tab = open_workbook(ended_in_april())
  tab.click(css(".tag.color-1"))
  expect tab.texts(css(".reason"))[1..3] == [
    "Area times height is 146 m³, or 8,1% to 12,9% of the leverage",
    "Draws 25 kW, or 36,8% to 52,4% of the electricity",
  ]

  // From May on, it's the same in each of its months.
  tab.type("First month", "May")
  expect tab.texts(css(".reason"))[1..3] == [
    "Area times height is 146 m³, or 12,9% of the leverage",
    "Draws 25 kW, or 52,4% of the electricity",
  ]
}

fn figures_of(tab: BrowserTab, antenna: Str) -> List<Text> {
  ["Length", "Wind area", "Power"].map(figure => tab.value("{figure} of {antenna}"))
}

test "a change of kind brings that kind's figures only if the antenna had the usual ones" {
  tab = open_tab("/")
  tab.click(css(".tag.color-1"))
  tab.type("Kind of antenna 1", "TV panels")
  expect tab.value("Kind of antenna 1") == "television"
  expect figures_of(tab, "antenna 1") == ["10", "2", "25"]
  expect tab.texts(css(".total .due")) == ["R$ 76.075,55"]

  tab.click(css(".tag.color-3"))
  tab.type("Kind of antenna 1", "Link dish")
  expect figures_of(tab, "antenna 1") == ["3", "5", "0,2"]
  expect tab.texts(css(".total .due")) == ["R$ 72.282,52"]
}

test "End the lease can lengthen a lease that was ended earlier" {
  tab = open_tab("/")
  for month in ["April", "September"] {
    tab.click("Tenants")
    tab.click("End the lease")
    tab.click(month)
  }

  expect tab.is_visible("The lease of TV Horizonte ends with September.")
  expect cell_of(tab, "TV Horizonte", "Yearly bill") == "R$ 99.453,98"
}

test "a lease of one month is given as just that month" {
  tab = open_tab("/")
  tab.click(css(".tag.color-4"))
  tab.type("First month", "May")
  tab.type("Last month", "May")
  tab.click("Bills")
  expect tab.texts(css(".tag .term")) == ["May"] and tab.texts(css(".bills .term")) == ["May"]
  expect tab.texts(css(".tag.color-4 .bill")) == ["R$ 3.289,17"]
}

test "an antenna that would stick out is refused, with the height of the mast" {
  tab = open_bia()
  enter(tab, "Base height of antenna 2", "39")
  expect tab.is_visible("That would stick out above the top of the mast, at 40 m.")
}

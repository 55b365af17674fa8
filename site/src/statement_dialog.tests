import test_tabs { BrowserTab, css, open_tab }
import ./helpers { bare_mast, crowded_mast, rent }
import ./page_helpers { ended_in_april, open_mast, open_workbook }

with test_tabs

fn open_statement(tab: BrowserTab, name: Str, month: Str) {
  tab.click("Months")
  tab.click(css("[aria-label^='{name}, {month}:']"))
}

fn sabia_in_may() -> BrowserTab {
  tab = open_workbook(ended_in_april())
  open_statement(tab, "Rádio Sabiá FM", "May")
  tab
}

fn amounts(tab: BrowserTab) -> List<Text> {
  tab.texts(css(".charges td:last-child, .due span:last-child"))
}

test "a statement has a line for each section that's needed, for wind and for power" {
  tab = sabia_in_may()
  expect tab.texts(css("dialog h2")) == ["Rádio Sabiá FM: statement for May"]
  expect tab.is_visible("The mast's cost is shared by 50% height, 30% wind, 20% power.")
  expect tab.texts(css(".charges b")) == [
    "Section 0 to 20 m", "Section 20 to 40 m", "Section 40 to 60 m", "Section 60 to 80 m", "Wind",
    "Power",
  ]
  expect tab.texts(css(".charges small")) == [
    "R$ 118.400,00 a year, shared by 5 tenants",
    "R$ 76.250,00 a year, shared by 4 tenants",
    "R$ 64.800,00 a year, shared by 3 tenants",
    "R$ 58.300,00 a year, shared by 2 tenants",
    "12,9% of the leverage",
    "52,4% of the electricity",
  ]
  expect amounts(tab)
    == ["986,67", "794,28", "900,00", "1.214,58", "1.345,51", "3.633,83", "R$ 8.874,87"]

  tab.press("escape")
  open_statement(tab, "Rádio Sabiá FM", "April")
  expect tab.texts(css(".charges small"))[3..] == [
    "R$ 58.300,00 a year, shared by 3 tenants",
    "8,1% of the leverage",
    "36,8% of the electricity",
  ]
  expect amounts(tab).last() == "R$ 6.339,63"
  tab.click("Close")
  expect tab.count(css("dialog")) == 0
}

test "only a tenant's own months have statements" {
  tab = open_workbook(ended_in_april())
  tab.click("Months")
  expect [1, 2, 7, 8].map(row => tab.count(css(".months tr:nth-child({row}) button")))
    == [4, 12, 0, 0]
}

test "a tenant with no antenna has no sections, and nothing to pay" {
  var mast = bare_mast([100])
  rent(edit mast, "Ana", [])
  tab = open_mast(mast)
  open_statement(tab, "Ana", "June")
  expect amounts(tab) == ["0,00", "0,00", "R$ 0,00"]
}

test "on paper there's only the statement, even while a notice names another tenant" {
  tab = open_workbook(ended_in_april())
  tab.click("Tenants")
  tab.type("Tenant's name", "TV Ipê")
  open_statement(tab, "Rádio Sabiá FM", "May")
  expect tab.screen().contains("“TV Ipê” is already in use")
  on_screen = amounts(tab)
  tab.click("Print")
  tab.set_printing(true)
  expect amounts(tab) == on_screen
  expect not tab.is_visible(css("button, h1, .toast, .months, .tag, .sliders"))
  for other in ["TV Horizonte", "TV Ipê", "Tucano", "Jandaia", "do Vale", "Owner"] {
    expect not tab.screen().contains(other)
  }
}

test "an open statement follows another tab's change, and closes if its month leaves the lease" {
  tab = sabia_in_may()
  other = open_tab("/")
  other.click("Use only power")
  expect amounts(tab)[..5] == ["0,00", "0,00", "0,00", "0,00", "0,00"]
  other.click(css(".tag.color-1"))
  other.type("First month", "June")
  expect tab.count(css("dialog")) == 0
  other.click("Undo")
  expect tab.count(css("dialog")) == 0
}

test "a statement fits a small phone, with large costs and the widest name" {
  var mast = crowded_mast()
  mast.rename_tenant(12, "W".repeat(40))
  tab = open_mast(mast)
  tab.resize(320, 700)
  open_statement(tab, "W".repeat(40), "May")
  expect not tab.overflows_horizontally(css("dialog, .charges"))
}

import test_tabs { BrowserTab, css, open_tab, wait }
import ./blend { Blend }
import ./helpers { three_part_year, uneven_mast }
import ./page_helpers {
  cell_of, cells_under, enter, headings, open_mast, open_three_tenants, percents, tag_bills,
}

with test_tabs

fn open_costs() -> BrowserTab {
  tab = open_three_tenants(Blend.only(:height))
  tab.click("Costs")
  tab
}

// From the top section down.
fn who_pays(tab: BrowserTab) -> List<Text> {
  cells_under(tab, "Who pays the {percents(tab)[0]} shared by height")
}

test "each section says who pays its height part" {
  tab = open_three_tenants()
  tab.click("Costs")
  expect headings(tab)[..4]
    == ["Section", "Length", "Yearly cost", "Who pays the 50% shared by height"]
  expect who_pays(tab) == [
    "Unused, so the owner pays R$ 50,00",
    "Ana pays R$ 200,00",
    "2 tenants pay R$ 150,00 each",
    "3 tenants pay R$ 150,00 each",
  ]
  expect tab.texts(css(".span")) == ["30–40 m", "20–30 m", "10–20 m", "0–10 m"]
}

test "sections of unequal lengths say where they begin and end" {
  tab = open_mast(uneven_mast())
  tab.click("Costs")
  expect tab.texts(css(".span")) == ["50–60 m", "20–50 m", "15–20 m", "0–15 m"]
  expect tab.texts(css(".sum")) == ["60 m in all, for R$ 2.000,00 a year"]
}

test "a new cost reaches the bills, to the centavo" {
  tab = open_costs()
  enter(tab, "Yearly cost of section 1", "1.000")
  expect tab.value("Yearly cost of section 1") == "1.000,00"
  expect who_pays(tab)[3] == "3 tenants pay about R$ 333,34 each"
  expect tag_bills(tab) == ["R$ 333,33", "R$ 633,33", "R$ 1.033,34"]
  expect tab.texts(css(".sum")) == ["40 m in all, for R$ 2.100,00 a year"]
}

test "a cost that's typed counts when the owner goes straight to another panel" {
  tab = open_costs()
  tab.type("Yearly cost of section 4", "7,5")
  tab.click("Bills")
  expect cell_of(tab, "Owner", "Yearly bill") == "R$ 7,50"
}

test "a cost that can't be used is explained and put back" {
  tab = open_costs()
  for typed in ["", "-5", "1,2,3", "100.000.000,01"] {
    enter(tab, "Yearly cost of section 2", typed)
    expect tab.has_text(css(".toast"), "Yearly cost of section 2 has to be an amount")
    expect tab.value("Yearly cost of section 2") == "600,00" and tab.is_disabled("Undo")
    wait(6s)
    expect tab.count(css(".toast")) == 0
  }
}

test "a longer section takes in antennas that were above it" {
  tab = open_costs()
  enter(tab, "Length of section 1", "20")
  expect tag_bills(tab) == ["R$ 300,00", "R$ 300,00", "R$ 900,00"]
}

test "sections come and go, but not from under an antenna" {
  tab = open_costs()
  tab.click("Add a section on top")
  expect tab.texts(css(".sum")) == ["50 m in all, for R$ 2.100,00 a year"]
  tab.click("Remove section 2")
  tab.click("Remove section 4")
  expect tab.texts(css(".sum")) == ["30 m in all, for R$ 1.400,00 a year"]
  enter(tab, "Length of section 1", "7")
  expect tab.has_text(css(".toast"), "The mast has to reach 28 m.")
  expect tab.value("Length of section 1") == "10"
}

test "a cost that's been typed but not entered isn't lost to a reload without a warning" {
  tab = open_costs()
  tab.type("Yearly cost of section 4", "7,5")
  tab.reload()
  expect tab.browser_messages() == ["Leave site?"]
}

test "a cost with one comma before three digits is refused, with both ways to write it" {
  tab = open_tab("/")
  tab.click("Costs")
  for (typed, ways) in [("333,333", "333,33 or 333.333,00"), ("48,000", "48,00 or 48.000,00")] {
    enter(tab, "Yearly cost of section 1", typed)
    expect tab.texts(css(".sum b")) == ["R$ 416.000,00"] and tab.is_disabled("Undo")
    expect tab.has_text(css(".toast"), "Write {ways} instead.")
  }

  for (typed, year) in [
    ("48.000", "R$ 345.600,00"),
    ("48,000.50", "R$ 345.600,50"),
    ("333,33", "R$ 297.933,33"),
    ("1,234,567", "R$ 1.532.167,00"),
  ] {
    enter(tab, "Yearly cost of section 1", typed)
    expect tab.texts(css(".sum b")) == [year]
  }
}

// The third section's R$ 400 has four odd centavos, and Ana's three months each get one.
test "what's paid for a section is the sum of its months, and it says how many are unused" {
  tab = open_mast(three_part_year(), Blend.only(:height))
  tab.click("Costs")
  expect who_pays(tab) == [
    "Unused, so the owner pays R$ 100,00",
    "Ana pays R$ 100,02. Unused for 9 months, so the owner pays R$ 299,98",
    "2 tenants pay R$ 75,00 to R$ 225,00 each. Unused for 6 months, so the owner pays R$ 300,00",
    "3 tenants pay R$ 75,00 to R$ 637,50 each",
  ]
  expect not tab.overflows_horizontally(css(".ledger"))
}

import test_tabs { css }
import ./blend { Blend }
import ./helpers { bare_mast }
import ./page_helpers {
  cell_of, cells_under, ended_in_april, headings, open_mast, open_three_tenants, open_workbook,
  tag_bills,
}

with test_tabs

test "the table and the mast show who would pay the largest tenant's bill" {
  tab = open_three_tenants(Blend.only(:height))
  tab.click("Largest leaves")
  expect tab.texts(css(".headline h3"))
    == ["If Ana left, R$ 1.000,00 a year would fall on the rest"]
  expect tab.texts(css(".verdict"))
    == ["No tenant would gain. Every tenant would pay more, Bia most of all."]
  expect headings(tab) == ["Payer", "Today", "Without it", "Change"]
  expect cells_under(tab, "Payer") == ["Bia", "Caio", "Owner"]
  expect cells_under(tab, "Change") == ["+450,00", "+150,00", "+400,00"]
  expect tag_bills(tab) == ["R$ 450,00", "R$ 1.050,00", "Gone"]
  expect tab.count(css(".band.unused")) == 2
}

test "nobody can leave an empty mast" {
  tab = open_mast(bare_mast([1]))
  tab.click("Largest leaves")
  expect tab.is_visible("There's no tenant who could leave.")
}

test "the largest goes by the yearly bill, and leaves for all its months" {
  tab = open_workbook(ended_in_april())
  tab.click("Largest leaves")
  expect tab.texts(css(".headline h3"))
    == ["If Rádio Sabiá FM left, R$ 96.357,33 a year would fall on the rest"]
  expect cell_of(tab, "TV Horizonte", "Change") == "+9.989,65"

  tab.click("Tenants")
  tab.type("Last month", "November")
  tab.click("Largest leaves")
  expect tab.texts(css(".headline h3"))
    == ["If TV Horizonte left, R$ 121.554,89 for January to November would fall on the rest"]
}

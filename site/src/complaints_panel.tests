import test_tabs { css, open_tab }
import ./blend { Blend }
import ./helpers { antenna_at, bare_mast, rent, three_part_year }
import ./mast { Cost }
import ./month { Term }
import ./page_helpers { enter, open_mast, open_three_tenants }

with test_tabs

test "each tenant's bill is set beside what each method alone would charge" {
  tab = open_three_tenants()
  tab.click("Complaints")
  expect tab.texts(css(".headline h3")) == ["3 of 3 tenants could argue for a smaller bill"]
  expect tab.texts(css(".case")) == [
    "Pays R$ 1.052,00. Sharing by height alone would save it R$ 52,00.",
    "Pays R$ 588,00. Sharing by wind alone would save it R$ 28,00.",
    "Pays R$ 310,00. Sharing by power alone would save it R$ 110,00.",
  ]
  expect tab.texts(css(".alone"))[..6]
    == ["1.000,00", "1.040,00", "1.200,00", "600,00", "560,00", "600,00"]

  // The longest bar is Ana's R$ 1.200, for power.
  track = tab.bounding_boxes(css(".track"))[0]
  line = tab.bounding_boxes(css(".today"))[0]
  expect ((line.x + 1.0 - track.x) / track.width - 1052.0 / 1200.0).abs() < 0.01

  tab.click("Use only wind")
  expect tab.texts(css(".case"))[1] == "Pays R$ 560,00. No method would charge it less."
  expect tab.texts(css(".headline h3")) == ["2 of 3 tenants could argue for a smaller bill"]
}

test "a tenant who pays more than all of its sections cost is pointed out" {
  var mast = bare_mast([100, 900])
  rent(edit mast, "Low", [antenna_at(:left, 0, power: 3)])
  rent(edit mast, "High", [antenna_at(:left, 15)])
  tab = open_mast(mast, Blend.only(:power))
  tab.click("Complaints")
  expect tab.texts(css(".complaints .warning"))
    == ["It has a point: the sections that it needs cost only R$ 100,00 in all."]
  tab.click("Use only height")
  expect tab.count(css(".complaints .warning")) == 0
}

test "the sections that a part-year tenant needs count only for its months" {
  tab = open_tab("/")
  tab.click("Use only power")
  tab.click(css(".tag.color-5"))
  enter(tab, "Power of antenna 1", "500")
  tab.type("Last month", "March")
  tab.click("Complaints")
  expect tab.texts(css(".color-5 .case"))[0].starts_with("Pays R$ 91.807,92.")
  expect tab.texts(css(".color-5 .warning"))
    == ["It has a point: the sections that it needs cost only R$ 29.600,00 for its months."]
}

test "that cost is rounded down" {
  var mast = bare_mast([100, 900])
  rent(edit mast, "Low", [antenna_at(:left, 0)])
  mast.set_term(1, Term { first: :may, last: :june })
  tab = open_mast(mast, Blend.only(:power))
  tab.click("Complaints")
  expect tab.texts(css(".complaints .warning"))[0].contains("only R$ 16,66 for")
}

// Caio is alone for six months. Before that it shares with Bia for three, and with both for three.
test "each method alone keeps everyone's months" {
  tab = open_mast(three_part_year())
  tab.click("Complaints")
  expect tab.texts(css(".color-2 .alone")) == ["637,50", "1.308,32", "1.175,00"]
}

test "a few odd centavos don't give a part-year tenant a point" {
  var mast = bare_mast([1000])
  rent(edit mast, "Ana", [antenna_at(:left, 0)])
  mast.set_term(1, Term { first: :january, last: :april })
  tab = open_mast(mast, Blend.only(:height))
  tab.click("Complaints")
  expect tab.texts(css(".case"))[0].starts_with("Pays R$ 333,36.")
  expect tab.count(css(".complaints .warning")) == 0
}

test "a tenant has a point once it pays a whole real more than its sections cost" {
  (upper_cost, point) = each(
    (Cost(0.99), ""),
    (Cost(1), "It has a point: the sections that it needs cost only R$ 1.000,00 in all."),
  )
  var mast = bare_mast([1000, upper_cost])
  rent(edit mast, "Ana", [antenna_at(:left, 0)])
  tab = open_mast(mast, Blend.only(:wind))
  tab.click("Complaints")
  expect tab.texts(css(".complaints .warning")).join("") == point
}

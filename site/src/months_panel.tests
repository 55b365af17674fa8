import test_tabs { css, open_tab }
import ./blend { Blend }
import ./helpers { antenna_at, bare_mast, rent, widest_bills }
import ./page_helpers { cells_under, ended_in_april, monthly_table, open_mast, open_workbook }

with test_tabs

fn times(count: Size, text: Str) -> List<Text> { List.filled(count, Text(text)) }

test "the example's yearly bills are cut into months, which add up to twelfths of its cost" {
  shown = monthly_table(open_tab("/"))
  expect [0, 1, 4, 5, 12, 13].map(column => shown[0][column])
    == ["TV Horizonte", "11.050,43", "11.050,42", "11.050,46", "11.050,44", "R$ 132.605,33"]
  expect shown[7]
    == ["All bills"] + times(8, "34.666,67") + times(4, "34.666,66") + ["R$ 416.000,00"]
}

test "a later first month leaves dashes, and changes nothing in the lease's own months" {
  var mast = bare_mast([1000])
  rent(edit mast, "Ana", [antenna_at(:left, 0)])
  rent(edit mast, "Bia", [antenna_at(:right, 0)])
  tab = open_mast(mast, Blend.only(:height))
  before = monthly_table(tab)
  expect before[0][1..13] == times(8, "41,67") + times(4, "41,66")
  expect before[1][1..13] == times(4, "41,67") + times(4, "41,66") + times(4, "41,67")

  tab.click(css(".tag.color-1"))
  tab.type("First month", "July")
  after = monthly_table(tab)
  expect after[0][1..] == times(4, "83,34") + times(2, "83,33") + before[0][7..13] + ["R$ 750,00"]
  expect after[1][1..] == times(6, "—") + before[1][7..13] + ["R$ 250,00"]
  expect after[2] == ["Owner"] + times(12, "0,00") + ["R$ 0,00"]
  tab.click("Bills")
  expect cells_under(tab, "Last change") == ["+250,00", "−250,00", "", ""]
}

test "the owner has every bill of an empty mast" {
  expect monthly_table(open_mast(bare_mast([0.05])))[0]
    == ["Owner"] + times(5, "0,01") + times(7, "0,00") + ["R$ 0,05"]
}

test "at every width, Months shows the same figures as in a wide window, each in full" {
  set_time_limit(5m)
  tab = if each(true, false) {
    open_mast(widest_bills(1), Blend.only(:wind))
  } else {
    open_workbook(ended_in_april())
  }

  tab.resize(1500, 900)
  shown = monthly_table(tab)
  for width in 320..1500 by 20 {
    tab.resize(width, 900)
    expect tab.texts(css(".months td")) == shown.flat_map(row => row)
    expect not tab.overflows_horizontally(css("html, [role=tablist], .months, .months td, .figure"))
  }
}

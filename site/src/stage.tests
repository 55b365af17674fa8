import test_tabs { css, open_tab }
import ./helpers { crowded_mast, three_part_year, uneven_mast }
import ./month { Term }
import ./page_helpers { open_mast, open_three_tenants }

with test_tabs

test "each section shows its top, its cost and how many tenants need it" {
  tab = open_tab("/")
  expect tab.texts(css(".band .level")) == ["20 m", "40 m", "60 m", "80 m", "100 m", "120 m"]
  expect tab.texts(css(".band b"))[1] == "R$ 76.250,00"
  expect tab.texts(css(".band small")) == [
    "6 tenants need it", "5 tenants need it", "4 tenants need it", "3 tenants need it",
    "1 tenant needs it", "Unused",
  ]
}

test "antennas are drawn to scale, each on its own face" {
  tab = open_tab("/")
  plot = tab.bounding_box(css(".plot"))
  panels = tab.bounding_box("TV Horizonte: TV panels, 86 to 98 m, front face")
  expect (panels.height - plot.height * 12.0 / 120.0).abs() < 1.0
  expect (panels.y - plot.y - plot.height * 22.0 / 120.0).abs() < 1.0
  expect tab.bounding_box("Rádio Sabiá FM: FM array, 68 to 78 m, left face").x < panels.x - 20.0
  expect tab.bounding_box("TV Ipê: TV panels, 62 to 70 m, right face").x > panels.x + 20.0
}

test "sections of unequal lengths stand one on another, each drawn to scale" {
  tab = open_mast(uneven_mast())
  expect tab.texts(css(".band .level")) == ["15 m", "20 m", "50 m", "60 m"]
  expect tab.texts(css(".band b")) == ["R$ 900,00", "R$ 600,00", "R$ 400,00", "R$ 100,00"]
  expect tab.texts(css(".band small"))
    == ["3 tenants need it", "2 tenants need it", "1 tenant needs it", "Unused"]

  plot = tab.bounding_box(css(".plot"))
  bands = tab.bounding_boxes(css(".band"))
  for i, (top, length) in [(15.0, 15.0), (20.0, 5.0), (50.0, 30.0), (60.0, 10.0)] {
    expect (bands[i].y - plot.y - plot.height * (60.0 - top) / 60.0).abs() < 1.0
    expect (bands[i].height - plot.height * length / 60.0).abs() < 1.0
  }
}

test "each section has a stripe in the color of each tenant who needs it" {
  tab = open_three_tenants()
  expect [0, 1, 2].map(color => tab.count(css(".users .color-{color}"))) == [3, 2, 1]
}

test "a label stands level with its antenna, and opens its tenant" {
  tab = open_three_tenants()
  label = tab.bounding_box(css(".tag.color-2"))
  antenna = tab.bounding_box("Caio: Phone panels, 6 to 10 m, right face")
  expect (label.y + label.height / 2.0 - antenna.y - antenna.height / 2.0).abs() < 1.0
  tab.click(css(".tag.color-2"))
  expect tab.value("Tenant's name") == "Caio"
}

test "a part-year tenant has its months, and a section says for how many it's unused" {
  tab = open_mast(three_part_year())
  expect tab.texts(css(".tag .term")) == ["Jan–Jun", "Jan–Mar"]
  expect tab.texts(css(".band small")) == [
    "3 tenants need it",
    "Unused for 6 months", "2 tenants need it",
    "Unused for 9 months", "1 tenant needs it",
    "Unused",
  ]

  // Caio is the largest, and the only one who stays after June.
  tab.click("Largest leaves")
  expect tab.texts(css(".band .idle"))
    == ["Unused for 6 months", "Unused for 6 months", "Unused for 9 months"]
}

test "twelve labels with months don't overlap, even on a phone" {
  var mast = crowded_mast()
  for id in 1..=12 { mast.set_term(id, Term { first: :march, last: :november }) }
  tab = open_mast(mast)
  tab.resize(each(320, 1100), 600)
  tags = tab.bounding_boxes(css(".tag"))
  for i in 1..12 { expect not tags[i].overlaps(tags[i - 1]) }
  expect not tab.overflows_horizontally(css(".tag .term, .idle"))
}

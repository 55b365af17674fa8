import test_tabs { BrowserTab, css, open_tab, role, wait }
import ./antenna { Face }
import ./blend { Blend }
import ./helpers { antenna_at, bare_mast, rent, uneven_mast }
import ./page_helpers {
  cell_of, cells_under, ended_in_april, enter, headings, itemized_bill, monthly_table,
  newcomer_heights, newcomers_face, open_example_with_all_three, open_mast, open_three_tenants,
  open_workbook, pull, quoted_price, sign_lease, stored_workbook, tag_bills,
}

with test_tabs

fn open_newcomer() -> BrowserTab {
  tab = open_three_tenants(Blend.only(:height))
  tab.click("Newcomer")
  tab
}

fn headline(tab: BrowserTab) -> Text { tab.texts(css(".headline h3")).join("") }

test "a newcomer is priced, and the table and the mast show who'd gain" {
  tab = open_newcomer()
  expect headline(tab) == "Davi would pay R$ 725,00 a year"
  expect tab.texts(css(".verdict")) == ["Every tenant would gain, Ana most of all."]
  expect headings(tab) == ["Payer", "Today", "With the newcomer", "Change"]
  expect cells_under(tab, "Payer") == ["Ana", "Bia", "Caio", "Owner"]
  expect cells_under(tab, "Today") == ["R$ 1.000,00", "R$ 600,00", "R$ 300,00", "R$ 100,00"]
  expect cells_under(tab, "With the newcomer") == ["R$ 625,00", "R$ 425,00", "R$ 225,00", "R$ 0,00"]
  expect cells_under(tab, "Change") == ["−375,00", "−175,00", "−75,00", "−100,00"]
  expect tag_bills(tab) == ["R$ 225,00", "R$ 425,00", "R$ 625,00", "R$ 725,00"]

  // It was only a question.
  tab.click("Bills")
  expect tag_bills(tab) == ["R$ 300,00", "R$ 600,00", "R$ 1.000,00"]
}

test "dragging the newcomer, or picking a height, prices it there" {
  tab = open_newcomer()
  pull(tab, "Davi: Phone panels, 33 to 37 m, left face", -10.0)
  tab.pointer_up()
  expect headline(tab) == "Davi would pay R$ 625,00 a year"
  expect tab.texts(css(".rate b")) == ["R$ 725,00", "R$ 625,00", "R$ 425,00", "R$ 225,00"]
  tab.click(css(".rate", showing: "Up to 10 m"))
  expect headline(tab) == "Davi would pay R$ 225,00 a year"
}

test "its other prices are at the tops of the sections, whatever their lengths" {
  tab = open_mast(uneven_mast(), Blend.only(:height))
  tab.click("Newcomer")
  expect tab.texts(css(".rate span:first-child"))
    == ["Up to 60 m", "Up to 50 m", "Up to 20 m", "Up to 15 m"]
  expect tab.texts(css(".rate b")) == ["R$ 725,00", "R$ 625,00", "R$ 425,00", "R$ 225,00"]
}

test "a spot that's taken is priced at the nearest free one, and the page says so" {
  tab = open_newcomer()
  enter(tab, "Base height of the newcomer's antenna", "17")
  expect tab.is_visible(
    "That spot isn't free, so this is the price at 17 to 21 m on the front face."
  )
}

test "a newcomer that fits nowhere can't be signed" {
  tab = open_newcomer()
  enter(tab, "Length of the newcomer's antenna", "35")
  expect tab.is_visible("There's no gap on the mast that's long enough for that antenna.")
  expect tab.is_disabled("Sign the lease") and tag_bills(tab).size == 3
}

test "signing makes it a tenant at the quoted price, under the name that was just typed" {
  tab = open_newcomer()
  tab.type("Newcomer's name", "Rádio Eva")
  sign_lease(tab)
  expect cells_under(tab, "Payer") == ["Ana", "Bia", "Caio", "Rádio Eva", "Owner", "All bills"]
  expect cell_of(tab, "Rádio Eva", "Yearly bill") == "R$ 725,00"

  for _ in 0..2 {
    tab.click("Add a tenant")
    sign_lease(tab)
  }

  expect cells_under(tab, "Payer")[4..6] == ["Newcomer", "Newcomer 2"]
}

test "it can't be priced or signed once a tenant has taken its name" {
  tab = open_three_tenants()
  tab.click("Tenants")
  enter(tab, "Tenant's name", "DAVI")
  tab.click("Newcomer")
  expect tab.texts(css(".alert")) == ["The name “Davi” is already in use."]
  expect tab.is_disabled("Sign the lease") and tag_bills(tab).size == 3
  tab.click("Bills")
  expect cells_under(tab, "Payer") == ["DAVI", "Bia", "Caio", "Owner", "All bills"]
}

test "it can't be given a tenant's name, or a blank one" {
  tab = open_newcomer()
  enter(tab, "Newcomer's name", " bia ")
  enter(tab, "Newcomer's name", " ")
  expect tab.count(css(".toast")) == 2 and tab.value("Newcomer's name") == "Davi"
}

test "the bars of gains and of prices are to scale" {
  tab = open_newcomer()
  gains = tab.bounding_boxes(css(".shift .bar i")).map(box => box.width)
  prices = tab.bounding_boxes(css(".rate i")).map(box => box.width)
  expect (gains[1] / gains[0] - 175.0 / 375.0).abs() < 0.01
  expect (prices[3] / prices[0] - 225.0 / 725.0).abs() < 0.01
}

// Types a power for the example's newcomer, and goes straight to the button.
fn ask_to_sign_at(power: Str) -> BrowserTab {
  tab = open_tab("/")
  tab.click("Newcomer")
  tab.type("Power of the newcomer's antenna", power)
  tab.click("Sign the lease")
  tab
}

fn terms(tab: BrowserTab) -> List<Text> { tab.texts(css("dialog dd")) }

test "after a refused figure, the question gives the one that would be signed" {
  tab = ask_to_sign_at("12,125")
  expect tab.has_text(css(".toast"), "Power of the newcomer's antenna")
  expect terms(tab) == [
    "Arara Telecom",
    "January to December",
    "Right",
    "104 to 108 m",
    "3 m²",
    "4 kW",
    "R$ 88.050,34",
  ]
  tab.click("Cancel")
  tab.click("Bills")
  expect tag_bills(tab).size == 6 and cell_of(tab, "TV Horizonte", "Yearly bill") == "R$ 132.605,33"
  expect tab.is_disabled("Undo")
}

test "a figure that was just typed is in the question, and in the lease" {
  tab = ask_to_sign_at("12")
  expect terms(tab) == [
    "Arara Telecom",
    "January to December",
    "Right",
    "104 to 108 m",
    "3 m²",
    "12 kW",
    "R$ 95.917,31",
  ]
  tab.click("Sign")
  expect cell_of(tab, "Arara Telecom", "Yearly bill") == "R$ 95.917,31"
  expect cell_of(tab, "TV Horizonte", "Yearly bill") == "R$ 102.137,19"
}

// Each field gets one entry that's accepted and one that's refused. At 17 m, Bia is in the way.
test "whatever was just typed, nothing is signed but the lease that was shown and agreed to" {
  set_time_limit(120s)
  (field, typed) = each(
    ("Newcomer's name", "Rádio Eva"),
    ("Newcomer's name", "BIA"),
    ("Base height of the newcomer's antenna", "17"),
    ("Base height of the newcomer's antenna", "17,5"),
    ("Length of the newcomer's antenna", "6"),
    ("Length of the newcomer's antenna", "0"),
    ("Wind area of the newcomer's antenna", "2,5"),
    ("Wind area of the newcomer's antenna", "101"),
    ("Power of the newcomer's antenna", "0,25"),
    ("Power of the newcomer's antenna", "lots"),
    ("First month", "March"),
    ("Last month", "October"),
  )
  tab = open_three_tenants()
  before = stored_workbook(tab).current
  tab.click("Newcomer")
  tab.type(field, typed)
  tab.click("Sign the lease")
  expect stored_workbook(tab).current == before
  shown = terms(tab)
  tab.click("Sign")

  after = stored_workbook(tab).current
  tenant = after.mast.tenants[3]
  [antenna] = after.mast.antennas_of(tenant.id) else panic("it has one antenna")
  expect shown == [
    tenant.name,
    "{tenant.term.first.label} to {tenant.term.last.label}",
    antenna.face.label,
    "{antenna.foot} to {antenna.foot + antenna.length} m",
    "{figures.measure(antenna.area)} m²",
    "{figures.measure(antenna.power)} kW",
    cell_of(tab, tenant.name, "Yearly bill"),
  ]
}

test "a refusal can be read for as long as the question is open, but isn't in a later one" {
  (field, typed, reason) = each(
    ("Newcomer's name", "Bia", "The name “Bia” is already in use."),
    ("Power of the newcomer's antenna", "501", "has to be from 0 to 500 kW"),
  )
  tab = open_newcomer()
  tab.type(field, typed)
  tab.click("Sign the lease")
  wait(1m)
  expect tab.has_text(css("dialog .alert"), reason)
  tab.click("Cancel")
  tab.click("Sign the lease")
  expect terms(tab)[0] == "Davi" and tab.count(css("dialog .alert")) == 0
}

test "each kind of field refuses a lone comma, and suggests only figures that it would take" {
  (field, typed, advice) = each(
    ("Base height", "1,000", "Write 1 or 1.000 instead."),
    ("Length", "12,000", "Write 12 instead."),
    ("Length", "12,125", "has to be a whole number of meters from 1 to 40."),
    ("Wind area", "2,500", "Write 2,5 instead."),
    ("Power", "12,125", "Write 12,13 instead."),
  )
  tab = open_newcomer()
  enter(tab, "{field} of the newcomer's antenna", typed)
  expect tab.has_text(css(".toast"), advice) and tab.is_disabled("Undo")
}

test "a newcomer from September is priced and signed for four months, and changes no other" {
  tab = open_tab("/")
  before = monthly_table(tab)
  tab.click("Newcomer")
  tab.type("First month", "September")
  expect headline(tab) == "Arara Telecom would pay R$ 29.350,08 for September to December"
  expect tab.texts(css(".first-bill")) == ["That's R$ 7.337,52 in its first month, September."]
  expect cell_of(tab, "TV Horizonte", "Change") == "−9.375,94"
  expect cell_of(tab, "Owner", "Change") == "−7.683,32"

  tab.click("Sign the lease")
  expect terms(tab)[1] == "September to December" and terms(tab)[6] == "R$ 29.350,08"
  tab.click("Sign")
  after = monthly_table(tab)
  expect (after[..6] + after[7..]).map(row => row[..9].join(" "))
    == before.map(row => row[..9].join(" "))
  expect after[6][..10].join(" ") == "Arara Telecom — — — — — — — — 7.337,52"
  expect after[0][9] == "8.706,48" and after[7][9] == "0,00"
  expect tab.texts(css(".band .idle")) == ["Unused for 8 months"]

  // The next newcomer starts with the whole year.
  tab.click("Newcomer")
  expect tab.value("First month") == "january"
}

test "its prices at other heights are for its months too" {
  tab = open_newcomer()
  tab.type("Last month", "March")

  // A quarter of 725, 625, 425 and 225 reais, give or take the odd centavos of each section.
  expect tab.texts(css(".rate b")) == ["R$ 181,23", "R$ 156,24", "R$ 106,23", "R$ 56,25"]
  tab.type("First month", "April")
  expect tab.has_text(css(".toast"), "first month, April, can't be after its last, March.")
  tab.type("First month", "March")
  tab.reload()
  tab.click("Newcomer")
  expect headline(tab) == "Davi would pay R$ 60,41 for March"
}

test "a newcomer changes nothing for a tenant whose lease ends before it comes" {
  tab = open_workbook(ended_in_april())
  tab.click("Newcomer")
  tab.type("First month", "September")
  expect headline(tab) == "Arara Telecom would pay R$ 39.435,50 for September to December"
  expect cell_of(tab, "TV Horizonte", "Change") == "None"

  // A saved card prices the same months, among its own tenants.
  tab.click("Saved")
  expect tab.texts(css(".verdicts p"))[0].contains("R$ 29.350,08 for September to December.")
}

test "All three prices an antenna on each face, and Undo brings back the single one" {
  note = "One antenna on each face. Wind area and power are for each antenna."
  tab = open_example_with_all_three()
  expect newcomer_heights(tab) == ["104–108 m", "104–108 m", "104–108 m"] and tab.is_visible(note)
  expect headline(tab) == "Arara Telecom would pay R$ 120.424,71 a year"
  expect tab.texts(css(".first-bill")) == ["That's R$ 10.035,38 in its first month, January."]
  expect cell_of(tab, "TV Horizonte", "Change") == "−39.593,67"
  expect cell_of(tab, "Owner", "Change") == "−23.050,00"
  enter(tab, "Power of the newcomer's antenna", "2")
  expect quoted_price(tab) == "R$ 114.684,17"

  for _ in 0..2 { tab.click("Undo") }
  expect newcomer_heights(tab) == ["", "", "104–108 m"] and quoted_price(tab) == "R$ 88.050,34"
  expect tab.value(newcomers_face) == "right" and not tab.is_visible(note)
}

test "choosing the face that it had before All three leaves one antenna too" {
  tab = open_example_with_all_three()
  tab.type(newcomers_face, "Right")
  expect newcomer_heights(tab) == ["", "", "104–108 m"] and quoted_price(tab) == "R$ 88.050,34"
}

// TV Horizonte has 86 to 98 m of the front face, and the other two are free there.
test "if one face is taken, all three are priced at the nearest free height, and the page says so" {
  tab = open_example_with_all_three()
  enter(tab, "Base height of the newcomer's antenna", "93")
  expect newcomer_heights(tab) == ["98–102 m", "98–102 m", "98–102 m"]
  expect tab.texts(css(".alert"))
    == ["That spot isn't free, so this is the price at 98 to 102 m on all three faces."]
  tab.click("Sign the lease")
  expect terms(tab)[3] == "98 to 102 m"
}

// All three faces are free above Ana, from 28 to 40 m.
test "with room for one antenna but not for three, All three has no price and can't be signed" {
  tab = open_newcomer()
  enter(tab, "Length of the newcomer's antenna", "13")
  expect not tab.is_disabled("Sign the lease")
  tab.type(newcomers_face, "All three")
  expect tab.is_visible("There's no height at which all three faces have room for that antenna.")
  expect tab.is_disabled("Sign the lease") and newcomer_heights(tab) == ["", "", ""]
}

test "three antennas are signed as quoted, in one step, and are then ordinary ones" {
  tab = open_example_with_all_three()
  tab.type("First month", "September")
  before = stored_workbook(tab)
  tab.click("Sign the lease")
  expect terms(tab) == [
    "Arara Telecom",
    "September to December",
    "Three antennas, one on each face",
    "104 to 108 m",
    "3 m² each",
    "4 kW each",
    "R$ 40.141,52",
  ]
  tab.click("Sign")
  expect itemized_bill(tab, "Arara Telecom")
    == ["21.555,40", "14.420,92", "4.165,20", "R$ 40.141,52"]
  tab.click("Newcomer")
  expect tab.value(newcomers_face) == "all"
  expect tab.value("First month") == "january" and tab.value("Last month") == "december"

  tab.click("Undo")
  expect stored_workbook(tab) == before
  tab.click("Redo")
  tab.click("Arara Telecom: Phone panels, 104 to 108 m, left face")
  expect tab.count(css(".antennas li")) == 3 and tab.value("Face of antenna 1") == "left"
  expect tab.count(css("[aria-label='Face of antenna 1'] option")) == 3
  tab.click("Remove antenna 1")
  expect tab.count(css(".antennas li")) == 2 and tab.texts(css(".total .due")) == ["R$ 35.348,52"]
}

fn bars(tab: BrowserTab) -> List<Text> {
  prices = tab.texts(css(".rate b"))
  heights = tab.texts(css(".rate span:first-child"))
  List.filled_by(prices.size, i => "{heights[i]} for {prices[i]}")
}

test "All three has a bar in every section with room, and signs at the lowest for that price" {
  tab = open_example_with_all_three()
  expect bars(tab) == [
    "Up to 120 m for R$ 123.503,74", "Up to 86 m for R$ 91.053,50", "Up to 62 m for R$ 69.899,06",
    "Up to 60 m for R$ 61.866,92", "Up to 33 m for R$ 44.071,10", "Up to 9 m for R$ 25.177,59",
  ]
  tab.click(css(".rate:last-child"))
  sign_lease(tab)
  expect cell_of(tab, "Arara Telecom", "Yearly bill") == "R$ 25.177,59"
  for face in Face.all {
    expect tab.is_visible("Arara Telecom: Phone panels, 5 to 9 m, {face.name} face")
  }
}

test "longer antennas have bars in fewer sections" {
  tab = open_example_with_all_three()
  enter(tab, "Length of the newcomer's antenna", "9")
  expect bars(tab) == [
    "Up to 120 m for R$ 122.881,60",
    "Up to 62 m for R$ 68.966,45",
    "Up to 48 m for R$ 56.102,15",
    "Up to 9 m for R$ 23.701,96",
  ]
  enter(tab, "Length of the newcomer's antenna", "12")
  expect bars(tab) == ["Up to 120 m for R$ 122.503,56"]
}

test "with a single face, the example has a bar at the top of each section" {
  tab = open_tab("/")
  tab.click("Newcomer")
  expect tab.texts(css(".rate span:first-child"))
    == [120, 100, 80, 60, 40, 20].map(top => "Up to {top} m")
  expect bars(tab)[0] == "Up to 120 m for R$ 89.824,32"
  expect bars(tab)[5] == "Up to 20 m for R$ 16.724,67"
}

test "a single face has a bar below antennas that block a section's top" {
  var mast = bare_mast([1000, 1000], section_height: 20)
  rent(edit mast, "Ana", Face.all.map(face => antenna_at(face, 12, length: 9)))
  tab = open_mast(mast, Blend.only(:height))
  tab.click("Newcomer")
  tab.type(newcomers_face, "Right")
  expect bars(tab) == ["Up to 40 m for R$ 1.000,00", "Up to 12 m for R$ 500,00"]
  tab.click(css(".rate:last-child"))
  expect newcomer_heights(tab) == ["", "", "8–12 m"]
}

test "of two free heights that are equally far, All three is priced at the lower" {
  tab = open_example_with_all_three()
  enter(tab, "Base height of the newcomer's antenna", "90")
  expect tab.texts(css(".alert"))
    == ["That spot isn't free, so this is the price at 82 to 86 m on all three faces."]
  expect quoted_price(tab) == "R$ 91.053,50"
}

test "a thirteenth tenant can't be signed, though a saved arrangement with fewer prices it" {
  set_time_limit(120s)
  tab = open_tab("/")
  for _ in 0..6 {
    tab.click(role(:tab, "Newcomer"))
    sign_lease(tab)
  }

  tab.click(role(:tab, "Newcomer"))
  expect tab.is_visible("A mast can have at most 12 tenants.") and tab.is_disabled("Sign the lease")
  tab.click("Saved")
  tab.click("Save")
  verdicts = tab.texts(css(".verdicts p"))
  expect verdicts[0] == "There's no room here for Newcomer 6."
  expect verdicts[2].starts_with("If Newcomer 6 joined, it would pay R$ 88.050,34.")
}

import test_tabs { BrowserTab, css, open_tab }
import ./arrangement { Arrangement }
import ./blend { Blend }
import ./helpers { uneven_mast, widest_bills }
import ./page_helpers {
  card_names, cell_of, cells_under, ended_in_april, enter, headings, newcomers_face,
  open_example_with_all_three, open_mast, open_three_tenants, open_workbook, percents,
  remove_tenant, sign_lease, tag_bills, usual_blend, with_two_saved, yearly_cost,
}

with test_tabs

const name_field = "Save the mast and the sliders as they are now"

fn with_one_saved() -> BrowserTab {
  tab = open_three_tenants(Blend.only(:height))
  tab.click("Saved")
  enter(tab, name_field, "Old deal")
  tab
}

fn number_in(tab: BrowserTab, selector: Str, attribute: Str) -> F64 {
  tab.attribute(css(selector), attribute)?.to_float() else panic("it has no {attribute}")
}

test "a saved arrangement keeps its own bills, and shows who'd gain in each case" {
  tab = with_one_saved()
  tab.click("Use only wind")
  expect tab.texts(css(".saved .headline p")) == ["R$ 2.000,00 by 100% height, 0% wind, 0% power"]
  expect headings(tab)
    == ["Payer", "Yearly bill", "Against today", "Newcomer joins", "Largest leaves"]
  expect cells_under(tab, "Yearly bill") == ["R$ 1.000,00", "R$ 600,00", "R$ 300,00", "R$ 100,00"]
  expect cells_under(tab, "Against today") == ["−40,00", "+40,00", "−100,00", "+100,00"]
  expect cells_under(tab, "Newcomer joins") == ["−375,00", "−175,00", "−75,00", "−100,00"]
  expect cells_under(tab, "Largest leaves") == ["—", "+450,00", "+150,00", "+400,00"]
  expect tab.texts(css(".verdicts p")) == [
    "If Davi joined, it would pay R$ 725,00. Every tenant would gain, Ana most of all.",
    "If Ana left: No tenant would gain. Every tenant would pay more, Bia most of all.",
  ]
}

test "its what-ifs are worked out on its own mast, after today's has changed" {
  tab = with_one_saved()
  tab.click("Ana: Phone panels, 24 to 28 m, front face")
  remove_tenant(tab)
  tab.click("Costs")
  enter(tab, "Yearly cost of section 1", "1.200")
  tab.click("Saved")

  // Today Bia is the largest, with R$ 1.200. Caio pays R$ 600, and the owner R$ 500.
  expect tab.texts(css(".saved .headline p")) == ["R$ 2.000,00 by 100% height, 0% wind, 0% power"]
  expect cells_under(tab, "Payer") == ["Ana", "Bia", "Caio", "Owner"]
  expect cells_under(tab, "Yearly bill") == ["R$ 1.000,00", "R$ 600,00", "R$ 300,00", "R$ 100,00"]
  expect cells_under(tab, "Against today") == ["—", "−600,00", "−300,00", "−400,00"]
  expect cells_under(tab, "Newcomer joins") == ["−375,00", "−175,00", "−75,00", "−100,00"]
  expect cells_under(tab, "Largest leaves") == ["—", "+450,00", "+150,00", "+400,00"]
  expect tab.texts(css(".verdicts p")) == [
    "If Davi joined, it would pay R$ 725,00. Every tenant would gain, Ana most of all.",
    "If Ana left: No tenant would gain. Every tenant would pay more, Bia most of all.",
  ]
}

test "a saved arrangement can be put back to use, and that can be undone" {
  tab = with_one_saved()
  tab.click("Use only wind")
  expect not tab.is_visible("In use")
  tab.click("Use Old deal")
  tab.click("Replace")
  expect percents(tab) == ["100%", "0%", "0%"] and tab.is_visible("In use")
  tab.click("Undo")
  expect percents(tab) == ["0%", "100%", "0%"]
}

test "a name is made up if it's blank, and is never used twice" {
  tab = with_one_saved()
  tab.click("Save")
  tab.click("Save")
  enter(tab, name_field, "old DEAL")
  expect tab.has_text(css(".toast"), "is already in use") and tab.value(name_field) == "old DEAL"
  expect card_names(tab) == ["Arrangement 2", "Arrangement", "Old deal"]
  tab.click("Delete Arrangement")
  tab.click("Delete")
  tab.reload()
  tab.click("Saved")
  expect card_names(tab) == ["Arrangement 2", "Old deal"]
}

test "a new tenant isn't mistaken for one who's only in a saved arrangement" {
  tab = with_one_saved()
  tab.click("Caio: Phone panels, 6 to 10 m, right face")
  remove_tenant(tab)
  tab.click("Add a tenant")
  sign_lease(tab)
  tab.click("Saved")
  expect cells_under(tab, "Against today") == ["+300,00", "+100,00", "—", "+100,00"]
}

test "the small picture is of the saved mast, and not of today's" {
  tab = with_one_saved()
  tab.press_in("Caio: Phone panels, 6 to 10 m, right face", "shift+up")
  caio = css(".thumbnail .color-2")
  expect ["x", "y", "height"].map(name => tab.attribute(caio, name)?.to_float() else 0.0)
    == [35.0, 75.0, 10.0]
}

test "the small picture stacks sections of unequal lengths" {
  tab = open_mast(uneven_mast())
  tab.click("Saved")
  tab.click("Save")
  for i, (top, length) in [(15.0, 15.0), (20.0, 5.0), (50.0, 30.0), (60.0, 10.0)] {
    section = ".thumbnail .section:nth-child({i + 1})"
    expect (number_in(tab, section, "y") * 0.6 - (60.0 - top)).abs() < 0.01
    expect (number_in(tab, section, "height") * 0.6 - length).abs() < 0.01
  }
}

test "an arrangement with no room for the newcomer says so" {
  tab = with_one_saved()
  tab.click("Newcomer")
  enter(tab, "Length of the newcomer's antenna", "35")
  tab.click("Saved")
  expect tab.is_visible("There's no room here for Davi.")
  expect cells_under(tab, "Newcomer joins") == ["—", "—", "—", "—"]
}

test "a double click on Delete doesn't delete the next arrangement too" {
  tab = open_workbook(with_two_saved())
  tab.click("Saved")
  tab.double_click("Delete Taller")
  tab.double_click("Delete")
  expect card_names(tab) == ["Só vento"] and tab.count(css("dialog")) == 0
}

test "a company that comes back as the newcomer is the one that's in the saved arrangement" {
  tab = with_one_saved()
  tab.click("Tenants")
  remove_tenant(tab)
  tab.click("Newcomer")
  enter(tab, "Newcomer's name", "Ana")
  tab.click("Saved")
  expect tab.texts(css(".verdicts p"))[0] == "Ana is already a tenant here."
  expect cells_under(tab, "Newcomer joins") == ["—", "—", "—", "—"]

  // At the very top it pays 300 + 300 + 400 + 100 reais, where it used to pay 1.000.
  tab.click("Newcomer")
  sign_lease(tab)
  tab.click("Saved")
  expect cells_under(tab, "Against today") == ["−100,00", "Same", "Same", "+100,00"]
}

fn raise_a_cost(tab: BrowserTab) {
  tab.click("Costs")
  enter(tab, "Yearly cost of section 1", "120.000")
  tab.click("Saved")
}

test "Save it first keeps the mast that Use this replaces, and both are one step to undo" {
  tab = open_tab("/")
  raise_a_cost(tab)
  tab.click("Use By height alone")
  tab.click("Save it first")
  if each(true, false) {
    tab.reload()
    tab.click("Saved")
    expect yearly_cost(tab) == "R$ 416.000,00" and percents(tab) == ["100%", "0%", "0%"]
    expect card_names(tab) == ["Arrangement", "This year's leases", "By height alone"]
    expect tab.texts(css(".saved .headline p"))[0]
      == "R$ 417.600,00 by 50% height, 30% wind, 20% power"
  } else {
    tab.click("Undo")
    expect yearly_cost(tab) == "R$ 417.600,00" and card_names(tab).size == 2
  }
}

test "Use this and Start an empty mast ask only once there's something to lose" {
  tab = open_tab("/")
  tab.click("Saved")
  tab.click("Use By height alone")
  tab.click("Files")
  tab.click("Start an empty mast")
  expect yearly_cost(tab) == "R$ 0,00"
  tab.click("Saved")
  tab.click("Use This year's leases")
  expect yearly_cost(tab) == "R$ 416.000,00" and tab.count(css("dialog")) == 0

  raise_a_cost(tab)
  tab.click("Files")
  tab.click("Start an empty mast")
  expect tab.texts(css("[role=alertdialog] footer button"))
    == ["Cancel", "Replace", "Save it first"]
  tab.press("escape")
  expect yearly_cost(tab) == "R$ 417.600,00"
  tab.click("Start an empty mast")
  tab.click("Replace")
  expect yearly_cost(tab) == "R$ 0,00" and tag_bills(tab).is_empty()
  tab.click("Saved")
  expect card_names(tab) == ["This year's leases", "By height alone"]
}

test "Delete asks about the arrangement by its name, even after a double click" {
  tab = open_tab("/")
  tab.click("Saved")
  tab.double_click("Delete By height alone")
  expect card_names(tab) == ["This year's leases", "By height alone"]
  expect tab.texts(css("#question-title")) == ["Delete “By height alone”?"]
  tab.click("Delete")
  expect card_names(tab) == ["This year's leases"]
}

test "a card shows all four of a payer's figures, in a narrow window and on a phone" {
  tab = open_tab("/")
  tab.resize(each(1100, 390), 900)
  tab.click("Saved")
  expect tab.texts(css("[aria-label='By height alone'] tbody tr:nth-child(6) td"))
    == ["Rádio do Vale", "R$ 19.733,33", "+6.224,00", "−2.819,05", "+3.946,67"]
  expect not tab.overflows_horizontally(css("html, .lines"))
}

// Its one saved arrangement has the highest costs that can be entered, and long names.
fn open_widest_card() -> BrowserTab {
  mast = widest_bills(2)
  var workbook = with_two_saved()
  workbook.saved = [Saved { name: "Dear", arrangement: Arrangement { mast, blend: usual_blend } }]
  open_workbook(workbook)
}

test "at every width, a card shows the same figures as in a wide window, each in full" {
  set_time_limit(5m)
  tab = if each(true, false) { open_widest_card() } else { open_tab("/") }
  tab.resize(1500, 900)
  tab.click("Saved")
  figures = tab.texts(css(".lines td"))
  for width in 320..1500 by 20 {
    tab.resize(width, 900)
    expect tab.texts(css(".lines td")) == figures
    expect not tab.overflows_horizontally(css("html, .saved, .lines, .lines td"))

    // Once a row has become a card, each figure leaves room for its label beside it.
    boxes = tab.bounding_boxes(css(".lines td"))
    is_card = boxes[1].y > boxes[0].y
    expect not is_card or tab.bounding_boxes(css(".lines .change"))[0].x > boxes[0].x + 100.0
  }
}

test "a card uses its own tenants' months, and a changed month is unsaved work" {
  tab = open_workbook(ended_in_april())
  tab.click("Saved")
  expect cell_of(tab, "TV Horizonte", "Yearly bill") == "R$ 132.605,33"
  expect cell_of(tab, "TV Horizonte", "Against today") == "+88.403,62"
  tab.click("Use This year's leases")
  tab.click("Save it first")
  expect card_names(tab)[0] == "Arrangement"
  expect cell_of(tab, "TV Horizonte", "Yearly bill") == "R$ 44.201,71"
  expect cell_of(tab, "TV Horizonte", "Against today") == "−88.403,62"
  tab.click("Use Arrangement")
  tab.click("Tenants")
  expect tab.value("Last month") == "april"
}

test "the cards count all three of the newcomer's antennas" {
  tab = open_example_with_all_three()
  tab.click("Saved")
  verdicts = tab.texts(css(".verdicts p"))
  expect verdicts[0].starts_with("If Arara Telecom joined, it would pay R$ 120.424,71.")
  expect cell_of(tab, "Tucano Celular", "Newcomer joins") == "−17.336,44"
  expect verdicts[2].starts_with("If Arara Telecom joined, it would pay R$ 129.332,61.")
}

test "each card looks for room for three on its own mast" {
  tab = open_workbook(with_two_saved())
  tab.click("Newcomer")
  tab.type(newcomers_face, "All three")
  enter(tab, "Length of the newcomer's antenna", "13")
  tab.click("Saved")
  verdicts = tab.texts(css(".verdicts p"))
  expect verdicts[0].starts_with("If Davi joined,")
    and verdicts[2] == "There's no room here for Davi."
}

test "a card keeps a renamed tenant's old name, and compares it with its bill today" {
  tab = open_tab("/")
  tab.click(css(".tag.color-5"))
  enter(tab, "Tenant's name", "Rádio Nova")
  tab.click("Saved")
  expect tab.texts(css("[aria-label='By height alone'] tbody tr:nth-child(6) td"))[..3]
    == ["Rádio do Vale", "R$ 19.733,33", "+6.224,00"]
}

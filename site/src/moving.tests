import test_tabs { BrowserTab, css, open_tab }
import ./blend { Blend }
import ./page_helpers {
  cells_under, enter, newcomer_heights, newcomers_face, open_example_with_all_three,
  open_three_tenants, percents, pull, quoted_price, stored_workbook,
}

with test_tabs

const caio = "Caio: Phone panels, 6 to 10 m, right face"

test "dragging an antenna higher shifts everyone's bill as it goes, and is one step to undo" {
  tab = open_three_tenants(Blend.only(:height))
  pull(tab, caio, 28.0)
  expect cells_under(tab, "Yearly bill")
    == ["R$ 700,00", "R$ 500,00", "R$ 800,00", "R$ 0,00", "R$ 2.000,00"]
  expect cells_under(tab, "Last change") == ["−300,00", "−100,00", "+500,00", "−100,00", ""]
  expect tab.is_disabled("Undo")

  tab.pointer_up()
  expect tab.is_visible("Caio: Phone panels, 34 to 38 m, right face")
  expect tab.texts(css(".tag .change")) == ["−100,00", "−300,00", "+500,00"]
  tab.click("Undo")
  expect tab.is_visible(caio) and tab.is_disabled("Undo")
}

test "an antenna that's dragged onto another stops beside it" {
  tab = open_three_tenants()
  pull(tab, caio, 19.0, pixels_across: -32.0)
  tab.pointer_up()
  expect tab.is_visible("Caio: Phone panels, 28 to 32 m, front face")
}

test "one that's dragged into the sky stays on the mast" {
  tab = open_three_tenants()
  pull(tab, caio, 34.0, pixels_across: 200.0)
  tab.pointer_up()
  expect tab.is_visible("Caio: Phone panels, 36 to 40 m, right face")
}

test "Escape puts a dragged antenna back" {
  tab = open_three_tenants()
  pull(tab, caio, 10.0)
  tab.press("escape")
  tab.point_at(css(".plot"), 200.0, 100.0)
  tab.pointer_up()
  expect tab.is_visible(caio) and tab.is_disabled("Undo")
}

test "a touch that the browser takes over puts it back too" {
  tab = open_three_tenants()
  tab.finger_down(caio, 5.0, 5.0)
  tab.finger_move(css(".plot"), 280.0, 100.0)
  expect not tab.is_visible(caio)
  tab.cancel_touch()
  expect tab.is_visible(caio) and tab.is_disabled("Undo")
}

test "a drop doesn't erase what another tab saved during the drag" {
  first = open_three_tenants()
  second = open_tab("/")
  pull(first, caio, 10.0)
  second.click("Use only wind")
  first.pointer_up()
  expect percents(second) == ["0%", "100%", "0%"]
}

test "the arrow keys move an antenna, and a run of them is one step" {
  tab = open_three_tenants()
  tab.press_in(caio, "up")
  tab.press("shift+up")
  expect tab.is_focused("Caio: Phone panels, 12 to 16 m, right face")
  tab.press("left")
  tab.press("left")
  tab.press("up")
  expect tab.is_focused("Caio: Phone panels, 20 to 24 m, left face")
  tab.click("Undo")
  expect tab.is_visible(caio)
}

test "Undo in the middle of a drag drops the drag along with the earlier step" {
  tab = open_three_tenants()
  tab.click("Use only wind")
  pull(tab, caio, 10.0)
  tab.press("ctrl+z")
  tab.pointer_up()
  expect percents(tab) == ["50%", "30%", "20%"] and tab.is_visible(caio)
}

test "a click with a shaky hand opens the tenant, and moves nothing" {
  tab = open_three_tenants()
  pull(tab, caio, 0.1, pixels_across: 2.0)
  tab.pointer_up()
  expect tab.value("Tenant's name") == "Caio" and tab.is_disabled("Undo")
}

test "a figure that's been typed is kept when the owner goes straight on to drag that antenna" {
  tab = open_three_tenants()
  tab.click(caio)
  tab.type("Power of antenna 1", "50")
  pull(tab, caio, 10.0)
  tab.pointer_up()
  expect tab.is_visible("Caio: Phone panels, 16 to 20 m, right face")
  expect tab.value("Power of antenna 1") == "50"
}

// The ways that an antenna's figures can change between its being drawn and its being dropped.
type Meanwhile = typed | undone | in_another_tab

fn stored_rig(tab: BrowserTab, is_newcomer: Bool) -> Rig {
  workbook = stored_workbook(tab)
  if is_newcomer {
    workbook.newcomer.rig()
  } else {
    Rig.of(workbook.current.mast.antennas_of(3)[0])
  }
}

test "a drag changes only an antenna's spot, whatever has happened to it since it was drawn" {
  set_time_limit(120s)
  is_newcomer = each(false, true)
  meanwhile = each(Meanwhile.typed, Meanwhile.undone, Meanwhile.in_another_tab)
  opener = if is_newcomer { "Newcomer" } else { caio }
  name = if is_newcomer { "the newcomer's antenna" } else { "antenna 1" }
  antenna = if is_newcomer { css(".antenna.newcomer") } else { css(".antenna.color-2") }
  tab = open_three_tenants()
  other = open_tab("/")
  for it in [tab, other] { it.click(opener) }

  var expected = stored_rig(tab, is_newcomer)
  for i, figure in ["Length", "Wind area", "Power"] {
    field = "{figure} of {name}"
    if meanwhile == :typed { tab.type(field, "3") }
    if meanwhile == :undone { enter(tab, field, "3") }
    pull(tab, antenna, -1.0)
    if meanwhile == :undone { tab.press("ctrl+z") }
    if meanwhile == :in_another_tab { enter(other, field, "3") }
    tab.point_at(css(".plot"), 270.0, 200.0 + 100.0 * F64(i))
    tab.pointer_up()

    if meanwhile != :undone {
      match i {
        0 => expected.length = 3
        1 => expected.area = 3
        else => expected.power = 3
      }
    }

    dropped = stored_rig(tab, is_newcomer)
    expect dropped.foot != expected.foot
    expect dropped.faces != :all_three
    (expected.faces, expected.foot) = (dropped.faces, dropped.foot)
    expect dropped == expected
  }
}

test "the bars and the up and down keys move a newcomer's three antennas together" {
  tab = open_example_with_all_three()
  tab.click(css(".rate", showing: "Up to 60 m"))
  expect newcomer_heights(tab) == ["56–60 m", "56–60 m", "56–60 m"]
  expect tab.value(newcomers_face) == "all"
  expect tab.texts(css(".rate[aria-pressed=true] b")) == ["R$ 61.866,92"]

  tab.press_in(css(".antenna.newcomer.left"), "up")
  expect newcomer_heights(tab) == ["57–61 m", "57–61 m", "57–61 m"]
  expect quoted_price(tab) == "R$ 69.528,18"
  before = stored_workbook(tab)
  tab.press("right")
  expect stored_workbook(tab) == before and tab.count(css(".toast")) == 0
  expect tab.is_focused("Arara Telecom: Phone panels, 57 to 61 m, left face")

  // TV Ipê has 62 to 70 m of the right face, and Rádio Sabiá 68 to 78 m of the left.
  tab.press("shift+up")
  expect newcomer_heights(tab) == ["78–82 m", "78–82 m", "78–82 m"]
  tab.press("down")
  expect newcomer_heights(tab) == ["58–62 m", "58–62 m", "58–62 m"]
}

test "dragging one of the three moves them all, and a single face then keeps that height" {
  tab = open_example_with_all_three()
  pull(tab, css(".antenna.newcomer.front"), 12.0, pixels_across: each(0.0, -40.0))
  tab.pointer_up()
  expect newcomer_heights(tab) == ["116–120 m", "116–120 m", "116–120 m"]
  expect quoted_price(tab) == "R$ 123.503,74"
  tab.type(newcomers_face, "Left")
  expect newcomer_heights(tab) == ["116–120 m", "", ""] and quoted_price(tab) == "R$ 89.824,32"
}

// TV Horizonte has 86 to 98 m of the front face.
test "dragged antennas stop beside what's in the way of any of the three" {
  tab = open_example_with_all_three()
  pull(tab, css(".antenna.newcomer.right"), -9.0)
  tab.pointer_up()
  expect stored_workbook(tab).newcomer.rig().foot == 98
}

test "a sideways move of the three does nothing, even if they aren't where they asked to be" {
  tab = open_example_with_all_three()
  enter(tab, "Base height of the newcomer's antenna", each("110", "93"))
  before = stored_workbook(tab)
  pull(tab, css(".antenna.newcomer.front"), 0.0, pixels_across: -40.0)
  tab.pointer_up()
  tab.press_in(css(".antenna.newcomer.front"), "left")
  expect stored_workbook(tab) == before
}

test "a tenant's antenna moves by itself while the newcomer has three" {
  tab = open_example_with_all_three()
  tab.press_in("TV Ipê: TV panels, 62 to 70 m, right face", "up")
  tab.press("left")
  expect tab.is_focused("TV Ipê: TV panels, 63 to 71 m, front face")
}

test "a sideways key says so if that face has no room, and leaves the newcomer where it was" {
  tab = open_tab("/")
  tab.click("Costs")
  tab.click("Remove section 6")
  tab.click("Newcomer")
  enter(tab, "Length of the newcomer's antenna", "40")
  expect newcomer_heights(tab) == ["", "8–48 m", ""] and quoted_price(tab) == "R$ 30.359,99"
  tab.press_in(css(".antenna.newcomer"), "left")
  expect tab.is_visible("There's no room for it on that face.")
  expect newcomer_heights(tab) == ["", "8–48 m", ""] and quoted_price(tab) == "R$ 30.359,99"
}

import test_tabs { BrowserTab, css }
import ./page_helpers {
  cell_of, cells_under, open_on_touch_screen, open_three_tenants, percents, tag_bills,
}

with test_tabs

test "a slider moves the other two, the pots and the bills" {
  tab = open_three_tenants()
  expect tab.texts(css("#sliders-title")) == ["How to share R$ 2.000,00 a year"]
  expect tag_bills(tab) == ["R$ 310,00", "R$ 588,00", "R$ 1.052,00"]

  tab.type("Height needed", "75")
  expect percents(tab) == ["75%", "15%", "10%"]
  expect tab.value("Wind leverage") == "15"
  expect tab.texts(css(".pot")) == ["R$ 1.500,00", "R$ 300,00", "R$ 200,00"]
  expect tag_bills(tab) == ["R$ 305,00", "R$ 594,00", "R$ 1.026,00"]
}

test "taking a slider to the end and back loses nothing" {
  tab = open_three_tenants()
  tab.type("Wind leverage", "100")
  expect percents(tab) == ["0%", "100%", "0%"]
  tab.type("Wind leverage", "30")
  expect percents(tab) == ["50%", "30%", "20%"]
}

test "one press uses a single method" {
  tab = open_three_tenants()
  tab.click("Use only power")
  expect tag_bills(tab) == ["R$ 200,00", "R$ 600,00", "R$ 1.200,00"]
}

fn sabias_bill(tab: BrowserTab) -> Text { cell_of(tab, "Rádio Sabiá FM", "Yearly bill") }

fn scrolled(tab: BrowserTab) -> F64 { -tab.bounding_box(css(".app")).y }

// The finger lands near the right end of the track, which is far from the knob.
fn swipe_up(tab: BrowserTab, slider: Str) {
  tab.finger_down(slider, 280.0, 12.0)
  before = scrolled(tab)
  tab.finger_move(slider, 280.0, -60.0)
  tab.finger_up()
  expect scrolled(tab) > before
}

test "a swipe that begins on a slider's track scrolls the page, and changes nothing" {
  set_time_limit(120s)
  tab = open_on_touch_screen(390, 844)
  for method in Method.all {
    swipe_up(tab, method.long_label)
    expect percents(tab) == ["50%", "30%", "20%"]
    expect Method.all.map(it => tab.value(it.long_label)) == ["50", "30", "20"]
    expect sabias_bill(tab) == "R$ 76.075,55"
      and cells_under(tab, "Last change").all(cell => cell == "")
    expect tab.is_disabled("Undo")
  }

  tab.reload()
  expect percents(tab) == ["50%", "30%", "20%"] and sabias_bill(tab) == "R$ 76.075,55"

  tab.tap("Use only wind")
  tab.tap("Undo")
  swipe_up(tab, "Electricity used")
  tab.tap("Redo")
  expect percents(tab) == ["0%", "100%", "0%"]
}

// The finger lands on the knob of Electricity used, and doesn't lift.
fn drag_to_the_right_end(tab: BrowserTab) {
  width = tab.bounding_box("Electricity used").width
  tab.finger_down("Electricity used", width * 0.2 + 5.0, 12.0)
  tab.finger_move("Electricity used", width, 12.0)
}

test "a finger that drags a knob sideways moves the bills as it goes, and is one step to undo" {
  set_time_limit(120s)
  tab = open_on_touch_screen(390, 844)
  drag_to_the_right_end(tab)
  expect percents(tab) == ["0%", "0%", "100%"] and sabias_bill(tab) != "R$ 76.075,55"
  tab.finger_up()
  expect percents(tab) == ["0%", "0%", "100%"] and tab.value("Electricity used") == "100"
  tab.tap("Undo")
  expect percents(tab) == ["50%", "30%", "20%"] and tab.is_disabled("Undo")
}

test "a tap on the track moves the knob there, and the keys and the mouse work after a swipe" {
  set_time_limit(120s)
  tab = open_on_touch_screen(390, 844)
  tab.tap("Electricity used")
  expect percents(tab) == ["31%", "19%", "50%"]
  swipe_up(tab, "Electricity used")
  tab.press_in("Electricity used", "right")
  expect percents(tab) == ["31%", "18%", "51%"]
  tab.press("home")
  swipe_up(tab, "Electricity used")
  tab.click("Electricity used")
  tab.reload()
  expect percents(tab) == ["31%", "19%", "50%"]
}

test "a second finger that lands on a slider while the page is scrolling changes nothing" {
  set_time_limit(120s)
  tab = open_on_touch_screen(390, 844)
  tab.finger_down("Height needed", 280.0, 12.0)
  tab.finger_move("Height needed", 280.0, -20.0)
  tab.finger_down("Wind leverage", 280.0, 12.0, finger: 2)
  tab.finger_up(finger: 2)
  tab.finger_up()
  expect percents(tab) == ["50%", "30%", "20%"] and tab.value("Wind leverage") == "30"
}

test "a sideways drag that the browser cancels is put back" {
  set_time_limit(120s)
  tab = open_on_touch_screen(390, 844)
  drag_to_the_right_end(tab)
  expect percents(tab) == ["0%", "0%", "100%"]
  tab.cancel_touch()
  expect percents(tab) == ["50%", "30%", "20%"] and tab.is_disabled("Undo")
}

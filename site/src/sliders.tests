import test_tabs { css }
import ./page_helpers { open_three, percents, tag_bills }

with test_tabs

test "a slider moves the other two, the pots and the bills" {
  tab = open_three()
  expect tab.texts(css("#sliders-title")) == ["How to share R$ 2.000,00 a year"]
  expect tag_bills(tab) == ["R$ 310,00", "R$ 588,00", "R$ 1.052,00"]

  tab.type("Height needed", "75")
  expect percents(tab) == ["75%", "15%", "10%"]
  expect tab.value("Wind leverage") == "15"
  expect tab.texts(css(".pot")) == ["R$ 1.500,00", "R$ 300,00", "R$ 200,00"]
  expect tag_bills(tab) == ["R$ 305,00", "R$ 594,00", "R$ 1.026,00"]
}

test "taking a slider to the end and back loses nothing" {
  tab = open_three()
  tab.type("Wind leverage", "100")
  expect percents(tab) == ["0%", "100%", "0%"]
  tab.type("Wind leverage", "30")
  expect percents(tab) == ["50%", "30%", "20%"]
}

test "one press uses a single method" {
  tab = open_three()
  tab.click("Use only power")
  expect tag_bills(tab) == ["R$ 200,00", "R$ 600,00", "R$ 1.200,00"]
}

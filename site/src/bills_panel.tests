import test_tabs { css, role }
import ./helpers { bare_mast, three_part_year }
import ./page_helpers {
  cells_under, enter, headings, open_mast, open_three_tenants, open_workbook, stored_workbook,
  with_two_saved,
}

with test_tabs

test "each bill is itemized, and the last row adds them up" {
  tab = open_three_tenants()
  expect headings(tab) == ["Payer", "Height", "Wind", "Power", "Yearly bill", "Last change"]
  expect cells_under(tab, "Payer") == ["Ana", "Bia", "Caio", "Owner", "All bills"]
  expect cells_under(tab, "Height") == ["500,00", "300,00", "150,00", "50,00", "1.000,00"]
  expect cells_under(tab, "Wind") == ["312,00", "168,00", "120,00", "0,00", "600,00"]
  expect cells_under(tab, "Power") == ["240,00", "120,00", "40,00", "0,00", "400,00"]
  expect cells_under(tab, "Yearly bill")
    == ["R$ 1.052,00", "R$ 588,00", "R$ 310,00", "R$ 50,00", "R$ 2.000,00"]
}

test "the bars are to scale" {
  tab = open_three_tenants()
  full = tab.bounding_boxes(css(".bar"))[0].width
  widths = tab.bounding_boxes(css(".bar i")).map(box => box.width * 1052.0 / full)
  for i, amount in [500.0, 312.0, 240.0, 300.0, 168.0, 120.0] {
    expect (widths[i] - amount).abs() < 2.0
  }
}

test "each bill shows how the latest step changed it" {
  tab = open_three_tenants()
  tab.click("Use only height")
  expect tab.texts(css(".bills .change")) == ["−52,00", "+12,00", "−10,00", "+50,00"]
  tab.click("Undo")
  expect tab.texts(css(".bills .change")) == ["+52,00", "−12,00", "+10,00", "−50,00"]
}

test "a tenant's change is shown even if a saved arrangement has it under an earlier name" {
  tab = open_workbook(with_two_saved())
  tab.click("Tenants")
  enter(tab, "Tenant's name", "TV Ana")
  tab.click("Saved")
  tab.click("Use Só vento")
  tab.click("Replace")
  tab.click("Bills")
  expect cells_under(tab, "Last change") == ["−12,00", "−28,00", "+90,00", "−50,00", ""]
}

type Step = rename | use_taller | use_windy | slide | undo | redo

// No step here changes who's on the mast, so a row is the same payer throughout.
test "after each kind of step, each payer's last change is the difference between its two bills" {
  set_time_limit(120s)
  tab = open_workbook(with_two_saved())
  for i, step in [Step.rename, :use_windy, :undo, :redo, :slide, :rename, :use_taller, :undo] {
    before = stored_workbook(tab)
    match step {
      :rename => {
        tab.click(role(:tab, "Tenants"))
        enter(tab, "Tenant's name", "Ana {i}")
      }
      :use_taller | :use_windy => {
        tab.click(role(:tab, "Saved"))
        tab.click(if step == :use_taller { "Use Taller" } else { "Use Só vento" })
        tab.click("Replace")
      }
      :slide => tab.click("Use only power")
      :undo => tab.click("Undo")
      :redo => tab.click("Redo")
    }

    after = stored_workbook(tab)
    (earlier, later) = (before.current.billing().charges(), after.current.billing().charges())
    changes = List.filled_by(4, row => later[row].1.total() - earlier[row].1.total())
    tab.click(role(:tab, "Bills"))
    expect cells_under(tab, "Last change")[..4]
      == changes.map(it => if it == 0 { Text("") } else { figures.signed(it) })
  }
}

test "the table can be sorted by amount" {
  tab = open_three_tenants()
  tab.click("Yearly bill")
  expect cells_under(tab, "Payer") == ["Owner", "Caio", "Bia", "Ana", "All bills"]
}

test "the owner pays for an empty mast, even one that costs nothing" {
  expect cells_under(open_mast(bare_mast([70])), "Yearly bill") == ["R$ 70,00", "R$ 70,00"]
  expect cells_under(open_mast(bare_mast([0])), "Yearly bill") == ["R$ 0,00", "R$ 0,00"]
}

test "a part-year tenant's row gives its months" {
  tab = open_mast(three_part_year())
  expect tab.texts(css(".bills .term")) == ["January to March", "January to June"]
}

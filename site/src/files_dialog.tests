import test_tabs { BrowserTab, css, open_tab }
import ./arrangement { Arrangement }
import ./helpers { crowded_mast }
import ./month { Term }
import ./workbook { Saved }
import ./page_helpers {
  card_names, cell_of, cells_under, ended_in_april, enter, monthly_table, newcomers_face,
  open_example_with_all_three, open_three_tenants, open_workbook, quoted_price, sign_lease,
  stored_workbook, tag_bills, usual_blend, with_two_saved, yearly_cost,
}

with test_tabs

fn open_file(tab: BrowserTab, contents: Str) {
  tab.click("Files")
  tab.add_file("backup.json", "application/json", contents.bytes)
  tab.type(css("input[type=file]"), "backup.json")
}

fn backup_from(tab: BrowserTab) -> Text {
  tab.click("Files")
  tab.click("Download a backup")
  tab.downloads()[0].text()
}

test "the spreadsheet has everyone's bill" {
  tab = open_three_tenants()
  tab.click("Files")
  tab.click("Download the bills as a spreadsheet")
  lines = tab.downloads()[0].text().replace("\"", "").lines()[1..]
  expect lines.map(line => line.split(';').list()[..5].join(";")) == [
    "Ana;500,00;312,00;240,00;1052,00", "Bia;300,00;168,00;120,00;588,00",
    "Caio;150,00;120,00;40,00;310,00", "Owner;50,00;0,00;0,00;50,00",
  ]
}

test "the spreadsheet has the twelve months too, with nothing to pay outside a lease" {
  tab = open_workbook(ended_in_april())
  tab.click("Files")
  tab.click("Download the bills as a spreadsheet")
  lines = tab.downloads()[0].text().replace("\"", "").replace(" (R$)", "").lines()
  expect lines[0].ends_with(
    "Yearly bill;January;February;March;April;May;June;July;August;September;October;November;December"
  )
  row = lines[1].split(';').list()
  expect row[..6] == ["TV Horizonte", "20461,07", "15490,08", "8250,56", "44201,71", "11050,43"]
  expect row[8..].join(";") == "11050,42" + ";0,00".repeat(8)
}

test "a backup opens in another browser, once the owner agrees" {
  backup = backup_from(open_three_tenants())
  tab = open_tab("/", browser: "laptop")
  open_file(tab, backup)
  expect tag_bills(tab).size == 6
  tab.click("Replace")
  expect tag_bills(tab) == ["R$ 310,00", "R$ 588,00", "R$ 1.052,00"]
  expect tab.count(css("dialog")) == 0

  // Only the owner was on both masts.
  expect cells_under(tab, "Last change") == ["", "", "", "−23.000,00", ""]
}

test "a backup brings back the mast, the newcomer and every saved arrangement" {
  backup = backup_from(open_workbook(with_two_saved()))
  tab = open_tab("/", browser: "laptop")
  open_file(tab, backup)
  tab.click("Replace")
  expect stored_workbook(tab) == with_two_saved()
  tab.click("Saved")
  expect card_names(tab) == ["Taller", "Só vento"]
}

test "a backup replaces nothing unless the owner agrees, and even then it can be undone" {
  backup = json.encode(example.workbook())
  tab = open_workbook(with_two_saved())
  open_file(tab, backup)
  tab.click("Cancel")
  expect stored_workbook(tab) == with_two_saved()
  tab.click("Done")
  open_file(tab, backup)
  tab.click("Replace")
  expect stored_workbook(tab) == example.workbook()
  tab.click("Undo")
  expect stored_workbook(tab) == with_two_saved()
}

test "a backup or the example doesn't replace what another tab saved while the question was open" {
  set_time_limit(120s)
  is_backup = each(true, false)
  tab = open_tab("/")
  tab.add_file("backup.json", "application/json", backup_from(tab).bytes)
  ask_to_replace(tab, is_backup)

  other = open_tab("/")
  other.click("Costs")
  enter(other, "Yearly cost of section 1", "120.000")
  other.click("Saved")
  enter(other, css(".save input"), "Plano 2028")
  tab.click("Replace")
  expect tab.count(css(".toast", showing: "Another tab has changed")) == 1
  tab.click("Done")
  for it in [tab, other] {
    for is_reloaded in [false, true] {
      if is_reloaded { it.reload() }
      it.click("Saved")
      expect yearly_cost(it) == "R$ 417.600,00"
      expect card_names(it)[0] == "Plano 2028"
    }
  }

  tab.click("Files")
  ask_to_replace(tab, is_backup)
  tab.click("Replace")
  expect yearly_cost(tab) == "R$ 416.000,00"
}

fn ask_to_replace(tab: BrowserTab, is_backup: Bool) {
  if is_backup {
    tab.type(css("input[type=file]"), "backup.json")
  } else {
    tab.click("Bring back the example")
  }
}

test "a backup that's been edited so that antennas overlap is refused" {
  backup = backup_from(open_three_tenants()).replace(`"foot":4,`, `"foot":17,`)
  tab = open_tab("/", browser: "laptop")
  open_file(tab, backup)
  expect tab.has_text(css(".toast"), "That file isn't a backup from this page")
  expect tag_bills(tab).size == 6
}

test "a backup whose ids are as high as they can be still takes a newcomer" {
  backup = json.encode(with_two_saved())
    .replace(`"id":3`, `"id":1000000000`)
    .replace(`"tenant":3`, `"tenant":1000000000`)
    .replace("[4,", "[1000000000,")
  expect backup.contains("[1000000000,")
  tab = open_tab("/")
  open_file(tab, backup)
  tab.click("Replace")
  tab.click("Newcomer")
  sign_lease(tab)
  expect cells_under(tab, "Payer") == ["Ana", "Bia", "Caio", "Davi", "Owner", "All bills"]
}

test "deleting one of a backup's two arrangements with the same name leaves the other" {
  tab = open_tab("/")
  open_file(tab, json.encode(with_two_saved()).replace("Só vento", "Taller"))
  tab.click("Replace")
  tab.click("Saved")
  tab.click(css(".saved:last-of-type [aria-label='Delete Taller']"))
  tab.click("Delete")
  expect stored_workbook(tab).saved == with_two_saved().saved[..1]
}

test "a backup with as much in it as a browser can store opens again" {
  set_time_limit(120s)
  crowded = Arrangement { mast: crowded_mast(), blend: usual_blend }
  saved = List.filled_by(1200, i => Saved { name: "Try {i}", arrangement: crowded })
  backup = json.encode(Workbook { ..with_two_saved(), saved })
  expect backup.size > 4_000_000
  tab = open_tab("/")
  open_file(tab, backup)
  tab.click("Replace")
  expect stored_workbook(tab).saved.size == 1200
}

test "the example comes back only if the owner agrees" {
  tab = open_three_tenants()
  tab.click("Files")
  tab.click("Bring back the example")
  tab.click("Cancel")
  expect tag_bills(tab).size == 3
  tab.click("Bring back the example")
  tab.click("Replace")
  expect tag_bills(tab).size == 6
}

test "a mast can be built up from nothing" {
  tab = open_three_tenants()
  tab.click("Files")
  tab.click("Start an empty mast")
  tab.click("Replace")
  tab.type("Yearly cost of section 1", "500")
  tab.click("Newcomer")
  sign_lease(tab)
  expect cells_under(tab, "Yearly bill") == ["R$ 500,00", "R$ 0,00", "R$ 500,00"]
}

test "starting an empty mast keeps the saved arrangements, and can be undone" {
  tab = open_workbook(with_two_saved())
  tab.click("Files")
  tab.click("Start an empty mast")
  tab.click("Replace")
  expect tag_bills(tab).is_empty() and stored_workbook(tab).saved == with_two_saved().saved
  tab.click("Undo")
  expect stored_workbook(tab) == with_two_saved()
}

test "saved work that can't be read is reported" {
  tab = open_tab("/")
  tab.store(:local, "workbook", "\{damaged")
  tab.reload()
  expect tab.has_text(css(".alert"), "couldn't be read") and tag_bills(tab).size == 6
}

test "a backup with a tenant called Owner opens, and is still there after a reload" {
  tab = open_tab("/")
  open_file(tab, json.encode(with_two_saved()).replace("Bia", "Owner"))
  tab.click("Replace")
  tab.reload()
  expect cells_under(tab, "Payer") == ["Ana", "Owner", "Caio", "Owner", "All bills"]
}

test "a backup's newcomer that's called Owner is priced, but isn't signed until it's renamed" {
  tab = open_tab("/")
  open_file(tab, json.encode(with_two_saved()).replace("Davi", "owner"))
  tab.click("Replace")
  tab.click("Newcomer")
  expect tab.has_text(css(".headline"), "owner would pay")
  tab.click("Sign the lease")
  expect tab.count(css("dialog")) == 0 and stored_workbook(tab).current == with_two_saved().current
  expect tab.has_text(css(".toast"), "“Owner” is the name of your own row in the bills")

  tab.type("Newcomer's name", "Owner FM")
  sign_lease(tab)
  expect cells_under(tab, "Payer") == ["Ana", "Bia", "Caio", "Owner FM", "Owner", "All bills"]
}

test "a backup keeps the months of today's tenants, the saved ones and the newcomer" {
  var workbook = ended_in_april()
  workbook.save_current("Until April")
  workbook.newcomer.term = Term { first: :may, last: :june }
  tab = open_tab("/", browser: "laptop")
  open_file(tab, backup_from(open_workbook(workbook)))
  tab.click("Replace")
  expect stored_workbook(tab) == workbook
}

test "a backup with impossible months is refused, and changes nothing" {
  months = each(
    `"first":"may","last":"april"`,
    `"first":"january","last":"undecember"`,
    `"first":1,"last":13`,
  )
  backup = json.encode(ended_in_april()).replace(`"first":"january","last":"april"`, months)
  tab = open_workbook(ended_in_april())
  open_file(tab, backup)
  expect tab.has_text(css(".toast"), "That file isn't a backup from this page")
  expect stored_workbook(tab) == ended_in_april() and tab.is_disabled("Undo")
}

// The page wrote this backup of the example before leases had months.
const older_backup: Str = embed "golden/backup_without_months.json"

test "older work and backups open with whole years" {
  tab = open_three_tenants()
  if each(true, false) {
    open_file(tab, older_backup)
    tab.click("Replace")
  } else {
    tab.store(:local, "workbook", older_backup)
    tab.reload()
  }

  expect stored_workbook(tab) == example.workbook() and tab.count(css(".alert")) == 0
  expect cell_of(tab, "TV Horizonte", "Yearly bill") == "R$ 132.605,33"
  expect monthly_table(tab) == monthly_table(open_tab("/", browser: "laptop"))
}

test "All three survives a reload and a backup" {
  tab = open_example_with_all_three()
  tab.reload()
  laptop = open_tab("/", browser: "laptop")
  tab.click("Newcomer")
  expect tab.value(newcomers_face) == "all" and quoted_price(tab) == "R$ 120.424,71"

  open_file(laptop, backup_from(tab))
  laptop.click("Replace")
  laptop.click("Newcomer")
  expect laptop.value(newcomers_face) == "all" and quoted_price(laptop) == "R$ 120.424,71"
}

// The page wrote this backup of the example before Face offered All three.
const one_face_backup: Str = embed "golden/backup_with_one_face.json"

test "older work and backups open with the single face that they had" {
  tab = open_example_with_all_three()
  if each(true, false) {
    open_file(tab, one_face_backup)
    tab.click("Replace")
  } else {
    tab.store(:local, "workbook", one_face_backup)
    tab.reload()
    tab.click("Newcomer")
  }

  expect tab.value(newcomers_face) == "right" and quoted_price(tab) == "R$ 88.050,34"
}

// The page wrote this backup of the example with All three chosen.
const all_three_backup: Str = embed "golden/backup_with_all_three.json"

test "a backup keeps its stored names, whatever the code calls them" {
  expect backup_from(open_example_with_all_three()) == all_three_backup
  tab = open_three_tenants()
  open_file(tab, all_three_backup)
  tab.click("Replace")
  tab.click("Newcomer")
  expect tab.value(newcomers_face) == "all" and quoted_price(tab) == "R$ 120.424,71"
}

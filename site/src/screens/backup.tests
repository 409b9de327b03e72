import json
import test_tabs { BrowserTab, css, open_tab, role }
import ../helpers { cells, click_all, closed_weeks_in, open_with, save_form, steady_logbook }
import ../rules/fixtures { handler_logbook, on, with_closed }

with test_tabs

fn choose_backup(tab: BrowserTab, text: Str) {
  tab.click("Restore a backup")
  tab.add_file("backup.json", "application/json", text.bytes)
  tab.type(css("[type=file]"), "backup.json")
}

test "the example gives way to a log of one's own, for good" {
  tab = open_tab("/")
  tab.click("Start your own log")
  tab.click("Replace")
  tab.reload()
  expect tab.is_visible("No banks yet") and not tab.is_visible("Start your own log")
}

test "a backup carries the log to another browser, and leaves no stale round there" {
  tab = open_with(steady_logbook(), "/setup")
  tab.click("Download a backup")
  other = open_tab("/round", browser: "phone")
  other.click("Fan stopped at AHU-1 final")
  other.click("Setup")
  choose_backup(other, tab.downloads()[0].text())
  other.click("Replace")
  other.click("Banks")
  expect other.texts(css(".advice strong")) == ["Change May 10 – May 16"]
  click_all(other, ["Setup", "Load the example", "Replace", "Round"])
  expect other.is_visible("0 of 8 read")
}

test "a backup with a reading from before any filter is refused" {
  tab = open_with(steady_logbook(), "/setup")
  tab.click("Download a backup")
  choose_backup(tab, tab.downloads()[0].text().replace("2027-02-22", "2026-02-22"))
  expect tab.is_visible("That file isn't a sound backup, so nothing has changed.")
}

test "clearing the log says what it removes, and can be called off" {
  tab = open_with(steady_logbook(), "/setup")
  tab.click("Clear the log")
  expect tab.is_visible("That removes 1 bank and 7 readings.")
  tab.click("Cancel")
  tab.click("Banks")
  expect tab.texts(css(".bank h2")) == ["Supply"]
}

test "a saved log that can't be read isn't passed off as the example" {
  tab = open_tab("/")
  tab.store(:unsent, "logbook", "[1, 2")
  expect tab.has_text(role(:alert), "couldn't be read")
}

test "the CSV has every reading, with its filter and its converted pressure" {
  tab = open_with(steady_logbook(), "/setup")
  tab.click("Readings as CSV")
  text = tab.downloads()[0].text()
  expect text.lines().size == 8
  expect text.lines()[2] == "Supply,Bag,2026-12-21,2027-01-04,16.1,1800,64.4,Counted,"
  expect text.lines()[3] == "Supply,Bag,2026-12-21,2027-01-11,2.0,0,,Fan stopped,"
}

test "a reading that the browser couldn't keep isn't called saved, and can be downloaded" {
  tab = open_with(steady_logbook(), "/banks/2")
  is_full = each(false, true)
  tab.set_storage_full(is_full)
  tab.click("Add a reading")
  save_form(tab, [("Pressure drop (Pa)", "123.4"), ("Airflow (m³/h)", "3600")])
  expect tab.is_visible("Reading saved") != is_full
  if is_full {
    tab.click("Download them")
    expect tab.downloads()[0].text().contains("123.4")
  }
}

test "a saved log that can't be read can still be downloaded, to be mended" {
  tab = open_with(steady_logbook(), "/setup")
  damaged = json.encode(steady_logbook()).replace("2027-02-22", "2026-02-22")
  tab.store(:unsent, "logbook", damaged)
  tab.click("Download the damaged log")
  expect tab.downloads()[0].text() == damaged
}

test "whatever is done next, the damaged log can be downloaded just as it was" {
  sound = json.encode(steady_logbook())
  damaged = each(sound.first_bytes(500), sound.replace(`"type_id":1`, `"type_id":7`))
  tab = open_with(steady_logbook(), "/setup")
  expect not tab.is_visible("Download the damaged log")
  tab.store(:unsent, "logbook", damaged)
  tab.reload()
  match each("restore", "clear", "edit") {
    "restore" => {
      choose_backup(tab, sound)
      tab.click("Replace")
    }
    "clear" => click_all(tab, ["Clear the log", "Replace"])
    else => {
      tab.type("Price of a kWh", "0.5")
      tab.click("Save the price")
    }
  }

  tab.reload()
  tab.click("Download the damaged log")
  expect tab.downloads()[0].text() == damaged and tab.count(role(:alert)) == 0
}

// The page wrote this before it had air handlers.
const old_log = `{"types":[[1,{"name":"Bag","grade":"epm1","cell_price":40.00,"limits":{"pressure":250,"weeks":52},"exponent":1.30}]],"banks":[[2,{"housing":{"name":"Supply","serves":"","cells":6,"common_flow":3600,"weekly_hours":168,"fan_efficiency":60,"labor":100.00},"history":{"filters":[{"fitted":"2026-12-21","type_id":1}],"readings":[{"day":"2026-12-21","pressure":50.0,"flow":3600,"is_before_change":false,"is_set_aside":false,"note":""}]}}]],"tariff":{"kwh_price":0.2200,"currency":"eur"},"is_example":false,"next_id":3}`

test "an older log or backup opens with no handlers and no closed weeks" {
  tab = open_with(with_closed(handler_logbook(), [on("2027-03-15")]), "/setup")
  if each(false, true) {
    tab.store(:unsent, "logbook", old_log)
    tab.reload()
  } else {
    choose_backup(tab, old_log)
    tab.click("Replace")
  }

  expect tab.is_visible("Add a handler to plan its banks' changes together.")
  expect tab.is_visible("No week is closed.")
  tab.click("Banks")
  expect tab.texts(css(".bank h2, .advice strong")) == ["Supply", "Change Dec 20"]
}

test "a backup keeps the handlers, and which banks are in them" {
  tab = open_with(handler_logbook(), "/setup")
  tab.click("Download a backup")
  other = open_tab("/setup", browser: "phone")
  choose_backup(other, tab.downloads()[0].text())
  other.click("Replace")
  expect [1, 2, 3].flat_map(column => cells(other, column, table: "Air handlers"))
    == ["AHU", "€150.00", "Pre, Final"]
}

test "a backup brings the closed weeks back to a log that has been cleared" {
  tab = open_with(with_closed(handler_logbook(), [on("2027-04-12"), on("2027-04-05")]), "/setup")
  click_all(tab, ["Download a backup", "Clear the log", "Replace"])
  expect tab.is_visible("No week is closed.")
  choose_backup(tab, tab.downloads()[0].text())
  tab.click("Replace")
  expect closed_weeks_in(tab) == ["Apr 5 – Apr 11", "Apr 12 – Apr 18"]
}

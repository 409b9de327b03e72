import test_tabs { BrowserTab, css, open_tab }
import ../helpers { cells, open_with, save_form }
import ../rules/fixtures { handler_logbook }

with test_tabs

fn handlers(tab: BrowserTab) -> List<Text> {
  tab.texts(css("table[aria-label='Air handlers'] tbody tr > :nth-child(-n+3)"))
}

test "a handler needs a name of its own, and a cost from 0 to 10000000" {
  tab = open_with(handler_logbook(), "/setup")
  tab.click("Add a handler")
  save_form(tab, [("Name", " AHU "), ("Cost of a shutdown (EUR)", each("-1", "10000000.01"))])
  expect tab.is_visible("Enter an amount from 0 to 10000000.")
  save_form(tab, [("Cost of a shutdown (EUR)", "10000000")])
  expect tab.is_visible("That name is already in use.")
  save_form(tab, [("Name", "Roof")])
  expect handlers(tab) == ["AHU", "€150.00", "Pre, Final", "Roof", "€10,000,000.00", "None yet"]
  tab.click("Edit Roof")
  save_form(tab, [("Name", "AHU")])
  expect tab.is_visible("That name is already in use.")
}

test "adding, editing and deleting a handler can each be undone" {
  tab = open_with(handler_logbook(), "/setup")
  step = each("add", "edit", "delete")
  tab.click(if step == "add" { "Add a handler" } else { "Edit AHU" })
  if step == "delete" {
    tab.click("Delete")
  } else {
    save_form(tab, [("Name", "Roof"), ("Cost of a shutdown (EUR)", "0")])
  }

  expect handlers(tab).has("AHU") == (step == "add")
  expect handlers(tab).has("€0.00") == (step != "delete")
  tab.click("Undo")
  expect handlers(tab) == ["AHU", "€150.00", "Pre, Final"]
}

test "a bank's form chooses a handler or none, and deleting the handler leaves it with none" {
  tab = open_with(handler_logbook(), "/banks/4")
  setup = open_tab("/setup")
  tab.click("Edit bank")
  save_form(tab, [("Air handler", "None")])
  tab.click("Banks")
  tab.click("Add a bank")
  save_form(tab, [
    ("Name", "Carbon"),
    ("Common flow (m³/h)", "9000"),
    ("Filter cells", "4"),
    ("Air handler", "AHU"),
  ])
  expect cells(setup, 3, table: "Air handlers") == ["Pre, Carbon"]
  setup.click("Edit AHU")
  setup.click("Delete")
  tab.click("Pre")
  tab.click("Edit bank")
  expect tab.value("Air handler") == ""
}

test "a handler that another tab has deleted is neither saved nor given to a bank" {
  tab = open_with(handler_logbook(), "/setup")
  (bank, other) = (open_tab("/"), open_tab("/setup"))
  tab.click("Edit AHU")
  tab.type("Name", "Roof")
  bank.click("Add a bank")
  bank.type("Air handler", "AHU")
  other.click("Edit AHU")
  other.click("Delete")
  save_form(bank, [("Name", "Carbon"), ("Common flow (m³/h)", "9000"), ("Filter cells", "4")])
  expect bank.count(css("dialog")) == 1 and bank.count(css(".bank")) == 2
  for _ in 0..2 { tab.click("Save") }

  expect tab.count(css("dialog")) == 1 and not handlers(other).has("Roof")
}

test "a handler's form stops once for another tab's edit, and then keeps both" {
  tab = open_with(handler_logbook(), "/setup")
  other = open_tab("/setup")
  tab.click("Edit AHU")
  tab.type("Name", "Roof")
  other.click("Edit AHU")
  save_form(other, [("Cost of a shutdown (EUR)", "200")])
  tab.click("Save")
  expect tab.has_text(css("dialog"), "has changed") and handlers(other)[0] == "AHU"
  tab.click("Save")
  expect handlers(other) == ["Roof", "€200.00", "Pre, Final"]
}

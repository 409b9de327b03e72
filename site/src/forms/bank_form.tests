import test_tabs { css, open_tab }
import ../helpers { cells, open_with, save_form, steady_logbook }
import ../rules/logbook { Logbook }

with test_tabs

test "the first bank begins with its filter type, and is planned by its age" {
  tab = open_with(Logbook(), "/")
  tab.click("Add a bank")
  save_form(tab, [
    ("Name", "Panel"),
    ("Grade", "Coarse"),
    ("Price of a cell (EUR)", "9"),
    ("Pressure limit (Pa)", "150"),
    ("Maximum age (weeks)", "10"),
  ])
  save_form(tab, [("Name", "Roof"), ("Common flow (m³/h)", "0"), ("Filter cells", "4")])
  expect tab.is_visible("Enter an airflow from 1 to 1000000 m³/h.")
  save_form(tab, [("Common flow (m³/h)", "9000"), ("Fitted on", "2027-02-04")])
  expect tab.texts(css(".bank h2, .advice strong")) == ["Roof", "Change Apr 12 – Apr 15"]
}

test "a form that's left half filled adds nothing" {
  tab = open_with(Logbook(), "/")
  tab.click("Add a bank")
  tab.type("Name", "Panel")
  tab.click("Cancel")
  expect tab.count(css("dialog")) == 0 and tab.is_visible("No banks yet")
}

test "a new common flow converts every reading again" {
  tab = open_with(steady_logbook(), "/banks/2")
  tab.click("Edit bank")
  save_form(tab, [("Common flow (m³/h)", "1800")])
  expect cells(tab, 4)[..3] == ["28 Pa", "27 Pa", "23 Pa"]
}

test "deleting a bank asks first, and can be undone" {
  tab = open_with(steady_logbook(), "/banks/2")
  tab.click("Edit bank")
  tab.click("Delete")
  tab.click("Delete the bank")
  expect tab.is_visible("No banks yet")
  tab.click("Undo")
  expect tab.is_visible("Change May 10 – May 16")
}

test "a form that's open stops once for another tab's edit, and then keeps both" {
  tab = open_with(steady_logbook(), "/banks/2")
  other = open_tab("/banks/2")
  tab.click("Edit bank")
  tab.type("Serves", "Stores")
  other.click("Edit bank")
  save_form(other, [("Filter cells", "3")])
  tab.click("Save")
  tab.click("Save")
  expect other.is_visible("Stores · 3 × Bag, fitted Dec 21, 2026")
}

// Half the hours at a quarter of the efficiency double the electricity, and a change doubles too.
test "a bank's hours, efficiency and labor all go into its cost" {
  tab = open_with(steady_logbook(), "/banks/2")
  tab.click("Edit bank")
  save_form(tab, [
    ("Running hours a week", "84"),
    ("Fan efficiency (%)", "15"),
    ("Labor and disposal for a change (EUR)", "120"),
  ])
  expect tab.is_visible("€1,400")
}

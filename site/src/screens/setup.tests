import test_tabs { css }
import ../helpers { cells, open_with, save_form, steady_logbook }

with test_tabs

// Twice the price makes the best life 100 days, which end on March 31.
test "dearer electricity brings the change forward" {
  tab = open_with(steady_logbook(), "/setup")
  tab.type("Price of a kWh", "0.5")
  tab.type("Currency", "GBP")
  tab.click("Save the price")
  tab.click("Banks")
  expect tab.is_visible("Change Mar 29 – Apr 4") and tab.is_visible("£1,098")
}

// The curve is at 150.4 Pa on March 31, and 12 weeks end on March 15.
test "a tighter limit overrules the cheapest week" {
  (label, limit, advice) = each(
    ("Pressure limit (Pa)", "150", "Change Mar 29 – Mar 30"),
    ("Maximum age (weeks)", "12", "Change Mar 15"),
  )
  tab = open_with(steady_logbook(), "/setup")
  tab.click("Edit Bag")
  save_form(tab, [(label, limit)])
  tab.click("Banks")
  expect tab.texts(css(".advice strong")) == [advice]
}

test "a new type gets its grade's usual exponent, and can be deleted while it's unused" {
  tab = open_with(steady_logbook(), "/setup")
  tab.click("Add a type")
  save_form(tab, [
    ("Name", " Bag "),
    (css("dialog select"), "HEPA"),
    ("Price of a cell (EUR)", "410.5"),
    ("Pressure limit (Pa)", "500"),
    ("Maximum age (weeks)", "200"),
  ])
  expect tab.is_visible("That name is already in use.")
  save_form(tab, [("Name", "H13")])
  row = [1, 2, 3, 4, 5, 6].map(column => cells(tab, column, table: "Filter types")[1])
  expect row == ["H13", "HEPA", "€410.50", "500 Pa", "200 weeks", "1.05"]
  for name in ["H13", "Bag"] {
    tab.click("Edit {name}")
    tab.click("Delete")
  }

  expect tab.is_visible("A bank has had this type, so its history needs it.")
  expect cells(tab, 1, table: "Filter types") == ["Bag"]
}

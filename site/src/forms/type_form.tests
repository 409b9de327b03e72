import test_tabs { BrowserTab, css, open_tab }
import ../helpers { open_with, save_form }
import ../rules/fixtures { two_banks }

with test_tabs

fn bag_row(tab: BrowserTab) -> List<Text> {
  tab.texts(css("table[aria-label='Filter types'] tbody tr:last-child > :nth-child(-n+6)"))
}

test "a saved type keeps its exponent when its grade is changed" {
  tab = open_with(two_banks(), "/setup")
  tab.click("Edit Bag")
  save_form(tab, [(css("dialog select"), "HEPA")])
  expect bag_row(tab) == ["Bag", "HEPA", "€40.00", "250 Pa", "52 weeks", "1.30"]
}

test "a type's form stops once for another tab's edit, and then keeps both" {
  tab = open_with(two_banks(), "/setup")
  other = open_tab("/setup")
  tab.click("Edit Bag")
  tab.type("Price of a cell (EUR)", "45")
  other.click("Edit Bag")
  save_form(other, [("Pressure limit (Pa)", "300")])
  tab.click("Save")
  expect tab.has_text(css("dialog"), "has changed") and bag_row(other)[2] == "€40.00"
  tab.click("Save")
  expect tab.count(css("dialog")) == 0
  expect bag_row(other) == ["Bag", "ePM1", "€45.00", "300 Pa", "52 weeks", "1.30"]
}

import test_tabs { css }
import ../helpers { open_with, save_form }
import ../rules/fixtures { bag, handler_logbook }

with test_tabs

test "each kind of record is named in its form's title, and when it's saved or deleted" {
  (add_button, name, titles, notices) = each(
    (
      "Add a type",
      "Spare",
      ["New filter type", "Edit filter type"],
      ["Filter type saved", "Filter type deleted"],
    ),
    (
      "Add a handler",
      "AHU",
      ["New air handler", "Edit air handler"],
      ["Air handler saved", "Air handler deleted"],
    ),
  )
  var logbook = handler_logbook()
  _ = logbook.add_type(FilterType { ..bag, name: "Spare" })
  tab = open_with(logbook, "/setup")
  tab.click(add_button)
  expect tab.texts(css("dialog h2")) == [titles[0]] and not tab.is_visible("Delete")
  tab.click("Cancel")
  tab.click("Edit {name}")
  expect tab.texts(css("dialog h2")) == [titles[1]]
  save_form(tab, [("Name", " Other ")])
  expect tab.is_visible(notices[0])
  tab.click("Edit Other")
  tab.click("Delete")
  expect tab.is_visible(notices[1]) and tab.count(css("dialog")) == 0
}

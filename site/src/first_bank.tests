// README.md's example, which has to work as it's written on whatever day it's read.
import clock { FakeClock }
import test_tabs { css, open_tab }
import ./helpers { checks, click_all, save_form, stats, type_line }
import ./rules/fixtures { day, on, today }

with test_tabs

test "an empty log gets to a suggested week, on any day of the week and across a new year" {
  set_time_limit(120s)
  start = each(List.filled_by(7, weekday => today + weekday) + [on("2027-12-20"), on("2028-02-29")])
  (fitted, change) = ("{day(start - 84)}", day(start + 21))
  with Clock = FakeClock { ms: (day(start).start_of_day() + 9h).ms() } {
    tab = open_tab("/")
    click_all(tab, ["Start your own log", "Replace", "Add a bank"])
    save_form(tab, [
      ("Name", "Panel"),
      ("Grade", "Coarse"),
      ("Price of a cell (EUR)", "10"),
      ("Pressure limit (Pa)", "150"),
      ("Maximum age (weeks)", "26"),
    ])
    save_form(tab, [
      ("Name", "Pre"),
      ("Common flow (m³/h)", "20000"),
      ("Filter cells", "6"),
      ("Labor and disposal for a change (EUR)", "100"),
      ("Fitted on", fitted),
    ])
    click_all(tab, ["Pre", "Add a reading"])
    save_form(tab, [("Pressure drop (Pa)", "60"), ("Airflow (m³/h)", "20000"), ("Day", fitted)])
    tab.click("Round")
    type_line(tab, "Pre", "69.5", "16000")
    expect checks(tab) == ["102 Pa Noted"]
    tab.click("Save the round")
    expect tab.texts(css(".bank .badge, .pressure strong, .advice small"))
      == ["In 3 weeks", "102 Pa", "Lowest cost · early estimate"]
    if start == today {
      expect tab.texts(css(".advice strong")) == ["Change Mar 22 – Mar 28"]
    }

    tab.click("Pre")
    expect tab.texts(css(".week-number")) == ["Week {change.iso_week().1}"]

    // Over 105 days the mean is 84.88 Pa, at 17.84 a year for each, and a change costs 160.
    expect stats(tab) == ["102 Pa", "12 weeks", "15 weeks", "€2,071"]
  }
}

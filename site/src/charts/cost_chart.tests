import test_tabs { css }
import ../helpers { open_with, steady_logbook }

with test_tabs

// At 70 days the mean pressure is 85.4 Pa, which costs 311.71, and the changes cost 521.43.
test "the slider prices other lives, up to the longest that's allowed" {
  tab = open_with(steady_logbook(), "/banks/2")
  expect tab.is_visible("A life of 20 weeks costs €700 a year, which is the least.")
  tab.type("Try another life", "10")
  expect tab.is_visible("A life of 10 weeks costs €833 a year, or €133 more.")
  tab.type("Try another life", "29")
  expect tab.is_visible("A life of 28 weeks costs €731 a year, or €30 more.")
}

// The top of the chart is 1169.88.
test "each line ends at its own cost for the longest life" {
  tab = open_with(steady_logbook(), "/banks/2")
  for (line, end) in [
    (".electricity", " 100,53.23"), (".changes", " 100,84.32"), (".total", " 100,37.55"),
  ] {
    expect tab.attribute(css(line), "points")?.ends_with(end) == true
  }
}

test "the best life is marked at 141 of the 199 days" {
  tab = open_with(steady_logbook(), "/banks/2")
  expect tab.attribute(css("text", text: "Best"), "x") == "70.85%"
}

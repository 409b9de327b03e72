import test_tabs { css, open_tab }
import ./helpers { open_with, steady_logbook }

with test_tabs

test "the first visit shows the example" { expect open_tab("/").count(css(".bank")) == 8 }

const addresses = ["/", "/banks/2", "/round", "/calendar", "/compare", "/setup"]

test "every screen fits a phone" {
  set_time_limit(120s)
  tab = open_with(steady_logbook(), "/")
  tab.resize(360, 740)
  for address in addresses {
    tab.visit(address)
    expect not tab.overflows_horizontally(css("html"))
  }
}

test "clicking and typing at random breaks no screen" {
  set_time_limit(120s)
  open_with(steady_logbook(), addresses[each(0..addresses.size)]).run_random_steps(80)
}

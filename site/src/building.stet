// The logbook that's saved in this browser, and what follows from it today.
import locale
import storage
import time { Date }
import ./rules/example { example_logbook }
import ./rules/forecast { forecasts_of }

pub var today = local_today()

live saved = storage.slot("logbook", example_logbook(@today), area: :unsent)

pub live logbook = @saved.value
pub live forecasts = forecasts_of(@logbook, @today)

fn local_today() -> Date { locale.local_date(Clock.now()) else time.date(Clock.now()) }

// A tab in a plant room may stay open for weeks.
task follow_the_date {
  loop {
    await sleep(1m)
    @today = local_today()
  }
}

// The logbook that's saved in this browser, and what follows from it today.
import locale
import storage
import time { Date }
import widgets/toasts
import ./rules/example { example_logbook }
import ./rules/forecast { forecasts_of }
import ./rules/history { History }
import ./rules/logbook { Logbook }
import ./rules/refusal { Refusal }

pub var today = local_today()

live saved = storage.slot("logbook", example_logbook(@today), area: :unsent)

pub live logbook = @saved.value
pub live forecasts = forecasts_of(@logbook, @today)

fn local_today() -> Date { locale.local_date(Clock.now()) else time.date(Clock.now()) }

// A tab in a plant room may stay open for weeks.
task follow_the_date {
  loop {
    await sleep(1m)
    @today = local_today()
  }
}

// Every change to the logbook comes through here, so that each is announced and can be undone.
pub fn change(announcement: Str, make_change: pure fn(edit Logbook) fails Refusal) {
  before = @saved.change(newest => {
    unchanged = copy newest
    make_change(edit newest)
    unchanged
  })

  offer_undo(announcement, before, @saved.value)
}

pub fn change_history(
  announcement: Str,
  bank_id: Int,
  make_change: pure fn(edit History) fails Refusal,
) {
  change(announcement, newest => newest.edit_history(bank_id, make_change))
}

// Undo only goes back from the logbook that its change left, so it never erases later work.
action offer_undo(announcement: Text, before: Logbook, after: Logbook) {
  restart if running

  if not await toasts.show_with_button(announcement, "Undo") { return }
  is_undone = @saved.change(newest => {
    if newest != after { return false }
    newest = before
    true
  })

  if not is_undone {
    toasts.show("That can't be undone, since the log has changed again.", kind: :warning)
  }
}

// The logbook that's saved in this browser, and what follows from it today.
import locale
import storage
import time { Date }
import widgets/toasts
import ./rules/example { example_logbook }
import ./rules/history { History }
import ./rules/logbook { Logbook }
import ./rules/refusal { Refusal }
import ./rules/suggestion { Suggestion, suggestions_of }

pub var today = local_today()

live saved = storage.slot("logbook", example_logbook(@today), area: :unsent, shows_notice: false)

pub live logbook = @saved.value
pub live is_unreadable = @saved.is_unreadable
pub live has_save_failed = @saved.has_failed
pub live suggestions = suggestions_of(@logbook, @today)

pub fn suggestion_for(bank_id: Int) -> Suggestion? {
  @suggestions.first_where(it => it.forecast.id == bank_id)
}

// The last saved text that couldn't be read. The slot moves it aside before saving over it.
pub var damaged_log: Text? = none

task find_damaged_log {
  restart on @is_unreadable

  @damaged_log = Storage.get(:unsent, if @is_unreadable { "logbook" } else { "logbook.unread" })
}

fn local_today() -> Date { locale.local_date(Clock.now()) else time.date(Clock.now()) }

// Assigning even the same date would fit every curve again.
fn check_the_date() {
  now = local_today()
  if now != @today { @today = now }
}

// A tab in a plant room may stay open for weeks.
task follow_the_date {
  loop {
    await sleep(1m)
    check_the_date()
  }
}

// That timer stands still while the device sleeps, so the date is also read before any entry.
task check_the_date_on_return {
  loop {
    await Window.wait_for(["visibilitychange", "focus", "pointerdown", "keydown"])
    check_the_date()
  }
}

// Makes a change, and announces it with a button to undo it.
pub fn change<E>(announcement: Str, make_change: pure fn(edit Logbook) fails E) {
  announce(announcement, save(make_change))
}

pub fn change_history(
  announcement: Str,
  bank_id: Int,
  make_change: pure fn(edit History) fails Refusal,
) {
  change(announcement, newest => newest.edit_history(bank_id, make_change))
}

action announce(announcement: Text, step: Step) {
  restart if running

  if await offer_undo(announcement) { _ = undo(step) }
}

pub type Step { before: Logbook, after: Logbook }

pub fn save<E>(make_change: pure fn(edit Logbook) fails E) -> Step {
  before = @saved.change(newest => {
    unchanged = copy newest
    make_change(edit newest)
    unchanged
  })

  Step { before, after: @saved.value }
}

// Announces a step that has been saved, and returns whether Undo was pressed.
pub fn offer_undo(announcement: Str) -> Bool {
  if @has_save_failed { return false }
  await toasts.show_with_button(announcement, "Undo")
}

// Returns whether the step was undone. Undo only goes back from the logbook that the step left, so
// it never erases later work, such as another tab's.
pub fn undo(step: Step) -> Bool {
  is_undone = @saved.change(newest => {
    if newest != step.after { return false }
    newest.go_back_to(step.before)
    true
  })

  if not is_undone {
    toasts.show("That can't be undone, since the log has changed again.", kind: :warning)
  }

  is_undone
}

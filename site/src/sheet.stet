// The round that's being walked. It's saved at each key, since a phone may drop the tab on the way.
import format { Flat }
import json { Json }
import storage
import time { Date }
import widgets/toasts
import ./building
import ./rules/logbook { Logbook }
import ./rules/readings { Reading }
import ./rules/round { Entry }
import ./rules/round_date { RoundDate }

// The date's two parts are saved beside the entries.
data Sheet { date: Flat<RoundDate> = Flat(RoundDate {}), entries: Map<Int, Entry> = Map() }
Sheet is Json

// Which filter was read is a question about one day's change, so its answer doesn't move.
fn Sheet.move_to(edit self, other: RoundDate) {
  if @date.value.day != other.day {
    for _, edit entry in @entries { entry.side = none }
  }

  @date = Flat(other)
}

live saved = storage.slot("round", Sheet {}, on.outside_change: @blank_date = RoundDate {})

// A sheet that has been cleared stays saved until the log is, since it's the only lasting copy.
var cleared: Sheet? = none
live shown = if @cleared == @saved.value { Sheet {} } else { @saved.value }

task erase_once_the_log_is_saved {
  run while not building.has_save_failed and @cleared is not none

  erase_cleared()
}

fn erase_cleared() {
  gone = @cleared.take() else return
  @saved.change(sheet => if sheet == gone { sheet = Sheet {} })
}

// Only this tab knows the date of a blank sheet, if it has been chosen or the entries have just
// been erased. So that goes back to today after a reload, at midnight, and when another tab saves.
var blank_date = RoundDate {}

task forget_blank_date {
  restart on building.today

  @blank_date = RoundDate {}
}

pub live is_begun =
  @shown.entries.any((id, entry) => building.logbook.banks.has(id) and not entry.is_blank())

// A sheet that has been begun keeps its date, even if it's only saved the next morning.
pub live date = (if @is_begun { @shown.date.value } else { @blank_date }).or_today(building.today)

// A blank sheet can hold answers, and its day can change with nothing being saved.
pub fn entry_for(bank_id: Int) -> Entry {
  entry = @shown.entries.get(bank_id) else return Entry {}
  if @shown.date.value.day == @date.day { entry } else { Entry { ..entry, side: none } }
}

pub fn enter(bank_id: Int, entry: Entry) {
  kept = copy @date
  @blank_date = kept
  erase_cleared()
  @saved.change(sheet => {
    sheet.move_to(kept)
    sheet.entries[bank_id] = entry
  })
}

pub fn type_date(typed: Date?) {
  chosen = @date.retyped(typed)
  @blank_date = chosen
  is_answered = @shown.entries.any((_, entry) => entry.side is not none)
  if @is_begun or is_answered { @saved.change(sheet => sheet.move_to(chosen)) }
}

// Returns what was on the sheet, for Undo to put back.
fn clear() -> Sheet {
  typed = copy @shown
  @blank_date = RoundDate {}
  @cleared = @saved.value
  typed
}

// Each reading comes with its bank's id. They're all logged as one change.
pub action log(readings: List<(Int, Reading)>) {
  restart if running

  step = building.save(logbook => {
    for (bank_id, reading) in readings {
      logbook.edit_history(bank_id, history => history.add_reading(reading))
    }
  })

  // Undo brings the sheet back, so that a wrong day doesn't mean typing it all again.
  typed = clear()
  announcement = "{readings.size.with_noun("reading", "readings")} saved"
  if not await building.offer_undo(announcement) { return }
  if @is_begun {
    toasts.show("That can't be undone, since another round has been begun.", kind: :warning)
  } else if building.undo(step) {
    @saved.set(typed)
  }
}

// The same ids stand for other banks in another log, so the sheet goes and comes back with its own.
pub action replace_log(other: Logbook) {
  restart if running

  step = building.save(logbook => logbook = other)
  typed = clear()
  if await building.offer_undo("Log replaced") and building.undo(step) { @saved.set(typed) }
}

// The round that's being walked. It's saved at each key, since a phone may drop the tab on the way.
import json { Json }
import storage
import time { Date }
import widgets/toasts
import ./building
import ./rules/logbook { Logbook }
import ./rules/readings { Reading }
import ./rules/round { Entry }

// The last real day that the date's field has shown. While it shows none, it `is_unfinished`.
data Dating { day: Date, is_unfinished: Bool = false }

data Sheet { day: Date? = none, is_day_unfinished: Bool = false, entries: Map<Int, Entry> = Map() }
Sheet is Json

fn Sheet.dating(self) -> Dating? { Dating { day: try @day, is_unfinished: @is_day_unfinished } }

// Which filter was read is a question about one day's change, so its answer doesn't move.
fn Sheet.move_to(edit self, dating: Dating) {
  @is_day_unfinished = dating.is_unfinished
  if @day == dating.day { return }
  @day = dating.day
  for _, edit entry in @entries { entry.side = none }
}

live saved = storage.slot("round", Sheet {}, on.outside_change: @blank_day = none)

// A sheet that has been cleared stays saved until the log is, since it's the only lasting copy.
var cleared: Sheet? = none
live shown = if @cleared == @saved.value { Sheet {} } else { @saved.value }

task erase_once_the_log_is_saved {
  run while not building.has_save_failed and @cleared is not none

  erase_cleared()
}

fn erase_cleared() {
  gone = @cleared.take() else return
  @saved.change(sheet => if sheet == gone { sheet = Sheet {} })
}

// The day of a sheet that's blank, if it has been chosen or the entries have just been erased.
var blank_day: Dating? = none

task forget_blank_day {
  restart on building.today

  @blank_day = none
}

// A sheet that has been begun keeps its day, even if it's only saved the next morning.
pub live is_begun =
  @shown.entries.any((id, entry) => building.logbook.banks.has(id) and not entry.is_blank())

live dating = (if @is_begun { @shown.dating() } else { @blank_day })
  else Dating { day: building.today }

// This is just what the date's field shows, so it's none unless that's a whole, real day.
pub live day: Date? = if @dating.is_unfinished { none } else { @dating.day }

// A blank sheet can hold answers, and its day can change with nothing being saved.
pub fn entry_for(bank_id: Int) -> Entry {
  entry = @shown.entries.get(bank_id) else return Entry {}
  if @shown.day == @dating.day { entry } else { Entry { ..entry, side: none } }
}

pub fn enter(bank_id: Int, entry: Entry) {
  shown_day = copy @dating
  @blank_day = shown_day
  erase_cleared()
  @saved.change(sheet => {
    sheet.move_to(shown_day)
    sheet.entries[bank_id] = entry
  })
}

pub fn choose_day(typed: Date?) {
  chosen = Dating { day: typed else @dating.day, is_unfinished: typed is none }
  @blank_day = chosen
  is_answered = @shown.entries.any((_, entry) => entry.side is not none)
  if @is_begun or is_answered { @saved.change(sheet => sheet.move_to(chosen)) }
}

// Returns what was on the sheet, for Undo to put back.
fn clear() -> Sheet {
  typed = copy @shown
  @blank_day = none
  @cleared = @saved.value
  typed
}

// Each reading comes with its bank's id. They're all logged as one change.
pub action log(readings: List<(Int, Reading)>) {
  restart if running

  step = building.save(logbook => {
    for (bank_id, reading) in readings {
      logbook.edit_history(bank_id, history => history.add_reading(reading))
    }
  })

  // Undo brings the sheet back, so that a wrong day doesn't mean typing it all again.
  typed = clear()
  announcement = "{readings.size.with_noun("reading", "readings")} saved"
  if not await building.offer_undo(announcement) { return }
  if @is_begun {
    toasts.show("That can't be undone, since another round has been begun.", kind: :warning)
  } else if building.undo(step) {
    @saved.set(typed)
  }
}

// The same ids stand for other banks in another log, so the sheet goes and comes back with its own.
pub action replace_log(other: Logbook) {
  restart if running

  step = building.save(logbook => logbook = other)
  typed = clear()
  if await building.offer_undo("Log replaced") and building.undo(step) { @saved.set(typed) }
}

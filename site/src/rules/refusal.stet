// Why an entry can't go in the log.
pub table Refusal   | message: Str {
  reading_too_early | "No filter had been fitted by that day."
  same_day          | "Another filter was fitted on that day."
  in_future         | "That day hasn't come yet."
  strands_readings  | "That would leave earlier readings without a filter."
  last_filter       | "A bank has to keep at least one filter."
  name_taken        | "That name is already in use."
  type_in_use       | "A bank has had this type, so its history needs it."
  none_ticked       | "Tick each bank that was changed."
  already_closed    | "That week is already closed."
  gone              | "That has since been changed or removed."
}

// Why a shutdown can't go in the log, for each bank whose change can't.
pub data Refusals { by_bank: List<(Int, Refusal)> }

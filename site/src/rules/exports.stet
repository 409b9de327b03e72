// The log as files for other programs.
import csv
import time { Date }
import ./dates { add_days }
import ./loading { loadings_of }
import ./logbook { Logbook }
import ./suggestion { Suggestion }

const headings: List<Text> = [
  "Bank", "Filter type", "Fitted", "Day", "Pa as read", "Airflow", "Pa at common flow", "Standing",
  "Note",
]

pub fn readings_csv(logbook: Logbook) -> Text {
  var writer = csv.Writer.for_people(',')
  writer.write_row(headings)
  for _, bank in logbook.banks {
    for loading in loadings_of(logbook, bank) {
      for assessment in loading.assessments {
        reading = assessment.reading
        writer.write_row([
          bank.housing.name,
          loading.filter_type.name,
          "{loading.life.filter.fitted}",
          "{reading.day}",
          "{reading.pressure}",
          "{reading.flow}",
          assessment.converted?.to_fixed(1) else "",
          assessment.standing.label,
          reading.note,
        ])
      }
    }
  }

  "\u{feff}{writer.take_text()}"  // The mark tells Excel that this is UTF-8.
}

// An iCalendar file (RFC 5545), with an all-day event for each bank's suggested change.
pub fn changes_ics(suggestions: [Suggestion], today: Date) -> Text {
  var lines: List<Text> = ["BEGIN:VCALENDAR", "VERSION:2.0", "PRODID:-//Air Filter Loading Log//EN"]
  for suggestion in suggestions { lines.append(event_for(suggestion, today)) }

  lines.push("END:VCALENDAR")
  lines.map(line => "{folded(line)}\r\n").join("")
}

// Nobody would see an event in the past, so one that's overdue runs on until today.
fn event_for(suggestion: Suggestion, today: Date) -> List<Text> {
  (forecast, plan) = (suggestion.forecast, suggestion.plan)
  housing = forecast.bank.housing
  (title, last_day) = if suggestion.urgency(today) == :overdue {
    ("Overdue filter change", today)
  } else {
    ("Filter change", plan.last_day)
  }

  [
    "BEGIN:VEVENT",
    "UID:filter-{forecast.id}-{digits(forecast.loading.life.filter.fitted)}",
    "DTSTAMP:{digits(today)}T000000Z",
    "DTSTART;VALUE=DATE:{digits(plan.first_day)}",
    "DTEND;VALUE=DATE:{digits(add_days(last_day, 1))}",  // This is the day after the event.
    "SUMMARY:{title}: {escaped(housing.name)}",
    "DESCRIPTION:{housing.cells} × {escaped(forecast.loading.filter_type.name)}",
    "END:VEVENT",
  ]
}

fn digits(day: Date) -> Text { "{day}".replace("-", "") }

fn escaped(text: Str) -> Text {
  text
    .replace(`\`, `\\`)
    .replace(";", `\;`)
    .replace(",", `\,`)
    .replace("\n", `\n`)
    .replace("\r", "")
}

const max_line_bytes = 75

// A long line goes on in further ones, which each begin with a space.
fn folded(line: Str) -> Text {
  var text = "", used = 0
  for letter in line.chars {
    piece = "{letter}"
    if used + piece.size > max_line_bytes {
      text.add("\r\n ")
      used = 1
    }

    text.add(piece)
    used += piece.size
  }

  text
}

expect folded("é".repeat(40)) == "é".repeat(37) + "\r\n ééé"

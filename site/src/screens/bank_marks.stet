// What a bank's card and its screen both show.
import ../building
import ../rules/forecast { Forecast }
import ../rules/suggestion { Suggestion }

pub view DueBadge(suggestion: Suggestion) {
  urgency = suggestion.urgency(building.today)

  <span class="badge" data-urgency={urgency}>
    match urgency {
      :overdue => "Overdue"
      :this_week => "This week"
      else => "In {suggestion.weeks_away(building.today).with_noun("week", "weeks")}"
    }
  </span>
}

pub view PressureWarning(forecast: Forecast) {
  if forecast.loading.warning() is some(warning) {
    <div class="alert warning">
      match warning {
        :sudden_drop => "The pressure has dropped suddenly. Check the reading, look for a torn filter, or log the change."
        :fallen => "The pressure has fallen since the first reading. Check the readings, look for a torn filter, or log the change."
      }
    </div>
  }
}

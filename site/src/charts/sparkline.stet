import ./scale { Scale }
import ../rules/suggestion { Suggestion }

// A small picture of a filter's life up to its deadline, with the part that has passed filled in.
pub view Sparkline(suggestion: Suggestion, age: Int) {
  forecast = suggestion.forecast
  limit = F64(forecast.loading.filter_type.limits.pressure)
  scale = Scale { last_age: max(age, forecast.deadline.age), top: limit * 1.15 }
  change_x = scale.x(forecast.age_on(suggestion.plan.day))

  <svg viewBox="0 0 100 100" preserveAspectRatio="none" aria-hidden="true">
    if forecast.curve is some(curve) {
      so_far = scale.line(0, age, it => curve.at(it))
      <polygon points="0,100 {so_far} {scale.x(age)},100"/>
      <polyline class="so-far" points={so_far}/>
      <polyline class="ahead" points={scale.line(age, scale.last_age, it => curve.at(it))}/>
    }
    <line class="limit" x1="0" x2="100" y1={scale.y(limit)} y2={scale.y(limit)}/>
    <line class="change" x1={change_x} x2={change_x} y1={scale.y(limit)} y2="100"/>
  </svg>
}

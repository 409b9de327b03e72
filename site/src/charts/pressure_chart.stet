// A filter's readings, as they were taken and as they're converted, with its clogging curve.
import locale
import time { Date }
import ./plot { Plot, Tick, Trace, Upright }
import ./scale { Scale }
import ../building
import ../rules/dates { add_days }
import ../rules/loading { Loading }
import ../rules/suggestion { Suggestion }
import ../words

pub view ForecastChart(suggestion: Suggestion) {
  forecast = suggestion.forecast
  loading = forecast.loading
  age = max(0, forecast.age_on(building.today))
  max_age = loading.filter_type.limits.max_age()
  scale = scale_for(loading, max(age, forecast.deadline.age))
  week_start = scale.x(forecast.age_on(suggestion.plan.first_day))
  week_end = scale.x(forecast.age_on(suggestion.plan.last_day))
  week_width = max(week_end - week_start, 1.5)

  <ReadingsPlot loading={loading} scale={scale} has_week={true}>
    <rect
      class="week"
      x="{(week_end - week_width).round_to(2)}%"
      width="{week_width.round_to(2)}%"
      height="100%"
    />
    <Upright class="today" x={scale.x(age)} label="Today"/>
    if max_age <= scale.last_age {
      <Upright class="max-age" x={scale.x(max_age)} label="Maximum age" is_label_low={true}/>
    }
    if forecast.trend is some(trend) and forecast.curve is some(curve) {
      last_read = loading.points.last()?.age else 0
      <Trace class="curve" points={scale.line(0, last_read, it => trend.at(it))}/>
      <Trace
        class="curve ahead"
        points={scale.line(last_read, scale.last_age, it => curve.at(it))}
      />
    }
  </ReadingsPlot>
}

// The chart of a filter that was removed at this age.
pub view PastChart(loading: Loading, age: Int) {
  scale = scale_for(loading, age)

  <ReadingsPlot loading={loading} scale={scale} has_week={false}>
    if loading.curve is some(curve) {
      <Trace class="curve" points={scale.line(0, age, it => curve.at(it))}/>
    }
  </ReadingsPlot>
}

// There's room for every reading and for the limit, and a little to spare.
fn scale_for(loading: Loading, last_age: Int) -> Scale {
  limit = F64(loading.filter_type.limits.pressure)
  pressures =
    loading.life.readings.map(it => F64(it.pressure)) + loading.points.map(it => it.pressure)
  Scale { last_age: max(last_age, 28) * 21 / 20, top: 1.12 * max(limit, pressures.max() else 0.0) }
}

view ReadingsPlot(loading: Loading, scale: Scale, has_week: Bool, children: view()) {
  fitted = loading.life.filter.fitted
  limit = loading.filter_type.limits.pressure
  limit_y = scale.y(F64(limit))

  <Plot
    scale={scale}
    ticks={month_ticks(fitted, scale.last_age)}
    label="Pressure in pascals over the filter's life"
  >
    <line class="limit" x1="0" x2="100%" y1="{limit_y}%" y2="{limit_y}%"/>
    <text x="4" y="{limit_y}%" dy="-6">"Limit {limit} Pa"</text>
    children()
    for index, assessment in loading.assessments key index {
      reading = assessment.reading
      x = scale.x(time.days_between(fitted, reading.day))
      read_y = scale.y(F64(reading.pressure))
      as_read = "{words.date(reading.day)}: {locale.number(F64(reading.pressure))} Pa at {words.flow(reading.flow)}"
      if assessment.converted is some(pressure) {
        <line class="stem" x1="{x}%" x2="{x}%" y1="{read_y}%" y2="{scale.y(pressure)}%"/>
        <circle class="as-read" cx="{x}%" cy="{read_y}%" r="3" data-tip={as_read}/>
        <circle
          class="converted"
          cx="{x}%"
          cy="{scale.y(pressure)}%"
          r="4"
          data-tip="{as_read}, which converts to {words.pascals(pressure)}"
        />
      } else {
        <circle
          class="left-out"
          cx="{x}%"
          cy="{read_y}%"
          r="4"
          data-tip="{as_read}. {assessment.standing.label}"
        />
      }
    }
  </Plot>
  <ul class="legend">
    <li class="key-as-read">"As read"</li>
    <li class="key-converted">"At {words.flow(loading.correction.common_flow)}"</li>
    <li class="key-left-out">"Left out"</li>
    if has_week { <li class="key-week">"Suggested change"</li> }
  </ul>
}

const max_ticks = 6

fn month_ticks(fitted: Date, last_age: Int) -> List<Tick> {
  months = fitted.year_month().through(add_days(fitted, last_age).year_month())
  starts = months.map(it => it.first_day()).filter(it => it >= fitted)
  var ticks = List<Tick>()
  for index in 0..starts.size by max(1, starts.size.ceil_div(max_ticks)) {
    start = starts[index]
    month = locale.date(start, :short_month)
    ticks.push(Tick {
      age: time.days_between(fitted, start),
      label: "{month} ’{(start.year % 100).zero_pad(2)}",
    })
  }

  ticks
}

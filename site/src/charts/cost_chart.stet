// The yearly cost for each age at which filters might be changed, with a slider to try one.
import ./plot { Plot, Tick, Trace, Upright }
import ./scale { Scale, round_step }
import ../rules/cycle { Cycle }
import ../rules/forecast { Forecast }
import ../words

pub view CostChart(forecast: Forecast, cycle: Cycle) {
  var chosen_weeks: Int? = none

  // The last notch is the longest life, even if that isn't a whole number of weeks.
  live tried = @chosen_weeks.map(weeks => min(weeks * 7, cycle.longest)) else cycle.age

  <CostPlot forecast={forecast} cycle={cycle} tried={@tried}/>
  <ul class="legend">
    <li class="key-total">"Total"</li>
    <li class="key-electricity">"Fan electricity"</li>
    <li class="key-changes">"Filters and labor"</li>
  </ul>
  <label>
    "Try another life"
    <input
      type="range"
      min="1"
      max={cycle.longest.ceil_div(7)}
      value={@tried.ceil_div(7)}
      aria-valuetext={words.weeks(@tried)}
      on.input={@chosen_weeks = value}
    />
  </label>

  cost = forecast.costs[@tried].total()
  extra = cost - cycle.cost.total()

  <p class="tried" role="status">
    "A life of {words.weeks(@tried)} costs {words.money(cost)} a year, "
    if extra < 0.5 { "which is the least." } else { "or {words.money(extra)} more." }
  </p>
}

view CostPlot(forecast: Forecast, cycle: Cycle, tried: Int) {
  costs = forecast.costs
  scale = Scale { last_age: cycle.longest, top: 1.6 * cycle.cost_at_limit.total() + 1.0 }

  <Plot
    scale={scale}
    ticks={week_ticks(cycle.longest)}
    label="Yearly cost by the weeks between changes"
  >
    <Upright x={scale.x(cycle.age)} label="Best"/>
    <Trace
      class="electricity"
      points={scale.line(1, cycle.longest, age => costs[age].electricity)}
    />
    <Trace class="changes" points={scale.line(1, cycle.longest, age => costs[age].changes)}/>
    <Trace class="total" points={scale.line(1, cycle.longest, age => costs[age].total())}/>
    <circle cx="{scale.x(tried)}%" cy="{max(0.0, scale.y(costs[tried].total()))}%" r="6"/>
  </Plot>
}

fn week_ticks(last_age: Int) -> List<Tick> {
  step = round_step(F64(last_age) / 7.0, 6).to_int_clamped(1, 1000)
  List.filled_by(last_age / 7 / step + 1, count => Tick {
    age: count * step * 7,
    label: "{count * step} wk",
  })
}

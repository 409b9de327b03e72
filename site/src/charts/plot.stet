// The grid and the marks that the large charts share.
import locale
import ./scale { Scale }

pub data Tick { key age: Int, label: Text }

pub view Plot(scale: Scale, ticks: [Tick], label: Str, children: view()) {
  <div class="plot">
    <svg role="img" aria-label={label}>
      for index, level in scale.levels() key index {
        y = scale.y(level)
        <line class="grid" x1="0" x2="100%" y1="{y}%" y2="{y}%"/>
        <text class="level" x="-8" y="{y}%" dy="4" text-anchor="end">{locale.compact(level)}</text>
      }
      for tick in ticks {
        x = scale.x(tick.age)
        <line class="grid" x1="{x}%" x2="{x}%" y1="100%" y2="102%"/>
        <text class="tick" x="{x}%" y="100%" dy="20" text-anchor="middle">{tick.label}</text>
      }
      children()
    </svg>
  </div>
}

// A line, which is cut off at the plot's edges. Its points come from `Scale.line`.
pub view Trace(...polyline) {
  <svg class="trace" viewBox="0 0 100 100" preserveAspectRatio="none"><polyline .../></svg>
}

// An upright line with its label, which is above the plot or else at its foot.
pub view Upright(x: F64, label: Str, is_label_low: Bool = false, ...g) {
  <g ...>
    <line class="upright" x1="{x}%" x2="{x}%" y1="0" y2="100%"/>
    if is_label_low {
      <text x="{x}%" y="100%" dx="-5" dy="-16" text-anchor="end">{label}</text>
    } else {
      <text x="{x}%" y="-7" text-anchor="middle">{label}</text>
    }
  </g>
}

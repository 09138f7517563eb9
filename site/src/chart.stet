// Draws the share of people who are still waiting after each minute.
import ../../share/day_part { DayPart }
import ../../share/kaplan_meier { Curve }
import ../../share/likely { Range }
import ./plot { Axis }
import ./wording

// The frame in which `CurveLine`s are drawn. Its text is HTML, so it's the same size on any screen.
pub view Chart(label: Str, axis: Axis, children: view(), is_small: Bool = false, on.point: Int) {
  <div class="chart" class.compact={is_small} role="img" aria-label={label}>
    <div class="plot" on.pointermove={on.point(axis.minute_at(event.x / event.width))}>
      for percent in [100, 75, 50, 25, 0] {
        <div class="level" class.half={percent == 50} style.bottom="{percent}%">
          <span>
            if percent == 50 { "Half" } else { "{percent}%" }
          </span>
        </div>
      }
      for minute in axis.ticks() {
        <span class="tick" style.left="{axis.across(minute)}%">
          if minute == axis.end { "{minute} min" } else { "{minute}" }
        </span>
      }
      children()
    </div>
  </div>
}

pub view CurveLine(curve: Curve, part: DayPart, axis: Axis) {
  live path = plot.steps(curve.shares)

  if curve.count() > 0 {
    <div class="curve {part.name}">
      <svg viewBox="0 0 {axis.end} 100" preserveAspectRatio="none" aria-hidden="true">
        <path class="area" d="{@path} V100 H0 Z"/>
        <path class="line" d={@path}/>
      </svg>
      for minute, tally in curve.tallies if tally.gave_up > 0 and minute <= axis.end key minute {
        <span
          class="gave-up"
          style.left="{axis.across(minute)}%"
          style.top="{plot.down(curve.shares[minute])}%"
        ></span>
      }
      if curve.typical is some(typical) and typical <= axis.end {
        <div class="typical" style.left="{axis.across(typical)}%"><span>"{typical} min"</span></div>
      }
    </div>
  }
}

// Goes under a Chart, whose axis it shares. Each range has a line to itself, so none hides another.
pub view RangeBar(range: Range, part: DayPart, axis: Axis) {
  // A zoomed axis may end before the range does, or before it begins.
  live start = min(range.low, axis.end)
  live end = min(range.high else axis.end, axis.end)

  <div class="range {part.name}">
    <small>"{part.label}: " <span class="unbroken">{wording.likely_range(range)}</span></small>
    <div
      class="bar"
      class.starts={range.low == @start}
      class.ends={range.high == @end}
      class.runs-on={range.high is none}
      style.margin-left="{axis.across(@start)}%"
      style.width="{axis.across(@end - @start)}%"
    ></div>
  </div>
}

pub view Cursor(minute: Int, axis: Axis) {
  <div class="cursor" style.left="{axis.across(minute)}%"></div>
}

pub view Legend(parts: List<DayPart>) {
  <ul class="legend">
    for part in parts key part {
      <li class={part.name}><span class="key-line"></span>{part.label}</li>
    }
    <li><span class="key-typical"></span>"Typical wait"</li>
    <li><span class="key-gave-up"></span>"Someone gave up"</li>
  </ul>
}

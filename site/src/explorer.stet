// A counter's large chart, which can be read at any minute.
import ../../share/day_part { DayPart }
import ../../share/kaplan_meier { Curve }
import ./chart { Chart, Cursor, CurveLine, Legend, RangeBar }
import ./plot { Axis, last_marked }
import ./wording

pub view Explorer(morning: Curve, afternoon: Curve) {
  var is_zoomed = false
  var chosen_minute = 10
  live longest = max(last_marked(morning), last_marked(afternoon))
  live axis = Axis.up_to(if @is_zoomed { min(@longest, 60) } else { @longest })
  live minute = min(@chosen_minute, @axis.end)

  <div class="card stack">
    <div class="row">
      <h2>"Share of people still waiting"</h2>
      // One very long wait would otherwise squeeze the rest into a corner.
      if @longest > 60 {
        <label class="end">
          <input type="checkbox" role="switch" checked={edit @is_zoomed}/>"First hour only"
        </label>
      }
    </div>
    <Legend parts={DayPart.all}/>
    <Chart
      label={wording.chart_label(morning, afternoon)}
      axis={@axis}
      on.point={@chosen_minute = value}
    >
      <Cursor minute={@minute} axis={@axis}/>
      <CurveLine curve={morning} part={:morning} axis={@axis}/>
      <CurveLine curve={afternoon} part={:afternoon} axis={@axis}/>
    </Chart>
    if morning.range is some(range) { <RangeBar range={range} part={:morning} axis={@axis}/> }
    if afternoon.range is some(range) {
      <RangeBar range={range} part={:afternoon} axis={@axis}/>
    }
    <input
      type="range"
      aria-label="Minutes in line"
      min="0"
      max={@axis.end}
      value={@minute}
      on.input={@chosen_minute = value}
    />
    <div class="readout" role="status">
      <strong>"After {@minute.with_noun("minute", "minutes")}"</strong>
      <span class="morning">"Mornings: {wording.still_waiting(morning, @minute)}"</span>
      <span class="afternoon">"Afternoons: {wording.still_waiting(afternoon, @minute)}"</span>
    </div>
  </div>
}

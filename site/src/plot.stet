// Where things go on a chart of curves.
import ../../share/kaplan_meier { Curve, Share, everyone }

// The axis of minutes runs from 0 to `end`, and has a label every `step`.
pub data Axis { step: Int, end: Int } where step > 0 and end > 0

pub fn Axis.up_to(longest: Int) -> Axis {
  step = [1, 2, 5, 10, 15, 30, 60].first_where(round => longest <= 6 * round) else 120
  Axis { step, end: max(longest, 5).ceil_div(step) * step }
}

pub fn Axis.ticks(self) -> List<Int> { List.filled_by(@end / @step + 1, i => i * @step) }

// How far a minute is from the chart's left edge, in percent.
pub fn Axis.across(self, minute: Int) -> F64 { F64(minute) * 100.0 / F64(@end) }

pub fn Axis.minute_at(self, fraction_across: F64) -> Int {
  (fraction_across * F64(@end)).round().to_int_clamped(0, @end)
}

// How far a share is from the chart's top, in percent.
pub fn down(share: Share) -> F64 { F64(everyone - share) / 10_000.0 }

pub fn longest_wait(curve: Curve) -> Int { max(curve.shares.size - 1, 0) }

// A range may begin in the minute after the longest wait, and a chart that marks it needs that too.
pub fn last_marked(curve: Curve) -> Int { max(longest_wait(curve), curve.range?.low else 0) }

// An SVG path that steps down at each minute when the share falls. Its x is in minutes.
pub fn steps(shares: [Share]) -> Text {
  var path = "M0 0", level: Share = everyone
  for minute, share in shares {
    if share != level { path.add(" H{minute} V{down(share).to_fixed(1)}") }
    level = share
  }

  "{path} H{max(shares.size - 1, 0)}"
}

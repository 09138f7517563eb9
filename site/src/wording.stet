// How figures are put into words.
import ../../share/kaplan_meier { Curve, Share, everyone, half }
import ../../share/tally { Outcome }

// A curve with fewer waits than this comes with a warning.
pub const enough_waits = 5

pub table outcome(ending: Outcome) -> Str {
  :served  => "Served"
  :gave_up => "Gave up"
}

// For someone who gave up, all that's known is that service would have taken at least this long.
pub fn wait_length(minutes: Int, ending: Outcome) -> Text {
  if ending is :served { "{minutes} min" } else { "at least {minutes} min" }
}

pub fn whereabouts(address: Str, hours: Str) -> Text {
  [address, hours].filter(detail => not detail.is_blank()).join(" · ")
}

pub fn typical_wait(curve: Curve) -> Text {
  if curve.typical is some(minutes) { return "{minutes} min" }
  if curve.count() == 0 { "No reports" } else { "No typical wait" }
}

pub fn endings(curve: Curve) -> Text {
  served = curve.tallies.sum(minute => minute.served)
  gave_up = curve.tallies.sum(minute => minute.gave_up)
  "{served.with_commas()} served, {gave_up.with_commas()} gave up"
}

// What a screen reader says in place of a chart.
pub fn chart_label(morning: Curve, afternoon: Curve) -> Text {
  typical = "Mornings: {typical_wait(morning)}. Afternoons: {typical_wait(afternoon)}."
  "The share still waiting after each minute, with the typical wait marked. {typical}"
}

// Plain rounding could show 50% for a curve that has no typical wait.
pub fn percent(share: Share) -> Text {
  rounded = (share + 5_000) / 10_000
  match rounded {
    0 if share > 0 => "under 1%"
    50 if share < half => "just under 50%"
    50 if share > half => "just over 50%"
    100 if share < everyone => "over 99%"
    else => "{rounded}%"
  }
}

// After the longest wait, the share is only known if it had reached 0.
pub fn still_waiting(curve: Curve, minute: Int) -> Text {
  last = curve.shares.last() else return "no reports"
  if minute >= curve.shares.size and last > 0 { return "nobody stayed this long" }
  "{percent(curve.shares.get(minute) else last)} still waiting"
}

// How figures are put into words.
import ../../share/kaplan_meier { Curve, Share, enough_waits, everyone, half }
import ../../share/likely { Range }
import ../../share/remaining { Remaining }
import ../../share/tally { Outcome }

pub table outcome(ending: Outcome) -> Str {
  :served  => "Served"
  :gave_up => "Gave up"
}

// For someone who gave up, all that's known is that service would have taken at least this long.
pub fn wait_length(minutes: Int, ending: Outcome) -> Text {
  if ending is :served { "{minutes} min" } else { "at least {minutes} min" }
}

pub fn whereabouts(address: Str, hours: Str) -> Text {
  [address, hours].filter(detail => not detail.is_blank()).join(" · ")
}

pub fn typical_wait(curve: Curve) -> Text {
  claim match curve.typical {
    some(minutes) => result == "{minutes} min"
    none => result == "No typical wait" or result == "No reports"
  }

  if curve.typical is some(minutes) { return "{minutes} min" }
  if curve.count() == 0 { "No reports" } else { "No typical wait" }
}

pub fn likely_range(range: Range) -> Text {
  high = range.high else return "Likely {range.low} min or more"
  if high == range.low { "Likely {high} min" } else { "Likely {range.low} to {high} min" }
}

// Those who gave up show that a wait is long, but only those who were served show how long.
pub fn has_too_few(curve: Curve) -> Bool {
  curve.count() < enough_waits or (curve.typical is not none and served_in(curve) < enough_waits)
}

pub fn served(curve: Curve) -> Text { "{served_in(curve).with_commas()} served" }

pub fn gave_up(curve: Curve) -> Text {
  "{curve.tallies.sum(minute => minute.gave_up).with_commas()} gave up"
}

fn served_in(curve: Curve) -> Int { curve.tallies.sum(minute => minute.served) }

pub fn how_much_longer(found: Remaining) -> Text {
  match found {
    :typically(0) => "Any minute now"
    :typically(minutes) => "Typically {minutes} min more"
    :too_few_this_long => "Too few have waited this long to say"
    :too_many_gave_up => "Too many gave up to say"
  }
}

// What a screen reader says in place of a chart.
pub fn chart_label(morning: Curve, afternoon: Curve) -> Text {
  typical = "Mornings: {typical_wait(morning)}. Afternoons: {typical_wait(afternoon)}."
  "The share still waiting after each minute, with the typical wait marked. {typical}"
}

// Plain rounding could show 50% for a curve that has no typical wait.
pub fn percent(share: Share) -> Text {
  claim (result == "0%") == (share == 0)
  claim (result == "50%") == (share == 500_000)
  claim (result == "100%") == (share == 1_000_000)
  claim (result == "under 1%") == (0 < share < 5_000)
  claim (result == "just under 50%") == (495_000 <= share < 500_000)
  claim (result == "just over 50%") == (500_000 < share < 505_000)
  claim (result == "over 99%") == (995_000 <= share < 1_000_000)

  // Any other share reads as the nearest whole percentage.
  claim every whole in 1..=99 {
    if whole != 50 and -5_000 <= share - whole * 10_000 < 5_000 { result == "{whole}%" }
  }

  rounded = (share + 5_000) / 10_000
  match rounded {
    0 if share > 0 => "under 1%"
    50 if share < half => "just under 50%"
    50 if share > half => "just over 50%"
    100 if share < everyone => "over 99%"
    else => "{rounded}%"
  }
}

// After the longest wait, the share is only known if it had reached 0.
pub fn still_waiting(curve: Curve, minute: Int) -> Text {
  last = curve.shares.last() else return "no reports"
  if minute >= curve.shares.size and last > 0 { return "nobody stayed this long" }
  "{percent(curve.shares.get(minute) else last)} still waiting"
}

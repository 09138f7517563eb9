// How figures are put into words.
import ../../share/tally { Outcome }

pub table outcome(ending: Outcome) -> Str {
  :served  => "Served"
  :gave_up => "Gave up"
}

// For someone who gave up, all that's known is that service would have taken at least this long.
pub fn wait_length(minutes: Int, ending: Outcome) -> Text {
  if ending is :served { "{minutes} min" } else { "at least {minutes} min" }
}

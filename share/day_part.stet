// Each counter has one curve for its mornings, and one for its afternoons.
import time

pub table DayPart | label: Str {
  morning         | "Mornings"
  afternoon       | "Afternoons"
}

// A wait goes by when it began, since that's what someone who is planning a visit can choose.
pub fn DayPart.at(joined: time.TimeOfDay) -> DayPart {
  if joined.hour < 12 { :morning } else { :afternoon }
}

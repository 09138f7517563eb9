// The terms in which claims speak of the private tables. They use no index, and none of the tests
// that the code makes, so one slip can't change both. Code can't call them, so they let nothing
// out.
part of state

// The length and ending of every saved wait that belongs in a curve.
pub spec fn State.counted(
  self,
  counter_id: Str,
  part: DayPart,
  first_day: time.Date?,
) -> [Observation] {
  counter = @counters.row(counter_id) else return []
  @belonging(counter_id, counter.clock(), part, first_day)
    .map(((_, wait)) => Observation { minutes: wait.minutes, outcome: wait.outcome })
}

spec fn State.belonging(
  self,
  counter_id: Str,
  clock: Zone,
  part: DayPart,
  first_day: time.Date?,
) -> [(Text, Wait)] {
  @waits.entries()
    .filter(((_, wait)) => wait.counter_id == counter_id)
    .filter(((_, wait)) => belongs(clock.to_local(wait.joined), part, first_day))
}

spec fn belongs(joined: zone.LocalTime, part: DayPart, first_day: time.Date?) -> Bool {
  is_too_old = first_day is some(first) and joined.date < first
  not is_too_old and (joined.time.hour < 12) == (part is :morning)
}

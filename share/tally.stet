// Counts what happened in each minute of a set of waits, as if they had all begun together.

// A wait is under 12 hours, so mixing up AM and PM in one of its times never gives a valid one.
pub type Minutes = Int where 0 <= it < 720

pub type Outcome = served | gave_up

// All that a curve is told about a wait.
pub data Observation { minutes: Minutes, outcome: Outcome }

// `in_line` includes those who were served or gave up in this same minute.
pub data Tally { in_line: Size, served: Size, gave_up: Size }

// Gives a Tally for each minute, from 0 to the longest wait.
pub fn by_minute(waits: [Observation]) -> List<Tally> {
  claim every wait in waits { wait.minutes < result.size }
  claim every minute, tally in result {
    tally.in_line == waits.count(wait => wait.minutes >= minute)
      and tally.served == waits.count(wait => wait.minutes == minute and wait.outcome is :served)
      and tally.gave_up == waits.count(wait => wait.minutes == minute and wait.outcome is :gave_up)
  }

  claim every tally in result { tally.in_line > 0 and tally.served <= tally.in_line }

  longest = waits.max_by(wait => wait.minutes) else return []
  served = count_by_minute(waits, :served, longest.minutes)
  gave_up = count_by_minute(waits, :gave_up, longest.minutes)
  var tallies = List<Tally>(), in_line = waits.size
  for minute in 0..=longest.minutes {
    invariant in_line == waits.count(wait => wait.minutes >= minute)

    tallies.push(Tally { in_line, served: served[minute], gave_up: gave_up[minute] })
    in_line -= served[minute] + gave_up[minute]
  }

  tallies
}

fn count_by_minute(waits: [Observation], outcome: Outcome, longest: Minutes) -> List<Size> {
  proved require every wait in waits { wait.minutes <= longest }
  claim result.size == longest + 1
  claim every minute, count in result {
    count == waits.count(wait => wait.minutes == minute and wait.outcome == outcome)
  }

  var counts = List<Size>.filled(longest + 1, 0)
  for wait in waits {
    if wait.outcome == outcome { counts[wait.minutes] += 1 }
  }

  counts
}

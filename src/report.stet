// A wait as a member tells it, by the clock on the counter's wall.
import calls
import time
import zone { LocalTime, Zone }
import ../share/tally { Minutes, Outcome }
import ./wait { Wait }

// `date` is the day that they joined. If `left` is before `joined`, they waited past midnight.
pub data Report {
  counter_id: Text,
  date: time.Date,
  joined: time.TimeOfDay,
  left: time.TimeOfDay,
  outcome: Outcome,
}

pub fn Report.new(wait: Wait, clock: Zone) -> Report {
  (joined, left) = (clock.to_local(wait.joined), clock.to_local(wait.left()))
  Report {
    counter_id: wait.counter_id,
    date: joined.date,
    joined: joined.time,
    left: left.time,
    outcome: wait.outcome,
  }
}

pub fn Report.to_wait(self, clock: Zone, now: Moment) -> Wait {
  claim if succeeds {
    result.outcome == @outcome and result.counter_id == @counter_id
  }

  claim if succeeds { result.left() <= now }

  starts = moments_showing(clock, @date, @joined)
  first = starts.first()
    else fail calls.invalid("The clocks skipped that time when they went forward.", field: "joined")
  @wait_from(first, clock, now) catch refusal {
    second = starts.get(1) else fail refusal
    @wait_from(second, clock, now)
  }
}

fn Report.wait_from(self, joined: Moment, clock: Zone, now: Moment) -> Wait {
  if joined > now and @date > clock.to_local(now).date {
    fail calls.invalid("That day hasn't come yet.", field: "date")
  }

  // This catches a mistyped year.
  if joined < now - 24h * 365 {
    fail calls.invalid("That's more than a year ago.", field: "date")
  }

  minutes = @minutes_from(joined, clock) else fail calls.invalid(
    "This has to be after you joined, by less than 12 hours.",
    field: "left",
  )
  wait = Wait { counter_id: @counter_id, joined, minutes, outcome: @outcome }
  if wait.left() > now {
    fail calls.invalid("That time hasn't come yet.", field: "left")
  }

  wait
}

fn Report.minutes_from(self, joined: Moment, clock: Zone) -> Minutes? {
  next_day = try @date.plus_days(1)
  candidates = moments_showing(clock, @date, @left) + moments_showing(clock, next_day, @left)
  left = try candidates.first_where(moment => moment >= joined)
  Minutes.of((left - joined) / 1m)
}

// When clocks change, they skip some times and show others twice.
fn moments_showing(clock: Zone, date: time.Date, shown: time.TimeOfDay) -> List<Moment> {
  match clock.to_moment(LocalTime { date, time: time.TimeOfDay { ..shown, second: 0, ms: 0 } }) {
    :unique(moment) => [moment]
    :ambiguous(first, second) => [first, second]
    :skipped(_, _) => []
  }
}

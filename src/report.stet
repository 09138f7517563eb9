// A wait as a member tells it, by the clock on the counter's wall.
import calls
import time
import zone { LocalTime, Zone }
import ../share/tally { Minutes, Outcome }
import ./wait { Wait }

// `date` is the day that they joined. If `left` is before `joined`, they waited past midnight.
pub data Report {
  counter_id: Text,
  date: time.Date,
  joined: time.TimeOfDay,
  left: time.TimeOfDay,
  outcome: Outcome,
}

pub fn Report.new(wait: Wait, clock: Zone) -> Report {
  claim result.counter_id == wait.counter_id and result.outcome == wait.outcome
  claim clock.to_local(wait.joined) == LocalTime { date: result.date, time: result.joined }
  claim clock.to_local(wait.joined + 1m * wait.minutes).time == result.left

  (joined, left) = (clock.to_local(wait.joined), clock.to_local(wait.left()))
  Report {
    counter_id: wait.counter_id,
    date: joined.date,
    joined: joined.time,
    left: left.time,
    outcome: wait.outcome,
  }
}

pub fn Report.to_wait(self, clock: Zone, now: Moment) -> Wait {
  claim if succeeds {
    result.outcome == @outcome and result.counter_id == @counter_id
  }

  claim if succeeds { now - 24h * 365 <= result.joined and result.left() <= now }

  // The wait runs between two moments at which the clock showed the times that were typed.
  claim if succeeds and @is_within_calendar() {
    any left: Moment {
      @fits(result.joined, left, clock, now) and result.minutes == (left - result.joined) / 1m
    }
  }

  // If any two moments fit, the report is accepted, and means the earliest that do.
  claim every joined: Moment {
    every left: Moment {
      if @is_within_calendar() and @fits(joined, left, clock, now) {
        succeeds and (result.joined < joined or (result.joined == joined and result.left() <= left))
      }
    }
  }

  starts = moments_showing(clock, @date, @joined)
  first = starts.first() else fail skipped_time("joined")
  @wait_from(first, clock, now) catch refusal {
    second = starts.get(1) else fail refusal
    @wait_from(second, clock, now)
  }
}

// Reads this as a correction of `saved`. A time that the clock showed twice stays on the side of
// the clock change that it was on, if it fits there.
pub fn Report.to_correction_of(self, saved: Wait, clock: Zone, now: Moment) -> Wait {
  claim succeeds == (@to_wait(clock, now) succeeds)
  claim if succeeds {
    result.outcome == @outcome and result.counter_id == @counter_id and result.left() <= now
  }

  claim if succeeds and @is_within_calendar() {
    any left: Moment {
      @fits(result.joined, left, clock, now) and result.minutes == (left - result.joined) / 1m
    }
  }

  claim if succeeds { @keeps_what_fits(saved, result, clock, now) }

  // If both times fit at the offsets from UTC that the saved ones had, those are what's meant.
  claim every joined: Moment {
    every left: Moment {
      if @is_within_calendar()
          and @fits(joined, left, clock, now)
          and clock.offset_at(joined).seconds == clock.offset_at(saved.joined).seconds
          and clock.offset_at(left).seconds == clock.offset_at(saved.left()).seconds {
        succeeds and result.joined == joined and result.minutes == (left - joined) / 1m
      }
    }
  }

  var wait = @to_wait(clock, now)
  starts = moments_showing(clock, @date, @joined)
  if starts.first_where(start => share_an_offset(clock, start, saved.joined)) is some(joined) {
    wait = @wait_from(joined, clock, now) catch _ { wait }
  }

  prove every joined: Moment {
    every left: Moment {
      if @is_within_calendar()
          and @fits(joined, left, clock, now)
          and share_an_offset(clock, joined, saved.joined) {
        wait.joined == joined
      }
    }
  }

  leavings = @leavings(clock)
  for at, left in leavings {
    invariant every passed in leavings[..at] {
      not (share_an_offset(clock, passed, saved.left()) and @fits(wait.joined, passed, clock, now))
    }

    if share_an_offset(clock, left, saved.left())
        and wait.joined <= left <= now
        and Minutes.of((left - wait.joined) / 1m) is some(minutes) {
      proof leavings_are_a_day_apart(self, left, clock)
      return Wait { ..wait, minutes }
    }
  }

  prove every left: Moment {
    if @is_within_calendar() and @fits(wait.joined, left, clock, now) {
      not share_an_offset(clock, left, saved.left())
    }
  }

  wait
}

fn share_an_offset(clock: Zone, one: Moment, other: Moment) -> Bool {
  clock.offset_at(one).seconds == clock.offset_at(other).seconds
}

fn Report.wait_from(self, joined: Moment, clock: Zone, now: Moment) -> Wait {
  spec is_start = @is_within_calendar() and reads(clock, joined, @date, @joined)
  claim if succeeds and is_start {
    any left: Moment {
      @fits(joined, left, clock, now) and result.minutes == (left - joined) / 1m
    }
  }

  claim every left: Moment {
    if is_start and @fits(joined, left, clock, now) { succeeds and result.left() <= left }
  }

  if joined > now and @date > clock.to_local(now).date {
    fail calls.invalid("That day hasn't come yet.", field: "date")
  }

  // This catches a mistyped year.
  if joined < now - 24h * 365 {
    fail calls.invalid("That's more than a year ago.", field: "date")
  }

  left = @first_leaving(joined, clock) else fail @leaving_refusal(joined, clock)
  minutes = Minutes.of((left - joined) / 1m) else fail @leaving_refusal(joined, clock)
  if left > now {
    fail calls.invalid("That time hasn't come yet.", field: "left")
  }

  Wait { counter_id: @counter_id, joined, minutes, outcome: @outcome }
}

// Says why the clock didn't show the leaving time in the 12 hours from `joined`.
fn Report.leaving_refusal(self, joined: Moment, clock: Zone) -> calls.CallError {
  for date in [0, 1].filter_map(days => @date.plus_days(days)) {
    if jump_over(clock, date, @left) is some(jump) and joined < jump < joined + 12h {
      return skipped_time("left")
    }
  }

  calls.invalid("This has to be after you joined, by less than 12 hours.", field: "left")
}

fn skipped_time(field: Str) -> calls.CallError {
  calls.invalid("The clocks skipped that time when they went forward.", field: field)
}

// If the clocks skipped this time, returns the moment at which they did.
fn jump_over(clock: Zone, date: time.Date, typed: time.TimeOfDay) -> Moment? {
  :skipped(just_before, _) = clock.to_moment(LocalTime { date, time: typed }) else return none
  clock.next_change(just_before)
}

fn Report.first_leaving(self, joined: Moment, clock: Zone) -> Moment? {
  claim if @is_within_calendar() and result is some(left) {
    joined <= left and @ends_at(left, clock)
  }

  claim every left: Moment {
    if @is_within_calendar() and joined <= left and @ends_at(left, clock) {
      result is some(first) and first <= left
    }
  }

  @leavings(clock).filter(moment => moment >= joined).min()
}

fn Report.leavings(self, clock: Zone) -> List<Moment> {
  claim if @is_within_calendar() {
    every left: Moment { result.has(left) == @ends_at(left, clock) }
  }

  next_day = @date.plus_days(1) else return []
  moments_showing(clock, @date, @left) + moments_showing(clock, next_day, @left)
}

// When clocks change, they skip some times and show others twice.
fn moments_showing(clock: Zone, date: time.Date, shown: time.TimeOfDay) -> List<Moment> {
  claim if 0 < date.year < 9999 {
    every moment: Moment { result.has(moment) == reads(clock, moment, date, shown) }
  }

  match clock.to_moment(LocalTime { date, time: time.TimeOfDay { ..shown, second: 0, ms: 0 } }) {
    :unique(moment) => [moment]
    :ambiguous(first, second) => [first, second]
    :skipped(_, _) => []
  }
}

// ## What a report means, as the claims state it

// Whether the member can have joined and left at these moments, and may still report that.
spec fn Report.fits(self, joined: Moment, left: Moment, clock: Zone, now: Moment) -> Bool {
  reads(clock, joined, @date, @joined)
    and @ends_at(left, clock)
    and now - 24h * 365 <= joined <= left <= now
    and left - joined < 12h
}

// If the saved joining time still fits what's typed, it stays. Then so does the leaving time.
pub spec fn Report.keeps_what_fits(
  self,
  saved: Wait,
  corrected: Wait,
  clock: Zone,
  now: Moment,
) -> Bool {
  if not @is_within_calendar() { return true }
  had_left = saved.joined + 1m * saved.minutes
  (every left: Moment {
    if @fits(saved.joined, left, clock, now) { corrected.joined == saved.joined }
  })
    and if @fits(corrected.joined, had_left, clock, now) {
      corrected.minutes == (had_left - corrected.joined) / 1m
    }
}

spec fn Report.ends_at(self, left: Moment, clock: Zone) -> Bool {
  reads(clock, left, @date, @left)
    or (@date.plus_days(1) is some(next_day) and reads(clock, left, next_day, @left))
}

// Whether the clock turns to that hour and minute of that day at `moment`. If a clock did so three
// times, which no real one does, this would leave out the second.
spec fn reads(clock: Zone, moment: Moment, date: time.Date, typed: time.TimeOfDay) -> Bool {
  opaque

  on_the_minute = time.TimeOfDay { hour: typed.hour, minute: typed.minute, second: 0, ms: 0 }
  wall = LocalTime { date, time: on_the_minute }
  is_first = every other: Moment {
    if clock.shows(other, wall) { moment <= other }
  }

  is_last = every other: Moment {
    if clock.shows(other, wall) { other <= moment }
  }

  clock.shows(moment, wall) and (is_first or is_last)
}

// The zone library promises nothing about the first and last years that a date can have.
spec fn Report.is_within_calendar(self) -> Bool { 0 < @date.year < 9998 }

// ## Lemmas

proof fn leavings_are_a_day_apart(report: Report, left: Moment, clock: Zone) {
  claim every other: Moment {
    if report.is_within_calendar()
        and report.ends_at(left, clock)
        and report.ends_at(other, clock)
        and share_an_offset(clock, other, left) {
      other == left or other == left + 24h or left == other + 24h
    }
  }
}

import ./helpers { clock_changes, clock_of, told }

fn new_york() -> Zone { clock_of("America/New_York") }

// Reports a wait at 10:00 in New York, on December 1, 2027.
fn wait_for(date: Str, joined: Str, left: Str) -> Wait {
  now = time.parse("2027-12-01T15:00:00Z") else panic("not a moment")
  told("post", joined, left, date: date).to_wait(new_york(), now)
}

test "times are read on the counter's clock, in whole minutes" {
  wait = wait_for("2027-12-01", "09:35:50", "10:00:10")
  expect wait.joined == time.parse("2027-12-01T14:35:00Z") and wait.minutes == 25
  expect Report(wait, new_york()) == told("post", "09:35", "10:00", date: "2027-12-01")
}

test "a wait can take no time, or nearly 12 hours, or run past midnight" {
  expect wait_for("2027-11-30", "09:00", "09:00").minutes == 0
  expect wait_for("2027-11-30", "06:00", "17:59").minutes == 719
  expect wait_for("2027-11-30", "23:50", "00:15").minutes == 25
}

test "swapped times, and a mix-up of AM and PM, are refused" {
  (joined, left) = each(("10:20", "10:00"), ("01:10", "13:10"), ("11:50", "00:10"))
  expect wait_for("2027-11-29", joined, left) fails e and e.message.contains("after you joined")
}

test "a wait in the future, or over a year ago, is refused" {
  expect wait_for("2027-12-01", "09:50", "10:01") fails e
    and e.message == "That time hasn't come yet."
  expect wait_for(each("2027-12-02", "9999-12-31"), "09:00", "09:10") fails e
    and e.message == "That day hasn't come yet."
  expect wait_for(each("2026-11-30", "0000-01-01"), "09:00", "09:10") fails e
    and e.message == "That's more than a year ago."
}

test "a wait counts the minutes that really passed when the clocks change" {
  expect wait_for("2027-03-14", "01:50", "03:10").minutes == 20
  expect wait_for("2027-11-07", "01:50", "01:10").minutes == 20
  expect wait_for("2027-03-14", "02:30", "03:10") fails e and e.message.contains("clocks skipped")
}

test "a skipped leaving time is only blamed if the clocks jumped within 12 hours of joining" {
  expect wait_for("2027-03-13", "14:01", each("02:00", "02:59:59")) fails e
    and e.message.contains("clocks skipped")
  (date, joined) = each(("2027-03-13", "14:00"), ("2027-03-14", "03:00"))
  expect wait_for(date, joined, "02:30") fails e and e.message.contains("after you joined")
}

test "a joining time that's shown twice means the second, if the first doesn't fit" {
  long = wait_for("2027-11-07", "01:30", "12:45")
  expect long.joined == time.parse("2027-11-07T06:30:00Z") and long.minutes == 675

  a_year_on = long.joined + 24h * 365
  short = told("post", "01:30", "01:40", date: "2027-11-07")
  expect short.to_wait(new_york(), a_year_on - 1h).joined == long.joined - 1h
  expect short.to_wait(new_york(), a_year_on).joined == long.joined
  expect short.to_wait(new_york(), a_year_on + 1ms) fails e and e.message.contains("a year ago")
}

test "clocks that change at midnight, or by half an hour or two hours" {
  (name, date, joined, left, minutes) = each(
    ("America/Santiago", "2027-04-03", "23:50", "23:10", 20),
    ("America/Santiago", "2027-09-04", "23:50", "01:10", 20),
    ("America/Havana", "2027-11-06", "23:50", "01:10", 140),
    ("Australia/Lord_Howe", "2027-04-04", "01:50", "01:40", 20),
    ("Australia/Lord_Howe", "2027-10-03", "01:50", "02:40", 20),
    ("Antarctica/Troll", "2027-03-28", "00:50", "03:10", 20),
  )
  (clock, report) = (clock_of(name), told("post", joined, left, date: date))
  wait = report.to_wait(clock, report.date.start_of_day() + 72h)
  expect wait.minutes == minutes and Report(wait, clock) == report
}

// ## Every clock change, against someone who watches the clock

// `shown` is what the clock showed in each minute. Returns the first minute at which the member can
// have joined, and how many passed until it next showed their leaving time.
fn watch(shown: [LocalTime], report: Report) -> (Int, Int)? {
  for start, reading in shown {
    if reading != (LocalTime { date: report.date, time: report.joined }) { continue }
    length = shown[start..start + 720].find_where(later => later.time == report.left)
    if length is some(minutes) { return (start, minutes) }
  }

  none
}

// Returns what's wrong with a report for which `watch` finds no wait.
fn fault_in(shown: [LocalTime], report: Report) -> calls.CallError {
  skipped = "The clocks skipped that time when they went forward."
  start = shown.find(LocalTime { date: report.date, time: report.joined })
    else return calls.invalid(skipped, field: "joined")
  if jumps_over(shown[start..start + 720], report.left) {
    return calls.invalid(skipped, field: "left")
  }

  calls.invalid("This has to be after you joined, by less than 12 hours.", field: "left")
}

fn jumps_over(shown: [LocalTime], typed: time.TimeOfDay) -> Bool {
  for minute in 1..shown.size {
    (from, to) = (shown[minute - 1], shown[minute])
    for date in [from.date, to.date] {
      reading = (date, typed)
      if (from.date, from.time) < reading < (to.date, to.time) { return true }
    }
  }

  false
}

test "around every clock change in the world, a wait is what watching the clock gives" {
  set_time_limit(2m)
  changes = clock_changes()
  expect changes.size > 40
  for (name, change) in changes {
    (clock, first) = (clock_of(name), change - 16h)
    shown = List.filled_by(44 * 60, minute => clock.to_local(first + 1m * minute))

    // These go by the clock's hands, so some are times that it skipped.
    hands = clock.to_local(change - 1m)
    typed = [
      -719, -718, -120, -60, -59, -30, -29, 0, 1, 30, 31, 60, 61, 121, 600, 659, 660, 720, 779,
    ].filter_map(minutes => hands.plus(1m * minutes))
    for joined in typed {
      for left in typed {
        report = Report {
          counter_id: name,
          date: joined.date,
          joined: joined.time,
          left: left.time,
          outcome: :gave_up,
        }

        if watch(shown, report) is some((start, minutes)) {
          wait = report.to_wait(clock, change + 48h)
          expect wait.joined == first + 1m * start and wait.minutes == minutes
          expect Report(wait, clock) == report
        } else {
          expect report.to_wait(clock, change + 48h) fails e and e == fault_in(shown, report)
        }
      }
    }
  }
}

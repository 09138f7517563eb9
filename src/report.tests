import tzdata

// The date's default is the Friday before a scene starts.
pub fn told(
  counter_id: Str,
  joined: Str,
  left: Str,
  outcome: Outcome = :served,
  date: Str = "2027-02-26",
) -> Report {
  Report {
    counter_id,
    date: time.Date.parse(date) else panic("not a date"),
    joined: time.TimeOfDay.parse(joined) else panic("not a time"),
    left: time.TimeOfDay.parse(left) else panic("not a time"),
    outcome,
  }
}

fn new_york() -> Zone { tzdata.load("America/New_York") else panic("not a zone") }

// Reports a wait at 10:00 in New York, on December 1, 2027.
fn wait_for(date: Str, joined: Str, left: Str) -> Wait {
  now = time.parse("2027-12-01T15:00:00Z") else panic("not a moment")
  told("post", joined, left, date: date).to_wait(new_york(), now)
}

test "times are read on the counter's clock, in whole minutes" {
  wait = wait_for("2027-12-01", "09:35:50", "10:00:10")
  expect wait.joined == time.parse("2027-12-01T14:35:00Z") and wait.minutes == 25
  expect Report(wait, new_york()) == told("post", "09:35", "10:00", date: "2027-12-01")
}

test "a wait can take no time, or nearly 12 hours, or run past midnight" {
  expect wait_for("2027-11-30", "09:00", "09:00").minutes == 0
  expect wait_for("2027-11-30", "06:00", "17:59").minutes == 719
  expect wait_for("2027-11-30", "23:50", "00:15").minutes == 25
}

test "swapped times, and a mix-up of AM and PM, are refused" {
  (joined, left) = each(("10:20", "10:00"), ("01:10", "13:10"), ("11:50", "00:10"))
  expect wait_for("2027-11-29", joined, left) fails e and e.message.contains("after you joined")
}

test "a wait in the future, or over a year ago, is refused" {
  expect wait_for("2027-12-01", "09:50", "10:01") fails e
    and e.message == "That time hasn't come yet."
  expect wait_for(each("2027-12-02", "9999-12-31"), "09:00", "09:10") fails e
    and e.message == "That day hasn't come yet."
  expect wait_for(each("2026-11-30", "0000-01-01"), "09:00", "09:10") fails e
    and e.message == "That's more than a year ago."
}

test "a wait counts the minutes that really passed when the clocks change" {
  expect wait_for("2027-03-14", "01:50", "03:10").minutes == 20
  expect wait_for("2027-11-07", "01:50", "01:10").minutes == 20
  expect wait_for("2027-03-14", "02:30", "03:10") fails e and e.message.contains("clocks skipped")
}

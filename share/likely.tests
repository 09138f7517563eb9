import ./samples { ShortWait, curve_of, each_of, many }
import ./tally { Minutes }

fn ends(served: [Minutes], gave_up: [Minutes]) -> (Int, Int?)? {
  curve_of(served, gave_up).range.map(found => (found.low, found.high))
}

test "a range has a high end only if the share falls a whole margin below half" {
  expect ends([2, 5, 8, 16, 21, 33, 48], [4, 12, 25]) == (5, 48)
  expect ends([20, 44], [10, 35, 40, 50]) == (20, none)
}

test "a range takes five waits, however they ended" {
  expect ends([], []) is none and ends(many(4, 10), []) is none
  expect ends(many(5, 10), []) == (10, 10) and ends(many(5, 0), []) == (0, 0)
  expect ends([], many(5, 10)) == (11, none)
}

test "if the share is never within a margin of half, the range begins after the longest wait" {
  expect ends([], many(9, 30)) == (31, none)
  expect ends([], many(9, 719)) == (720, none)
}

test "a margin widens as people give up, even in a minute when nobody is served" {
  expect ends([], [3, 9, 9, 9, 9]) == (4, none)
}

// With one served each minute, every margin is one over the root of the number of waits. So each
// end is exactly a margin from half, where a rounded share could miss it.
test "a share that's exactly a margin from half counts" {
  root = each(4, 6, 10, 12, 14, 18, 22, 26)
  middle = root * root / 2
  expect ends(each_of(1, root * root), []) == (middle - root, middle + root)
}

// This takes the square root, which the code never does. Floats can't settle a tie, so each end
// has to lie between those for a slightly wider margin and a slightly narrower one.
test "it matches the rule worked out in floats" (
  served: List<ShortWait>,
  gave_up: List<ShortWait>,
) {
  all = served + gave_up
  found = ends(served.map(minutes => Minutes(minutes)), gave_up.map(minutes => Minutes(minutes)))
  expect (found is none) == (all.size < 5)
  (low, high) = found else return

  var share = 1.0, lows = List<F64>(), highs = List<F64>()
  for minute in 0..=(all.max() else 0) {
    in_line = F64(all.count(minutes => minutes >= minute))
    margin = (share / in_line).sqrt()
    share *= 1.0 - F64(served.count(minutes => minutes == minute)) / in_line
    lows.push(share - margin)
    highs.push(share + margin)
  }

  expect first_at_most(lows, 0.5 + 1e-9) <= low <= first_at_most(lows, 0.5 - 1e-9)
  expect first_at_most(highs, 0.5 + 1e-9)
    <= (high else highs.size)
    <= first_at_most(highs, 0.5 - 1e-9)
}

fn first_at_most(values: [F64], limit: F64) -> Int {
  values.find_where(value => value <= limit) else values.size
}

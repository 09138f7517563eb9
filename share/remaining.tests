import ./samples { ShortWait, curve_of, each_of, many }
import ./tally { Minutes }

// From minute 6, the share has to fall from two thirds to one third. Rounded, it doesn't quite.
test "it finds the first minute at which the share has halved, exactly" {
  curve = curve_of(many(3, 5) + many(3, 20) + many(3, 40), [])
  for (elapsed, more) in [(0, 20), (5, 15), (6, 14), (10, 10), (20, 0)] {
    expect after(curve.tallies, elapsed) == :typically(more)
  }

  expect after(curve.tallies, 21) == :too_few_this_long
}

test "it takes five in line, counting those who left in that minute" {
  expect after(curve_of([7, 7, 7], [7, 7]).tallies, 7) == :typically(0)
  expect after(curve_of([7, 7, 7], [6, 7]).tallies, 7) == :too_few_this_long
  expect after([], 0) == :too_few_this_long
}

test "giving up never counts as being served" {
  curve = curve_of([], many(9, 30))
  expect after(curve.tallies, each(0, 30)) == :too_many_gave_up
  expect after(curve.tallies, each(31, 720, 100_000)) == :too_few_this_long
}

test "it follows the longest curve" {
  curve = curve_of(each_of(0, 719), [])
  expect after(curve.tallies, 0) == :typically(359) and after(curve.tallies, 715) == :typically(2)
}

test "it's the typical wait of those who waited as long, counted from now" (
  served: List<ShortWait>,
  gave_up: List<ShortWait>,
  elapsed: ShortWait,
) {
  rest = curve_of(counted_from(served, elapsed), counted_from(gave_up, elapsed))
  expected: Remaining = match rest.typical {
    _ if rest.count() < 5 => :too_few_this_long
    some(more) => :typically(more)
    none => :too_many_gave_up
  }

  expect after(curve_of(counted_from(served, 0), counted_from(gave_up, 0)).tallies, elapsed)
    == expected
}

fn counted_from(lengths: [ShortWait], start: Int) -> List<Minutes> {
  lengths.filter(minutes => minutes >= start).map(minutes => Minutes(minutes - start))
}

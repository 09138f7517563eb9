import ./kaplan_meier { Curve }
import ./samples { ShortWait, curve_of, each_of, many }
import ./tally { Minutes }

fn Fraction.to_float(self) -> F64 { @top.divide_to_float(@bottom) else panic("it has no bottom") }

fn chi_square(one: Curve, other: Curve) -> Text {
  Score { lead, variance } = score(one.tallies, other.tallies)
  (lead.to_float() * lead.to_float() / variance.to_float()).to_fixed(2)
}

test "it matches the published test for Freireich's 1963 trial of 6-MP" {
  treated =
    curve_of([6, 6, 6, 7, 10, 13, 16, 22, 23], [6, 9, 10, 11, 17, 19, 20, 25, 32, 32, 34, 35])
  placebo = curve_of([1, 1, 2, 2, 3, 4, 4, 5, 5, 8, 8, 8, 8, 11, 11, 12, 12, 15, 17, 22, 23], [])
  expect chi_square(placebo, treated) == "16.79" and chi_square(treated, placebo) == "16.79"
  expect favors(placebo.tallies, treated.tallies) and not favors(treated.tallies, placebo.tallies)
}

test "it gives the owner's chi-squares" {
  mixed = curve_of([2, 5, 8, 16, 21, 33, 48], [4, 12, 25])
  expect chi_square(mixed, curve_of([20, 44], [10, 35, 40, 50])) == "3.25"
  expect chi_square(curve_of(each_of(4, 19), []), curve_of(each_of(1, 16), [])) == "3.30"
  expect chi_square(curve_of(each_of(5, 20), []), curve_of(each_of(1, 16), [])) == "5.28"

  crossing = curve_of(many(9, 1) + many(11, 20), [])
  expect chi_square(crossing, curve_of(many(11, 15) + many(9, 90), [])) == "6.47"
  expect chi_square(curve_of(many(4, 1) + many(6, 40), []), curve_of([], many(9, 30))) == "4.32"
}

// In floats, this chi-square comes to 3.8400000000000007.
test "a chi-square of exactly 3.84 isn't enough" {
  (quick, slow) = (curve_of(many(15, 10), many(10, 10)), curve_of(many(10, 10), many(20, 10)))
  expect chi_square(quick, slow) == "3.84" and not favors(quick.tallies, slow.tallies)

  slower = curve_of(many(10, 10), many(21, 10))
  expect favors(quick.tallies, slower.tallies)
}

test "with no variance, neither line is favored" {
  curve = each(curve_of(many(5, 10), []), curve_of([], many(5, 10)), curve_of([], []))
  expect not favors(curve.tallies, curve.tallies)
}

test "counts in the millions don't overflow" {
  quick = [Tally { in_line: 9_000_000, served: 5_000_000, gave_up: 4_000_000 }]
  slow = [Tally { in_line: 9_000_000, served: 4_000_000, gave_up: 5_000_000 }]
  expect favors(quick, slow) and not favors(slow, quick)
}

data Line { served: List<ShortWait>, gave_up: List<ShortWait> }

fn Line.tallies(self) -> List<Tally> {
  curve_of(
    @served.map(minutes => Minutes(minutes)),
    @gave_up.map(minutes => Minutes(minutes)),
  ).tallies
}

test "it matches the textbook's sums, worked out in floats" (one: Line, other: Line) {
  var lead = 0.0, variance = 0.0
  for minute in 0..=12 {
    ours = F64((one.served + one.gave_up).count(minutes => minutes >= minute))
    all = ours + F64((other.served + other.gave_up).count(minutes => minutes >= minute))
    served = F64((one.served + other.served).count(minutes => minutes == minute))
    if all < 2.0 { continue }
    lead += F64(one.served.count(minutes => minutes == minute)) - served * ours / all
    variance += served * (ours / all) * (1.0 - ours / all) * (all - served) / (all - 1.0)
  }

  found = score(one.tallies(), other.tallies())
  expect (found.lead.to_float() - lead).abs() < 1e-9
  expect (found.variance.to_float() - variance).abs() < 1e-9

  excess = lead * lead.abs() - 3.84 * variance
  if excess.abs() > 1e-9 {
    expect favors(one.tallies(), other.tallies()) == (excess > 0.0)
  }
}

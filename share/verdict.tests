import ./samples { curve_of, many }

// Each of these also tries its curves the other way round.
fn expect_quicker(one: Curve, other: Curve) {
  expect compare(one, other) == :mornings and compare(other, one) == :afternoons
}

fn expect_both_ways(one: Curve, other: Curve, verdict: Verdict?) {
  expect compare(one, other) == verdict and compare(other, one) == verdict
}

test "it takes five waits in each curve to compare them" {
  (nothing, quick) = (curve_of([], []), curve_of(many(20, 1), []))
  expect_both_ways(nothing, nothing, none)
  expect_both_ways(quick, nothing, :too_few)
  expect_both_ways(quick, curve_of(many(4, 90), []), :too_few)
  expect_quicker(quick, curve_of(many(4, 90), [90]))
}

test "the test's favorite isn't called quicker if its typical wait is longer, equal or unknown" {
  (favorite, other) = each(
    (curve_of(many(9, 1) + many(11, 20), []), curve_of(many(11, 15) + many(9, 90), [])),
    (curve_of(many(9, 1) + many(11, 20), []), curve_of(many(10, 20) + many(10, 90), [])),
    (curve_of(many(9, 1), many(11, 20)), curve_of([], many(20, 20))),
  )
  expect log_rank.favors(favorite.tallies, other.tallies)
  expect_both_ways(favorite, other, :unclear)
}

test "the slower curve has to last until the other's typical wait" {
  quick = curve_of(many(4, 1) + many(6, 40), [])
  expect log_rank.favors(quick.tallies, curve_of([], many(9, 30)).tallies)
  expect_both_ways(quick, curve_of([], many(9, 30)), :unclear)
  expect_both_ways(quick, curve_of([], many(9, 39)), :unclear)
  expect_quicker(quick, curve_of([], many(9, 40)))
}

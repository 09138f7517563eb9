import ./samples { ShortWait, curve_of }
import ./tally { Minutes, Outcome }

test "it matches the published estimate for Freireich's 1963 trial of 6-MP" {
  curve = curve_of([6, 6, 6, 7, 10, 13, 16, 22, 23], [6, 9, 10, 11, 17, 19, 20, 25, 32, 32, 34, 35])
  thousandths = [5, 6, 7, 10, 13, 16, 22, 23, 35].map(minute => (curve.shares[minute] + 500) / 1000)
  expect thousandths == [1000, 857, 807, 753, 690, 627, 538, 448, 448]
  expect curve.typical == 23 and curve.shares.size == 36
}

test "no waits make no curve" {
  expect curve_of([], []) == Curve { tallies: [], shares: [], typical: none, range: none }
}

test "if everyone gave up, the curve stays at the top and there's no typical wait" {
  curve = curve_of([], [0, 2, 1])
  expect curve.shares == [everyone, everyone, everyone] and curve.typical is none
}

test "someone who gives up in the minute that another is served was still in line" {
  curve = curve_of([1], [1, 1])
  expect curve.tallies[1] == Tally { in_line: 3, served: 1, gave_up: 2 }
  expect curve.shares == [everyone, 666_667] and curve.typical is none
}

test "the shortest and the longest waits can be typical" {
  expect curve_of([0], []).typical == 0
  expect curve_of([719], [3]).typical == 719
}

test "exactly half is half, however many fractions it's the product of" {
  count = each(1..=60)
  served = List<Minutes>.filled_by(count, i => i + 1)
  curve = curve_of(served, List<Minutes>.filled(count, 100))
  expect curve.shares.last() == half and curve.typical == count
  expect curve_of(served, List<Minutes>.filled(count + 1, 100)).typical is none
}

// The last share is 2,571,250 / 5,142,501, which is a ten-millionth under half.
test "a share that's a hair under half, or under everyone, isn't rounded up to it" {
  served: [Minutes] = [1, 4, 6, 9, 11, 14, 15, 18, 20]
  gave_up = List<Minutes>.filled_by(26, i => i + 1).filter(minutes => not served.has(minutes))
  curve = curve_of(served, gave_up)
  expect curve.shares.last() == 499_999 and curve.typical == 20
  expect curve_of([0], List<Minutes>.filled(1_000_000, 0)).shares == [999_999]
}

// This is Efron's way to the same estimate, and shares no code with it. Everyone starts with an
// equal weight, and whoever gives up hands theirs to those who are behind them.
test "it matches handing each leaver's weight to those who stayed" (
  drawn: List<(ShortWait, Outcome)>,
) {
  waits = drawn.map(((minutes, outcome)) => Observation { minutes, outcome })
  in_order = waits.sorted_by(wait => (wait.minutes, wait.outcome is :gave_up))
  for minute, share in estimate(waits).shares {
    var weight = 1.0 / F64(waits.size), waiting = 1.0
    for place, wait in in_order {
      behind = waits.size - place - 1
      if wait.minutes > minute { break }
      if wait.outcome is :served {
        waiting -= weight
      } else if behind > 0 {
        weight += weight / F64(behind)
      }
    }

    expect (F64(share) - waiting * F64(everyone)).abs() < 1.001
  }
}

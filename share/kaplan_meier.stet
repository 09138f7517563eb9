// The Kaplan-Meier estimate of the share of people who are still waiting after each minute.
//
// In each minute, some fraction of those in line aren't served, and the share is the product of
// those fractions so far. Someone who gave up is in line until they left, and is never served.
import big { Integer }
import ./likely
import ./tally { Observation, Tally }

pub const everyone = 1_000_000
pub const half = 500_000

// Fewer waits than this are too few to rely on.
pub const enough_waits = 5

// A share in millionths. It's rounded up, so it's at or below `half` just when the exact share is.
// But it's never rounded up to `half` or `everyone`, since the page shows those as exact.
pub type Share = Int where 0 <= it <= everyone

// Both lists have an item for each minute, from 0 to the longest wait.
pub data Curve { tallies: List<Tally>, shares: List<Share>, typical: Int?, range: likely.Range? }

pub fn Curve.count(self) -> Int { @tallies.first()?.in_line else 0 }

pub fn estimate(waits: [Observation]) -> Curve {
  claim result.is_estimate_of(waits)
  claim result.tallies == tally.by_minute(waits) and result.shares.size == result.tallies.size
  claim every minute, share in result.shares { is_estimate(share, result.tallies, minute + 1) }

  // Rounding never puts a share on 0, half or everyone, or on the wrong side of half.
  claim every minute, share in result.shares {
    top = unserved_product(result.tallies, minute + 1)
    bottom = in_line_product(result.tallies, minute + 1)
    (share == 0) == (top == 0)
      and (share == everyone) == (top == bottom)
      and (share == half) == (2 * top == bottom)
      and (share < half) == (2 * top < bottom)
  }

  // Giving up never counts as being served: the curve moves only at a minute when someone was.
  claim every minute, share in result.shares {
    share == share_before(result.shares, minute)
      or waits.any(wait => wait.minutes == minute and wait.outcome is :served)
  }

  claim every minute, share in result.shares { share <= share_before(result.shares, minute) }

  // The typical wait is where the curve first reaches half, and there's none if it never does.
  claim (result.typical is none) == result.shares.all(share => share > half)
  claim if result.typical is some(typical) {
    0 <= typical < result.shares.size
      and result.shares[typical] <= half
      and every earlier in 0..typical { result.shares[earlier] > half }
  }

  // Nobody is told to expect a wait that no one was ever served after.
  claim if result.typical is some(typical) {
    waits.any(wait => wait.minutes == typical and wait.outcome is :served)
  }

  // A typical wait lies within its range, and without one the range has no high end.
  claim (result.range is not none) == (waits.size >= 5)
  claim if result.range is some(range) {
    match result.typical {
      some(typical) => range.low <= typical <= (range.high else typical)
      none => range.high is none
    }
  }

  tallies = tally.by_minute(waits)
  shares = still_waiting(tallies)
  typical = shares.find_where(share => share <= half)
  range = likely.range(tallies)
  Curve { tallies, shares, typical, range }
}

// The product is an exact fraction. Floats can land just above a share that's exactly half, which
// would move the typical wait or hide it.
fn still_waiting(tallies: [Tally]) -> List<Share> {
  proved require every counts in tallies { counts.in_line > 0 and counts.served <= counts.in_line }
  claim result.size == tallies.size
  claim every minute, share in result { is_estimate(share, tallies, minute + 1) }
  claim every minute, share in result { share <= share_before(result, minute) }
  claim every minute, share in result {
    tallies[minute].served > 0 or share == share_before(result, minute)
  }

  var shares = List<Share>(), top = Integer.from_int(1), bottom = Integer.from_int(1)
  for minute, counts in tallies {
    invariant top.value() == unserved_product(tallies, minute)
    invariant bottom.value() == in_line_product(tallies, minute)
    invariant 0 <= top.value() <= bottom.value() and bottom.value() > 0
    invariant is_rounded(share_before(shares, minute), top.value(), bottom.value())
    invariant every done, share in shares {
      tallies[done].served > 0 or share == share_before(shares, done)
    }

    spec top_before = top.value()
    top = top.mul_int(counts.in_line - counts.served)
    bottom = bottom.mul_int(counts.in_line)
    share = to_share(top, bottom)
    proof rounding_keeps_order(
      share,
      top.value(),
      share_before(shares, minute),
      top_before * counts.in_line,
      bottom.value(),
    )
    shares.push(share)
  }

  shares
}

fn to_share(top: Integer, bottom: Integer) -> Share {
  proved require 0 <= top.value() <= bottom.value() and bottom.value() > 0
  claim is_rounded(result, top.value(), bottom.value())

  millionths = top.mul_int(everyone)
  up = millionths.div_rounded(bottom, :ceiling)?.to_int() else never
  if up != half and up != everyone { return up }
  millionths.div_rounded(bottom, :floor)?.to_int() else never
}

// ## The method, as the claims state it

// This settles every figure in a curve, and doesn't depend on the order of the waits.
pub spec fn Curve.is_estimate_of(self, waits: [Observation]) -> Bool {
  (every wait in waits { wait.minutes < @tallies.size })
    and (every minute, counts in @tallies { is_tally(counts, waits, minute) })
    and @shares.size == @tallies.size
    and (every minute, share in @shares { is_estimate(share, @tallies, minute + 1) })
    and @typical == @shares.find_where(share => share <= half)
    and likely.is_range_of(@range, @tallies)
}

spec fn is_tally(counts: Tally, waits: [Observation], minute: Int) -> Bool {
  counts.in_line > 0
    and counts.in_line == waits.count(wait => wait.minutes >= minute)
    and counts.served == waits.count(wait => wait.minutes == minute and wait.outcome is :served)
    and counts.gave_up == waits.count(wait => wait.minutes == minute and wait.outcome is :gave_up)
}

spec fn is_estimate(share: Int, tallies: [Tally], minutes: Int) -> Bool {
  is_rounded(share, unserved_product(tallies, minutes), in_line_product(tallies, minutes))
}

spec fn is_rounded(share: Int, top: Int, bottom: Int) -> Bool {
  bottom > 0 and match share {
    500_000 | 1_000_000 => top * everyone == share * bottom
    499_999 | 999_999 => (share - 1) * bottom < top * everyone < (share + 1) * bottom
    else => (share - 1) * bottom < top * everyone <= share * bottom
  }
}

pub spec fn unserved_product(tallies: [Tally], minutes: Int) -> Int {
  last = tallies.get(minutes - 1) else return 1
  unserved_product(tallies, minutes - 1) * (last.in_line - last.served)
}

pub spec fn in_line_product(tallies: [Tally], minutes: Int) -> Int {
  last = tallies.get(minutes - 1) else return 1
  in_line_product(tallies, minutes - 1) * last.in_line
}

spec fn share_before(shares: [Share], minute: Int) -> Int { shares.get(minute - 1) else everyone }

// ## Lemmas

// A curve tells nothing about its waits but their lengths and endings, not even their order.
pub proof fn same_estimate(
  one: Curve,
  other: Curve,
  waits: [Observation],
  reordered: [Observation],
) {
  require is_permutation(waits, reordered)
  require one.is_estimate_of(waits) and other.is_estimate_of(reordered)
  claim identical(one, other)

  prove other.is_estimate_of(waits)
  prove one.tallies.size == other.tallies.size
}

proof fn rounding_keeps_order(low: Int, low_top: Int, high: Int, high_top: Int, bottom: Int) {
  require low_top <= high_top
  require is_rounded(low, low_top, bottom) and is_rounded(high, high_top, bottom)
  claim low <= high
}

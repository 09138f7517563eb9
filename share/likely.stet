// How sure a typical wait is: the range of minutes in which the true one is likely to be.
//
// Each minute's share has a margin, which is the square root of the share before that minute over
// the number in line in it. The range is the minutes in which the share could be half.
import big { Integer }
import ./kaplan_meier { enough_waits, in_line_product, unserved_product }
import ./tally { Tally }

// If `high` is none, the reports put no upper limit on the typical wait.
pub data Range { low: Int, high: Int? }

pub fn range(tallies: [Tally]) -> Range? {
  proved require every counts in tallies { counts.in_line > 0 and counts.served <= counts.in_line }
  claim is_range_of(result, tallies)

  if (try tallies.first()).in_line < enough_waits { return none }

  var low = tallies.size, top = Integer.from_int(1), bottom = Integer.from_int(1)
  for minute, counts in tallies {
    invariant top.value() == unserved_product(tallies, minute)
    invariant bottom.value() == in_line_product(tallies, minute) and bottom.value() > 0
    invariant low == tallies.size or (0 <= low < minute and may_be_down_to_half(tallies, low))
    invariant every done in 0..min(low, minute) { not may_be_down_to_half(tallies, done) }
    invariant every done in 0..minute { not must_be_down_to_half(tallies, done) }

    // The share before this minute, over the number in line, is the old `top` over the new
    // `bottom`. The margin and the gap to half are scaled by twice `bottom`, to keep them whole.
    bottom = bottom.mul_int(counts.in_line)
    margin_squared = top.mul(bottom).mul_int(4)
    top = top.mul_int(counts.in_line - counts.served)
    over_half = top.mul_int(2).sub(bottom)
    gap_to_margin = over_half.mul(over_half).compare(margin_squared)
    proof scaling_keeps_sign(tallies, minute, over_half.value(), margin_squared.value())
    if over_half.sign() <= 0 or gap_to_margin <= 0 { low = min(low, minute) }
    if over_half.sign() <= 0 and gap_to_margin >= 0 { return Range { low, high: minute } }
  }

  Range { low, high: none }
}

// ## The range, as the claims state it

pub spec fn is_range_of(found: Range?, tallies: [Tally]) -> Bool {
  has_enough = tallies.size > 0 and tallies[0].in_line >= 5
  Range { low, high } = found else return not has_enough
  has_enough
    and 0 <= low <= tallies.size
    and (every minute in 0..low { not may_be_down_to_half(tallies, minute) })
    and (low == tallies.size or may_be_down_to_half(tallies, low))
    and (every minute in 0..(high else tallies.size) { not must_be_down_to_half(tallies, minute) })
    and (if high is some(end) {
      0 <= end < tallies.size and must_be_down_to_half(tallies, end)
    })
}

// The share minus its margin is at or below half.
spec fn may_be_down_to_half(tallies: [Tally], minute: Int) -> Bool {
  is_down_to_half(tallies, minute) or gap_less_margin(tallies, minute) <= 0
}

// The share plus its margin is at or below half.
spec fn must_be_down_to_half(tallies: [Tally], minute: Int) -> Bool {
  is_down_to_half(tallies, minute) and gap_less_margin(tallies, minute) >= 0
}

spec fn is_down_to_half(tallies: [Tally], minute: Int) -> Bool {
  2 * unserved_product(tallies, minute + 1) <= in_line_product(tallies, minute + 1)
}

// This has the sign of (share − 1/2)² − (the share before ÷ the number in line).
spec fn gap_less_margin(tallies: [Tally], minute: Int) -> Int {
  (top, bottom) = (unserved_product(tallies, minute + 1), in_line_product(tallies, minute + 1))
  (gap_top, gap_bottom) = (2 * top - bottom, 2 * bottom)
  margin_top = unserved_product(tallies, minute)
  margin_bottom = in_line_product(tallies, minute) * (tallies.get(minute)?.in_line else 0)
  gap_top * gap_top * margin_bottom - margin_top * gap_bottom * gap_bottom
}

// The code leaves out a factor of `bottom` that both sides of the comparison have.
proof fn scaling_keeps_sign(tallies: [Tally], minute: Int, gap: Int, margin_squared: Int) {
  spec bottom = in_line_product(tallies, minute + 1)

  require 0 <= minute < tallies.size and bottom > 0
  require gap == 2 * unserved_product(tallies, minute + 1) - bottom
  require margin_squared == unserved_product(tallies, minute) * bottom * 4

  claim (gap_less_margin(tallies, minute) <= 0) == (gap * gap <= margin_squared)
  claim (gap_less_margin(tallies, minute) >= 0) == (gap * gap >= margin_squared)

  prove bottom == in_line_product(tallies, minute) * tallies[minute].in_line
  prove gap_less_margin(tallies, minute) == (gap * gap - margin_squared) * bottom
}

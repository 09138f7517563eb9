// How much longer someone who is already in line typically has to wait.
import big { Integer }
import ./kaplan_meier { enough_waits, in_line_product, unserved_product }
import ./tally { Tally }

pub type Remaining = typically(minutes: Int) | too_few_this_long | too_many_gave_up

// Finds when half of those who had waited `elapsed` minutes had been served. It works from the
// counts, since a curve's shares are rounded, and half of one may miss another that's exactly that.
pub fn after(tallies: [Tally], elapsed: Size) -> Remaining {
  claim result.is_true_of(tallies, elapsed)

  if (tallies.get(elapsed)?.in_line else 0) < enough_waits { return :too_few_this_long }

  // This fraction is a minute's share, over the share before `elapsed`.
  var top = Integer.from_int(1), bottom = Integer.from_int(1)
  for minute in elapsed..tallies.size {
    Tally { in_line, served, .. } = tallies[minute]
    top = top.mul_int(in_line - served)
    bottom = bottom.mul_int(in_line)
    if top.mul_int(2).compare(bottom) <= 0 { return :typically(minute - elapsed) }
  }

  :too_many_gave_up
}

// ## The rule, as the claims state it

spec fn Remaining.is_true_of(self, tallies: [Tally], elapsed: Int) -> Bool {
  has_enough = (tallies.get(elapsed)?.in_line else 0) >= 5
  match self {
    :too_few_this_long => not has_enough
    :too_many_gave_up => has_enough and stays_above_half(tallies, elapsed, tallies.size)
    :typically(more) => has_enough
      and 0 <= more < tallies.size - elapsed
      and stays_above_half(tallies, elapsed, elapsed + more)
      and has_halved(tallies, elapsed, elapsed + more)
  }
}

spec fn stays_above_half(tallies: [Tally], elapsed: Int, until: Int) -> Bool {
  every minute in elapsed..until { not has_halved(tallies, elapsed, minute) }
}

// The share in `minute` is at most half of the share before `elapsed`.
spec fn has_halved(tallies: [Tally], elapsed: Int, minute: Int) -> Bool {
  2 * unserved_product(tallies, minute + 1) * in_line_product(tallies, elapsed)
    <= unserved_product(tallies, elapsed) * in_line_product(tallies, minute + 1)
}

// How much longer someone who is already in line typically has to wait.
import big { Integer }
import ./kaplan_meier { enough_waits, in_line_product, unserved_product }
import ./tally { Observation, Tally }

pub type Remaining = typically(minutes: Int) | too_few_this_long | too_many_gave_up

// Finds when half of those who had waited `elapsed` minutes had been served. It works from the
// counts, since a curve's shares are rounded, and half of one may miss another that's exactly that.
pub fn after(tallies: [Tally], elapsed: Size) -> Remaining {
  claim if could_be_real(tallies) { result.is_true_of(tallies, elapsed) }

  if (tallies.get(elapsed)?.in_line else 0) < enough_waits { return :too_few_this_long }

  // This fraction is a minute's share, over the share before `elapsed`.
  var top = Integer.from_int(1), bottom = Integer.from_int(1)
  for minute in elapsed..tallies.size {
    invariant unserved_product(tallies, minute) == unserved_product(tallies, elapsed) * top.value()
    invariant in_line_product(tallies, minute) == in_line_product(tallies, elapsed) * bottom.value()
    invariant if could_be_real(tallies) { stays_above_half(tallies, elapsed, minute) }

    Tally { in_line, served, .. } = tallies[minute]
    top = top.mul_int(in_line - served)
    bottom = bottom.mul_int(in_line)
    prove if could_be_real(tallies) {
      has_halved(tallies, elapsed, minute) == (2 * top.value() <= bottom.value())
    } by {
      share_is_positive(tallies, elapsed)
      cancels(
        unserved_product(tallies, elapsed),
        in_line_product(tallies, elapsed),
        top.value(),
        bottom.value(),
      )
    }

    if top.mul_int(2).compare(bottom) <= 0 { return :typically(minute - elapsed) }
  }

  :too_many_gave_up
}

// ## The rule, as the claims state it

// The claim above holds for every curve's counts.
pub proof fn is_true_of_any_waits(waits: [Observation], elapsed: Size) {
  spec tallies = tally.by_minute(waits)
  claim after(tallies, elapsed).is_true_of(tallies, elapsed)

  prove could_be_real(tallies)
}

// Until its last minute, a line always has someone left in it.
spec fn could_be_real(tallies: [Tally]) -> Bool {
  every minute in 0..tallies.size - 1 { tallies[minute].served < tallies[minute].in_line }
}

spec fn Remaining.is_true_of(self, tallies: [Tally], elapsed: Int) -> Bool {
  has_enough = (tallies.get(elapsed)?.in_line else 0) >= 5
  match self {
    :too_few_this_long => not has_enough
    :too_many_gave_up => has_enough and stays_above_half(tallies, elapsed, tallies.size)
    :typically(more) => has_enough
      and 0 <= more < tallies.size - elapsed
      and stays_above_half(tallies, elapsed, elapsed + more)
      and has_halved(tallies, elapsed, elapsed + more)
  }
}

spec fn stays_above_half(tallies: [Tally], elapsed: Int, until: Int) -> Bool {
  every minute in elapsed..until { not has_halved(tallies, elapsed, minute) }
}

// The share in `minute` is at most half of the share before `elapsed`.
spec fn has_halved(tallies: [Tally], elapsed: Int, minute: Int) -> Bool {
  2 * unserved_product(tallies, minute + 1) * in_line_product(tallies, elapsed)
    <= unserved_product(tallies, elapsed) * in_line_product(tallies, minute + 1)
}

// ## Lemmas

proof fn share_is_positive(tallies: [Tally], minutes: Int) {
  require could_be_real(tallies) and 0 <= minutes < tallies.size
  claim unserved_product(tallies, minutes) > 0 and in_line_product(tallies, minutes) > 0

  if minutes > 0 { share_is_positive(tallies, minutes - 1) }
}

proof fn cancels(top_before: Int, bottom_before: Int, top: Int, bottom: Int) {
  require top_before > 0 and bottom_before > 0
  claim (2 * (top_before * top) * bottom_before <= top_before * (bottom_before * bottom))
    == (2 * top <= bottom)
}

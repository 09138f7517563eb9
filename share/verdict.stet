// Whether a counter is quicker in its mornings or in its afternoons.
import ./kaplan_meier { Curve, Share, enough_waits, estimate, half }
import ./log_rank
import ./tally { Observation }

pub table Verdict | label: Str {
  too_few         | "Too few waits to compare"
  mornings        | "Mornings are quicker"
  afternoons      | "Afternoons are quicker"
  unclear         | "No clear difference"
}

// With no reports at all, there's no verdict.
pub fn compare(morning: Curve, afternoon: Curve) -> Verdict? {
  spec has_enough = morning.count() >= 5 and afternoon.count() >= 5
  claim (result is none) == (morning.count() == 0 and afternoon.count() == 0)
  claim if result is not none { (result == :too_few) == not has_enough }

  if morning.count() == 0 and afternoon.count() == 0 { return none }
  if min(morning.count(), afternoon.count()) < enough_waits { return :too_few }
  if is_quicker(morning, afternoon) { return :mornings }
  if is_quicker(afternoon, morning) { :afternoons } else { :unclear }
}

// Where curves cross, the test alone could favor the one whose typical wait is the longer.
fn is_quicker(one: Curve, other: Curve) -> Bool {
  typical = one.typical else return false
  share = other.shares.get(typical) else return false
  share > half and log_rank.favors(one.tallies, other.tallies)
}

// ## What must hold

// The quicker curve has a typical wait, and the other's is longer, or is never reached although
// someone there waited as long.
pub proof fn agrees_with_typical_waits(mornings: [Observation], afternoons: [Observation]) {
  spec morning = estimate(mornings)
  spec afternoon = estimate(afternoons)
  claim if compare(morning, afternoon) == :mornings { is_shorter(morning, afternoon) }
  claim if compare(morning, afternoon) == :afternoons { is_shorter(afternoon, morning) }

  // Given that and enough waits, the test decides.
  claim if mornings.size >= 5 and afternoons.size >= 5 and is_shorter(morning, afternoon) {
    (compare(morning, afternoon) == :mornings)
      == log_rank.favors(morning.tallies, afternoon.tallies)
  }

  never_rises(morning.shares)
  never_rises(afternoon.shares)
}

spec fn is_shorter(one: Curve, other: Curve) -> Bool {
  one.typical is some(typical) and typical < (other.typical else other.shares.size)
}

pub proof fn swaps_with_its_curves(mornings: [Observation], afternoons: [Observation]) {
  spec morning = estimate(mornings)
  spec afternoon = estimate(afternoons)
  claim compare(afternoon, morning) == swapped(compare(morning, afternoon))

  never_rises(morning.shares)
  never_rises(afternoon.shares)
}

spec fn swapped(verdict: Verdict?) -> Verdict? {
  match verdict {
    some(:mornings) => :afternoons
    some(:afternoons) => :mornings
    else => verdict
  }
}

proof fn never_rises(shares: [Share]) {
  require every minute in 1..shares.size { shares[minute] <= shares[minute - 1] }
  claim every later in 0..shares.size {
    every earlier in 0..later { shares[later] <= shares[earlier] }
  }
}

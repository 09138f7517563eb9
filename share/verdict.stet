// Whether a counter is quicker in its mornings or in its afternoons.
import ./kaplan_meier { Curve, enough_waits, estimate, half }
import ./log_rank
import ./tally { Observation }

pub table Verdict | label: Str {
  too_few         | "Too few waits to compare"
  mornings        | "Mornings are quicker"
  afternoons      | "Afternoons are quicker"
  unclear         | "No clear difference"
}

// With no reports at all, there's no verdict.
pub fn compare(morning: Curve, afternoon: Curve) -> Verdict? {
  spec has_enough = morning.count() >= 5 and afternoon.count() >= 5
  claim (result is none) == (morning.count() == 0 and afternoon.count() == 0)
  claim if result is not none { (result == :too_few) == not has_enough }
  claim (result == :mornings) == (has_enough and is_quicker(morning, afternoon))

  if morning.count() == 0 and afternoon.count() == 0 { return none }
  if min(morning.count(), afternoon.count()) < enough_waits { return :too_few }
  if is_quicker(morning, afternoon) { return :mornings }
  if is_quicker(afternoon, morning) { :afternoons } else { :unclear }
}

// Where curves cross, the test alone could favor the one whose typical wait is the longer.
fn is_quicker(one: Curve, other: Curve) -> Bool {
  typical = one.typical else return false
  share = other.shares.get(typical) else return false
  share > half and log_rank.favors(one.tallies, other.tallies)
}

// ## What must hold

// The quicker curve has a typical wait, and the other's is longer, or is never reached although
// someone there waited as long.
pub proof fn agrees_with_typical_waits(mornings: [Observation], afternoons: [Observation]) {
  spec morning = estimate(mornings)
  spec afternoon = estimate(afternoons)
  claim if compare(morning, afternoon) == :mornings { is_shorter(morning, afternoon) }
  claim if compare(morning, afternoon) == :afternoons { is_shorter(afternoon, morning) }
}

spec fn is_shorter(one: Curve, other: Curve) -> Bool {
  one.typical is some(typical) and typical < (other.typical else other.shares.size)
}

pub proof fn swaps_with_its_curves(mornings: [Observation], afternoons: [Observation]) {
  spec morning = estimate(mornings)
  spec afternoon = estimate(afternoons)
  claim compare(afternoon, morning) == swapped(compare(morning, afternoon))
}

spec fn swapped(verdict: Verdict?) -> Verdict? {
  match verdict {
    some(:mornings) => :afternoons
    some(:afternoons) => :mornings
    else => verdict
  }
}

// The lists of waits, and the curves, that tests share.
import ./kaplan_meier { Curve, estimate }
import ./tally { Minutes, Observation }

pub fn curve_of(served: [Minutes], gave_up: [Minutes]) -> Curve {
  estimate(
    served.map(minutes => Observation { minutes, outcome: :served })
      + gave_up.map(minutes => Observation { minutes, outcome: :gave_up })
  )
}

pub fn many(count: Size, minutes: Minutes) -> List<Minutes> { List.filled(count, minutes) }

pub fn each_of(first: Minutes, last: Minutes) -> List<Minutes> {
  List<Minutes>.filled_by(last - first + 1, i => first + i)
}

pub type ShortWait = Int where 0 <= it <= 12

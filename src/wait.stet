// One stay in a line, as it's saved. It doesn't say whose it was.
import ../share/tally { Minutes, Outcome }

// It has a length and not a second time, so that it can't end before it begins.
pub data Wait { counter_id: Text, joined: Moment, minutes: Minutes, outcome: Outcome }

pub fn Wait.left(self) -> Moment { @joined + 1m * @minutes }

// Someone may rejoin a line in the minute that they left it. Two waits of 0 minutes have no time in
// common, so they overlap only by being the same.
pub fn Wait.overlaps(self, other: Wait) -> Bool {
  is_same = @joined == other.joined and @minutes == other.minutes
  @counter_id == other.counter_id
    and (is_same or (@joined < other.left() and other.joined < @left()))
}

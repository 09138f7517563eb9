// Proofs that a visitor learns only the counters, and the lengths and endings in each curve.
// There's one for each query that says `by anyone`, and nothing calls them.
//
// Each asks the same of two States, which may differ in everything else: who reported a wait and in
// which order, its id, its date and clock times, when it was saved, the timers and other people's
// names. That takes `State.counted` at its word, which anonymity.stet doesn't.
import time
import server/backend { Now, User }
import ../share/day_part { DayPart }
import ../share/kaplan_meier
import ../share/period { Period }
import ./account
import ./counters
import ./curves { Picture }
import ./state { State }

pub fn counters_tell_nothing_else(one: State, other: State) -> ProofOnly<Bool> fails nothing {
  proved require identical(one.counters, other.counters)
  claim result

  (first, second) = (answer(() => counters.list(one)), answer(() => counters.list(other)))
  proof_only(identical(first, second))
}

pub fn profile_tells_nothing_else(one: State, other: State, user: User?) -> ProofOnly<Bool>
    fails nothing {
  proved require if user is some(member) { one.names.row(member.id) == other.names.row(member.id) }
  claim result

  (first, second) = (answer(() => account.me(user, one)), answer(() => account.me(user, other)))
  proof_only(identical(first, second))
}

pub fn overview_tells_nothing_else(one: State, other: State) -> ProofOnly<Bool> fails nothing {
  proved require identical(one.counters, other.counters)
  proved require every counter_id: Text { count_alike(one, other, counter_id, none) }
  claim result

  (first, second) = (answer(() => curves.overview(one)), answer(() => curves.overview(other)))
  if first is :replied(these) and second is :replied(those) {
    prove every i in 0..these.size { identical(these[i], those[i]) } by {
      same_picture(these[i], those[i], one, other, none)
    }
  }

  proof_only(identical(first, second))
}

pub fn curve_tells_nothing_else(
  one: State,
  other: State,
  now: Now,
  counter_id: Text,
  period: Period,
) -> ProofOnly<Bool> fails nothing {
  proved require identical(one.counters, other.counters)
  proved require if one.counters.row(counter_id) is some(counter) {
    count_alike(one, other, counter_id, curves.first_day_of(period, counter, now))
  }

  claim result

  first = answer(() => curves.one(one, now, counter_id, period))
  second = answer(() => curves.one(other, now, counter_id, period))
  if first is :replied(this)
      and second is :replied(that)
      and one.counters.get(counter_id) is some(counter) {
    proof same_picture(this, that, one, other, curves.first_day_of(period, counter, now))
  }

  proof_only(identical(first, second))
}

// A refusal could give a secret away too, so it's compared as a reply is.
pub type Answer<T, E> = replied(T) | refused(E)

pub fn answer<T, E>(query: fn() -> T fails E) -> Answer<T, E> {
  :replied(query() catch failure { return :refused(failure) })
}

spec fn count_alike(one: State, other: State, counter_id: Str, first_day: time.Date?) -> Bool {
  every part: DayPart {
    is_permutation(
      one.counted(counter_id, part, first_day),
      other.counted(counter_id, part, first_day),
    )
  }
}

proof fn same_picture(
  this: Picture,
  that: Picture,
  one: State,
  other: State,
  first_day: time.Date?,
) {
  require this.is_true_to(one, first_day) and that.is_true_to(other, first_day)
  require this.counter == that.counter and count_alike(one, other, this.counter.id, first_day)
  claim identical(this, that)

  id = this.counter.id
  kaplan_meier.same_estimate(
    this.morning,
    that.morning,
    one.counted(id, :morning, first_day),
    other.counted(id, :morning, first_day),
  )
  kaplan_meier.same_estimate(
    this.afternoon,
    that.afternoon,
    one.counted(id, :afternoon, first_day),
    other.counted(id, :afternoon, first_day),
  )
}

// The terms in which claims speak of the private tables. They use no index, and none of the tests
// that queries and mutations make, so one slip can't change both. Only proofs can call them.
part of state

// ## Curves

// The length and ending of every saved wait that belongs in a curve.
pub spec fn State.counted(
  self,
  counter_id: Str,
  part: DayPart,
  first_day: time.Date?,
) -> [Observation] {
  counter = @counters.row(counter_id) else return []
  clock = tzdata.load(counter.zone) else return []
  @belonging(counter_id, clock, part, first_day)
    .map(((_, wait)) => Observation { minutes: wait.minutes, outcome: wait.outcome })
}

spec fn State.belonging(
  self,
  counter_id: Str,
  clock: Zone,
  part: DayPart,
  first_day: time.Date?,
) -> [(Text, Wait)] {
  @waits.entries()
    .filter(((_, wait)) => wait.counter_id == counter_id)
    .filter(((_, wait)) => belongs(clock.to_local(wait.joined), part, first_day))
}

spec fn belongs(joined: zone.LocalTime, part: DayPart, first_day: time.Date?) -> Bool {
  is_too_old = first_day is some(first) and joined.date < first
  not is_too_old and (joined.time.hour < 12) == (part is :morning)
}

// This shows that an index finds each of its rows just once.
proof fn same_rows(found: [(Text, Wait)], rows: [(Text, Wait)]) {
  require found.all_distinct(row => row.0) and rows.all_distinct(row => row.0)
  require every row in found { rows.has(row) }
  require every row in rows { found.has(row) }
  claim is_permutation(found, rows)
}

// ## Overlaps

// No two waits have a member in one line at the same moment, or are copies of each other.
spec fn State.counts_nobody_twice(self) -> Bool {
  every id: Text {
    every other_id: Text {
      if id != other_id
          and @reporters.row(id) is some(member_id)
          and @reporters.row(other_id) == member_id
          and @waits.row(id) is some(one)
          and @waits.row(other_id) is some(other) {
        not count_twice(one, other)
      }
    }
  }
}

spec fn count_twice(one: Wait, other: Wait) -> Bool {
  is_copy = one.joined == other.joined and one.minutes == other.minutes
  one.counter_id == other.counter_id
    and (is_copy or any moment: Moment { is_in_line(one, moment) and is_in_line(other, moment) })
}

spec fn is_in_line(wait: Wait, moment: Moment) -> Bool {
  wait.joined <= moment < wait.joined + 1m * wait.minutes
}

// Whether `wait` is clear of all the member's waits, apart from the one that it would replace.
pub spec fn State.has_room_for(self, member_id: Str, wait: Wait, replaced_id: Str?) -> Bool {
  every id: Text {
    if replaced_id != id and @reporters.row(id) == member_id and @waits.row(id) is some(other) {
      not clash(wait, other)
    }
  }
}

// ## The daily limit

pub spec fn State.is_at_limit(self, tx: saved_state.Tx) -> Bool {
  tx.role < Role.coordinator.rank() and @recent_ids(tx.user_id, tx.now).size >= 20
}

// The member's waits that were first saved less than 24 hours ago.
spec fn State.recent_ids(self, member_id: Str, now: Moment) -> [Text] {
  @reporters.contents().keys().filter(id => {
    @reporters.row(id) == member_id and @first_saved.row(id) is some(saved) and now - saved < 24h
  })
}

// This shows that two ways of listing some waits give the same count.
proof fn same_ids(these: [Text], those: [Text]) {
  require these.all_distinct(id => id) and those.all_distinct(id => id)
  require every id in these { those.has(id) }
  require every id in those { these.has(id) }
  claim is_permutation(these, those)
}

// ## A member's rows

pub spec fn State.wait_of(self, member_id: Str, id: Str) -> Wait? {
  if @reporters.row(id) == member_id { @waits.row(id) } else { none }
}

pub spec fn State.timer_of(self, member_id: Str) -> Timer? { @timers.row(member_id) }

pub spec fn State.deletion_of(self, member_id: Str) -> Deletion? { @deletions.row(member_id) }

pub spec fn State.first_saved_at(self, id: Str) -> Moment? { @first_saved.row(id) }

pub spec fn State.is_open(self, counter_id: Str) -> Bool {
  @counters.row(counter_id)?.is_retired == false
}

// The member has this one new wait, and no other wait has changed.
pub spec fn State.has_gained(self, before: State, member_id: Str, wait: Wait) -> Bool {
  any id: Text {
    before.waits.row(id) is none
      and @wait_of(member_id, id) == wait
      and @keeps_other_waits(before, id)
  }
}

pub spec fn State.keeps_other_waits(self, before: State, id: Str) -> Bool {
  @waits.differs_only_at(before.waits, id) and @reporters.differs_only_at(before.reporters, id)
}

pub spec fn State.keeps_all_waits(self, before: State) -> Bool {
  identical(@waits, before.waits) and identical(@reporters, before.reporters)
}

pub spec fn State.keeps_all_timers(self, before: State) -> Bool {
  identical(@timers, before.timers)
}

pub spec fn State.keeps_other_deletions(self, before: State, member_id: Str) -> Bool {
  @deletions.differs_only_at(before.deletions, member_id)
}

pub spec fn State.keeps_all_deletions(self, before: State) -> Bool {
  identical(@deletions, before.deletions)
}

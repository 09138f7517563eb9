// Who may see and do what. The tables about waits are private to State, so queries and mutations
// can only reach them through these functions and those in deletions.stet.
part of state

// ## Counters
// Anyone may see every counter, even a visitor.

pub fn State.all_counters(self) -> List<(Text, Counter)> { @counters.all().to_list() }

pub fn State.counter(self, id: Str) -> Counter {
  @counters.get(id) else fail calls.not_found("There's no such counter.")
}

pub fn State.has_waits(self, counter_id: Str) -> Bool {
  @waits.count_by(it => it.counter, counter_id) > 0
}

fn Counter.check_takes_waits(self) {
  if @is_retired {
    fail calls.invalid("That counter has been retired, so it takes no new waits.")
  }
}

// ## Everyone's waits

// This is all that leaves this module about other people's waits: how long each was, and how it
// ended. It takes a day and not a moment. If a period slid by the minute, someone could learn when
// a wait began by watching for it to drop out.
pub fn State.observations(
  self,
  counter_id: Str,
  part: DayPart,
  first_day: time.Date?,
) -> List<Observation> {
  claim if succeeds {
    is_permutation(result, @counted(counter_id, part, first_day))
  }

  @picked(counter_id, @counter(counter_id).clock(), part, first_day)
    .map(((_, wait)) => Observation { minutes: wait.minutes, outcome: wait.outcome })
}

fn State.picked(
  self,
  counter_id: Str,
  clock: Zone,
  part: DayPart,
  first_day: time.Date?,
) -> List<(Text, Wait)> {
  claim is_permutation(result, @belonging(counter_id, clock, part, first_day))

  found = @waits_at(counter_id)
  found.filter(((_, wait)) => is_picked(clock.to_local(wait.joined), part, first_day))
}

fn is_picked(joined: zone.LocalTime, part: DayPart, first_day: time.Date?) -> Bool {
  claim result == belongs(joined, part, first_day)

  DayPart.at(joined.time) == part and (first_day is not some(first) or joined.date >= first)
}

fn State.waits_at(self, counter_id: Str) -> List<(Text, Wait)> {
  spec rows = @waits.entries().filter(((_, wait)) => wait.counter_id == counter_id)
  claim is_permutation(result, rows)

  found = @waits.all_with_key(it => it.counter, counter_id).to_list()
  proof same_rows(found, rows)
  found
}

// ## A member's own waits

pub fn State.own_waits(self, user: User) -> List<(Text, Wait)> { @waits_of(user.id) }

// Someone else's wait gets the same refusal as one that doesn't exist.
pub fn State.own_wait(self, tx: saved_state.Tx, id: Str) -> Wait {
  claim succeeds == (@reporters.get(id) == tx.user_id and @waits.has(id))

  if @reporters.get(id) == tx.user_id and @waits.get(id) is some(wait) { return wait }
  fail calls.not_found("That wait isn't among yours. You may have deleted it.")
}

pub fn State.add_wait(edit self, edit tx: saved_state.Tx, wait: Wait) {
  id = tx.new_id()
  @insert_wait(tx, id, wait, tx.now)
}

// A member gains a wait only here, whether it's reported, timed or brought back.
fn State.insert_wait(edit self, tx: saved_state.Tx, id: Str, wait: Wait, first_saved: Moment?) {
  claim succeeds
    == ((old self).is_open(wait.counter_id)
      and (old self).has_room_for(tx.user_id, wait, id)
      and not (old self).is_at_limit(tx))

  spec counted = @recent_ids(tx.user_id, tx.now)
  @counter(wait.counter_id).check_takes_waits()
  @check_no_overlap(tx.user_id, id, wait)
  @check_under_limit(tx)
  @waits.insert(id, wait)
  @reporters.insert(id, tx.user_id)
  if first_saved is some(saved) { @first_saved.put(id, saved) } else { @first_saved.remove(id) }
  spec is_recent = first_saved is some(saved) and tx.now - saved < 24h
  proof same_ids(@recent_ids(tx.user_id, tx.now), if is_recent { counted + [id] } else { counted })
}

pub fn State.correct_wait(edit self, tx: saved_state.Tx, id: Str, wait: Wait) {
  if @own_wait(tx, id).counter_id != wait.counter_id {
    @counter(wait.counter_id).check_takes_waits()
  }

  @check_no_overlap(tx.user_id, id, wait)
  @waits.put(id, wait)
}

fn State.check_no_overlap(self, member_id: Str, id: Str, wait: Wait) {
  claim succeeds == @has_room_for(member_id, wait, id)

  if @overlaps_another(member_id, id, wait) {
    fail calls.invalid("You've already reported a wait at this counter during that time.")
  }
}

fn State.waits_of(self, member_id: Str) -> List<(Text, Wait)> {
  claim every (id, wait) in result { @reporters.row(id) == member_id and @waits.row(id) == wait }
  claim every id: Text {
    if @reporters.row(id) == member_id and @waits.row(id) is some(wait) { result.has((id, wait)) }
  }

  @waits.get_all(@reporters.all_with_key(it => it.member, member_id).keys())
}

fn State.overlaps_another(self, member_id: Str, id: Str, wait: Wait) -> Bool {
  @waits_of(member_id).any(((other_id, other)) => other_id != id and wait.overlaps(other))
}

// ## A member's own timer

pub fn State.own_timer(self, user: User) -> Timer? { @timers.get(user.id) }

// It starts on the minute, so it gives the same wait as reading the clock twice would.
pub fn State.start_timer(edit self, tx: saved_state.Tx, counter_id: Str) {
  @counter(counter_id).check_takes_waits()
  @check_under_limit(tx)
  @timers.put(tx.user_id, Timer { counter_id, joined: tx.now.round_down(1m) })
}

pub fn State.stop_timer(edit self, tx: saved_state.Tx) { @timers.remove(tx.user_id) }

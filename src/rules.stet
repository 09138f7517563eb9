// What `State.rules` asks of every change, by subject. These rules are here to catch a slip in a
// mutation, so they have their own figures, and don't use the mutations' constants.
part of state

// ## People

fn people_rules(before: State, after: State, edit tx: saved_state.Tx) {
  State { names, inviters, .. } = after
  is_coordinator = tx.role >= Role.coordinator.rank()

  only_own_name = names.all_changes(before.names, (member_id, _, _) => member_id == tx.user_id)
  tx.guard_rule("only a coordinator can set someone else's name", only_own_name or is_coordinator)

  only_own_invitations = inviters.all_changes(before.inviters, (_, _, inviter) => {
    is_coordinator and (inviter is none or inviter == tx.user_id)
  })

  tx.guard_rule("an invitation belongs to the coordinator who sent it", only_own_invitations)
}

// ## Counters

fn counter_rules(before: State, after: State, edit tx: saved_state.Tx) {
  State { counters, waits, .. } = after
  is_coordinator = tx.role >= Role.coordinator.rank()

  may_change_counters = counters.all_changes(before.counters, (_, _, _) => is_coordinator)
  kept_coordinators =
    tx.keeps_rule("only a coordinator can list or change a counter", may_change_counters)
  proved require kept_coordinators

  counters_stay = counters.all_changes(before.counters, (_, _, counter) => counter is not none)
  kept_counters = tx.keeps_rule("a counter is never removed", counters_stay)
  proved require kept_counters

  // With any other, every query that reads the counter's clock would panic.
  zones_exist = counters.all_new_values(
    before.counters,
    counter => counter.zone,
    name => tzdata.load(name) is not none,
  )
  kept_known_zones = tx.keeps_rule("a counter's time zone is a known one", zones_exist)
  proved require kept_known_zones

  // A counter that was given another by an earlier release keeps it.
  are_offered = counters.all_new_values(before.counters, counter => counter.zone, is_offered_zone)
  kept_offered = tx.keeps_rule("a counter is only given a time zone that's offered", are_offered)
  proved require kept_offered

  zones_stay = counters.all_changes(before.counters, (id, was, counter) => {
    was is none or was?.zone == counter?.zone or waits.count_by(it => it.counter, id) == 0
  })

  kept_zones = tx.keeps_rule("a counter that has waits keeps its time zone", zones_stay)
  proved require kept_zones
}

// ## Waits

fn wait_rules(before: State, after: State, edit tx: saved_state.Tx) {
  State { waits, reporters, .. } = after

  only_own_waits = waits.all_changes(before.waits, (id, was, _) => {
    was is none or before.reporters.get(id) == tx.user_id
  })

  kept_own_waits = tx.keeps_rule("only its reporter can correct or delete a wait", only_own_waits)
  proved require kept_own_waits

  in_own_name = reporters.all_old_rows(before.reporters, member => member == tx.user_id)
    and reporters.all_new_values(
      before.reporters,
      member => copy member,
      member => member == tx.user_id,
    )
  kept_own_name = tx.keeps_rule("nobody reports in someone else's name", in_own_name)
  proved require kept_own_name

  have_ended = waits.all_new_values(
    before.waits,
    wait => wait.joined + 1m * wait.minutes,
    left => left <= tx.now,
  )
  kept_ended = tx.keeps_rule("a wait has ended by the time that it's reported", have_ended)
  proved require kept_ended

  are_taken =
    waits.all_new_values(before.waits, wait => wait.counter_id, id => after.takes_waits(id))
  kept_taken = tx.keeps_rule("a new wait's counter is listed, and isn't retired", are_taken)
  proved require kept_taken

  // This shares no code with the mutations' test, so that one slip can't turn off both.
  are_apart = waits.all_changes(before.waits, (id, _, saved) => {
    (some(wait), some(member_id)) = (saved, reporters.get(id)) else return true
    not after.has_clash(member_id, id, wait)
  })

  kept_apart = tx.keeps_rule("a member's waits at one counter never overlap", are_apart)
  proved require kept_apart
}

fn State.takes_waits(self, counter_id: Str) -> Bool {
  @counters.get(counter_id) is some(counter) and not counter.is_retired
}

// Don't merge these two with `overlaps_another` and `Wait.overlaps`, which they're here to check.
fn State.has_clash(self, member_id: Str, id: Str, wait: Wait) -> Bool {
  claim result != @has_room_for(member_id, wait, id)

  theirs = @waits.get_all(@reporters.all_with_key(it => it.member, member_id).keys())
  theirs.any(((other_id, other)) => other_id != id and clash(wait, other))
}

fn clash(one: Wait, other: Wait) -> Bool {
  if one.counter_id != other.counter_id { return false }
  if one.joined < other.joined { return other.joined < one.joined + 1m * one.minutes }
  if other.joined < one.joined { return one.joined < other.joined + 1m * other.minutes }
  one.minutes == other.minutes or one.joined < one.joined + 1m * min(one.minutes, other.minutes)
}

// ## The daily limit

fn daily_limit_rules(before: State, after: State, edit tx: saved_state.Tx) {
  State { waits, first_saved, .. } = after
  is_coordinator = tx.role >= Role.coordinator.rank()

  by_wait = waits.all_changes(before.waits, (id, _, _) => {
    has_right_first_saved(before, after, id, tx.now)
  })

  by_time = first_saved.all_changes(before.first_saved, (id, _, _) => {
    has_right_first_saved(before, after, id, tx.now)
  })

  kept_dated = tx.keeps_rule("a wait has the time that it was first saved", by_wait and by_time)
  proved require kept_dated

  within_limit = waits.all_changes(before.waits, (_, was, _) => {
    was is not none
      or is_coordinator
      or (before.saved_in_last_day(tx.user_id, tx.now) < 20
        and after.saved_in_last_day(tx.user_id, tx.now) <= 20)
  })

  kept_limit = tx.keeps_rule("a member never gains a 21st wait in 24 hours", within_limit)
  proved require kept_limit
}

// A new wait is first saved now, unless it's been brought back. That time then stays until the wait
// is deleted, and goes with it.
fn has_right_first_saved(before: State, after: State, id: Str, now: Moment) -> Bool {
  saved = after.first_saved.get(id)
  match (before.waits.has(id), after.waits.has(id)) {
    (false, true) => saved == now or is_back_as_deleted(before, after, id, now)
    (true, true) => saved == before.first_saved.get(id)
    (_, false) => saved is none
  }
}

// Don't merge this with `count_recent`, which it's here to check.
fn State.saved_in_last_day(self, member_id: Str, now: Moment) -> Int {
  claim result == @recent_ids(member_id, now).size

  found = @reporters
    .all_with_key(it => it.member, member_id)
    .keys()
    .filter(id => @first_saved.get(id) is some(saved) and now - saved < 24h)
  proof same_ids(found, @recent_ids(member_id, now))
  found.size
}

// ## Timers

fn timer_rules(before: State, after: State, edit tx: saved_state.Tx) {
  only_own_timer =
    after.timers.all_changes(before.timers, (member_id, _, _) => member_id == tx.user_id)
  kept_own_timer = tx.keeps_rule("only its member can start or stop a timer", only_own_timer)
  proved require kept_own_timer
}

// ## Deletions

fn deletion_rules(before: State, after: State, edit tx: saved_state.Tx) {
  State { deletions, .. } = after

  // The job that forgets a deletion has no caller.
  only_own_deletion = deletions.all_changes(before.deletions, (member_id, was, deletion) => {
    member_id == tx.user_id or (deletion is none and was is some(last) and last.expires <= tx.now)
  })

  kept_own_deletion =
    tx.keeps_rule("only its member can touch a deletion until it expires", only_own_deletion)
  proved require kept_own_deletion

  are_faithful = deletions.all_changes(before.deletions, (member_id, _, saved) => {
    saved is not some(deletion) or holds_removed_wait(before, after, member_id, deletion, tx.now)
  })

  kept_faithful = tx.keeps_rule("a deletion holds the member's wait just as it was", are_faithful)
  proved require kept_faithful

  come_back = deletions.all_changes(before.deletions, (_, was, deletion) => {
    (some(last), none) = (was, deletion) else return true
    last.expires <= tx.now or is_back_as_deleted(before, after, last.wait_id, tx.now)
  })

  kept_come_back = tx.keeps_rule("an undo puts back just the wait that was deleted", come_back)
  proved require kept_come_back
}

// The member's wait has just been removed, and the deletion has it as it was, for 10 minutes.
fn holds_removed_wait(
  before: State,
  after: State,
  member_id: Str,
  deletion: Deletion,
  now: Moment,
) -> Bool {
  Deletion { wait_id, wait, first_saved, zone, expires } = deletion
  before.reporters.get(wait_id) == member_id
    and before.waits.get(wait_id) == wait
    and before.first_saved.get(wait_id) == first_saved
    and before.counters.get(wait.counter_id)?.zone == zone
    and expires == now + 10m
    and not after.waits.has(wait_id)
}

// The wait is back as it was, in time, and its deletion has been used up.
fn is_back_as_deleted(before: State, after: State, id: Str, now: Moment) -> Bool {
  member_id = after.reporters.get(id) else return false
  Deletion { wait_id, wait, first_saved, zone, expires } =
    before.deletions.get(member_id) else return false
  wait_id == id
    and after.waits.get(id) == wait
    and after.first_saved.get(id) == first_saved
    and after.counters.get(wait.counter_id)?.zone == zone
    and now < expires
    and not after.deletions.has(member_id)
}

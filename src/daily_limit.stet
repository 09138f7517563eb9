// The limit on how many waits a member may add in 24 hours.
part of state

const max_recent_waits = 20
const recent_period = 24h

// Coordinators and admins have no limit, so that they can type in a notebook of old waits.
fn State.check_under_limit(self, tx: saved_state.Tx) {
  claim fails == @is_at_limit(tx)

  if tx.role < Role.coordinator.rank() and @count_recent(tx.user_id, tx.now) >= max_recent_waits {
    hours = recent_period / 1h
    fail calls.invalid("You've added {max_recent_waits} waits in {hours} hours. Try again later.")
  }
}

fn State.count_recent(self, member_id: Str, now: Moment) -> Int {
  claim result == @recent_ids(member_id, now).size

  found = @reporters
    .all_with_key(it => it.member, member_id)
    .keys()
    .filter(id => @first_saved.get(id) is some(saved) and now - saved < recent_period)
  proof same_ids(found, @recent_ids(member_id, now))
  found.size
}

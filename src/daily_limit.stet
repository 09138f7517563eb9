// The limit on how many waits a member may add in 24 hours.
part of state

fn State.count_recent(self, member_id: Str, now: Moment) -> Int {
  claim result == @recent_ids(member_id, now).size

  found = @reporters
    .all_with_key(it => it.member, member_id)
    .keys()
    .filter(id => @first_saved.get(id) is some(saved) and now - saved < 24h)
  proof same_ids(found, @recent_ids(member_id, now))
  found.size
}

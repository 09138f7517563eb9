// Who may see and do what. The tables about waits are private to State, so queries and mutations
// can only reach them through these functions.
part of state

// ## Counters
// Anyone may see every counter, even a visitor.

pub fn State.all_counters(self) -> List<(Text, Counter)> { @counters.all().to_list() }

pub fn State.counter(self, id: Str) -> Counter {
  @counters.get(id) else fail calls.not_found("There's no such counter.")
}

pub fn State.has_waits(self, counter_id: Str) -> Bool {
  @waits.count_by(it => it.counter, counter_id) > 0
}

fn State.takes_waits(self, counter_id: Str) -> Bool {
  @counters.get(counter_id) is some(counter) and not counter.is_retired
}

// ## A member's own waits

fn State.waits_of(self, member_id: Str) -> List<(Text, Wait)> {
  @waits.get_all(@reporters.all_with_key(it => it.member, member_id).keys())
}

fn State.overlaps_another(self, member_id: Str, id: Str, wait: Wait) -> Bool {
  @waits_of(member_id).any(((other_id, other)) => other_id != id and wait.overlaps(other))
}

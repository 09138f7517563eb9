// These tests break each rule in `State.rules` on purpose. The mutations never do, so nothing else
// would notice if a rule were weakened or removed.

const post_office = Counter { name: "Post office", address: "", hours: "", zone: "UTC" }

fn sample_state() -> State {
  var sample = State {}
  sample.counters.insert("post", post_office)
  sample
}

// Makes an edit to the sample as `user_id`, and returns the name of the rule that it breaks.
fn broken_rule(user_id: Str, role: Role, make_edit: fn(edit State)) -> Text? {
  before = sample_state()
  var after = copy before, tx = saved_state.fake_tx(user_id, Moment.epoch(), role.rank())
  make_edit(edit after)
  saved_state.run_rules(before, after, edit tx)
  tx.broken_rule.map(rule => "{rule.text()}")
}

test "only a coordinator can set someone else's name" {
  expect broken_rule("ann", :member, db => db.names.put("ann", "Ann")) is none
  expect broken_rule("bo", :coordinator, db => db.names.put("ann", "Ann")) is none
  expect broken_rule("bo", :member, db => db.names.put("ann", "Ann"))
    == "only a coordinator can set someone else's name"
}

test "only a coordinator can list or change a counter" {
  (id, bank) = (each("post", "new"), Counter { ..post_office, name: "Bank" })
  expect broken_rule("cy", :coordinator, db => db.counters.put(id, bank)) is none
  expect broken_rule("bo", :member, db => db.counters.put(id, bank))
    == "only a coordinator can list or change a counter"
}

test "a counter is never removed" {
  expect broken_rule("cy", :admin, db => db.counters.remove("post")) == "a counter is never removed"
}

// These tests break each rule in rules.stet on purpose. The mutations never do, so nothing else
// would notice if a rule were weakened or removed.
import ../share/tally { Minutes }

const post_office = Counter { name: "Post office", address: "", hours: "", zone: "UTC" }

const noon = Moment.epoch() + 12h
const anns_wait = Wait { counter_id: "post", joined: noon - 3h, minutes: 20, outcome: :gave_up }
const just_ended = Wait { counter_id: "post", joined: noon - 5m, minutes: 5, outcome: :served }

fn report(edit db: State, member_id: Str, id: Str, wait: Wait) {
  if not db.waits.has(id) { db.first_saved.put(id, noon) }
  db.waits.put(id, wait)
  db.reporters.put(id, member_id)
}

fn delete(edit db: State, id: Str) {
  db.waits.remove(id)
  db.reporters.remove(id)
  db.first_saved.remove(id)
}

fn sample_state() -> State {
  var sample = State {}
  sample.counters.insert("post", post_office)
  sample.counters.insert("old", Counter { ..post_office, is_retired: true })
  report(edit sample, "ann", "1", anns_wait)
  sample
}

pub fn empty_state() -> State { State {} }

// A State in which Ann has one wait, whose id is "1".
pub fn with_one_wait(wait: Wait, zone_name: Str) -> State {
  var db = State {}
  db.counters.insert(wait.counter_id, Counter { ..post_office, zone: zone_name })
  report(edit db, "ann", "1", wait)
  db
}

// Makes an edit to the sample as `user_id`, and returns the name of the rule that it breaks.
fn broken_rule(user_id: Str, role: Role, make_edit: fn(edit State)) -> Text? {
  broken_from(sample_state(), saved_state.fake_tx(user_id, noon, role.rank()), make_edit)
}

fn broken_from(before: State, take tx: saved_state.Tx, make_edit: fn(edit State)) -> Text? {
  var after = copy before
  make_edit(edit after)
  saved_state.run_rules(before, after, edit tx)
  tx.broken_rule.map(rule => "{rule.text()}")
}

test "only a coordinator can set someone else's name" {
  expect broken_rule("ann", :member, db => db.names.put("ann", "Ann")) is none
  expect broken_rule("bo", :coordinator, db => db.names.put("ann", "Ann")) is none
  expect broken_rule("bo", :member, db => db.names.put("ann", "Ann"))
    == "only a coordinator can set someone else's name"
}

test "an invitation belongs to the coordinator who sent it" {
  expect broken_rule("bo", :coordinator, db => db.inviters.put("cy", "bo")) is none
  (user_id, role) = each(("ann", Role.admin), ("bo", Role.member))
  expect broken_rule(user_id, role, db => db.inviters.put("cy", "bo"))
    == "an invitation belongs to the coordinator who sent it"
}

test "only a coordinator can list or change a counter" {
  (id, bank) = (each("post", "new"), Counter { ..post_office, name: "Bank" })
  expect broken_rule("cy", :coordinator, db => db.counters.put(id, bank)) is none
  expect broken_rule("bo", :member, db => db.counters.put(id, bank))
    == "only a coordinator can list or change a counter"
}

test "a counter is never removed" {
  expect broken_rule("cy", :admin, db => db.counters.remove("post")) == "a counter is never removed"
}

test "a counter's time zone is a known one" {
  lost = Counter { ..post_office, zone: "Atlantis" }
  expect broken_rule("cy", :admin, db => db.counters.put(each("old", "new"), lost))
    == "a counter's time zone is a known one"
}

test "a counter is only given a time zone that's offered" {
  fixed = Counter { ..post_office, zone: each("EST", "Etc/GMT+5") }
  expect broken_rule("cy", :admin, db => db.counters.put(each("old", "new"), fixed))
    == "a counter is only given a time zone that's offered"
}

test "a counter that has waits keeps its time zone" {
  moved = Counter { ..post_office, zone: "Asia/Tokyo" }
  expect broken_rule("cy", :admin, db => db.counters.put("old", moved)) is none
  expect broken_rule("cy", :admin, db => db.counters.put("post", moved))
    == "a counter that has waits keeps its time zone"
}

test "only its reporter can correct or delete a wait" {
  (role, served) = (each(Role.member, Role.admin), Wait { ..anns_wait, outcome: :served })
  rule = "only its reporter can correct or delete a wait"
  expect broken_rule("ann", role, db => db.waits.put("1", served)) is none
  expect broken_rule("ann", role, db => delete(edit db, "1")) is none
  expect broken_rule("bo", role, db => db.waits.put("1", served)) == rule
  expect broken_rule("bo", role, db => delete(edit db, "1")) == rule
}

test "nobody reports in someone else's name, or takes over their wait" {
  rule = "nobody reports in someone else's name"
  expect broken_rule("bo", :admin, db => report(edit db, "ann", "2", just_ended)) == rule
  expect broken_rule(each("ann", "bo"), :admin, db => db.reporters.put("1", "bo")) == rule
}

test "a wait has ended by the time that it's reported" {
  unfinished = Wait { ..just_ended, minutes: 6 }
  expect broken_rule("ann", :member, db => report(edit db, "ann", "2", just_ended)) is none
  expect broken_rule("ann", :member, db => report(edit db, "ann", each("1", "2"), unfinished))
    == "a wait has ended by the time that it's reported"
}

test "a new wait's counter is listed, and isn't retired" {
  elsewhere = Wait { ..just_ended, counter_id: each("old", "missing") }
  expect broken_rule("ann", :member, db => report(edit db, "ann", each("1", "2"), elsewhere))
    == "a new wait's counter is listed, and isn't retired"
}

// Ann's wait, moved by some minutes and given another length.
fn shifted(offset: Int, minutes: Minutes) -> Wait {
  Wait { ..anns_wait, joined: anns_wait.joined + 1m * offset, minutes }
}

test "a member's waits at one counter never overlap" {
  other =
    each(anns_wait, shifted(-5, 6), shifted(19, 30), shifted(-5, 60), shifted(0, 1), shifted(10, 0))
  expect broken_rule("bo", :member, db => report(edit db, "bo", "2", other)) is none
  expect broken_rule("ann", :member, db => report(edit db, "ann", "1", other)) is none
  expect broken_rule("ann", :member, db => report(edit db, "ann", "2", other))
    == "a member's waits at one counter never overlap"
}

test "a member's waits may touch, but one of 0 minutes can't be saved twice" {
  other = each(shifted(-5, 5), shifted(20, 5), shifted(0, 0), shifted(20, 0))
  expect broken_rule("ann", :member, db => report(edit db, "ann", "2", other)) is none
  twice = broken_rule("ann", :member, db => {
    for id in ["2", "3"] { report(edit db, "ann", id, other) }
  })

  expect twice == "a member's waits at one counter never overlap"
}

test "a wait and its reporter are saved and deleted together" {
  rule = "a wait and its reporter are saved and deleted together"
  saved_alone = broken_rule("ann", :member, db => {
    db.waits.put("2", just_ended)
    db.first_saved.put("2", noon)
  })

  deleted_alone = broken_rule("ann", :member, db => {
    db.waits.remove("1")
    db.first_saved.remove("1")
  })

  expect saved_alone == rule and deleted_alone == rule
  expect broken_rule("ann", :member, db => db.reporters.remove("1")) == rule
}

test "a wait has the time that it was first saved" {
  rule = "a wait has the time that it was first saved"
  expect broken_rule("ann", :admin, db => db.first_saved.remove("1")) == rule
  expect broken_rule("ann", :admin, db => db.first_saved.put(each("1", "2"), noon - 24h)) == rule
  backdated = broken_rule("ann", :admin, db => {
    report(edit db, "ann", "2", just_ended)
    if each(true, false) { db.first_saved.put("2", noon - 1ms) } else { db.first_saved.remove("2") }
  })

  expect backdated == rule
}

// Ann has one wait already.
fn report_more(edit db: State, member_id: Str, count: Int) {
  for i in 1..=count { report(edit db, member_id, "more-{i}", shifted(-i, 1)) }
}

test "a member never gains a 21st wait in 24 hours" {
  expect broken_rule("ann", :member, db => report_more(edit db, "ann", 19)) is none
  expect broken_rule("bo", :member, db => report_more(edit db, "bo", 20)) is none
  expect broken_rule("ann", each(:coordinator, :admin), db => report_more(edit db, "ann", 20))
    is none
  expect broken_rule("ann", :member, db => report_more(edit db, "ann", 20))
    == "a member never gains a 21st wait in 24 hours"
}

test "only its member can start or stop a timer" {
  timer = Timer { counter_id: "post", joined: noon }
  expect broken_rule("ann", :member, db => db.timers.put("ann", timer)) is none
  expect broken_rule("bo", :admin, db => db.timers.put("ann", timer))
    == "only its member can start or stop a timer"
}

const anns_deletion = Deletion {
  wait_id: "1",
  wait: anns_wait,
  first_saved: noon,
  zone: "UTC",
  expires: noon + 10m,
}

fn delete_and_keep(edit db: State, member_id: Str, deletion: Deletion) {
  delete(edit db, "1")
  db.deletions.put(member_id, deletion)
}

test "a deletion holds the member's wait just as it was" {
  rule = "a deletion holds the member's wait just as it was"
  altered = each(
    Deletion { ..anns_deletion, wait_id: "2" },
    Deletion { ..anns_deletion, wait: Wait { ..anns_wait, outcome: :served } },
    Deletion { ..anns_deletion, first_saved: none },
    Deletion { ..anns_deletion, zone: "Asia/Tokyo" },
    Deletion { ..anns_deletion, expires: noon + 11m },
  )
  expect broken_rule("ann", :member, db => delete_and_keep(edit db, "ann", anns_deletion)) is none
  expect broken_rule("ann", :member, db => delete_and_keep(edit db, "ann", altered)) == rule
  expect broken_rule("ann", :member, db => db.deletions.put("ann", anns_deletion)) == rule
}

// The same as `broken_rule`, some time after Ann deleted her wait.
fn broken_after_deletion(user_id: Str, later: Duration, make_edit: fn(edit State)) -> Text? {
  var before = sample_state()
  delete_and_keep(edit before, "ann", anns_deletion)
  broken_from(before, saved_state.fake_tx(user_id, noon + later, Role.admin.rank()), make_edit)
}

test "only its member can touch a deletion until it expires" {
  rule = "only its member can touch a deletion until it expires"
  other = each("bo", "")
  expect broken_after_deletion(other, 10m, db => db.deletions.remove("ann")) is none
  expect broken_after_deletion(other, 10m - 1ms, db => db.deletions.remove("ann")) == rule
  expect broken_rule("ann", :admin, db => delete_and_keep(edit db, "bo", anns_deletion)) == rule
}

fn put_back(edit db: State, wait: Wait) {
  report(edit db, "ann", "1", wait)
  db.deletions.remove("ann")
}

test "an undo puts back just the wait that was deleted" {
  rule = "an undo puts back just the wait that was deleted"
  altered = each(Wait { ..anns_wait, outcome: :served }, shifted(60, 20), shifted(0, 21))
  expect broken_after_deletion("ann", 10m - 1ms, db => put_back(edit db, anns_wait)) is none
  expect broken_after_deletion("ann", 0s, db => put_back(edit db, altered)) == rule
  expect broken_after_deletion("ann", 1m, db => db.deletions.remove("ann")) == rule
  redated = broken_after_deletion("ann", 1m, db => {
    put_back(edit db, anns_wait)
    db.first_saved.put("1", noon + 1m)
  })

  expect redated == rule
}

test "a wait only keeps its old date if it comes back to its member, in time, and once" {
  rule = "a wait has the time that it was first saved"
  expect broken_after_deletion("ann", 10m, db => put_back(edit db, anns_wait)) == rule
  expect broken_after_deletion("ann", 1m, db => report(edit db, "ann", "1", anns_wait)) == rule
  expect broken_after_deletion("bo", 1m, db => report(edit db, "bo", "1", anns_wait)) == rule
}

test "a member at the limit doesn't even gain a wait that's too old to count" {
  var before = sample_state()
  delete_and_keep(edit before, "ann", Deletion { ..anns_deletion, first_saved: none })
  count = each(19, 20)
  report_more(edit before, "ann", count)
  broken = broken_from(before, saved_state.fake_tx("ann", noon), db => {
    put_back(edit db, anns_wait)
    db.first_saved.remove("1")
  })

  expect broken == if count == 20 { "a member never gains a 21st wait in 24 hours" } else { none }
}

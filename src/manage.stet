// What a coordinator does to the list of counters.
import calls { Edit, Seen }
import tzdata
import unicode
import server/backend { Staff, Tx }
import ../share/visible
import ./counters { Counter, Details }
import ./state { State }

export query zone_names(_: Staff) -> List<Text> { tzdata.names().filter(state.is_offered_zone) }

export mutation add(_: Staff, edit db: State, edit tx: Tx, details: Details) -> Text {
  id = tx.new_id()
  save(edit db, id, details, false)
  id
}

export mutation update(_: Staff, edit db: State, id: Text, change: Edit<Details>) -> Details {
  saved = Counter(id, db.counter(id))
  details = change.over(saved.details)
  save(edit db, id, details, saved.is_retired)
  details
}

export mutation set_retired(_: Staff, edit db: State, seen: Seen<Counter>, is_retired: Bool) {
  id = seen.value.id
  saved = db.counter(id)
  seen.check_unchanged(Counter(id, saved))
  db.counters.put(id, state.Counter { ..saved, is_retired })
}

fn save(edit db: State, id: Str, details: Details, is_retired: Bool) {
  Details { name, address, hours, zone } = details
  check_name(db, id, name)
  match db.counters.get(id) {
    none => check_zone_is_offered(zone)
    some(saved) => check_zone_change(db, id, saved.zone, zone)
  }

  db.counters.put(id, state.Counter { name, address, hours, zone, is_retired })
}

// Members pick a counter by its name, so two with one name would split their reports.
fn check_name(db: State, id: Str, name: Str) {
  key = name_key(name)
  if key.is_empty() { fail calls.invalid("Enter a name.", field: "name") }
  for (other_id, other) in db.all_counters() {
    if other_id != id and name_key(other.name) == key {
      fail calls.invalid("Another counter already has that name.", field: "name")
    }
  }
}

// Two names have the same key if they differ only in case, spacing or invisible characters.
fn name_key(name: Str) -> Text { unicode.name_key(visible.text(name)) }

fn check_zone_is_offered(zone: Str) {
  if tzdata.load(zone) is none or not state.is_offered_zone(zone) {
    fail calls.invalid("Choose a time zone from the list.", field: "zone")
  }
}

fn check_zone_change(db: State, id: Str, saved_zone: Str, zone: Str) {
  if zone == saved_zone { return }  // It may be one that's no longer offered.
  check_zone_is_offered(zone)
  if db.has_waits(id) {
    fail calls.invalid("This counter has waits, so its time zone can't change.", field: "zone")
  }
}

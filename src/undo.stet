// Undoing a member's latest deletion.
import time
import tzdata
import server/backend { Now, Tx, User }
import ./state { State }

// `date` and `joined` are as the member's list showed them.
pub data Offer {
  wait_id: Text,
  counter_name: Text,
  date: time.Date,
  joined: time.TimeOfDay,
  expires: Moment,
}

export query offer(user: User, db: State, now: Now) -> Offer? {
  state.Deletion { wait_id, wait, zone, expires, .. } = try db.own_deletion(user, now)
  clock = tzdata.load(zone) else panic("a zone's name is checked before it's saved")
  (counter, joined) = (db.counter(wait.counter_id), clock.to_local(wait.joined))
  Offer { wait_id, counter_name: counter.name, date: joined.date, joined: joined.time, expires }
}

// Takes the offer that the member's screen showed, so that it can't undo a later deletion.
export mutation accept(edit db: State, edit tx: Tx, wait_id: Text, expires: Moment) {
  db.restore_wait(tx, wait_id, expires)
}

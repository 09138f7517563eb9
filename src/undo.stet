// Undoing a member's latest deletion.
import time
import tzdata
import server/backend { Now, User }
import ./state { State }

// `date` and `joined` are as the member's list showed them.
pub data Offer {
  wait_id: Text,
  counter_name: Text,
  date: time.Date,
  joined: time.TimeOfDay,
  expires: Moment,
}

export query offer(user: User, db: State, now: Now) -> Offer? {
  state.Deletion { wait_id, wait, zone, expires, .. } = try db.own_deletion(user, now)
  clock = tzdata.load(zone) else panic("a zone's name is checked before it's saved")
  (counter, joined) = (db.counter(wait.counter_id), clock.to_local(wait.joined))
  Offer { wait_id, counter_name: counter.name, date: joined.date, joined: joined.time, expires }
}

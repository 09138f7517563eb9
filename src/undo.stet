// Undoing a member's latest deletion.
import time
import tzdata
import server/backend { Now, Tx, User }
import ./state { Deletion, State }

// `date` and `joined` are as the member's list showed them.
pub data Offer {
  wait_id: Text,
  counter_name: Text,
  date: time.Date,
  joined: time.TimeOfDay,
  expires: Moment,
}

export query offer(user: User, db: State, now: Now) -> Offer? {
  spec latest = db.deletion_of(user.id)

  // A counter is never removed, so nobody is refused their offer.
  claim if fails {
    latest is some(last) and not db.counters.has(last.wait.counter_id)
  }

  claim if succeeds {
    (result is not none) == (latest is some(last) and now < last.expires)
  }

  claim if succeeds and result is some(made) { latest is some(last) and made.names(last, db) }

  Deletion { wait_id, wait, zone, expires, .. } = try db.own_deletion(user, now)
  (counter, joined) = (db.counter(wait.counter_id), state.clock_in(zone).to_local(wait.joined))
  Offer { wait_id, counter_name: counter.name, date: joined.date, joined: joined.time, expires }
}

// Takes the offer that the member's screen showed, so that it can't undo a later deletion.
export mutation accept(edit db: State, edit tx: Tx, wait_id: Text, expires: Moment) {
  spec latest = (old db).deletion_of(old tx.user_id)
  claim succeeds
    == (latest is some(last)
      and (last.wait_id, last.expires) == (wait_id, expires)
      and may_come_back(old db, old tx, last))
  claim if succeeds {
    latest is some(last)
      and db.wait_of(old tx.user_id, wait_id) == last.wait
      and db.first_saved_at(wait_id) == last.first_saved
  }

  // It can't come back twice, and an undo costs nobody a wait, a timer or an offer.
  claim if succeeds {
    (old db).wait_of(old tx.user_id, wait_id) is none and db.deletion_of(old tx.user_id) is none
  }

  claim if fails { identical(db, old db) }
  claim db.keeps_other_waits(old db, wait_id) and db.keeps_other_deletions(old db, old tx.user_id)
  claim db.keeps_all_timers(old db)

  db.restore_wait(tx, wait_id, expires)
}

// ## What's offered and allowed, as the claims state it

spec fn Offer.names(self, deletion: Deletion, db: State) -> Bool {
  clock = tzdata.load(deletion.zone) else return false
  joined = clock.to_local(deletion.wait.joined)
  (@wait_id, @expires) == (deletion.wait_id, deletion.expires)
    and (@date, @joined) == (joined.date, joined.time)
    and db.counters.row(deletion.wait.counter_id)?.name == @counter_name
}

// The wait's age doesn't come into it.
spec fn may_come_back(db: State, tx: Tx, deletion: Deletion) -> Bool {
  wait = deletion.wait
  tx.now < deletion.expires
    and wait.joined + 1m * wait.minutes <= tx.now
    and db.is_open(wait.counter_id)
    and db.counters.row(wait.counter_id)?.zone == deletion.zone
    and db.has_room_for(tx.user_id, wait, none)
    and not db.is_at_limit(tx)
}

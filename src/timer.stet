// Timing a wait as it happens. A running timer isn't part of any curve until it's finished.
import calls { Seen }
import server/backend { Tx, User }
import ../share/tally { Minutes, Outcome }
import ./state { State }
import ./wait { Wait }

pub data Running { counter_id: Text, counter_name: Text, zone: Text, joined: Moment }

export query current(user: User, db: State) -> Running? {
  state.Timer { counter_id, joined } = try db.own_timer(user)
  counter = db.counter(counter_id)
  Running { counter_id, counter_name: counter.name, zone: counter.zone, joined }
}

export mutation start(user: User, edit db: State, edit tx: Tx, counter_id: Text) {
  if current(user, db) is some(running) {
    fail calls.invalid("You're already timing a wait at {running.counter_name}.")
  }

  db.start_timer(tx, counter_id)
}

// Saves the wait, and returns how many minutes it took.
export mutation finish(
  user: User,
  edit db: State,
  edit tx: Tx,
  seen: Seen<Running>,
  outcome: Outcome,
) -> Int {
  Running { counter_id, joined, .. } = as_seen(user, db, seen)
  if tx.now < joined {
    fail calls.invalid("The server's clock was set back. Try again shortly.")
  }

  minutes = Minutes.of((tx.now - joined) / 1m)
    else fail calls.invalid("This timer has run for 12 hours. Discard it, and report the wait.")

  db.add_wait(edit tx, Wait { counter_id, joined, minutes, outcome })
  db.stop_timer(tx)
  minutes
}

export mutation discard(user: User, edit db: State, edit tx: Tx, seen: Seen<Running>) {
  _ = as_seen(user, db, seen)
  db.stop_timer(tx)
}

// Another device may have stopped the timer that this one shows, and even started a new one.
fn as_seen(user: User, db: State, seen: Seen<Running>) -> Running {
  running = current(user, db) else fail calls.invalid("That timer has already been stopped.")
  seen.check_unchanged(running)
  running
}

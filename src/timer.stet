// Timing a wait as it happens. A running timer isn't part of any curve until it's finished.
import calls { Seen }
import server/backend { Tx, User }
import ../share/day_part { DayPart }
import ../share/tally { Minutes, Outcome }
import ./state { State, Timer }
import ./wait { Wait }

pub data Running { counter_id: Text, counter_name: Text, zone: Text, joined: Moment }

export query current(user: User, db: State) -> Running? {
  claim if succeeds {
    result?.counter_id == db.timer_of(user.id)?.counter_id
      and result?.joined == db.timer_of(user.id)?.joined
  }

  Timer { counter_id, joined } = try db.own_timer(user)
  counter = db.counter(counter_id)
  Running { counter_id, counter_name: counter.name, zone: counter.zone, joined }
}

// Which of its counter's curves the member's timer will count toward. This isn't a field of
// Running, since a page from an earlier release couldn't then finish its timer.
export query day_part(user: User, db: State) -> DayPart? {
  claim if succeeds { (result is none) == (db.timer_of(user.id) is none) }
  claim if succeeds
      and db.timer_of(user.id) is some(timer)
      and db.counters.row(timer.counter_id) is some(counter) {
    (result == :morning) == (counter.clock().to_local(timer.joined).time.hour < 12)
  }

  Timer { counter_id, joined } = try db.own_timer(user)
  DayPart.at(db.counter(counter_id).clock().to_local(joined).time)
}

export mutation start(user: User, edit db: State, edit tx: Tx, counter_id: Text) {
  claim succeeds
    == ((old db).timer_of(user.id) is none
      and (old db).is_open(counter_id)
      and not (old db).is_at_limit(old tx))
  claim if succeeds {
    db.timer_of(tx.user_id) == Timer { counter_id, joined: tx.now.round_down(1m) }
  }

  claim db.keeps_all_waits(old db) and db.keeps_all_deletions(old db)

  if current(user, db) is some(running) {
    fail calls.invalid("You're already timing a wait at {running.counter_name}.")
  }

  db.start_timer(tx, counter_id)
}

// Saves the wait, and returns how many minutes it took.
export mutation finish(
  user: User,
  edit db: State,
  edit tx: Tx,
  seen: Seen<Running>,
  outcome: Outcome,
) -> Int {
  spec meant = timed(old db, user.id, old tx.now, outcome)
  claim succeeds
    == (meant is some(wait)
      and is_up_to_date(old db, user.id, seen)
      and (old db).is_open(wait.counter_id)
      and (old db).has_room_for(old tx.user_id, wait, none)
      and not (old db).is_at_limit(old tx))
  claim if succeeds {
    meant is some(wait) and db.has_gained(old db, old tx.user_id, wait) and result == wait.minutes
  }

  claim if succeeds { db.timer_of(old tx.user_id) is none }
  claim db.keeps_all_deletions(old db)

  Timer { counter_id, joined } = timer_on_screen(user, db, seen)
  state.check_clock_not_before(joined, tx.now)
  minutes = Minutes.of((tx.now - joined) / 1m)
    else fail calls.invalid("This timer has run for 12 hours. Discard it, and report the wait.")

  db.add_wait(edit tx, Wait { counter_id, joined, minutes, outcome })
  db.stop_timer(tx)
  minutes
}

export mutation discard(user: User, edit db: State, edit tx: Tx, seen: Seen<Running>) {
  claim succeeds == is_up_to_date(old db, user.id, seen)
  claim if succeeds { db.timer_of(tx.user_id) is none }
  claim db.keeps_all_waits(old db) and db.keeps_all_deletions(old db)

  _ = timer_on_screen(user, db, seen)
  db.stop_timer(tx)
}

// A timer is just a counter and a joining minute, so an edit to that counter doesn't make it
// another. But another device may have stopped the one that this screen shows, and even started a
// new one.
fn timer_on_screen(user: User, db: State, seen: Seen<Running>) -> Timer {
  timer = db.own_timer(user) else fail calls.invalid("That timer has already been stopped.")
  Running { counter_id, joined, .. } = seen.value
  Seen.of(Timer { counter_id, joined }).check_unchanged(timer)
  timer
}

// ## What a request asks for, as the claims state it

spec fn timed(db: State, member_id: Str, now: Moment, outcome: Outcome) -> Wait? {
  Timer { counter_id, joined } = try db.timer_of(member_id)
  if now < joined or now - joined >= 12h { return none }
  Wait { counter_id, joined, minutes: (now - joined) / 1m, outcome }
}

// Whether the member has a timer, and it's the one that their screen showed. What the screen said
// about its counter doesn't come into it.
spec fn is_up_to_date(db: State, member_id: Str, seen: Seen<Running>) -> Bool {
  timer = db.timer_of(member_id) else return false
  (timer.counter_id, timer.joined) == (seen.value.counter_id, seen.value.joined)
}

// A member's own waits: reporting them, and correcting or deleting them.
import calls { Edit, Seen }
import fields
import server/backend { Tx, User }
import ./report { Report }
import ./state { State }
import ./wait { Wait }

pub data OwnWait { key id: Text, counter_name: Text, report: Report, minutes: Int }

pub OwnWait is fields.Fields

fn OwnWait.new(db: State, id: Str, wait: Wait) -> OwnWait {
  claim succeeds == db.counters.has(wait.counter_id)
  claim if succeeds and db.counters.row(wait.counter_id) is some(listed) {
    result.id == id
      and result.minutes == wait.minutes
      and result.report == Report(wait, listed.clock())
  }

  counter = db.counter(wait.counter_id)
  report = Report(wait, counter.clock())
  OwnWait { id, counter_name: counter.name, report, minutes: wait.minutes }
}

export query mine(user: User, db: State) -> List<OwnWait> {
  // A counter is never removed, so nobody is refused their list.
  claim if fails {
    any id: Text {
      db.wait_of(user.id, id) is some(wait) and not db.counters.has(wait.counter_id)
    }
  }

  claim if succeeds {
    every own in result {
      shown(db, user.id, own.id) == own.report
        and db.wait_of(user.id, own.id)?.minutes == own.minutes
    }
  }

  claim if succeeds {
    every id: Text {
      if db.wait_of(user.id, id) is not none { result.any(own => own.id == id) }
    }
  }

  latest_first(db.own_waits(user)).map(((id, wait)) => OwnWait(db, id, wait))
}

fn latest_first(waits: [(Text, Wait)]) -> List<(Text, Wait)> {
  claim every row in result { waits.has(row) }
  claim every row in waits { result.has(row) }

  waits.sorted_by(((_, wait)) => wait.joined).reversed()
}

export mutation add(edit db: State, edit tx: Tx, report: Report) {
  spec meant = meaning(old db, report, old tx.now)
  claim succeeds
    == (meant is some(new)
      and (old db).is_open(report.counter_id)
      and (old db).has_room_for(old tx.user_id, new, none)
      and not (old db).is_at_limit(old tx))
  claim if succeeds {
    meant is some(new)
      and new.outcome == report.outcome
      and db.has_gained(old db, old tx.user_id, new)
  }

  claim db.keeps_all_timers(old db) and db.keeps_all_deletions(old db)

  wait = report.to_wait(db.counter(report.counter_id).clock(), tx.now)
  db.add_wait(edit tx, wait)
}

export mutation correct(edit db: State, edit tx: Tx, id: Text, change: Edit<Report>) -> Report {
  spec meant = correction(old db, old tx.user_id, id, change, old tx.now)
  claim succeeds == (meant is some(new) and (old db).has_room_for(old tx.user_id, new, id))
  claim if succeeds {
    db.wait_of(old tx.user_id, id) == meant and db.keeps_other_waits(old db, id)
  }

  claim if succeeds {
    keeps_untouched_times(old db, db, old tx.user_id, id, change, old tx.now)
  }

  claim if succeeds { shown(db, old tx.user_id, id) == result }
  claim db.keeps_all_timers(old db) and db.keeps_all_deletions(old db)

  saved = db.own_wait(tx, id)
  was = OwnWait(db, id, saved).report
  report = change.over(was)
  counter = db.counter(report.counter_id)

  // If the times are as they were, they aren't read again. They may be over a year old by now.
  corrected = if (Report { ..was, outcome: report.outcome }) == report {
    Wait { ..saved, outcome: report.outcome }
  } else if counter.zone == db.counter(saved.counter_id).zone {
    report.to_correction_of(saved, counter.clock(), tx.now)
  } else {
    report.to_wait(counter.clock(), tx.now)
  }

  db.correct_wait(tx, id, corrected)
  OwnWait(db, id, corrected).report
}

export mutation delete(edit db: State, edit tx: Tx, id: Text, seen: Seen<Report>) {
  claim succeeds
    == (shown(old db, old tx.user_id, id) is some(report) and seen.check_unchanged(report) succeeds)
  claim if succeeds {
    db.wait_of(old tx.user_id, id) is none and db.keeps_other_waits(old db, id)
  }

  claim if succeeds {
    db.deletion_of(old tx.user_id) == deletion(old db, old tx.user_id, id, old tx.now)
  }

  claim db.keeps_all_timers(old db) and db.keeps_other_deletions(old db, old tx.user_id)

  seen.check_unchanged(OwnWait(db, id, db.own_wait(tx, id)).report)
  db.delete_wait(tx, id)
}

// ## What a request asks for, as the claims state it

spec fn meaning(db: State, report: Report, now: Moment) -> Wait? {
  counter = try db.counters.row(report.counter_id)
  report.to_wait(counter.clock(), now) catch _ { return none }
}

spec fn shown(db: State, member_id: Str, id: Str) -> Report? {
  wait = try db.wait_of(member_id, id)
  counter = try db.counters.row(wait.counter_id)
  Report(wait, counter.clock())
}

spec fn deletion(db: State, member_id: Str, id: Text, now: Moment) -> state.Deletion? {
  wait = try db.wait_of(member_id, id)
  zone = (try db.counters.row(wait.counter_id)).zone
  state.Deletion { wait_id: id, wait, first_saved: db.first_saved_at(id), zone, expires: now + 10m }
}

// Whatever else changes, the wait gets the ending that the member chose.
spec fn correction(db: State, member_id: Str, id: Str, change: Edit<Report>, now: Moment) -> Wait? {
  (saved, was) = (try db.wait_of(member_id, id), try shown(db, member_id, id))
  typed = change.over(was) catch _ { return none }
  is_moved = typed.counter_id != was.counter_id
  if is_moved and not db.is_open(typed.counter_id) { return none }
  has_new_times = (typed.date, typed.joined, typed.left) != (was.date, was.joined, was.left)
  timed = if is_moved or has_new_times { try new_meaning(db, typed, saved, now) } else { saved }
  Wait { ..timed, outcome: typed.outcome }
}

spec fn new_meaning(db: State, report: Report, saved: Wait, now: Moment) -> Wait? {
  counter = try db.counters.row(report.counter_id)
  if db.counters.row(saved.counter_id)?.zone != counter.zone { return meaning(db, report, now) }
  report.to_correction_of(saved, counter.clock(), now) catch _ { return none }
}

// A correction doesn't move a time that the member left alone, unless it changes the time zone.
spec fn keeps_untouched_times(
  before: State,
  after: State,
  member_id: Str,
  id: Str,
  change: Edit<Report>,
  now: Moment,
) -> Bool {
  saved = before.wait_of(member_id, id) else return false
  corrected = after.wait_of(member_id, id) else return false
  counter = before.counters.row(saved.counter_id) else return false
  typed = change.over(Report(saved, counter.clock())) catch _ { return false }
  before.counters.row(typed.counter_id)?.zone != counter.zone
    or typed.keeps_what_fits(saved, corrected, counter.clock(), now)
}

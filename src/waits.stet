// A member's own waits: reporting them, and correcting or deleting them.
import calls { Edit, Seen }
import fields
import server/backend { Tx, User }
import ./report { Report }
import ./state { State }
import ./wait { Wait }

pub data OwnWait { key id: Text, counter_name: Text, report: Report, minutes: Int }

pub OwnWait is fields.Fields

fn OwnWait.new(db: State, id: Str, wait: Wait) -> OwnWait {
  counter = db.counter(wait.counter_id)
  report = Report(wait, counter.clock())
  OwnWait { id, counter_name: counter.name, report, minutes: wait.minutes }
}

// Gives the latest first.
export query mine(user: User, db: State) -> List<OwnWait> {
  latest_first = db.own_waits(user).sorted_by(((_, wait)) => wait.joined).reversed()
  latest_first.map(((id, wait)) => OwnWait(db, id, wait))
}

export mutation add(edit db: State, edit tx: Tx, report: Report) {
  wait = report.to_wait(db.counter(report.counter_id).clock(), tx.now)
  db.add_wait(edit tx, wait)
}

export mutation correct(edit db: State, edit tx: Tx, id: Text, change: Edit<Report>) -> Report {
  saved = db.own_wait(tx, id)
  was = OwnWait(db, id, saved).report
  report = change.over(was)

  // If the times are as they were, they aren't read again. They may be over a year old by now.
  corrected = if (Report { ..was, outcome: report.outcome }) == report {
    Wait { ..saved, outcome: report.outcome }
  } else {
    report.to_wait(db.counter(report.counter_id).clock(), tx.now)
  }

  db.correct_wait(tx, id, corrected)
  OwnWait(db, id, corrected).report
}

export mutation delete(edit db: State, edit tx: Tx, id: Text, seen: Seen<Report>) {
  seen.check_unchanged(OwnWait(db, id, db.own_wait(tx, id)).report)
  db.delete_wait(tx, id)
}

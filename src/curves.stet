// The curves, which anyone may see.
import server/backend { Now }
import ../share/kaplan_meier { Curve, estimate }
import ../share/period { Period }
import ./counters { Counter }
import ./state { State }

pub data Picture { counter: Counter, morning: Curve, afternoon: Curve }

export query overview(db: State) -> List<Picture> by anyone {
  counters.list(db).map(counter => picture(db, counter, none))
}

export query one(db: State, now: Now, counter_id: Text, period: Period) -> Picture by anyone {
  saved = db.counter(counter_id)
  picture(db, Counter(counter_id, saved), start_of(period, saved, now))
}

fn picture(db: State, counter: Counter, since: Moment?) -> Picture {
  Picture {
    morning: estimate(db.observations(counter.id, :morning, since)),
    afternoon: estimate(db.observations(counter.id, :afternoon, since)),
    counter,
  }
}

// A period is whole days, including today. If it slid by the minute, someone could learn when a
// wait began by watching for it to drop out.
fn start_of(period: Period, counter: state.Counter, now: Moment) -> Moment? {
  (days, clock) = (try period.days, counter.clock())
  first_day = clock.to_local(now).date.plus_days(1 - days) else panic("it's long after the year 0")
  clock.start_of_day(first_day)
}

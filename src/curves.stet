// The curves, which anyone may see.
import time
import server/backend { Now }
import ../share/day_part { DayPart }
import ../share/kaplan_meier { Curve, estimate }
import ../share/period { Period }
import ../share/verdict { Verdict, compare }
import ./counters { Counter }
import ./state { State }

pub data Picture { counter: Counter, morning: Curve, afternoon: Curve, verdict: Verdict? }

export query overview(db: State) -> List<Picture> by anyone {
  claim succeeds and result.map(shown => shown.counter) == counters.list(db)
  claim succeeds and every shown in result { shown.is_true_to(db, none) }

  counters.list(db).map(counter => picture(db, counter, none))
}

export query one(db: State, now: Now, counter_id: Text, period: Period) -> Picture by anyone {
  claim succeeds == db.counters.has(counter_id)
  claim if succeeds and db.counters.get(counter_id) is some(counter) {
    result.counter.id == counter_id
      and result.counter == Counter(counter_id, counter)
      and result.is_true_to(db, first_day_of(period, counter, now))
  }

  saved = db.counter(counter_id)
  picture(db, Counter(counter_id, saved), start_of(period, saved, now))
}

fn picture(db: State, counter: Counter, first_day: time.Date?) -> Picture {
  claim succeeds == db.counters.has(counter.id)
  claim if succeeds {
    result.counter == counter and result.is_true_to(db, first_day)
  }

  morning = curve(db, counter.id, :morning, first_day)
  afternoon = curve(db, counter.id, :afternoon, first_day)
  verdict = compare(morning, afternoon)
  Picture { counter, morning, afternoon, verdict }
}

fn curve(db: State, counter_id: Str, part: DayPart, first_day: time.Date?) -> Curve {
  claim if succeeds {
    result.is_estimate_of(db.counted(counter_id, part, first_day))
  }

  estimate(db.observations(counter_id, part, first_day))
}

// A period is whole days, including today.
fn start_of(period: Period, counter: state.Counter, now: Moment) -> time.Date? {
  (days, today) = (try period.days, counter.clock().to_local(now).date)
  today.plus_days(1 - days) else panic("it's long after the year 0")
}

// ## What a picture has to show, as the claims state it

pub spec fn Picture.is_true_to(self, db: State, first_day: time.Date?) -> Bool {
  @morning.is_estimate_of(db.counted(@counter.id, :morning, first_day))
    and @afternoon.is_estimate_of(db.counted(@counter.id, :afternoon, first_day))
    and @verdict == compare(@morning, @afternoon)
}

pub spec fn first_day_of(period: Period, counter: state.Counter, now: Moment) -> time.Date? {
  today = counter.clock().to_local(now).date
  match period {
    :all_time => none
    :last_90_days => today.plus_days(-89)
    :last_30_days => today.plus_days(-29)
  }
}

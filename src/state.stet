// What the server saves, and the rules that it follows. Rows are held in memory, and each change is
// synced to a log on disk before the reply is sent.
part access
part anonymity
part daily_limit
part deletions
part rules
part terms

import calls
import time
import tzdata
import zone { Zone }
import server/backend { Now, User }
import server/jobs
import server/members
import server/saved_state
import server/store
import ../share/day_part { DayPart }
import ../share/period { Period }
import ../share/tally { Observation }
import ./curves
import ./disclosure { answer }
import ./roles { Role }
import ./wait { Wait }

// A form shows the message that follows each `where`.
pub type UserName = Text
  where not it.is_blank() and it.char_count() <= 100, "Enter a name of up to 100 characters."

pub type CounterName = Text
  where not it.is_blank() and it.char_count() <= 60, "Enter a name of up to 60 characters."

pub type Detail = Text where it.char_count() <= 120, "Keep this to 120 characters."

// `zone` names the time zone of the clock on the counter's wall, such as "Europe/Dublin".
pub data Counter {
  name: CounterName,
  address: Detail,
  hours: Detail,
  zone: Text,
  is_retired: Bool = false,
}

pub fn Counter.clock(self) -> Zone {
  claim identical(tzdata.load(@zone), some(result))

  clock_in(@zone)
}

pub fn clock_in(saved_zone: Str) -> Zone {
  tzdata.load(saved_zone) else panic("a zone's name is checked before it's saved")
}

// `past` is a moment that the server's clock has already shown.
pub fn check_clock_not_before(past: Moment, now: Moment) {
  if now < past {
    fail calls.invalid("The server's clock was set back. Try again shortly.")
  }
}

// A name such as "EST" or "Etc/GMT+5" may have no summer time, where the counter's wall clock does.
pub fn is_offered_zone(name: Str) -> Bool {
  name == "UTC" or (name.has('/') and not name.starts_with("Etc/"))
}

// A wait that hasn't ended yet.
pub data Timer { counter_id: Text, joined: Moment }

pub data WaitIndexes { counter: store.Index<Text> }

pub WaitIndexes is store.Indexes<Text, Wait> {
  fn add_keys(edit self, _id: Text, wait: Wait) { @counter.add(wait.counter_id) }
}

pub data ReporterIndexes { member: store.Index<Text> }

pub ReporterIndexes is store.Indexes<Text, Text> {
  fn add_keys(edit self, _wait_id: Text, member_id: Text) { @member.add(member_id) }
}

pub type State {
  pub names: store.Table<Text, UserName> = store.Table(),                       // by member id
  pub counters: store.Table<Text, Counter> = store.Table(),                     // by id
  waits: store.Table<Text, Wait, store.InMemory, WaitIndexes> = store.Table(),  // by id

  // The member who reported each wait, by the wait's id. A `Private` row wouldn't do, since any
  // code can read its owner, and here the owner is the secret.
  reporters: store.Table<Text, Text, store.InMemory, ReporterIndexes> = store.Table(),
  timers: store.Table<Text, Timer> = store.Table(),  // by member id

  // When each wait was first saved, by its id. Waits from before the daily limit have no row here.
  first_saved: store.Table<Text, Moment> = store.Table(),

  // By member id.
  deletions: store.Table<Text, Deletion, store.InMemory, DeletionIndexes> = store.Table(),

  // Who last invited each member, by the member's id. Invitations from before this was recorded
  // have no row here.
  pub inviters: store.Table<Text, Text> = store.Table(),
}

pub State is store.Tables

pub const database = saved_state.Database<State>.new()

// Users sign in with an email address that they've shown is theirs. Their session is in a cookie.
pub const store_options: saved_state.Options = saved_state.Options {
  members: members.Options {
    token_transport: :cookie,
    names: :confirmed_emails,
    // So that an admin who leaves can be removed by another.
    top_role: Role.admin.rank(),
  },
}

pub State is saved_state.Stored {
  keeps_members = true
  keeps_jobs = true
  staff_role = Role.coordinator.rank()  // The lowest rank for an export that takes `Staff`.

  // This runs after every change, whichever mutation, job or sign-up made it. If a rule is broken,
  // nothing is saved. The rules themselves are in rules.stet.
  fn rules(before: State, after: State, edit tx: saved_state.Tx) {
    // A new table won't compile until it's listed here, so that its rules aren't forgotten.
    State {
      names: _,
      inviters: _,
      counters: _,
      waits: _,
      reporters: _,
      first_saved: _,
      timers: _,
      deletions: _,
    } = after

    people_rules(before, after, edit tx)
    counter_rules(before, after, edit tx)
    wait_rules(before, after, edit tx)
    daily_limit_rules(before, after, edit tx)
    timer_rules(before, after, edit tx)
    deletion_rules(before, after, edit tx)

    // The rule about overlaps, said of the whole table and without the index.
    if not tx.skips_proof {
      proved require if before.counts_nobody_twice() { after.counts_nobody_twice() }
    }
  }

  fn invariants(before: State, after: State, edit checks: saved_state.Checks) {
    State { waits, reporters, .. } = after
    are_paired = waits.all_changes(before.waits, (id, _, _) => waits.has(id) == reporters.has(id))
      and reporters.all_changes(before.reporters, (id, _, _) => waits.has(id) == reporters.has(id))
    kept_paired =
      checks.keeps_rule("a wait and its reporter are saved and deleted together", are_paired)
    proved require kept_paired
  }
}

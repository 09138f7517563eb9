// What the server saves, and the rules that it follows. Rows are held in memory, and each change is
// synced to a log on disk before the reply is sent.
import server/members
import server/saved_state
import server/store
import ./roles { Role }

// A form shows the message that follows each `where`.
pub type UserName = Text
  where not it.is_blank() and it.char_count() <= 100, "Enter a name of up to 100 characters."

pub type CounterName = Text
  where not it.is_blank() and it.char_count() <= 60, "Enter a name of up to 60 characters."

pub type Detail = Text where it.char_count() <= 120, "Keep this to 120 characters."

// `zone` names the time zone of the clock on the counter's wall, such as "Europe/Dublin".
pub data Counter {
  name: CounterName,
  address: Detail,
  hours: Detail,
  zone: Text,
  is_retired: Bool = false,
}

pub type State {
  pub names: store.Table<Text, UserName> = store.Table(),    // by member id
  pub counters: store.Table<Text, Counter> = store.Table(),  // by id
}

pub State is store.Tables

pub const database = saved_state.Database<State>.new()

// Users sign in with an email address that they've shown is theirs. Their session is in a cookie.
pub const store_options: saved_state.Options = saved_state.Options {
  members: members.Options {
    token_transport: :cookie,
    names: :confirmed_emails,
    // So that an admin who leaves can be removed by another.
    top_role: Role.admin.rank(),
  },
}

pub State is saved_state.Stored {
  keeps_members = true
  keeps_jobs = true
  staff_role = Role.coordinator.rank()  // The lowest rank for an export that takes `Staff`.

  // This runs after every change, whichever mutation, job or sign-up made it. If a rule is broken,
  // nothing is saved.
  fn rules(before: State, after: State, edit tx: saved_state.Tx) {
    State { names, counters } = after
    is_coordinator = tx.role >= Role.coordinator.rank()

    only_own_name = names.all_changes(before.names, (member_id, _, _) => member_id == tx.user_id)
    tx.guard_rule("only a coordinator can set someone else's name", only_own_name or is_coordinator)

    may_change_counters = counters.all_changes(before.counters, (_, _, _) => is_coordinator)
    kept_coordinators =
      tx.keeps_rule("only a coordinator can list or change a counter", may_change_counters)
    proved require kept_coordinators

    counters_stay = counters.all_changes(before.counters, (_, _, counter) => counter is not none)
    kept_counters = tx.keeps_rule("a counter is never removed", counters_stay)
    proved require kept_counters
  }
}

// Who may see and do what. Queries and mutations get their rows from these functions.
import calls
import ./state { Counter, State }

// ## Counters
// Anyone may see every counter, even a visitor.

pub fn all_counters(db: State) -> List<(Text, Counter)> { db.counters.all().to_list() }

pub fn counter(db: State, id: Str) -> Counter {
  db.counters.get(id) else fail calls.not_found("There's no such counter.")
}

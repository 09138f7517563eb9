// Who may see and do what. Queries and mutations get their rows from these functions.
import ./state { Counter, State }

// Anyone may see every counter, even a visitor.
pub fn all_counters(db: State) -> List<(Text, Counter)> { db.counters.all().to_list() }

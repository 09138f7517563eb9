// The walk-in counters, as anyone may see them.
import fields
import text_search
import ./state { CounterName, Detail, State }

// What a coordinator types about a counter.
pub data Details { name: CounterName, address: Detail, hours: Detail, zone: Text }

pub data Counter { key id: Text, details: Details, is_retired: Bool }

pub Counter is fields.Fields

pub fn Counter.new(id: Str, saved: state.Counter) -> Counter {
  claim result.id == id and result.is_retired == saved.is_retired
  claim result.details.name == saved.name and result.details.zone == saved.zone
  claim result.details.address == saved.address and result.details.hours == saved.hours

  state.Counter { name, address, hours, zone, is_retired } = saved
  Counter { id, details: Details { name, address, hours, zone }, is_retired }
}

// Gives every counter, retired or not, in order of name.
export query list(db: State) -> List<Counter> by anyone {
  claim succeeds
    and is_permutation(result, db.counters.entries().map(((id, saved)) => Counter(id, saved)))

  counters = db.all_counters().map(((id, saved)) => Counter(id, saved))
  counters.sorted_by(counter => text_search.fold(counter.details.name))
}

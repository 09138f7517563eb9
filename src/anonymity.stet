// Proofs that what a visitor is sent doesn't depend on who reported anything. Each makes a reply,
// replaces the whole table of reporters with any other, and makes the reply again. Nothing calls
// them.
part of state

type Reporters = store.Table<Text, Text, store.InMemory, ReporterIndexes>

pub fn overview_hides_reporters(edit db: State, take others: Reporters) -> ProofOnly<Bool>
    fails nothing {
  claim result

  before = answer(() => curves.overview(db))
  db.reporters = others
  after = answer(() => curves.overview(db))
  proof_only(identical(before, after))
}

pub fn curve_hides_reporters(
  edit db: State,
  take others: Reporters,
  now: Now,
  counter_id: Text,
  period: Period,
) -> ProofOnly<Bool> fails nothing {
  claim result

  before = answer(() => curves.one(db, now, counter_id, period))
  db.reporters = others
  after = answer(() => curves.one(db, now, counter_id, period))
  proof_only(identical(before, after))
}

// A refusal could give a secret away too, so it's compared as a reply is.
pub type Answer<T, E> = replied(T) | refused(E)

pub fn answer<T, E>(query: fn() -> T fails E) -> Answer<T, E> {
  :replied(query() catch failure { return :refused(failure) })
}

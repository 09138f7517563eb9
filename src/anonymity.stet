// Proofs that what a visitor is sent doesn't depend on who reported anything. Each makes a reply,
// replaces the whole table of reporters with any other, and makes the reply again. Nothing calls
// them.
//
// The proofs in disclosure.stet hide more, but they let a reply depend on whatever `State.counted`
// does. If that and the curves both came to read the reporters, say to count only one wait for each
// member, those would still pass, and only these would fail. They're a part of State so that they
// can replace its private table.
part of state

type Reporters = store.Table<Text, Text, store.InMemory, ReporterIndexes>

pub fn overview_hides_reporters(edit db: State, take others: Reporters) -> ProofOnly<Bool>
    fails nothing {
  claim result

  before = answer(() => curves.overview(db))
  db.reporters = others
  after = answer(() => curves.overview(db))
  proof_only(identical(before, after))
}

pub fn curve_hides_reporters(
  edit db: State,
  take others: Reporters,
  now: Now,
  counter_id: Text,
  period: Period,
) -> ProofOnly<Bool> fails nothing {
  claim result

  before = answer(() => curves.one(db, now, counter_id, period))
  db.reporters = others
  after = answer(() => curves.one(db, now, counter_id, period))
  proof_only(identical(before, after))
}

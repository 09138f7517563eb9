// Deleting a wait, and bringing it back. Each member's latest deletion is kept for as long as they
// can undo it.
part of state

const undo_period = 10m

// All that it takes to put a wait back. `zone` is its counter's when it was deleted, since that can
// change once the counter has no waits.
pub data Deletion { wait_id: Text, wait: Wait, first_saved: Moment?, zone: Text, expires: Moment }

pub data DeletionIndexes { expires: store.Due }

pub DeletionIndexes is store.Indexes<Text, Deletion> {
  fn add_keys(edit self, _member_id: Text, deletion: Deletion) { @expires.add(deletion.expires) }
}

pub fn State.delete_wait(edit self, tx: saved_state.Tx, id: Str) {
  wait = @own_wait(tx, id)
  @deletions.put(tx.user_id, Deletion {
    wait_id: id,
    wait,
    first_saved: @first_saved.get(id),
    zone: @counter(wait.counter_id).zone,
    expires: tx.now + undo_period,
  })

  @waits.remove(id)
  @reporters.remove(id)
  @first_saved.remove(id)
}

// This tests the time itself, since a deletion may be forgotten late, as after a restart.
pub fn State.own_deletion(self, user: User, now: Moment) -> Deletion? {
  deletion = try @deletions.get(user.id)
  if now < deletion.expires { deletion } else { none }
}

pub fn State.restore_wait(edit self, tx: saved_state.Tx, id: Str, expires: Moment) {
  Deletion { wait, first_saved, zone, .. } = @offered_deletion(tx, id, expires)
  counter = @counter(wait.counter_id)
  counter.check_takes_waits()  // so that this reason comes before an undo's own two
  if counter.zone != zone {
    fail calls.invalid("That counter's time zone has changed, so the wait's times would be wrong.")
  }

  check_clock_not_before(wait.left(), tx.now)
  @insert_wait(tx, id, wait, first_saved)
  @deletions.remove(tx.user_id)
}

// An expired deletion has usually been forgotten, so the caller says when theirs expires. That has
// to match the saved time, so it can't buy them any longer. No refusal depends on anyone else's
// rows.
fn State.offered_deletion(self, tx: saved_state.Tx, id: Str, expires: Moment) -> Deletion {
  if tx.now >= expires { fail calls.invalid("It's too late to undo that.") }
  if @deletions.get(tx.user_id) is some(latest)
      and latest.wait_id == id
      and latest.expires == expires {
    return latest
  }

  if @reporters.get(id) == tx.user_id {
    fail calls.invalid("That wait is already back in your list.")
  }

  fail calls.not_found("Only your latest deletion can be undone.")
}

// Each removal is a save, so it also takes the offer off the member's open screens.
pub fn forget_expired_deletions() {
  jobs.when_due(database, db => db.deletions.times(it => it.expires), forget_if_expired)
}

fn forget_if_expired(edit db: State, edit tx: saved_state.Tx, member_id: Str) {
  if db.deletions.get(member_id) is some(deletion) and deletion.expires <= tx.now {
    db.deletions.remove(member_id)
  }
}

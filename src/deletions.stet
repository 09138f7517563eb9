// Each member's latest deletion, which is kept for as long as they can undo it.
part of state

// All that it takes to put a wait back. `zone` is its counter's when it was deleted, since that can
// change once the counter has no waits.
pub data Deletion { wait_id: Text, wait: Wait, first_saved: Moment?, zone: Text, expires: Moment }

pub data DeletionIndexes { expires: store.Due }

pub DeletionIndexes is store.Indexes<Text, Deletion> {
  fn add_keys(edit self, _member_id: Text, deletion: Deletion) { @expires.add(deletion.expires) }
}

// This tests the time itself, since a deletion may be forgotten late, as after a restart.
pub fn State.own_deletion(self, user: User, now: Moment) -> Deletion? {
  deletion = try @deletions.get(user.id)
  if now < deletion.expires { deletion } else { none }
}

pub fn State.restore_wait(edit self, tx: saved_state.Tx, id: Str, expires: Moment) {
  spec counted = @recent_ids(tx.user_id, tx.now)
  Deletion { wait, first_saved, zone, .. } = @offered_deletion(tx, id, expires)
  @check_takes_waits(wait.counter_id)
  if @counter(wait.counter_id).zone != zone {
    fail calls.invalid("That counter's time zone has changed, so the wait's times would be wrong.")
  }

  if tx.now < wait.left() {
    fail calls.invalid("The server's clock was set back. Try again shortly.")
  }

  @check_no_overlap(tx.user_id, id, wait)
  @check_under_limit(tx)
  @waits.insert(id, wait)
  @reporters.insert(id, tx.user_id)
  if first_saved is some(saved) { @first_saved.put(id, saved) } else { @first_saved.remove(id) }
  @deletions.remove(tx.user_id)
  spec counts_again = first_saved is some(saved) and tx.now - saved < 24h
  proof same_ids(
    @recent_ids(tx.user_id, tx.now),
    if counts_again { counted + [id] } else { counted },
  )
}

// An expired deletion has usually been forgotten, so the caller says when theirs expires. That has
// to match the saved time, so it can't buy them any longer. No refusal depends on anyone else's
// rows.
fn State.offered_deletion(self, tx: saved_state.Tx, id: Str, expires: Moment) -> Deletion {
  if tx.now >= expires { fail calls.invalid("It's too late to undo that.") }
  if @deletions.get(tx.user_id) is some(latest)
      and latest.wait_id == id
      and latest.expires == expires {
    return latest
  }

  if @reporters.get(id) == tx.user_id {
    fail calls.invalid("That wait is already back in your list.")
  }

  fail calls.not_found("Only your latest deletion can be undone.")
}

// Each removal is a save, so it also takes the offer off the member's open screens.
pub fn forget_expired_deletions() {
  jobs.when_due(database, db => db.deletions.times(it => it.expires), forget_if_expired)
}

fn forget_if_expired(edit db: State, edit tx: saved_state.Tx, member_id: Str) {
  if db.deletions.get(member_id) is some(deletion) and deletion.expires <= tx.now {
    db.deletions.remove(member_id)
  }
}

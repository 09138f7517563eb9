// Each member's latest deletion, which is kept for as long as they can undo it.
part of state

// All that it takes to put a wait back. `zone` is its counter's when it was deleted, since that can
// change once the counter has no waits.
pub data Deletion { wait_id: Text, wait: Wait, first_saved: Moment?, zone: Text, expires: Moment }

pub data DeletionIndexes { expires: store.Due }

pub DeletionIndexes is store.Indexes<Text, Deletion> {
  fn add_keys(edit self, _member_id: Text, deletion: Deletion) { @expires.add(deletion.expires) }
}

// This tests the time itself, since a deletion may be forgotten late, as after a restart.
pub fn State.own_deletion(self, user: User, now: Moment) -> Deletion? {
  deletion = try @deletions.get(user.id)
  if now < deletion.expires { deletion } else { none }
}

// Each removal is a save, so it also takes the offer off the member's open screens.
pub fn forget_expired_deletions() {
  jobs.when_due(database, db => db.deletions.times(it => it.expires), forget_if_expired)
}

fn forget_if_expired(edit db: State, edit tx: saved_state.Tx, member_id: Str) {
  if db.deletions.get(member_id) is some(deletion) and deletion.expires <= tx.now {
    db.deletions.remove(member_id)
  }
}

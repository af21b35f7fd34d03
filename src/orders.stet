// The changes that a technician makes.
import server/saved_state { Tx }
import ./approval { Approval, Pair }
import ./catalog { Catalog }
import ./names { Name, ReleaseName, Serial }
import ./refusal { Refusal }
import ./stage { Stage }
import ./state { State, Update, UpdateKey }

// Returns the new update's id.
pub fn order(
  edit state: State,
  edit tx: Tx,
  releases: Catalog,
  technician: Name,
  serial: Serial,
  target: ReleaseName,
) -> Text {
  release = releases.target(target) else fail Refusal.release
  catalog.check_room(release.layout, serial)
  if state.open_update(serial) is some((open, _)) { fail Refusal.busy(open) }

  id = tx.new_id()
  state.updates.insert((serial, id), Update { target, ordered_by: technician, ordered_at: tx.now })
  id
}

// Orders the stopped update's release again, with a choice for each stop. Returns the new id.
pub fn approve(
  edit state: State,
  edit tx: Tx,
  releases: Catalog,
  technician: Name,
  stopped: UpdateKey,
  pairs: [Pair],
) -> Text {
  // **Approved.** What's saved is just what this technician chose for that update's stops.
  claim if succeeds {
    (old state).accounts.row(stopped) is some(account)
      and state.approvals.row((stopped.0, result)) is some(given)
      and given.stopped == stopped.1
      and given.by == technician
      and approval.are_chosen(given.choices, account.entries, pairs)
  }

  // No other update gets those choices, and the stopped one stays as it is.
  claim if succeeds {
    result != stopped.1 and state.differs_only_at(old state, (stopped.0, result))
  }

  choices = approval.check_choices(state.stopped_account(stopped).entries, pairs)
  id = order(edit state, edit tx, releases, technician, stopped.0, state.update(stopped).target)
  state.save_approval((stopped.0, id), Approval { stopped: stopped.1, by: technician, choices })
  id
}

// This is always harmless, since it's refused once the balance may have erased.
pub fn cancel(edit state: State, key: UpdateKey) {
  stage = state.update(key).stage
  if stage.was_allowed_to_erase or stage is :stopped { fail Refusal.stage(stage) }
  state.move_to(key, :canceled)
}

// Gives up on a balance that may have erased. Its backup stays.
pub fn abandon(edit state: State, key: UpdateKey) {
  stage = state.update(key).stage
  if not stage.was_allowed_to_erase or stage is :done { fail Refusal.stage(stage) }
  state.move_to(key, :abandoned)
}

// Ends every open update to this release. Returns each with the stage that it had reached, in the
// order of their serial numbers.
pub fn recall(edit state: State, release: ReleaseName) -> List<(UpdateKey, Stage)> {
  claim never fails Refusal

  // **Recalled.** No update to the release is left open.
  claim every key: UpdateKey { not state.is_open_to(key, release) }
  claim every key: UpdateKey {
    if (old state).is_open_to(key, release) { is_recalled(old state, state, key) }
  }

  // No update to another release changes, nor one that had ended, nor any other table.
  claim every key: UpdateKey {
    (old state).is_open_to(key, release)
      or identical(state.updates.row(key), (old state).updates.row(key))
  }

  claim state.differs_only_in_updates(old state)

  // It lists just the updates that it ended.
  claim if succeeds { (old state).are_open_to(result, release) }

  ended = state.open_updates_to(release)
  for done, (key, stage) in ended {
    invariant every i in 0..done { is_recalled(old state, state, ended[i].0) }
    invariant every other: UpdateKey {
      identical(state.updates.row(other), (old state).updates.row(other))
        or ((old state).is_open_to(other, release) and is_recalled(old state, state, other))
    }

    // A balance that may have erased can only get its calibration back from an abandoned update.
    state.move_to(key, if stage.was_allowed_to_erase { :abandoned } else { :canceled })
  }

  ended
}

// The update is abandoned if its balance had been allowed to erase, and canceled if not. This
// lists those stages itself, so that it checks Stage's table too.
spec fn is_recalled(before: State, after: State, key: UpdateKey) -> Bool {
  before.updates.row(key) is some(was)
    and after.updates.row(key) is some(now)
    and now.target == was.target
    and if was.stage is :writing | :activating {
      now.stage is :abandoned
    } else {
      now.stage is :canceled
    }
}

// The changes that a technician makes.
import server/saved_state { Tx }
import ./approval { Approval, Pair }
import ./catalog { Catalog }
import ./names { Name, ReleaseName, Serial }
import ./refusal { Refusal }
import ./stage { Stage }
import ./state { State, Update, UpdateKey }

// Returns the new update's id.
pub fn order(
  edit state: State,
  edit tx: Tx,
  releases: Catalog,
  technician: Name,
  serial: Serial,
  target: ReleaseName,
) -> Text {
  _ = releases.target(target, serial)
  if state.open_update(serial) is some((open, _)) { fail Refusal.busy(open) }

  id = tx.new_id()
  state.updates.insert((serial, id), Update { target, ordered_by: technician, ordered_at: tx.now })
  id
}

// Orders the stopped update's release again, with a choice for each stop. Returns the new id.
pub fn approve(
  edit state: State,
  edit tx: Tx,
  releases: Catalog,
  technician: Name,
  stopped: UpdateKey,
  pairs: [Pair],
) -> Text {
  // **Approved.** What's saved is just what this technician chose for that update's stops.
  claim if succeeds {
    (old state).accounts.row(stopped) is some(account)
      and state.approvals.row((stopped.0, result)) is some(given)
      and given.stopped == stopped.1
      and given.by == technician
      and approval.are_chosen(given.choices, account.entries, pairs)
  }

  // No other update gets those choices, and the stopped one stays as it is.
  claim if succeeds {
    result != stopped.1 and state.differs_only_at(old state, (stopped.0, result))
  }

  choices = approval.check_choices(state.stopped_account(stopped).entries, pairs)
  id = order(edit state, edit tx, releases, technician, stopped.0, state.update(stopped).target)
  state.save_approval((stopped.0, id), Approval { stopped: stopped.1, by: technician, choices })
  id
}

// This is always harmless, since it's refused once the balance may have erased.
pub fn cancel(edit state: State, key: UpdateKey) {
  stage = state.update(key).stage
  if stage is not :pulling | :ready | :canceled { fail Refusal.stage(stage) }
  state.move_to(key, :canceled)
}

// Gives up on a balance that may have erased. Its backup stays.
pub fn abandon(edit state: State, key: UpdateKey) {
  stage = state.update(key).stage
  if stage is not :writing | :activating | :abandoned { fail Refusal.stage(stage) }
  state.move_to(key, :abandoned)
}

// Ends every open update to this release. Returns each with the stage that it had reached, in the
// order of their serial numbers.
pub fn recall(edit state: State, release: ReleaseName) -> List<(UpdateKey, Stage)> {
  ended = state.open_updates_to(release)
  for (key, stage) in ended {
    // A balance that may have erased can only get its calibration back from an abandoned update.
    state.move_to(key, if stage is :pulling | :ready { :canceled } else { :abandoned })
  }

  ended
}

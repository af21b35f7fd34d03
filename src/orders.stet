// The changes that a technician makes.
import server/saved_state { Tx }
import ./catalog { Catalog }
import ./names { Name, ReleaseName, Serial }
import ./refusal { Refusal }
import ./state { State, Update }

// Returns the new update's id.
pub fn order(
  edit state: State,
  edit tx: Tx,
  releases: Catalog,
  technician: Name,
  serial: Serial,
  target: ReleaseName,
) -> Text {
  _ = releases.target(target, serial)
  if state.open_update(serial) is some((open, _)) { fail Refusal.busy(open) }

  id = tx.new_id()
  state.updates.insert((serial, id), Update { target, ordered_by: technician, ordered_at: tx.now })
  id
}

// The stored data, and the rules that every change to it has to follow.
import server/saved_state
import server/store
import ./names { Name, ReleaseName, Serial }

// An instrument's serial number and the id of one of its updates. Ids sort by age.
pub type UpdateKey = (Serial, Text)

// A technician's order to bring one instrument to a release.
pub data Update { target: ReleaseName, ordered_by: Name, ordered_at: Moment }

pub type State { pub updates: store.Table<UpdateKey, Update> = store.Table() }

pub State is store.Tables

pub const database = saved_state.Database<State>.new()

pub State is saved_state.Stored {
  fn rules(_before: State, _after: State, edit _tx: saved_state.Tx) {}
}

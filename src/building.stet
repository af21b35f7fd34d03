// What an update builds from a balance's memory, by today's tables and its approval. The same code
// builds an image and later decides whether that's out of date.
import ./approval { Approval }
import ./catalog { Catalog }
import ./conversion { Conversion, Entry }
import ./image { Image }
import ./layout { Layout }
import ./memory
import ./names { Serial }
import ./refusal { Refusal }
import ./report
import ./state { Account, Backup, State, UpdateKey }

// There's no image if a field stops the update.
pub fn build(state: State, releases: Catalog, key: UpdateKey, sent: Backup) -> (Account, Image?) {
  wanted = state.update(key).target
  if sent.source.model != wanted.model { fail Refusal.model }

  from = releases.layout(sent.source) else fail Refusal.release
  target = releases.target(wanted) else {
    verify(sent.memory, from, key.0)  // A fault in the memory is named before a missing release.
    fail Refusal.release
  }

  converted = verify_and_convert(state, key, sent, from, target.layout)
  built = converted.new_memory.map(new_memory => Image(target.firmware, new_memory))
  (Account { entries: converted.entries }, built)
}

// The catalog has both of the image's tables, and by them the update wouldn't build that very
// memory from its saved copy. The firmware plays no part.
pub fn is_out_of_date(state: State, releases: Catalog, key: UpdateKey) -> Bool {
  backup = state.backups.get(key) else panic("a backup is saved with each image")
  built = state.images.get(key) else panic("only an update with an image is asked about")
  update = state.updates.get(key) else panic("an image belongs to an update")
  from = releases.layout(backup.source) else return false
  to = releases.layout(update.target) else return false

  converted = verify_and_convert(state, key, backup, from, to) catch _ { return true }
  converted.new_memory != built.memory
}

// What this update makes of the memory by these tables, with its approval if that's in force.
fn verify_and_convert(
  state: State,
  key: UpdateKey,
  sent: Backup,
  from: Layout,
  to: Layout,
) -> Conversion {
  serial = key.0
  verify(sent.memory, from, serial)
  catalog.check_room(to, serial)

  converted = conversion.convert(sent.memory, from, to, serial)
  given = approval_in_force(state, key, sent, converted.entries) else return converted
  given.apply(converted.entries, sent.memory, from, to, serial)
}

fn verify(old_memory: [u8], from: Layout, serial: Serial) {
  if memory.find_fault(old_memory, from, serial) is some(fault) { fail Refusal.memory(fault) }
}

// The update's approval, unless it has lapsed. `entries` is what today's tables make of the memory.
// Accounts are compared by their lines, since that's what the technician saw.
fn approval_in_force(state: State, key: UpdateKey, sent: Backup, entries: [Entry]) -> Approval? {
  given = try state.approvals.get(key)
  stopped: UpdateKey = (key.0, given.stopped)
  if state.backups.get(stopped) != sent { return none }

  account = state.accounts.get(stopped) else panic("an account is saved with each backup")
  if report.account_lines(account.entries) == report.account_lines(entries) { given } else { none }
}

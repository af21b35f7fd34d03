// The steps that a balance takes through its update. Each edits a draft of the State, which is
// discarded if the step is refused. Each is safe to repeat, since its reply may have been lost.
import ./catalog { Catalog }
import ./conversion { Obstacle }
import ./memory
import ./refusal { Refusal }
import ./state { Account, Backup, State, UpdateKey }

// Verifies the old memory, saves it and converts it. Returns the first field that stops the update.
pub fn take_memory(
  edit state: State,
  releases: Catalog,
  key: UpdateKey,
  sent: Backup,
) -> Obstacle? {
  claim if succeeds { state.backups.row(key) == sent }

  // **Verified.** A memory is saved only if it's undamaged and is this instrument's own.
  claim if succeeds and (old state).backups.row(key) is none {
    releases.layouts.get(sent.source) is some(layout)
      and memory.is_genuine(sent.memory, layout, key.0)
  }

  update = state.update(key)
  match update.stage {
    :pulling => save_and_convert(edit state, releases, key, sent)
    :ready | :stopped => if state.backups.get(key) != sent { fail Refusal.changed }
  }

  account = state.accounts.get(key) else panic("an account is saved with each backup")
  account.entries.filter_map(entry => entry.obstacle()).first()
}

fn save_and_convert(edit state: State, releases: Catalog, key: UpdateKey, sent: Backup) {
  (serial, _) = key
  wanted = state.update(key).target
  if sent.source.model != wanted.model { fail Refusal.model }

  old_layout = releases.layouts.get(sent.source) else fail Refusal.release
  if memory.find_fault(sent.memory, old_layout, serial) is some(fault) {
    fail Refusal.memory(fault)
  }

  target = releases.target(wanted, serial)
  converted = conversion.convert(sent.memory, old_layout, target.layout, serial)
  state.backups.insert(key, sent)
  state.accounts.insert(key, Account { entries: converted.entries })
  state.move_to(key, if converted.new_memory is none { :stopped } else { :ready })
}

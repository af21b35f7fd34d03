// The terms in which steps.stet makes its claims. They're never run, and are written apart from the
// code that they judge, however alike the two look.
import sha256 { sha256_of }
import ./catalog { Catalog }
import ./conversion { Entry, Stop }
import ./image { Image }
import ./layout { Layout }
import ./memory
import ./report
import ./stage { Stage }
import ./state { Backup, State, Update, UpdateKey }

// ## Taking a memory

// By its release's table, the memory is undamaged and is this instrument's own.
pub spec fn is_verified(releases: Catalog, key: UpdateKey, sent: Backup) -> Bool {
  releases.layout(sent.source) is some(from) and memory.is_genuine(sent.memory, from, key.0)
}

// The update is waiting for this model's memory, and the instrument can take the ordered release.
pub spec fn is_awaited(state: State, releases: Catalog, key: UpdateKey, sent: Backup) -> Bool {
  state.updates.row(key) is some(update)
    and update.stage == :pulling
    and sent.source.model == update.target.model
    and releases.layout(update.target) is some(to)
    and releases.firmware(update.target) is not none
    and key.0.size <= to.serial.size
}

// What's saved of the memory that a balance sent for an update, with the two tables.
pub spec data Saved {
  key: UpdateKey,
  sent: Backup,
  update: Update,
  entries: List<Entry>,
  image: Image?,
  from: Layout,
  to: Layout,
}

pub spec fn saved_in(state: State, releases: Catalog, key: UpdateKey, sent: Backup) -> Saved? {
  update = try state.updates.row(key)
  account = try state.accounts.row(key)
  from = try releases.layout(sent.source)
  to = try releases.layout(update.target)
  Saved { key, sent, update, entries: account.entries, image: state.images.row(key), from, to }
}

// The image holds this instrument's serial number, and every value of its backup that its account
// doesn't show as approved.
pub spec fn Saved.is_personal(self) -> Bool {
  @image is some(built)
    and memory.is_genuine(built.memory, @to, @key.0)
    and conversion.keeps_every_value(@sent.memory, @from, built.memory, @to, @entries)
    and conversion.leaves_no_byte_behind(@sent.memory, @from, built.memory, @to, @entries)
}

// The account is true, and unless the update stopped, the image has its numbers and the digests of
// the ordered firmware.
pub spec fn Saved.is_recorded(self, releases: Catalog, stop: Stop?) -> Bool {
  releases.firmware(@update.target) is some(firmware)
    and conversion.is_true_account(@entries, @sent.memory, @from, @to)
    and if stop is none {
      @image is some(built)
        and conversion.shows_new_memory(@entries, built.memory, @to)
        and built.has_digests_of(firmware.bytes)
    }
}

// The update goes on exactly when every value fits or its approval was in force. If not, `stop`
// names a field that doesn't fit.
pub spec fn Saved.is_stopped_only_by(self, before: State, stop: Stop?) -> Bool {
  may_go_on = conversion.everything_fits(@sent.memory, @from, @to)
    or is_in_force(before, @key, @sent, @from, @to)

  (stop is none) == may_go_on and match stop {
    none => @update.stage == :ready
    some(named) => @update.stage == :stopped and named.is_real(@sent.memory, @from, @to)
  }
}

// ## Approvals

// The update was opened by approving one that this very memory of this instrument had stopped, and
// that one's account reads as these tables would have it.
spec fn is_in_force(state: State, key: UpdateKey, sent: Backup, from: Layout, to: Layout) -> Bool {
  state.approvals.row(key) is some(given)
    and state.backups.row((key.0, given.stopped)) == sent
    and state.accounts.row((key.0, given.stopped)) is some(account)
    and report.account_lines(account.entries)
      == report.account_lines(conversion.convert(sent.memory, from, to, key.0).entries)
}

// Each entry that's shown as approved is the very choice of an approval that's in force.
pub spec fn are_approved(
  entries: [Entry],
  state: State,
  key: UpdateKey,
  sent: Backup,
  from: Layout,
  to: Layout,
) -> Bool {
  every entry in entries {
    if entry.approved_field() is not none {
      state.approvals.row(key) is some(given)
        and given.stands_behind(entry)
        and is_in_force(state, key, sent, from, to)
    }
  }
}

// ## Delivering an image

pub spec fn stage_of(state: State, key: UpdateKey) -> Stage? { state.updates.row(key)?.stage }

// The balance has been allowed to erase, and its update hasn't ended. So it may have no firmware.
pub spec fn is_installing(state: State, key: UpdateKey) -> Bool {
  stage_of(state, key) is some(:writing | :activating)
}

// The update has an image, and the catalog still has the firmware that it was built on.
pub spec fn has_its_firmware(state: State, releases: Catalog, key: UpdateKey) -> Bool {
  state.updates.row(key) is some(update)
    and state.images.row(key) is some(built)
    and releases.firmware(update.target) is some(firmware)
    and sha256_of(firmware.bytes) == built.firmware_digest
}

// As the catalog's tables read them, the image and the saved copy are this instrument's, and have
// the same values, apart from the choices of an approval that's in force. It takes both tables to
// tell.
pub spec fn has_right_values(state: State, releases: Catalog, key: UpdateKey) -> Bool {
  update = state.updates.row(key) else return false
  backup = state.backups.row(key) else return false
  built = state.images.row(key) else return false
  from = releases.layout(backup.source) else return true
  to = releases.layout(update.target) else return true

  memory.is_genuine(backup.memory, from, key.0)
    and memory.is_genuine(built.memory, to, key.0)
    and any entries: List<Entry> {
      conversion.is_true_account(entries, backup.memory, from, to)
        and conversion.shows_new_memory(entries, built.memory, to)
        and conversion.keeps_every_value(backup.memory, from, built.memory, to, entries)
        and are_approved(entries, state, key, backup, from, to)
    }
}

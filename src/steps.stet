// The steps that a balance takes through its update. Each edits a draft of the State, which is
// discarded if the step is refused. Each is safe to repeat, since its reply may have been lost.
// promises.stet defines the terms of their claims.
import sha256 { sha256_of }
import ./building { is_out_of_date }
import ./catalog { Catalog, Firmware }
import ./conversion { Stop }
import ./image { Image }
import ./layout { Field }
import ./names { ReleaseName }
import ./promises {
  are_approved, has_its_firmware, has_right_values, is_awaited, is_installing, is_verified,
  saved_in, stage_of,
}
import ./refusal { Mismatch, Refusal }
import ./state { Account, Backup, State, UpdateKey }

// Verifies the old memory, saves it and converts it. Returns the first field that stops the update.
pub fn take_memory(edit state: State, releases: Catalog, key: UpdateKey, sent: Backup) -> Stop? {
  claim if succeeds { state.backups.row(key) == sent }

  spec is_first = (old state).backups.row(key) is none

  // **Verified.** A memory is saved only if it's good, and a good one isn't refused.
  claim if succeeds and is_first { is_verified(releases, key, sent) }
  claim if is_awaited(old state, releases, key, sent) and is_verified(releases, key, sent) {
    never fails Refusal
  }

  // **Converted.** The account is true, each exception was chosen, and only a real stop stops it.
  claim if succeeds and is_first {
    saved_in(state, releases, key, sent) is some(saved)
      and saved.is_recorded(releases, result)
      and are_approved(saved.entries, old state, key, sent, saved.from, saved.to)
      and saved.is_stopped_only_by(old state, result)
  }

  // **Personal.** A new image has this instrument's values, and isn't out of date.
  claim if succeeds and (old state).images.row(key) is none and state.images.row(key) is not none {
    saved_in(state, releases, key, sent) is some(saved)
      and saved.is_personal()
      and not is_out_of_date(state, releases, key)
  }

  stage = state.update(key).stage
  match stage {
    :pulling => {
      (account, built) = building.build(state, releases, key, sent)
      state.save_calibration(key, sent, account, built)
    }
    :ready | :writing | :stopped => if state.backups.get(key) != sent { fail Refusal.changed }
    :activating | :done | :canceled | :abandoned => fail Refusal.stage(stage)
  }

  account = state.accounts.get(key) else panic("an account is saved with each backup")
  first_stop(account)
}

fn first_stop(account: Account) -> Stop? {
  account.entries.filter_map(entry => entry.stop()).first()
}

// A balance that erased for an update which was then abandoned has no calibration but this copy, so
// its next update starts from it. The copy of an update that's done may be out of date.
pub fn abandoned_backup(state: State, key: UpdateKey) -> Backup {
  claim if succeeds { state.backups.row(key) == result }
  claim succeeds == (stage_of(state, key) == :abandoned)

  stage = state.update(key).stage
  if stage is not :abandoned { fail Refusal.stage(stage) }

  state.backups.get(key) else panic("an update that was allowed to erase has a backup")
}

// `current` is the memory as the balance has just read it again. It differs from the backup if the
// balance has been calibrated since, and erasing would then lose the newer values.
pub fn allow_erasing(edit state: State, releases: Catalog, key: UpdateKey, current: [u8]) {
  // **Erasing.** What's about to be erased is already saved, and an image is ready to replace it.
  claim if succeeds {
    (old state).backups.row(key) is some(backup)
      and backup.memory == current
      and (old state).images.row(key) is not none
      and has_its_firmware(old state, releases, key)
      and stage_of(state, key) == :writing
  }

  // **Up to date.** Today's tables would build that image too, and by them its values are right.
  claim if succeeds {
    not is_out_of_date(old state, releases, key) and has_right_values(old state, releases, key)
  }

  // Nothing else stands in its way.
  claim if stage_of(old state, key) is some(:ready | :writing)
      and (old state).backups.row(key) is some(backup)
      and backup.memory == current
      and has_its_firmware(old state, releases, key)
      and not is_out_of_date(old state, releases, key) {
    never fails Refusal
  }

  stage = state.update(key).stage
  if stage is not :ready | :writing { fail Refusal.stage(stage) }

  backup = state.backups.get(key) else panic("an update that's ready has a backup")
  if backup.memory != current { fail Refusal.changed }

  _ = delivery(state, releases, key)  // Nothing is erased for firmware that has left the catalog.
  if is_out_of_date(state, releases, key) { fail Refusal.release }

  state.move_to(key, :writing)
}

// An update's image, with the firmware that it was built on.
pub data Delivery { image: Image, firmware: read Firmware }

pub fn delivery(state: State, releases: Catalog, key: UpdateKey) -> Delivery {
  update = state.update(key)
  built = state.images.get(key) else fail Refusal.stage(update.stage)
  firmware = releases.firmware(update.target) else fail Refusal.release
  if not built.was_built_on(firmware) { fail Refusal.release }
  Delivery { image: built, firmware }
}

// The server keeps no position. A balance resumes by asking for the first block that it lacks.
pub fn block(state: State, releases: Catalog, key: UpdateKey, index: Size) -> List<u8> {
  // **Resuming.** A block has nothing but this update's own memory and the firmware that its image
  // was built on, even if the catalog has changed since.
  claim if succeeds {
    state.updates.row(key) is some(update)
      and releases.firmware(update.target) is some(firmware)
      and state.images.row(key) is some(built)
      and sha256_of(firmware.bytes) == built.firmware_digest
      and result == image.block_of(firmware.bytes + built.memory, index)
  }

  // **The maker's.** That firmware has the digest that the catalog gives for the ordered release.
  claim if succeeds {
    state.updates.row(key) is some(update)
      and releases.firmware(update.target) is some(firmware)
      and catalog.is_published(firmware.bytes, releases.layout(update.target))
  }

  // A balance that has been allowed to erase can have every block of its image, and no other can.
  claim succeeds
    == (is_installing(state, key)
      and has_its_firmware(state, releases, key)
      and state.updates.row(key) is some(update)
      and releases.firmware(update.target) is some(firmware)
      and state.images.row(key) is some(built)
      and index * 1_024 < firmware.bytes.size + built.memory.size)

  // A good read-back may arrive late, when the balance is already erasing again.
  stage = state.update(key).stage
  if not stage.is_installing() { fail Refusal.stage(stage) }

  found = delivery(state, releases, key)
  found.image.block(found.firmware, index) else fail Refusal.range
}

// What a balance finds in its flash after writing: the digest of the whole image, and its memory.
pub data ReadBack { digest: List<u8>, memory: List<u8> }

// Allows activation, or else returns what's wrong. That isn't a refusal, because it has to be
// saved: a bad reading takes back what an earlier good one allowed.
pub fn check_read_back(
  edit state: State,
  releases: Catalog,
  key: UpdateKey,
  found: ReadBack,
) -> Mismatch? {
  // **Activation.** Unless it's refused, it's allowed just if the balance holds what was built.
  claim if succeeds {
    (old state).images.row(key) is some(built)
      and (result is none) == (found.memory == built.memory and found.digest == built.digest)
      and (result is none) == (stage_of(state, key) == :activating)
  }

  // **Up to date.** Today's tables would build that too, and by them its values are right.
  claim if succeeds and result is none {
    not is_out_of_date(old state, releases, key) and has_right_values(old state, releases, key)
  }

  // **Never stranded.** Whatever is read back, nothing changes that `block` goes by.
  claim is_installing(state, key) == is_installing(old state, key)
    and state.updates.row(key)?.target == (old state).updates.row(key)?.target
    and state.differs_only_in_updates(old state)

  // It's refused only at another stage, or for a right reading of an image that's out of date.
  claim fails
    == (not is_installing(old state, key)
      or ((old state).images.row(key) is some(built)
        and found.memory == built.memory
        and found.digest == built.digest
        and is_out_of_date(old state, releases, key)))

  stage = state.update(key).stage
  if not stage.is_installing() { fail Refusal.stage(stage) }

  built = state.images.get(key) else panic("an update that's being written has an image")
  account = state.accounts.get(key) else panic("an account is saved with each image")
  mismatch = find_mismatch(built, account, found)
  if mismatch is none and is_out_of_date(state, releases, key) { fail Refusal.release }

  state.move_to(key, if mismatch is none { :activating } else { :writing })
  mismatch
}

fn find_mismatch(built: Image, account: Account, found: ReadBack) -> Mismatch? {
  if found.memory == built.memory {
    return if found.digest == built.digest { none } else { :image }
  }

  if found.memory.size != built.memory.size { return :memory }

  for entry in account.entries {
    if entry.new_reading() is some(target)
        and bytes_of(target.field, found.memory) != bytes_of(target.field, built.memory) {
      return :field(target.field.name)
    }
  }

  :memory
}

fn bytes_of(field: Field, new_memory: [u8]) -> [u8] {
  new_memory.slice(field.offset, field.span().end()) else panic("an account's fields fit its image")
}

pub fn finish(edit state: State, key: UpdateKey, running: ReleaseName) {
  claim if succeeds { stage_of(state, key) == :done }
  claim (succeeds)
    == ((old state).updates.row(key) is some(update)
      and update.stage is :activating | :done
      and update.target == running)

  update = state.update(key)
  if update.stage is not :activating | :done { fail Refusal.stage(update.stage) }
  if running != update.target { fail Refusal.mismatch(:release) }
  state.move_to(key, :done)
}

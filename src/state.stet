// The stored data, and the rules that every change to it has to follow.
import codec
import server/saved_state
import server/store
import ./approval { Approval }
import ./conversion { Entry }
import ./image { Image }
import ./names { Name, ReleaseName, Serial }
import ./refusal { Refusal }
import ./stage { can_follow, Stage }

// An instrument's serial number and the id of one of its updates. Ids sort by age. Every table has
// this key, so an id alone never leads to another instrument's rows.
pub type UpdateKey = (Serial, Text)

// A technician's order to bring one instrument to a release, and how far it has got.
pub data Update {
  target: ReleaseName,
  ordered_by: Name,
  ordered_at: Moment,
  stage: Stage = :pulling,
  trouble: Text? = none,  // The last refusal that the balance got since it took a step.
}

// The verified copy of the old calibration memory.
pub data Backup { source: ReleaseName, memory: List<u8> }

// The words that MEMORY takes.
pub fn Backup.words(self) -> Text { "{@source.model} {@source.version} {codec.hex(@memory)}" }

// What the conversion made of each field.
pub data Account { entries: List<Entry> }

pub data UpdateIndexes { open: store.Index<Text>, stopped: store.Index<Text> }

pub UpdateIndexes is store.Indexes<UpdateKey, Update> {
  fn add_keys(edit self, key: UpdateKey, update: Update) {
    if update.stage.is_open { @open.add_unique(key.0) }
    if update.stage is :stopped { @stopped.add(key.0) }
  }
}

pub type State {
  pub updates: store.Table<UpdateKey, Update, store.InMemory, UpdateIndexes> = store.Table(),
  pub readonly backups: store.Table<UpdateKey, Backup> = store.Table(),
  pub readonly accounts: store.Table<UpdateKey, Account> = store.Table(),
  pub readonly images: store.Table<UpdateKey, Image> = store.Table(),
  pub readonly approvals: store.Table<UpdateKey, Approval> = store.Table(),  // by the update opened
}

pub State is store.Tables

pub const database = saved_state.Database<State>.new()

pub State is saved_state.Stored {
  // This runs after every change, and nothing is saved if a rule is broken.
  fn rules(before: State, after: State, edit tx: saved_state.Tx) {
    is_fixed = after.backups.all_old_rows(before.backups, _ => false)
      and after.accounts.all_old_rows(before.accounts, _ => false)
      and after.images.all_old_rows(before.images, _ => false)
    kept_fixed =
      tx.keeps_rule("what's saved of a calibration is never changed or removed", is_fixed)
    proved require kept_fixed

    // Looking in `before` makes sure that the copy was saved by an earlier change.
    is_backed_up = after.updates.all_changes(before.updates, (key, was, now) => {
      was_allowed_to_erase(was)
        or not was_allowed_to_erase(now)
        or (before.backups.has(key) and before.images.has(key))
    })

    kept_backed_up =
      tx.keeps_rule("erasing is allowed only after a backup and an image are saved", is_backed_up)
    proved require kept_backed_up

    is_in_order = after.updates.all_changes(
      before.updates,
      (_, was, now) => match (was?.stage, now?.stage) {
        (none, first) => first == :pulling
        (some(earlier), some(later)) => later == earlier or can_follow(earlier, later)
        (some(_), none) => false
      },
    )
    kept_in_order = tx.keeps_rule("an update skips no stage, and is never reopened", is_in_order)
    proved require kept_in_order

    is_same_order = after.updates.all_changes(before.updates, (_, was, now) => {
      was is none or was?.target == now?.target
    })

    kept_order = tx.keeps_rule("an update keeps the release that was ordered", is_same_order)
    proved require kept_order

    is_approved_once = after.approvals.all_changes(before.approvals, (key, was, now) => {
      was is none
        and now is some(given)
        and not before.updates.has(key)
        and before.updates.get((key.0, given.stopped)) is some(earlier)
        and earlier.stage is :stopped
        and after.updates.get(key)?.target == earlier.target
    })

    kept_approved_once = tx.keeps_rule(
      "an approval opens a new update to a stopped one's release, and is never changed",
      is_approved_once,
    )
    proved require kept_approved_once
  }
}

fn was_allowed_to_erase(update: Update?) -> Bool {
  update is some(found) and found.stage.was_allowed_to_erase
}

pub spec fn State.differs_only_at(self, was: State, key: UpdateKey) -> Bool {
  @updates.differs_only_at(was.updates, key)
    and @backups.differs_only_at(was.backups, key)
    and @accounts.differs_only_at(was.accounts, key)
    and @images.differs_only_at(was.images, key)
    and @approvals.differs_only_at(was.approvals, key)
}

pub spec fn State.differs_only_in_updates(self, was: State) -> Bool {
  identical(@backups, was.backups)
    and identical(@accounts, was.accounts)
    and identical(@images, was.images)
    and identical(@approvals, was.approvals)
}

pub fn State.update(self, key: UpdateKey) -> Update { @updates.get(key) else fail Refusal.missing }

// An instrument has at most one open update. Returns it with its id.
pub fn State.open_update(self, serial: Serial) -> (Text, Update)? {
  ((_, id), update) = try @updates.find(it => it.open, serial)
  (id, update)
}

pub spec fn State.is_open_to(self, key: UpdateKey, release: ReleaseName) -> Bool {
  @updates.row(key) is some(update) and update.stage.is_open and update.target == release
}

// The list has every open update to this release and no other, each with its stage.
pub spec fn State.are_open_to(self, listed: [(UpdateKey, Stage)], release: ReleaseName) -> Bool {
  (every (key, stage) in listed {
    @is_open_to(key, release) and @updates.row(key)?.stage == stage
  })
    and every key: UpdateKey {
      if @is_open_to(key, release) {
        any (found, _) in listed { found == key }
      }
    }
}

// Each open update to this release, with its stage, in the order of their serial numbers.
pub fn State.open_updates_to(self, release: ReleaseName) -> List<(UpdateKey, Stage)> {
  claim @are_open_to(result, release)

  var found = List<(UpdateKey, Stage)>()
  for row in @updates.all_by(it => it.open) {
    invariant every (key, stage) in found {
      @is_open_to(key, release) and @updates.row(key)?.stage == stage
    }

    invariant every key: UpdateKey {
      if @is_open_to(key, release) {
        _rest.rows_left().has(key) or any (listed, _) in found { listed == key }
      }
    }

    update = row.value()
    if update.target == release { found.push((row.key(), update.stage)) }
  }

  found
}

pub fn State.is_newest(self, key: UpdateKey) -> Bool {
  @updates.all().under(key.0).after(key).limit(1).count() == 0
}

// Refuses an update that isn't stopped.
pub fn State.stopped_account(self, key: UpdateKey) -> Account {
  stage = @update(key).stage
  if stage is not :stopped { fail Refusal.stage(stage) }

  @accounts.get(key) else panic("an update that's stopped has an account")
}

pub fn State.move_to(edit self, key: UpdateKey, stage: Stage) {
  @updates.put(key, Update { ..@update(key), stage, trouble: none })
}

// This is the only way to add a backup, an account or an image. Without an image, the update stops.
pub fn State.save_calibration(
  edit self,
  key: UpdateKey,
  take backup: Backup,
  take account: Account,
  take built: Image?,
) {
  claim @differs_only_at(old self, key)

  @backups.insert(key, backup)
  @accounts.insert(key, account)

  personal = built else return @move_to(key, :stopped)
  @images.insert(key, personal)
  @move_to(key, :ready)
}

// This is the only way to add an approval.
pub fn State.save_approval(edit self, key: UpdateKey, take given: Approval) {
  @approvals.insert(key, given)
}

pub fn State.note_trouble(edit self, key: UpdateKey, reason: Refusal) {
  claim @differs_only_at(old self, key)

  if @updates.get(key) is some(update) and update.stage.is_open {
    @updates.put(key, Update { ..update, trouble: reason.words() })
  }
}

// These tests break each rule in `State.rules` on purpose, which the server never does.
import ./catalog { Firmware }

const key: UpdateKey = ("B1001", "first")
const release = ReleaseName { model: "MX5", version: "2.0" }

fn state_at(stage: Stage) -> State {
  var state = State {}
  state.updates.insert(key, Update {
    target: release,
    ordered_by: "ann",
    ordered_at: Moment.epoch(),
    stage,
  })

  state.backups.insert(key, Backup { source: release, memory: [1] })
  state.accounts.insert(key, Account { entries: [] })
  state.images.insert(key, Image(Firmware([2]), [3]))
  state
}

fn is_allowed(before: State, make_edit: fn(edit State) fails Refusal) -> Bool {
  var after = copy before, tx = saved_state.fake_tx("", Moment.epoch())
  make_edit(edit after)
  saved_state.run_rules(before, after, edit tx)
  tx.broken_rule is none
}

test "what's saved of a calibration can't be changed or removed" {
  before = state_at(:done)
  expect not is_allowed(before, state => state.backups.put(key, Backup {
    source: release,
    memory: [9],
  }))

  expect not is_allowed(before, state => state.backups.remove(key))
  expect not is_allowed(before, state => state.accounts.remove(key))
  expect not is_allowed(before, state => state.images.remove(key))
}

test "erasing can't be allowed without a backup and an image" {
  var before = state_at(:ready)
  expect is_allowed(before, state => state.move_to(key, :writing))

  if each(true, false) { before.backups.remove(key) } else { before.images.remove(key) }
  expect not is_allowed(before, state => state.move_to(key, :writing))
}

test "an update can't be abandoned before erasing is allowed, or go on after it's abandoned" {
  expect not is_allowed(
    state_at(each(Stage.pulling, Stage.ready)),
    state => state.move_to(key, :abandoned),
  )

  next = each(Stage.all)
  expect is_allowed(state_at(:abandoned), state => state.move_to(key, next)) == (next is :abandoned)
}

test "an update can't skip its read-back, be reopened or vanish" {
  expect not is_allowed(state_at(:writing), state => state.move_to(key, :done))
  expect not is_allowed(state_at(:stopped), state => state.move_to(key, :ready))
  expect not is_allowed(state_at(:done), state => state.updates.remove(key))
}

test "an update can't be turned into one for another release" {
  other = ReleaseName { model: "MX5", version: "3.0" }
  expect not is_allowed(state_at(:writing), state => {
    state.updates.put(key, Update { ..state.update(key), target: other })
  })
}

test "an approval comes only with a new update to a stopped one's release, and stays as it is" {
  next: UpdateKey = ("B1001", "second")
  given = Approval { stopped: key.1, by: "ann", choices: Map() }
  opened = Update { target: release, ordered_by: "ann", ordered_at: Moment.epoch() }
  stage = each(Stage.stopped, Stage.canceled)
  target = each(release, ReleaseName { model: "MX5", version: "3.0" })
  expect (stage is :stopped and target == release) == is_allowed(state_at(stage), state => {
    state.updates.insert(next, Update { ..opened, target })
    state.save_approval(next, given)
  })

  var before = state_at(:stopped)
  before.updates.insert(next, opened)
  expect not is_allowed(before, state => state.save_approval(next, given))

  before.save_approval(next, given)
  expect not is_allowed(before, state => state.approvals.put(next, Approval { ..given, by: "bo" }))
  expect not is_allowed(before, state => state.approvals.remove(next))
}

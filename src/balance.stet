// Answers a balance. Its requests name no instrument, so it only reaches the one it signed in as.
import codec
import server/rules
import ./catalog { Catalog }
import ./image
import ./names { Serial }
import ./protocol { BalanceRequest, UpdateRequest }
import ./refusal { Refusal }
import ./state { database, UpdateKey }
import ./steps { Delivery }

pub fn answer(serial: Serial, request: BalanceRequest, releases: Catalog) -> Text {
  match request {
    :status => {
      (id, update) = database.state().open_update(serial) else return "OK idle"
      "OK {update.stage.name} {id}"
    }
    :update(id, step) => take_step((serial, id), step, releases) catch Refusal(reason) {
      // A balance has little to show an error on, so the technician gets to see it too.
      database.change(rules.no_caller(), (state, _) => state.note_trouble((serial, id), reason))
      fail reason
    }
  }
}

fn take_step(key: UpdateKey, request: UpdateRequest, releases: Catalog) -> Text {
  match request {
    :memory(sent) => {
      found = database.change(
        rules.no_caller(),
        (state, _) => steps.take_memory(edit state, releases, key, sent),
      )
      obstacle = found else return "OK saved"
      fail Refusal.stopped(obstacle)
    }
    :image => describe(steps.delivery(database.state(), releases, key))
    :erase(current) => {
      database.change(
        rules.no_caller(),
        (state, _) => steps.allow_erasing(edit state, releases, key, current),
      )
      "OK erase"
    }
    :block(index) => {
      bytes = steps.block(database.state(), releases, key, index)
      "OK {codec.hex(bytes)} {image.block_check(key.0, key.1, index, bytes).hex(8)}"
    }
    :read_back(found) => {
      wrong = database.change(
        rules.no_caller(),
        (state, _) => steps.check_read_back(edit state, key, found),
      )
      mismatch = wrong else return "OK activate"
      fail Refusal.mismatch(mismatch)
    }
    :running(release) => {
      database.change(rules.no_caller(), (state, _) => steps.finish(edit state, key, release))
      "OK done"
    }
  }
}

fn describe(delivery: Delivery) -> Text {
  Delivery { image: built, firmware } = delivery
  sizes = "{firmware.bytes.size} {built.memory.size} {built.block_count(firmware)}"
  "OK {sizes} {codec.hex(built.digest)}"
}

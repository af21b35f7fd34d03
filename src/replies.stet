// The reply to each of a balance's requests, as a function of the saved data. privacy.stet
// proves that none depends on another instrument's rows.
import codec
import ./catalog { Catalog }
import ./image
import ./names { Serial }
import ./protocol { Change, Query }
import ./refusal { Refusal }
import ./state { State, UpdateKey }
import ./steps { Delivery }

pub fn status(state: State, serial: Serial) -> Text {
  (id, update) = state.open_update(serial) else return "OK idle"
  "OK {update.stage.name} {id}"
}

pub fn to_query(state: State, releases: Catalog, key: UpdateKey, query: Query) -> Text {
  match query {
    :image => describe(steps.delivery(state, releases, key))
    :block(index) => {
      bytes = steps.block(state, releases, key, index)
      "OK {codec.hex(bytes)} {image.block_check(key.0, key.1, index, bytes).hex(8)}"
    }
    :backup => "OK {steps.abandoned_backup(state, key).words()}"
  }
}

fn describe(delivery: Delivery) -> Text {
  Delivery { image: built, firmware } = delivery
  sizes = "{firmware.bytes.size} {built.memory.size} {built.block_count(firmware)}"
  "OK {sizes} {codec.hex(built.digest)}"
}

// A refusal is returned if the step's edits still have to be saved. A failure discards them.
pub type Reply = accepted(Text) | refused(Refusal)

pub fn to_change(edit state: State, releases: Catalog, key: UpdateKey, change: Change) -> Reply {
  // No other update's rows are touched.
  claim state.differs_only_at(old state, key)

  match change {
    :memory(sent) => {
      stop = steps.take_memory(edit state, releases, key, sent) else return :accepted("OK saved")
      :refused(:stopped(stop))
    }
    :erase(current) => {
      steps.allow_erasing(edit state, releases, key, current)
      :accepted("OK erase")
    }
    :read_back(found) => {
      mismatch =
        steps.check_read_back(edit state, releases, key, found) else return :accepted("OK activate")
      :refused(:mismatch(mismatch))
    }
    :running(release) => {
      steps.finish(edit state, key, release)
      :accepted("OK done")
    }
  }
}

// Answers a balance. Its requests name no instrument, so it only reaches the one it signed in as.
import server/rules
import ./catalog { Catalog }
import ./names { Serial }
import ./protocol { BalanceRequest, UpdateRequest }
import ./refusal { Refusal }
import ./state { database, UpdateKey }
import ./steps

pub fn answer(serial: Serial, request: BalanceRequest, releases: Catalog) -> Text {
  match request {
    :status => {
      (id, update) = database.state().open_update(serial) else return "OK idle"
      "OK {update.stage.name} {id}"
    }
    :update(id, step) => take_step((serial, id), step, releases)
  }
}

fn take_step(key: UpdateKey, request: UpdateRequest, releases: Catalog) -> Text {
  match request {
    :memory(sent) => {
      found = database.change(
        rules.no_caller(),
        (state, _) => steps.take_memory(edit state, releases, key, sent),
      )
      obstacle = found else return "OK saved"
      fail Refusal.stopped(obstacle)
    }
  }
}

// Answers a balance. Its requests name no instrument, so it only reaches the one it signed in as.
import server/rules
import ./catalog { Catalog }
import ./names { Serial }
import ./protocol { BalanceRequest, UpdateRequest }
import ./refusal { Refusal }
import ./replies
import ./state { database, UpdateKey }

pub fn answer(serial: Serial, request: BalanceRequest, releases: Catalog) -> Text {
  match request {
    :status => replies.status(database.state(), serial)
    :update(id, step) => take_step((serial, id), step, releases) catch Refusal(reason) {
      // A balance has little to show an error on, so the technician gets to see it too.
      database.change(rules.no_caller(), (state, _) => state.note_trouble((serial, id), reason))
      fail reason
    }
  }
}

fn take_step(key: UpdateKey, request: UpdateRequest, releases: Catalog) -> Text {
  match request {
    :query(query) => replies.to_query(database.state(), releases, key, query)
    :change(change) => {
      reply = database.change(
        rules.no_caller(),
        (state, _) => replies.to_change(edit state, releases, key, change),
      )
      match reply {
        :accepted(text) => text
        :refused(reason) => fail reason
      }
    }
  }
}

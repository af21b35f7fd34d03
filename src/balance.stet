// Answers a balance. Its requests name no instrument, so it only reaches the one it signed in as.
import server/rules
import server/saved_state
import ./catalog { Catalog }
import ./names { Serial }
import ./protocol { BalanceRequest, UpdateRequest }
import ./refusal { Refusal }
import ./replies { Reply }
import ./state { database, State, UpdateKey }
import ./steps

pub fn answer(serial: Serial, request: BalanceRequest, releases: Catalog) -> Text {
  // **Erasing.** It says so only if that step allowed it, for this instrument and the memory sent.
  claim if succeeds and result == "OK erase" {
    request is :update(id, :change(:erase(memory)))
      and was_saved(result)
      and any steps.allow_erasing(_, tables, key, current) returned _ {
        identical(tables, releases) and key == (serial, id) and current == memory
      }
  }

  // **Activating.** It says so only if that step found nothing wrong with the read-back sent.
  claim if succeeds and result == "OK activate" {
    request is :update(id, :change(:read_back(sent)))
      and was_saved(result)
      and any steps.check_read_back(_, tables, key, found) returned none {
        identical(tables, releases) and key == (serial, id) and found == sent
      }
  }

  // **Its own.** Only this instrument's rows are asked about, and only what the request asks.
  claim before replies.status(_, asked) { asked == serial }
  claim before replies.to_query(_, _, key, query) {
    key.0 == serial and request == :update(key.1, :query(query))
  }

  claim before replies.to_change(_, _, key, change) {
    key.0 == serial and request == :update(key.1, :change(change))
  }

  // The reply comes from one of those calls, so privacy.stet's proofs apply to it.
  claim if succeeds {
    replies.status returned result
      or replies.to_query returned result
      or (any replies.to_change returned :accepted(text) { text == result })
  }

  match request {
    :status => replies.status(database.state(), serial)
    :update(id, step) => take_step((serial, id), step, releases) catch Refusal(reason) {
      // A balance has little to show an error on, so the technician gets to see it too.
      database.change(rules.no_caller(), (state, _) => state.note_trouble((serial, id), reason))
      fail reason
    }
  }
}

// The change that made this reply has reached the disk.
spec fn was_saved(reply: Str) -> Bool {
  any saved_state.Database<State>.change<Reply>(_, _) returned :accepted(text) { text == reply }
}

fn take_step(key: UpdateKey, request: UpdateRequest, releases: Catalog) -> Text {
  match request {
    :query(query) => replies.to_query(database.state(), releases, key, query)
    :change(change) => {
      reply = database.change(
        rules.no_caller(),
        (state, _) => replies.to_change(edit state, releases, key, change),
      )
      match reply {
        :accepted(text) => text
        :refused(reason) => fail reason
      }
    }
  }
}

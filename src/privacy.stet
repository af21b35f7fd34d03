// Proves that what a balance is told doesn't depend on any other instrument's data. Nothing calls
// this code. Each function answers one request from two states, which may differ in all but the
// rows that it names, and compares the replies. `fails nothing` makes it compare refusals too.
import ./catalog { Catalog }
import ./names { Serial }
import ./protocol { Change, Query }
import ./replies { Reply }
import ./state { Backup, State, UpdateKey }

spec fn agree_at(one: State, other: State, key: UpdateKey) -> Bool {
  identical(one.updates.row(key), other.updates.row(key))
    and identical(one.backups.row(key), other.backups.row(key))
    and identical(one.accounts.row(key), other.accounts.row(key))
    and identical(one.images.row(key), other.images.row(key))
    and identical(one.approvals.row(key), other.approvals.row(key))
}

// An approved update also looks at the same instrument's stopped one.
spec fn agree_on_stop(one: State, other: State, key: UpdateKey) -> Bool {
  if one.approvals.row(key) is some(given) {
    agree_at(one, other, (key.0, given.stopped))
  } else {
    true
  }
}

pub fn status_ignores_others(one: State, other: State, serial: Serial) -> Bool fails nothing {
  proved require every id: Text { agree_at(one, other, (serial, id)) }
  claim result

  replies.status(one, serial) == replies.status(other, serial)
}

pub fn query_ignores_others(
  one: State,
  other: State,
  releases: Catalog,
  key: UpdateKey,
  query: Query,
) -> Bool fails nothing {
  proved require agree_at(one, other, key)
  claim result

  query_reply(one, releases, key, query) == query_reply(other, releases, key, query)
}

// What's saved for the update doesn't depend on the others either, so nor does a later reply.
pub fn change_ignores_others(
  edit one: State,
  edit other: State,
  releases: Catalog,
  key: UpdateKey,
  change: Change,
) -> ProofOnly<Bool> fails nothing {
  proved require agree_at(one, other, key) and agree_on_stop(one, other, key)
  claim result

  if change is :memory(sent) {
    return memory_ignores_others(edit one, edit other, releases, key, sent)
  }

  first = change_reply(edit one, releases, key, change)
  second = change_reply(edit other, releases, key, change)
  proof_only(identical(first, second) and agree_at(one, other, key))
}

// This request has a proof of its own, since one for all four takes a far longer search.
fn memory_ignores_others(
  edit one: State,
  edit other: State,
  releases: Catalog,
  key: UpdateKey,
  sent: Backup,
) -> ProofOnly<Bool> fails nothing {
  proved require agree_at(one, other, key) and agree_on_stop(one, other, key)
  claim result

  first = change_reply(edit one, releases, key, :memory(sent))
  second = change_reply(edit other, releases, key, :memory(sent))
  prove agree_at(one, other, key)
  prove identical(first, second)
  proof_only(identical(first, second) and agree_at(one, other, key))
}

fn query_reply(state: State, releases: Catalog, key: UpdateKey, query: Query) -> Reply {
  :accepted(replies.to_query(state, releases, key, query) catch reason { return :refused(reason) })
}

fn change_reply(edit state: State, releases: Catalog, key: UpdateKey, change: Change) -> Reply {
  replies.to_change(edit state, releases, key, change) catch reason { :refused(reason) }
}

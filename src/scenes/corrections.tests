// Images that are out of date, because a table was edited after they were built.
import server/scenarios
import ../harness/clients {
  account, approve, converted, erase, fetch, finish_example, give_up, image_with, order, prepare,
  read_back, sign_in, stop, stop_and_approve,
}
import ../harness/server { example, Files, restart, restart_without, usual, with_server }
import ../harness/table_editor { edited, TableEdits }
import ../samples { imprecise_b1001, new_b1001, old_b1001, old_retuned, rounded_b1001 }

with scenarios

// This is what the wrong table makes of `old_b1001`.
const misbuilt_b1001: Str = "ca02423130303100000000000020000132fbffff3cf658011effffffea60c7db"

// B1001's request gets `ERR release`, which the technician sees, and the update stays at its stage.
fn expect_held(id: Str, stage: Str, request: Str) {
  expect sign_in("B1001").send(request) == "ERR release"
  expect sign_in("B1001").send("STATUS") == "OK {stage} {id}"
  expect sign_in("ann").send("HISTORY B1001").ends_with(", last refused: release")
}

test "a balance may not erase once the table that it's coming from has been corrected" {
  mistaken = samples.old_table.replace(`"0.1", "unit": "mg"`, `"1", "unit": "mg"`)
  with_server(Files { ..example, old_table: mistaken }, () => {
    id = prepare("B1001", old_b1001)
    saved_account = account(id)
    restart(example)
    expect sign_in("B1001").send("ERASE {id} {old_retuned}") == "ERR changed"
    expect_held(id, "ready", "ERASE {id} {old_b1001}")

    ann = sign_in("ann")
    expect account(id) == saved_account and saved_account[1].contains("-> -123 mg")
    expect ann.send("BACKUP B1001 {id}") == "OK MX5 1.4 {old_b1001}"
    expect ann.send("CANCEL B1001 {id}") == "OK canceled"
    finish_example(erase("B1001", old_b1001))
  })
}

test "a balance may not activate once its new table has been corrected, and keeps its values" {
  with_server(example.with_wrong_table(), () => {
    id = erase("B1001", old_b1001)
    restart(example)
    expect fetch("B1001", id, 0) == image_with(misbuilt_b1001)
    expect_held(id, "writing", read_back(id, misbuilt_b1001))
    expect_held(id, "writing", "ERASE {id} {old_b1001}")

    expect sign_in("ann").send("ABANDON B1001 {id}") == "OK abandoned"
    expect sign_in("B1001").send("BACKUP {id}") == "OK MX5 1.4 {old_b1001}"
    finish_example(erase("B1001", old_b1001))
  })
}

test "a correction doesn't take back an earlier leave to activate, though a bad reading does" {
  with_server(example.with_wrong_table(), () => {
    id = erase("B1001", old_b1001)
    expect sign_in("B1001").send(read_back(id, misbuilt_b1001)) == "OK activate"
    restart(example)
    if each(false, true) { expect_held(id, "activating", read_back(id, misbuilt_b1001)) }

    balance = sign_in("B1001")
    if each(false, true) {
      expect balance.send(read_back(id, new_b1001)) == "ERR mismatch field zero"
      expect balance.send("STATUS") == "OK writing {id}"
    } else {
      expect balance.send("RUNNING {id} MX5 2.0") == "OK done"
    }
  })
}

test "an image waits while its byte order is another, though no line of the account shows that" {
  with_server(example, () => {
    id = prepare("B1001", old_b1001)
    restart(example.with_edit("little", "big"))
    expect_held(id, "ready", "ERASE {id} {old_b1001}")

    restart(example)
    expect sign_in("B1001").send("ERASE {id} {old_b1001}") == "OK erase"
    finish_example(id)
  })
}

test "an image goes on if a step is only respelled, or the old release has left the catalog" {
  with_server(example, () => {
    id = prepare("B1001", old_b1001)
    if each(false, true) {
      restart(example.with_edit(`"1/16"`, `"0.0625"`))
    } else {
      restart_without("1.4", example)
    }

    expect sign_in("B1001").send("ERASE {id} {old_b1001}") == "OK erase"
    finish_example(id)
  })
}

test "a balance that has all its blocks may activate without the catalog's firmware or new table" {
  with_server(() => {
    id = erase("B1001", old_b1001)
    request = read_back(id, new_b1001)
    if each(false, true) {
      restart(Files { firmware: none })
    } else {
      restart_without("2.0", usual)
    }

    expect sign_in("B1001").send(request) == "OK activate"
  })
}

test "an approved update goes on with a restart after each request" {
  with_server(example, () => {
    (_, id) = stop_and_approve()
    for (request, reply) in [
      ("MEMORY {id} MX5 1.4 {imprecise_b1001}", "OK saved"),
      ("ERASE {id} {imprecise_b1001}", "OK erase"),
      (read_back(id, rounded_b1001), "OK activate"),
      ("RUNNING {id} MX5 2.0", "OK done"),
    ] {
      restart(example)
      expect sign_in("B1001").send(request) == reply
    }
  })
}

test "an approved image is out of date once its choices would lapse, though no byte would move" {
  with_server(() => {
    (_, id) = stop_and_approve()
    expect converted(id, "1.4", imprecise_b1001) == rounded_b1001
    restart(usual.with_edit("warmup", "settle"))
    expect_held(id, "writing", read_back(id, rounded_b1001))
  })
}

test "whatever is edited, an image goes on just if its update would get the same one again" (
  old_edits: TableEdits,
  new_edits: TableEdits,
  is_approved: Bool,
) {
  set_time_limit(120s)
  (old_memory, new_memory) = if is_approved {
    (imprecise_b1001, rounded_b1001)
  } else {
    (old_b1001, new_b1001)
  }

  with_server(() => {
    stopped = stop("B1001", imprecise_b1001)
    id = if is_approved { approve(stopped, "reference=342") } else { order("B1001") }
    expect converted(id, "1.4", old_memory) == new_memory
    restart(Files {
      old_table: edited(samples.old_layout(), old_edits),
      table: edited(samples.new_layout(), new_edits),
    })

    balance = sign_in("B1001")
    replies = (balance.send("ERASE {id} {old_memory}"), balance.send(read_back(id, new_memory)))
    give_up()

    request = if is_approved {
      "APPROVE B1001 {stopped} reference=342"
    } else {
      "ORDER B1001 MX5 2.0"
    }

    again = sign_in("ann").send(request)
    is_same = again.strip_prefix("OK ") is some(next)
      and balance.send("MEMORY {next} MX5 1.4 {old_memory}") == "OK saved"
      and balance.send("IMAGE {next}") == balance.send("IMAGE {id}")
    expect replies
      == if is_same { ("OK erase", "OK activate") } else { ("ERR release", "ERR release") }
  })
}

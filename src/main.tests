// An update's steps, from its order to its activation. src/scenes has the rest of the tests that
// run the real main.
import tasks
import server/scenarios { set_disk_fault }
import ./harness/clients {
  checked_block, digest_with, erase, fetch, finish_example, image_with, order, prepare, read_back,
  sign_in,
}
import ./harness/server { cut_power_and_restart, example, Files, restart, usual, with_server }
import ./samples { firmware, new_b1001, new_b1002, new_retuned, old_b1001, old_b1002, unfit_b1001 }

with scenarios

// ## Orders

test "an order needs firmware that the instrument can take" {
  with_server(() => {
    ann = sign_in("ann")
    expect ann.send("ORDER B1001 MX5 3.0") == "ERR release"
    expect ann.send("ORDER B1001 MX5 1.4") == "ERR release"
    expect ann.send("ORDER B1234567890 MX5 2.0") == "ERR long_serial"
  })
}

test "a serial number may fill its bytes, and is case-sensitive" {
  with_server(example, () => {
    id = order("B123456789")
    ann = sign_in("ann")
    expect ann.send("HISTORY B123456789").starts_with("OK 1\n{id} pulling MX5 2.0, ")
    expect ann.send("HISTORY b123456789") == "OK 0"
  })
}

test "an order survives a power failure" {
  with_server(() => {
    id = order("B1001")
    cut_power_and_restart()
    expect sign_in("ann").send("ORDER B1001 MX5 2.0") == "ERR busy {id}"
  })
}

test "of several orders for one instrument at once, only one is taken" {
  with_server(() => {
    clients = List.filled_by(3, _ => sign_in("ann"))
    replies = simulate(
      only: [],
      () => tasks.map(clients, client => client.send("ORDER B1001 MX5 2.0")),
    ).sorted()
    id = replies[2].trim_prefix("OK ")
    expect replies == ["ERR busy {id}", "ERR busy {id}", "OK {id}"]
  })
}

// ## Pulling the old memory

test "a balance is asked for its memory once an update is ordered" {
  with_server(() => {
    balance = sign_in("B1001")
    expect balance.send("STATUS") == "OK idle"

    id = order("B1001")
    expect balance.send("STATUS") == "OK pulling {id}"
    expect sign_in("B1002").send("STATUS") == "OK idle"
    expect balance.send("MEMORY {id} MX5 1.4 {old_b1001}") == "OK saved"
    expect balance.send("STATUS") == "OK ready {id}"
  })
}

test "a memory that doesn't pass verification isn't saved, and can be sent again" {
  with_server(() => {
    id = order("B1001")
    balance = sign_in("B1001")
    damaged = old_b1001.replace("ff85", "ff84")
    expect balance.send("MEMORY {id} MX5 1.4 {damaged}") == "ERR memory checksum"
    expect balance.send("MEMORY {id} MX5 1.4 {old_b1001}00") == "ERR memory size"
    expect balance.send("MEMORY {id} MX5 1.4 {old_b1002}") == "ERR memory serial"
    expect balance.send("MEMORY {id} MX5 1.3 {old_b1001}") == "ERR release"
    expect balance.send("MEMORY {id} MX6 1.4 {old_b1001}") == "ERR model"
    expect balance.send("STATUS") == "OK pulling {id}"
    expect balance.send("MEMORY {id} MX5 1.4 {old_b1001}") == "OK saved"
  })
}

test "a bad memory is refused before missing firmware, and that before a long serial number" {
  with_server(() => {
    id = order("B1001")
    var no_room = usual
      .with_edit(`"size": 10`, `"size": 4`)
      .with_edit(`"unused": [`, `"unused": [{ "offset": 6, "size": 6 }, `)
    has_firmware = each(true, false)
    if not has_firmware { no_room.firmware = none }
    restart(no_room)

    balance = sign_in("B1001")
    expect balance.send("MEMORY {id} MX5 1.4 {old_b1002}") == "ERR memory serial"
    expect balance.send("MEMORY {id} MX5 1.4 {old_b1001}")
      == if has_firmware { "ERR long_serial" } else { "ERR release" }
  })
}

test "a saved memory can be repeated, but not replaced" {
  with_server(() => {
    id = order("B1001")
    balance = sign_in("B1001")
    expect balance.send("MEMORY {id} MX5 1.4 {old_b1001}") == "OK saved"
    expect balance.send("MEMORY {id} MX5 1.4 {unfit_b1001}") == "ERR changed"
    expect balance.send("MEMORY {id} MX5 1.4 {old_b1001}") == "OK saved"
  })
}

test "a value that doesn't fit stops the update, and is named" {
  with_server(() => {
    id = order("B1001")
    balance = sign_in("B1001")
    for _ in 0..2 {
      expect balance.send("MEMORY {id} MX5 1.4 {unfit_b1001}") == "ERR stopped drift overflow"
    }

    expect balance.send("IMAGE {id}") == "ERR stage stopped"
    expect balance.send("ERASE {id} {unfit_b1001}") == "ERR stage stopped"
    expect balance.send("STATUS") == "OK idle"
    expect order("B1001") != id
  })
}

// ## The image

test "each balance gets an image of its own" {
  with_server(() => {
    first = prepare("B1001", old_b1001)
    second = prepare("B1002", old_b1002)
    expect sign_in("B1001").send("IMAGE {first}") == "OK 2030 32 3 {digest_with(new_b1001)}"
    expect sign_in("B1002").send("IMAGE {second}") == "OK 2030 32 3 {digest_with(new_b1002)}"
  })
}

// ## Erasing

test "erasing is allowed only once the memory is saved" {
  with_server(() => {
    id = order("B1001")
    balance = sign_in("B1001")
    expect balance.send("ERASE {id} {old_b1001}") == "ERR stage pulling"
    expect balance.send("MEMORY {id} MX5 1.4 {old_b1001}") == "OK saved"
    for _ in 0..2 { expect balance.send("ERASE {id} {old_b1001}") == "OK erase" }
    expect balance.send("STATUS") == "OK writing {id}"
  })
}

test "a memory that didn't reach the disk allows nothing" {
  with_server(() => {
    id = order("B1001")
    set_disk_fault(:full)
    expect sign_in("B1001").send("MEMORY {id} MX5 1.4 {old_b1001}") == "ERR down"
    set_disk_fault(:ok)
    expect sign_in("B1001").send("ERASE {id} {old_b1001}") == "ERR stage pulling"
  })
}

test "a balance that was calibrated after its backup may not erase" {
  with_server(() => {
    id = prepare("B1001", old_b1001)
    balance = sign_in("B1001")
    missed_a_reply = each(false, true)
    if missed_a_reply { _ = balance.send("ERASE {id} {old_b1001}") }
    expect balance.send("ERASE {id} {unfit_b1001}") == "ERR changed"
  })
}

// This runs many times, with a crash, a power loss or a disk fault at each write in turn.
test "whatever fails, a balance that was told to erase still has its backup and its image" {
  with_server(() => {
    id = order("B1001")
    balance = sign_in("B1001")
    reply = simulate(() => {
      _ = balance.send("MEMORY {id} MX5 1.4 {old_b1001}")
      balance.send("ERASE {id} {old_b1001}")
    })

    cut_power_and_restart()
    if reply == "OK erase" {
      expect sign_in("ann").send("BACKUP B1001 {id}") == "OK MX5 1.4 {old_b1001}"

      resumed = sign_in("B1001")
      expect resumed.send("STATUS") == "OK writing {id}"
      expect resumed.send("IMAGE {id}") == "OK 2030 32 3 {digest_with(new_b1001)}"
    }
  })
}

// ## Blocks

test "a transfer resumes after a power failure at every block" {
  with_server(() => {
    id = erase("B1001", old_b1001)
    var received = List<u8>()
    for index in 0..3 {
      cut_power_and_restart()
      received.append(fetch("B1001", id, index))
    }

    expect received == image_with(new_b1001)
  })
}

test "there are no blocks before erasing is allowed, or past the image's end" {
  with_server(() => {
    id = prepare("B1001", old_b1001)
    balance = sign_in("B1001")
    expect balance.send("BLOCK {id} 0") == "ERR stage ready"
    expect balance.send("ERASE {id} {old_b1001}") == "OK erase"
    expect balance.send("BLOCK {id} 3") == "ERR range"
    expect balance.send("BLOCK {id} {1 << 56}") == "ERR range"
    expect balance.send("BLOCK {id} -1") == "ERR syntax"
  })
}

test "a balance can't resume another's update" {
  with_server(() => {
    theirs = erase("B1001", old_b1001)
    own = erase("B1002", old_b1002)
    balance = sign_in("B1002")
    for request in [
      "MEMORY {theirs} MX5 1.4 {old_b1001}",
      "BACKUP {theirs}",
      "IMAGE {theirs}",
      "ERASE {theirs} {old_b1001}",
      "BLOCK {theirs} 2",
      read_back(theirs, new_b1001),
      "RUNNING {theirs} MX5 2.0",
    ] {
      expect balance.send(request) == "ERR missing"
    }

    expect fetch("B1002", own, 2) == image_with(new_b1002)[2048..]
  })
}

test "an update waits while its firmware file is a different one" {
  with_server(() => {
    erased = erase("B1001", old_b1001)
    ready = prepare("B1002", old_b1002)
    restart(usual.with_firmware(firmware.reversed()))
    expect sign_in("B1001").send("BLOCK {erased} 0") == "ERR release"
    expect sign_in("B1002").send("ERASE {ready} {old_b1002}") == "ERR release"

    restart(usual)
    expect fetch("B1001", erased, 0) == firmware[..1024]
  })
}

test "an update finishes with its own image once its firmware and digest are put back" {
  with_server(example, () => {
    id = erase("B1001", old_b1001)
    restart(usual)
    expect sign_in("B1001").send("BLOCK {id} 0") == "ERR release"

    restart(example)
    finish_example(id)
  })
}

test "an update waits while its firmware file is gone" {
  with_server(() => {
    erased = erase("B1001", old_b1001)
    ready = prepare("B1002", old_b1002)
    restart(Files { firmware: none })
    expect sign_in("B1001").send("BLOCK {erased} 0") == "ERR release"
    expect sign_in("B1002").send("ERASE {ready} {old_b1002}") == "ERR release"

    restart(usual)
    expect sign_in("B1002").send("ERASE {ready} {old_b1002}") == "OK erase"
  })
}

test "an image stays as it was built if its table is edited" {
  with_server(() => {
    id = erase("B1001", old_b1001)
    restart(usual.with_edit("1/16", "1/32"))
    expect fetch("B1001", id, 2) == image_with(new_b1001)[2048..]
  })
}

// ## Reading back and activating

test "a balance may activate once it has read back its new values" {
  with_server(() => {
    id = prepare("B1001", old_b1001)
    balance = sign_in("B1001")
    expect balance.send(read_back(id, new_b1001)) == "ERR stage ready"
    expect balance.send("ERASE {id} {old_b1001}") == "OK erase"
    expect balance.send("RUNNING {id} MX5 2.0") == "ERR stage writing"

    for _ in 0..2 {
      expect balance.send(read_back(id, new_b1001)) == "OK activate"
    }

    expect balance.send("RUNNING {id} MX5 1.4") == "ERR mismatch release"
    for _ in 0..2 { expect balance.send("RUNNING {id} MX5 2.0") == "OK done" }
    expect balance.send("STATUS") == "OK idle"
    expect balance.send("ERASE {id} {old_b1001}") == "ERR stage done"
  })
}

test "a wrong reading is named, and takes back any leave to activate" {
  with_server(() => {
    id = erase("B1001", old_b1001)
    balance = sign_in("B1001")
    for (request, what) in [
      (read_back(id, new_b1001.replace("3cf6", "3df6")), "field drift"),
      (read_back(id, new_b1002), "field span"),
      (read_back(id, new_b1001.replace("ca02", "ca03")), "memory"),
      (read_back(id, new_b1001[..40]), "memory"),
      ("READBACK {id} {digest_with(new_b1002)} {new_b1001}", "image"),
    ] {
      expect balance.send(request) == "ERR mismatch {what}"
      expect balance.send("RUNNING {id} MX5 2.0") == "ERR stage writing"
      expect balance.send(read_back(id, new_b1001)) == "OK activate"
    }
  })
}

test "a good reading that arrives late doesn't keep an erased balance from its blocks" {
  with_server(example, () => {
    id = erase("B1001", old_b1001)
    balance = sign_in("B1001")
    block = balance.send("BLOCK {id} 0")
    expect balance.send(read_back(id, "{new_b1001[..62]}00")) == "ERR mismatch memory"
    expect sign_in("B1001").send(read_back(id, new_b1001)) == "OK activate"

    expect balance.send("BLOCK {id} 0") == block
    expect balance.send("BLOCK {id} 1") == "ERR range"
    expect balance.send("STATUS") == "OK activating {id}"
    finish_example(id)
    expect balance.send("BLOCK {id} 0") == "ERR stage done"
  })
}

type ReadBacks = List<Bool> where it.size <= 3

test "whatever read-backs race with its blocks, an erased balance gets them" (
  are_right: ReadBacks,
) {
  set_time_limit(120s)
  with_server(() => {
    id = erase("B1001", old_b1001)
    lines = are_right.map(is_right => read_back(id, if is_right { new_b1001 } else { new_retuned }))
    requests = (["BLOCK {id} 2"] + lines).map(line => (sign_in("B1001"), copy line))
    replies = simulate(only: [], () => tasks.map(requests, ((client, line)) => client.send(line)))
    expect fetch("B1001", id, 0) + fetch("B1001", id, 1) + checked_block(replies[0], "B1001", id, 2)
      == image_with(new_b1001)
  })
}

test "whatever fails, a balance that was told to activate can finish its update" {
  with_server(() => {
    id = erase("B1001", old_b1001)
    balance = sign_in("B1001")
    request = read_back(id, new_b1001)
    reply = simulate(() => balance.send(request))

    cut_power_and_restart()
    if reply == "OK activate" {
      expect sign_in("B1001").send("RUNNING {id} MX5 2.0") == "OK done"
    }
  })
}

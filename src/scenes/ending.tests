// The ways that a technician ends an update early.
import tasks
import server/scenarios { kill, power_loss, set_disk_fault, start, write_bytes }
import ../harness/clients {
  account, approve, Client, erase, finish_example, order, prepare, read_back, recall, sign_in,
  stages, stop, stop_and_approve,
}
import ../harness/server {
  cut_power_and_restart, example, restart_without, reversible, usual, with_server,
}
import ../samples { imprecise_b1001, new_b1001, old_b1001 }

with scenarios

// ## Canceling and abandoning

test "of a cancel and an erase at once, only one goes through" {
  with_server(() => {
    id = prepare("B1001", old_b1001)
    ann = sign_in("ann")
    balance = sign_in("B1001")
    replies = simulate(
      only: [],
      () => tasks.all(
        () => ann.send("CANCEL B1001 {id}"),
        () => balance.send("ERASE {id} {old_b1001}"),
      ),
    )
    expect replies is ("OK canceled", "ERR stage canceled") | ("ERR stage writing", "OK erase")
  })
}

test "an abandoned update keeps its backup, from which a new one can begin" {
  with_server(() => {
    first = erase("B1001", old_b1001)
    ann = sign_in("ann")
    balance = sign_in("B1001")
    expect ann.send("ABANDON B1001 {first}") == "OK abandoned"
    expect balance.send("BLOCK {first} 0") == "ERR stage abandoned"

    second = order("B1001")
    saved = ann.send("BACKUP B1001 {first}").trim_prefix("OK ")
    expect balance.send("MEMORY {second} {saved}") == "OK saved"
  })
}

// ## Recalling a release

test "a recall cancels each open update for good, keeps what was saved, and bars nothing" {
  with_server(example, () => {
    pulling = order("B1002")
    ready = prepare("B1001", old_b1001)
    saved_account = account(ready)
    expect recall() == "OK 2\nB1001 {ready} ready\nB1002 {pulling} pulling"
    if each(true, false) { kill() } else { power_loss() }
    start([])

    for (serial, id) in [("B1001", ready), ("B1002", pulling)] {
      expect sign_in(serial).send("STATUS") == "OK idle"
      expect stages(serial) == ["{id} canceled"]
    }

    expect sign_in("B1001").send("ERASE {ready} {old_b1001}") == "ERR stage canceled"
    expect sign_in("ann").send("BACKUP B1001 {ready}") == "OK MX5 1.4 {old_b1001}"
    expect account(ready) == saved_account and saved_account.size == 5
    expect recall() == "OK 0"
    finish_example(erase("B1001", old_b1001))
  })
}

test "a recall abandons an update whose balance may have erased, so that it can have its backup" {
  with_server(() => {
    id = erase("B1001", old_b1001)
    balance = sign_in("B1001")
    stage = each("writing", "activating")
    if stage == "activating" {
      expect balance.send(read_back(id, new_b1001)) == "OK activate"
    }

    expect recall() == "OK 1\nB1001 {id} {stage}"
    expect stages("B1001") == ["{id} abandoned"]
    for request in ["BLOCK {id} 0", read_back(id, new_b1001), "RUNNING {id} MX5 2.0"] {
      expect balance.send(request) == "ERR stage abandoned"
    }

    expect balance.send("BACKUP {id}") == "OK MX5 1.4 {old_b1001}"
  })
}

test "a recall has to name the ordered release exactly, and not the one that a balance comes from" {
  with_server(() => {
    id = prepare("B1001", old_b1001)
    for release in ["MX5 1.4", "MX5 2", "mx5 2.0", "MX6 2.0"] {
      expect sign_in("ann").send("RECALL {release}") == "OK 0"
    }

    expect sign_in("B1001").send("STATUS") == "OK ready {id}"
  })
}

test "a recall leaves an update to another release alone" {
  with_server(reversible, () => {
    id = order("B1001")
    other = sign_in("ann").send("ORDER B1002 MX5 1.4").trim_prefix("OK ")
    expect recall() == "OK 1\nB1001 {id} pulling"
    expect sign_in("B1002").send("STATUS") == "OK pulling {other}"
  })
}

test "a recall leaves the updates that had ended alone" {
  with_server(example, () => {
    ann = sign_in("ann")
    expect ann.send("CANCEL B1001 {order("B1001")}") == "OK canceled"
    finish_example(erase("B1001", old_b1001))
    stopped = stop("B1001", imprecise_b1001)
    history = ann.send("HISTORY B1001")

    expect recall() == "OK 0"
    expect ann.send("HISTORY B1001") == history and history.starts_with("OK 3\n")
    expect ann.send("STOPPED") == "OK 1\nB1001 {stopped} MX5 2.0"
  })
}

test "a recall ends an approved update, and the stopped one can be approved again" {
  with_server(() => {
    (stopped, id) = stop_and_approve()
    expect recall() == "OK 1\nB1001 {id} pulling"
    expect stages("B1001") == ["{stopped} stopped", "{id} canceled"]
    expect sign_in("ann").send("HISTORY B1001").ends_with(", from {stopped}")

    again = approve(stopped, "reference=342")
    expect sign_in("B1001").send("MEMORY {again} MX5 1.4 {imprecise_b1001}") == "OK saved"
  })
}

test "a release can be recalled after it has left the catalog" {
  with_server(() => {
    id = order("B1001")
    restart_without("2.0", usual)
    expect sign_in("ann").send("ORDER B1002 MX5 2.0") == "ERR release"
    expect recall() == "OK 1\nB1001 {id} pulling"
  })
}

test "a recall's lines are sorted by the serial numbers' bytes" {
  with_server(() => {
    for serial in ["b1", "B2", "B10", "_", "B1.", "B1", "B1-"] { _ = order(serial) }
    expect recall().lines().map(line => "{line.cut(' ').0}")
      == ["OK", "B1", "B1-", "B1.", "B10", "B2", "_", "b1"]
  })
}

test "a recall needs a technician and just two names" {
  with_server(() => {
    id = order("B1001")
    for line in ["RECALL", "RECALL MX5", "RECALL MX5 2.0 B1001", "RECALL MX5 *"] {
      expect sign_in("ann").send(line) == "ERR syntax"
    }

    expect sign_in("B1001").send("RECALL MX5 2.0") == "ERR syntax"
    expect sign_in("B1001").send("STATUS") == "OK pulling {id}"
  })
}

test "of two recalls and an erase at once, one recall ends the update as the erase left it" {
  with_server(() => {
    id = prepare("B1001", old_b1001)
    requests: List<(Client, Text)> = [
      (sign_in("ann"), "RECALL MX5 2.0"),
      (sign_in("ann"), "RECALL MX5 2.0"),
      (sign_in("B1001"), "ERASE {id} {old_b1001}"),
    ]
    replies = simulate(only: [], () => tasks.map(requests, ((client, line)) => client.send(line)))
    (reached, ending) = match replies[2] {
      "OK erase" => ("writing", "abandoned")
      "ERR stage canceled" => ("ready", "canceled")
      else => panic("the erase got {replies[2]}")
    }

    expect replies[..2].sorted() == ["OK 0", "OK 1\nB1001 {id} {reached}"]
    expect stages("B1001") == ["{id} {ending}"]
  })
}

// The second recall may find nothing to end while the first is still on its way to the disk.
test "whatever fails, a recall ends all of its updates or none, and all if it answered OK" {
  with_server(() => {
    erased = erase("B1001", old_b1001)
    pulling = order("B1002")
    clients = List.filled_by(2, _ => sign_in("ann"))
    replies = simulate(() => tasks.map(clients, client => client.send("RECALL MX5 2.0")))
    cut_power_and_restart()

    found = stages("B1001") + stages("B1002")
    if found != ["{erased} abandoned", "{pulling} canceled"] {
      expect found == ["{erased} writing", "{pulling} pulling"]
      expect not replies.any(reply => reply.starts_with("OK"))
    }
  })
}

test "a recall doesn't answer OK on the strength of another that hasn't reached the disk" {
  with_server(() => {
    _ = order("B1001")
    clients = List.filled_by(2, _ => sign_in("ann"))
    set_disk_fault(:slow(3s))
    for client in clients {
      expect write_bytes(client.connection, "RECALL MX5 2.0\n", 1s).bytes().is_empty()
    }
  })
}

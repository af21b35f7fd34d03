// What a technician sees in an account, a saved copy and a history.
import server/scenarios
import ../harness/clients { erase, fetch, image_with, order, read_back, sign_in }
import ../harness/server { cut_power_and_restart, example, restart, usual, with_server }
import ../harness/simulated_balance { Balance, expect_updated }
import ../samples { new_b1001, new_b1002, old_b1001, unfit_b1001 }

with scenarios

test "the technician gets the account and the backup of a stopped update, even after a restart" {
  with_server(() => {
    id = order("B1001")
    expect sign_in("ann").send("ACCOUNT B1001 {id}") == "ERR stage pulling"
    _ = sign_in("B1001").send("MEMORY {id} MX5 1.4 {unfit_b1001}")
    cut_power_and_restart()

    ann = sign_in("ann")
    expect ann.send("ACCOUNT B1001 {id}").lines().map(line => "{line.cut(':').0}") == [
      "OK 5",
      "span widened,rescaled",
      "zero moved,widened,rescaled",
      "drift STOP overflow",
      "reference STOP precision",
      "warmup added",
    ]
    expect ann.send("BACKUP B1001 {id}") == "OK MX5 1.4 {unfit_b1001}"
    expect ann.send("BACKUP B1002 {id}") == "ERR missing"
  })
}

test "an account has the numbers that were delivered, even after its table is edited" {
  with_server(() => {
    id = order("B1001")
    var balance = Balance("B1001", old_b1001)
    balance.resume()
    expect_updated(balance, new_b1001)
    restart(usual.with_edit("1/16", "1/32"))

    lines = sign_in("ann").send("ACCOUNT B1001 {id}").lines().map(line => "{line}")
    expect lines.size == 6 and lines[0] == "OK 5"
    for i, raw in [16_785_408, -12_300, -2_500, 344, 30] {
      expect (lines[1 + i].cut_text(" -> ").1 else "").contains("({raw} in ")
    }
  })
}

test "unused bytes stay in the backup, but aren't in the account or the image" {
  with_server(() => {
    id = order("B1001")
    balance = sign_in("B1001")
    expect balance.send("MEMORY {id} MX5 2.0 {samples.littered_b1001}") == "OK saved"

    ann = sign_in("ann")
    expect ann.send("ACCOUNT B1001 {id}").lines().map(line => "{line.cut(':').0}")
      == ["OK 5", "span kept", "zero kept", "drift kept", "reference kept", "warmup kept"]
    expect ann.send("BACKUP B1001 {id}") == "OK MX5 2.0 {samples.littered_b1001}"

    expect balance.send("ERASE {id} {samples.littered_b1001}") == "OK erase"
    expect fetch("B1001", id, 1) + fetch("B1001", id, 2) == image_with(new_b1001)[1024..]
  })
}

test "a history has one instrument's updates, oldest first" {
  with_server(() => {
    first = order("B1001")
    _ = sign_in("B1001").send("MEMORY {first} MX5 1.4 {unfit_b1001}")
    second = order("B1001")

    ann = sign_in("ann")
    expect ann.send("HISTORY B1001").lines().map(line => "{line.cut_text(" at ").0}") == [
      "OK 2",
      "{first} stopped MX5 2.0, ordered by ann",
      "{second} pulling MX5 2.0, ordered by ann",
    ]
    expect ann.send("HISTORY B100") == "OK 0"
  })
}

test "the technician sees what a balance is stuck on, until it gets past it" {
  with_server(() => {
    id = erase("B1001", old_b1001)
    ann = sign_in("ann")
    balance = sign_in("B1001")
    _ = balance.send(read_back(id, new_b1002))
    expect ann.send("HISTORY B1001").ends_with(", last refused: mismatch field span")

    expect balance.send(read_back(id, new_b1001)) == "OK activate"
    expect not ann.send("HISTORY B1001").contains("refused")
  })
}

test "a last refusal outlasts a block and a repeated memory, but not the end of its update" {
  with_server(example, () => {
    id = erase("B1001", old_b1001)
    ann = sign_in("ann")
    balance = sign_in("B1001")
    expect balance.send("BLOCK {id} 1") == "ERR range"
    expect ann.send("HISTORY B1001").ends_with(", last refused: range")

    _ = fetch("B1001", id, 0)
    expect balance.send("MEMORY {id} MX5 1.4 {old_b1001}") == "OK saved"
    expect ann.send("HISTORY B1001").ends_with(", last refused: range")

    expect ann.send("ABANDON B1001 {id}") == "OK abandoned"
    expect not ann.send("HISTORY B1001").contains("refused")
    expect balance.send("BLOCK {id} 0") == "ERR stage abandoned"
    expect not ann.send("HISTORY B1001").contains("refused")
  })
}

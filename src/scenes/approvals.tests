// Stopped updates, and how a technician gets past them.
import tasks
import server/scenarios
import ../harness/clients {
  account, approve, Client, converted, fetch, image_with, order, read_back, sign_in, stop,
  stop_and_approve,
}
import ../harness/server {
  cut_power_and_restart, example, Files, restart, reversible, usual, with_server,
}
import ../samples { imprecise_b1001, new_b1001, old_b1001, rounded_b1001, unfit_b1001 }

with scenarios

const reference_offer: Str = "reference precision: 342 (21.375 degC) or 343 (21.4375 degC)"

// That of the example's firmware, followed by `rounded_b1001`.
const rounded_digest: Str = "5a654344d1d0871009298e9238023d0824072957a8cd9aaee411ab2446746adb"

// Stops B1001 on `reference`, and on a `warmup` that has no default. Returns the update's id.
fn stop_without_default() -> Text {
  restart(usual.with_edit(`, "default": 30`, ""))
  stop("B1001", imprecise_b1001)
}

// Orders B1001 back to release 1.4, and returns the stopped update's id.
fn stop_going_back() -> Text {
  restart(reversible)
  id = sign_in("ann").send("ORDER B1001 MX5 1.4").trim_prefix("OK ")
  expect sign_in("B1001").send("MEMORY {id} MX5 2.0 {samples.cooler_b1001}")
    == "ERR stopped reference precision"
  id
}

// Takes an update that was approved with `reference=342` on from `OK saved`.
fn finish_rounded(id: Str, digest: Str) {
  balance = sign_in("B1001")
  expect balance.send("ERASE {id} {imprecise_b1001}") == "OK erase"
  expect fetch("B1001", id, 0).ends_with(samples.unhex(rounded_b1001))
  expect balance.send("READBACK {id} {digest} {rounded_b1001}") == "OK activate"
  expect balance.send("RUNNING {id} MX5 2.0") == "OK done"
}

fn expect_stopped_again(id: Str, version: Str, old_memory: Str) {
  expect sign_in("B1001").send("MEMORY {id} MX5 {version} {old_memory}")
    == "ERR stopped reference precision"
  expect sign_in("ann").send("STOPPED") == "OK 1\nB1001 {id} MX5 2.0"
  expect not account(id).any(line => line.contains("APPROVED"))
}

// ## Finding and reviewing the stops

test "an instrument is listed as stopped only while its newest update is" {
  with_server(() => {
    ann = sign_in("ann")
    expect ann.send("STOPPED") == "OK 0"

    other = stop("B1002", samples.unfit_b1002)
    _ = stop("B1001", unfit_b1001)
    newest = stop("B1001", imprecise_b1001)
    expect ann.send("STOPPED") == "OK 2\nB1001 {newest} MX5 2.0\nB1002 {other} MX5 2.0"

    open = order("B1001")
    expect ann.send("STOPPED") == "OK 1\nB1002 {other} MX5 2.0"
    expect ann.send("CANCEL B1001 {open}") == "OK canceled"
    expect ann.send("STOPPED") == "OK 1\nB1002 {other} MX5 2.0"
  })
}

test "stopped instruments are sorted by their serial numbers' bytes" {
  serials: List<Text> = ["b1", "B2", "B10", "_", "B1.", "B1", "B1-"]
  tokens = serials.map(serial => "{serial} 1 example-token-of-{serial}\n").join("")
  with_server(Files { tokens: "{samples.tokens}{tokens}" }, () => {
    for serial in serials { _ = stop(serial, samples.imprecise_memory_of(serial)) }

    expect sign_in("ann").send("STOPPED").lines().map(line => "{line.cut(' ').0}")
      == ["OK", "B1", "B1-", "B1.", "B10", "B2", "_", "b1"]
  })
}

test "only a stopped update has choices, and they stay the same if its table is edited" {
  with_server(() => {
    stopped = stop("B1001", imprecise_b1001)
    open = order("B1001")
    if each(false, true) { restart(usual.with_edit("1/16", "1/32")) }

    ann = sign_in("ann")
    expect ann.send("CHOICES B1001 {stopped}") == "OK 1\n{reference_offer}"
    expect ann.send("CHOICES B1001 {open}") == "ERR stage pulling"
    expect ann.send("CHOICES B1002 {stopped}") == "ERR missing"
  })
}

test "an overflow or a change of unit has no offer" {
  with_server(usual.with_edit(`"mg"`, `"g"`), () => {
    stopped = stop("B1001", samples.overflowing_b1001)
    expect sign_in("ann").send("CHOICES B1001 {stopped}").lines() == [
      "OK 3",
      "zero unit: none",
      "drift overflow: none",
      "reference precision: -2 (-0.125 degC) or -1 (-0.0625 degC)",
    ]
  })
}

test "a new field with no default may have any count" {
  with_server(() => {
    stopped = stop_without_default()
    expect sign_in("ann").send("CHOICES B1001 {stopped}")
      == "OK 2\n{reference_offer}\nwarmup no_default: 0 to 255"
  })
}

test "an old field with no place may be dropped" {
  with_server(() => {
    stopped = stop_going_back()
    ann = sign_in("ann")
    expect ann.send("STOPPED") == "OK 1\nB1001 {stopped} MX5 1.4"
    expect ann.send("CHOICES B1001 {stopped}")
      == "OK 2\nreference precision: 212 (21.2 degC) or 213 (21.3 degC)\nwarmup no_place: drop"
  })
}

// ## Approving

test "an approval that's refused opens nothing, and a good one opens one update" {
  with_server(() => {
    stopped = stop("B1001", imprecise_b1001)
    for (pairs, refusal) in [
      ("", "syntax"),
      ("reference", "syntax"),
      ("reference=344", "choice reference"),
      ("reference=drop", "choice reference"),
      ("reference={"9".repeat(50)}", "choice reference"),
      ("reference=342 reference=342", "choice reference"),
      ("reference=342 zero=0", "choice zero"),
      ("tilt=0 reference=344", "choice tilt"),
    ] {
      expect sign_in("ann").send("APPROVE B1001 {stopped} {pairs}") == "ERR {refusal}"
    }

    ann = sign_in("ann")
    expect ann.send("APPROVE B1002 {stopped} reference=342") == "ERR missing"
    expect sign_in("B1001").send("APPROVE B1001 {stopped} reference=342") == "ERR syntax"
    expect ann.send("HISTORY B1001").starts_with("OK 1\n") and ann.send("HISTORY B1002") == "OK 0"

    id = approve(stopped, "reference=342")
    expect ann.send("APPROVE B1001 {stopped} reference=342") == "ERR busy {id}"
    expect ann.send("APPROVE B1001 {stopped} reference=344") == "ERR choice reference"
    expect ann.send("APPROVE B1001 {id} reference=344") == "ERR stage pulling"
    expect ann.send("CHOICES B1001 {id}") == "ERR stage pulling"
  })
}

test "there's no way past an overflow" {
  with_server(() => {
    stopped = stop("B1001", samples.overflowing_b1001)
    ann = sign_in("ann")
    expect ann.send("CHOICES B1001 {stopped}")
      == "OK 2\ndrift overflow: none\nreference precision: -2 (-0.125 degC) or -1 (-0.0625 degC)"
    for pairs in ["reference=-2", "reference=-2 drift=32767", "drift=drop reference=-2"] {
      expect ann.send("APPROVE B1001 {stopped} {pairs}") == "ERR choice drift"
    }

    // A bad pair is named before a stop that's left out.
    expect ann.send("APPROVE B1001 {stopped} reference=0") == "ERR choice reference"
  })
}

test "a new field with no default needs a count that its type holds" {
  with_server(() => {
    stopped = stop_without_default()
    for more in ["", "warmup=256", "warmup=-1", "warmup=drop"] {
      expect sign_in("ann").send("APPROVE B1001 {stopped} reference=343 {more}")
        == "ERR choice warmup"
    }
  })
}

test "an approval needs firmware, as an order does" {
  with_server(() => {
    stopped = stop("B1001", imprecise_b1001)
    restart(Files { firmware: none })
    expect sign_in("ann").send("APPROVE B1001 {stopped} reference=342") == "ERR release"
  })
}

test "a history names the stopped update right after the time" {
  with_server(() => {
    stopped = stop("B1001", imprecise_b1001)
    id = approve(stopped, "reference=342")
    _ = sign_in("B1001").send("MEMORY {id} MX5 1.4 00")
    expect sign_in("ann").send("HISTORY B1001").lines().map(line => "{line.cut('Z').1 else ""}")
      == ["", "", ", from {stopped}, last refused: memory size"]
  })
}

// ## An approved update

test "an approved update survives a restart, has the chosen count, and says who chose it" {
  with_server(example, () => {
    stopped = stop("B1001", imprecise_b1001)
    stopped_account = account(stopped)
    expect sign_in("ann").send("STOPPED") == "OK 1\nB1001 {stopped} MX5 2.0"
    id = approve(stopped, "reference=342")
    expect sign_in("ann").send("STOPPED") == "OK 0"
    cut_power_and_restart()

    balance = sign_in("B1001")
    expect balance.send("STATUS") == "OK pulling {id}"
    expect balance.send("MEMORY {id} MX5 1.4 {imprecise_b1001}00") == "ERR memory size"
    for _ in 0..2 {
      expect balance.send("MEMORY {id} MX5 1.4 {imprecise_b1001}") == "OK saved"
    }

    expect balance.send("IMAGE {id}") == "OK 17 32 1 {rounded_digest}"
    expect balance.send("ERASE {id} {imprecise_b1001}") == "OK erase"
    expect fetch("B1001", id, 0) == image_with(rounded_b1001)
    expect balance.send("READBACK {id} {rounded_digest} {new_b1001}")
      == "ERR mismatch field reference"
    expect balance.send("READBACK {id} {rounded_digest} {rounded_b1001}") == "OK activate"
    expect balance.send("RUNNING {id} MX5 2.0") == "OK done"
    cut_power_and_restart()

    var expected = copy stopped_account
    expected[3] = "reference APPROVED precision by ann: 21.4 degC (214 in int16 at 16,"
      + " step 0.1 degC) -> 21.375 degC (342 in int16 at 22, step 0.0625 degC)"
    expect account(id) == expected and expected.size == 5
    expect account(stopped) == stopped_account

    history = sign_in("ann").send("HISTORY B1001")
    expect history.starts_with("OK 2\n{stopped} stopped ") and history.ends_with(", from {stopped}")
  })
}

test "a count may be supplied by hand, and is read back like any other" {
  new_memory = "ca024231303031000000000000200001f4cfffff3cf657012dffffff1ec025ef"
  with_server(() => {
    id = approve(stop_without_default(), "warmup=45 reference=343")
    expect converted(id, "1.4", imprecise_b1001) == new_memory
    expect account(id).last()
      == "warmup APPROVED no_default by ann: none -> 45 min (45 in uint8 at 24, step 1 min)"
    expect sign_in("B1001").send(read_back(id, new_memory.replace("012d", "011e")))
      == "ERR mismatch field warmup"
  })
}

test "a value that's dropped stays in the saved copy" {
  with_server(() => {
    id = approve(stop_going_back(), "reference=213 warmup=drop")
    expect converted(id, "2.0", samples.cooler_b1001) == "ca014231303031000000ff858010ff0600d53717"
    expect account(id).last()
      == "warmup APPROVED no_place by ann: 30 min (30 in uint8 at 24, step 1 min) -> none"
    expect sign_in("ann").send("BACKUP B1001 {id}") == "OK MX5 2.0 {samples.cooler_b1001}"
  })
}

test "an approval belongs to one update, so after an abandon it has to be given again" {
  with_server(example, () => {
    stopped = stop("B1001", imprecise_b1001)
    first = approve(stopped, "reference=342")
    balance = sign_in("B1001")
    expect balance.send("MEMORY {first} MX5 1.4 {imprecise_b1001}") == "OK saved"
    expect balance.send("ERASE {first} {imprecise_b1001}") == "OK erase"
    expect sign_in("ann").send("ABANDON B1001 {first}") == "OK abandoned"
    expect balance.send("BACKUP {first}") == "OK MX5 1.4 {imprecise_b1001}"
    expect balance.send("MEMORY {order("B1001")} MX5 1.4 {imprecise_b1001}")
      == "ERR stopped reference precision"

    id = approve(stopped, "reference=342")
    expect balance.send("MEMORY {id} MX5 1.4 {imprecise_b1001}") == "OK saved"
    expect balance.send("ERASE {id} {imprecise_b1001}") == "OK erase"
    expect balance.send("READBACK {id} {rounded_digest} {rounded_b1001}") == "OK activate"
    expect balance.send("RUNNING {id} MX5 2.0") == "OK done"
  })
}

test "of approvals and an order at once, one is taken, with its own choice and technician" {
  with_server(Files { tokens: "{samples.tokens}bo 2 example-token-of-bo\n" }, () => {
    stopped = stop("B1001", imprecise_b1001)
    requests: List<(Client, Text)> = [
      (sign_in("ann"), "APPROVE B1001 {stopped} reference=342"),
      (sign_in("bo"), "APPROVE B1001 {stopped} reference=343"),
      (sign_in("bo"), "ORDER B1001 MX5 2.0"),
    ]
    replies = simulate(only: [], () => tasks.map(requests, ((client, line)) => client.send(line)))
    winner = replies.find_where(reply => reply.starts_with("OK ")) else panic("none was taken")
    id = replies[winner].trim_prefix("OK ")
    expect replies.count(reply => reply == "ERR busy {id}") == 2

    _ = sign_in("B1001").send("MEMORY {id} MX5 1.4 {imprecise_b1001}")
    (verb, count) = [
      ("APPROVED precision by ann:", "(342 "),
      ("APPROVED precision by bo:", "(343 "),
      ("STOP", ""),
    ][winner]
    expect account(id)[3].starts_with("reference {verb}") and account(id)[3].contains(count)
  })
}

test "whatever fails, an update that an approval opened has its choices" {
  with_server(() => {
    stopped = stop("B1001", imprecise_b1001)
    ann = sign_in("ann")
    reply = simulate(() => ann.send("APPROVE B1001 {stopped} reference=342"))
    cut_power_and_restart()

    status = sign_in("B1001").send("STATUS")
    if reply.starts_with("OK ") { expect status == "OK pulling {reply.trim_prefix("OK ")}" }
    if status != "OK idle" {
      expect converted(status.trim_prefix("OK pulling "), "1.4", imprecise_b1001) == rounded_b1001
    }
  })
}

test "a stop may be approved again once its update is done, and that changes no value" {
  with_server(example, () => {
    (stopped, first) = stop_and_approve()
    balance = sign_in("B1001")
    expect balance.send("MEMORY {first} MX5 1.4 {imprecise_b1001}") == "OK saved"
    finish_rounded(first, rounded_digest)

    id = approve(stopped, "reference=343")
    expect id != first and id != stopped
    expect balance.send("MEMORY {id} MX5 2.0 {rounded_b1001}") == "OK saved"
    expect account(id).map(line => "{line.cut(':').0}")
      == ["span kept", "zero kept", "drift kept", "reference kept", "warmup kept"]
    expect account(id)[3].contains("-> 21.375 degC (342 in ")
  })
}

// ## When choices lapse

test "choices lapse if another value has changed, and the new stop can be approved in turn" {
  rezeroed = "ca014231303031000000ff888010ff0600d6ed7e"
  with_server(() => {
    (stopped, id) = stop_and_approve()
    expect_stopped_again(id, "1.4", rezeroed)
    expect sign_in("ann").send("HISTORY B1001").ends_with(", from {stopped}")
    expect converted(approve(id, "reference=343"), "1.4", rezeroed)[32..48] == "20d1ffff3cf65701"
  })
}

test "a memory that now fits is converted exactly, with no approved line" {
  with_server(() => {
    (_, id) = stop_and_approve()
    expect converted(id, "1.4", old_b1001) == new_b1001
    expect not account(id).any(line => line.contains("APPROVED"))
  })
}

test "choices lapse if the same bytes come from another version" {
  with_server(() => {
    (_, id) = stop_and_approve()
    restart(Files { other_tables: [("1.5", samples.old_table)] })
    expect_stopped_again(id, "1.5", imprecise_b1001)
  })
}

test "choices lapse if only an unused byte has changed" {
  files = Files { ..usual.with_edit(`"1/16"`, `"1"`), other_tables: [("1.9", samples.new_table)] }
  with_server(files, () => {
    balance = sign_in("B1001")
    stopped = order("B1001")
    expect balance.send("MEMORY {stopped} MX5 1.9 {new_b1001}") == "ERR stopped reference precision"
    id = approve(stopped, "reference=21")
    expect_stopped_again(id, "1.9", samples.littered_b1001)
    expect account(id) == account(stopped)
  })
}

test "choices lapse if the stop's step has changed, and each update keeps its own offer" {
  with_server(() => {
    (stopped, id) = stop_and_approve()
    restart(usual.with_edit(`"1/16"`, `"1/32"`))
    expect_stopped_again(id, "1.4", imprecise_b1001)

    ann = sign_in("ann")
    expect ann.send("CHOICES B1001 {id}")
      == "OK 1\nreference precision: 685 (21.40625 degC) or 684 (21.375 degC)"
    expect ann.send("CHOICES B1001 {stopped}") == "OK 1\n{reference_offer}"
  })
}

test "a value that a corrected table can hold is carried exactly, whatever was chosen" {
  with_server(() => {
    (_, id) = stop_and_approve()
    restart(usual.with_edit(`"1/16"`, `"0.01"`))
    expect samples.unhex(converted(id, "1.4", imprecise_b1001)).le16(22) == 2140
    expect account(id)[3].starts_with("reference moved,rescaled: ")
  })
}

test "choices lapse if any other line of the account would change" {
  (was, now) = each((`"default": 30`, `"default": 31`), ("warmup", "settle"), ("0.001", "0.002"))
  with_server(() => {
    (_, id) = stop_and_approve()
    restart(usual.with_edit(was, now))
    expect_stopped_again(id, "1.4", imprecise_b1001)
  })
}

test "choices outlast new firmware for the same release" {
  digest = "dfd0ea65d51e107a3343d71f308570d73b194919beb88880c17780b47518db8a"
  with_server(example, () => {
    (_, id) = stop_and_approve()
    restart(example.with_firmware("abc"))

    balance = sign_in("B1001")
    expect balance.send("MEMORY {id} MX5 1.4 {imprecise_b1001}") == "OK saved"
    expect balance.send("IMAGE {id}") == "OK 3 32 1 {digest}"
    finish_rounded(id, digest)
  })
}

test "choices outlast an edit to a table that changes no line" {
  (was, now) = each((`"1/16"`, `"0.0625"`), (`"unit": "degC"`, `"unit": "degC", "default": 0`))
  with_server(() => {
    (_, id) = stop_and_approve()
    restart(usual.with_edit(was, now))
    expect converted(id, "1.4", imprecise_b1001) == rounded_b1001
  })
}

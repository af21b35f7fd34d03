// Whole updates of a simulated balance, which loses power and is calibrated along the way.
import tasks
import server/scenarios
import ../harness/clients { approve, give_up, image_with, order, recall, sign_in, stop_and_approve }
import ../harness/server { restart, usual, with_server }
import ../harness/simulated_balance { Balance, expect_updated, write_count }
import ../samples {
  firmware, imprecise_b1001, new_b1001, new_b1002, new_retuned, old_b1001, old_b1002, old_retuned,
  rounded_b1001,
}

with scenarios

// ## One update

fn cut_after(writes: Int) -> Balance {
  var balance = Balance("B1001", old_b1001)
  balance.writes_left = writes
  balance.resume()
  expect balance.writes_left is none
  balance
}

test "a balance that loses power after any write, and again after the next, ends with its values" {
  with_server(() => {
    _ = order("B1001")
    var balance = cut_after(each(1..=write_count))
    balance.writes_left = each(none, some(1))
    for _ in 0..2 { balance.resume() }
    expect_updated(balance, new_b1001)
  })
}

test "a balance can be calibrated only before its erase has begun, or once it has activated" {
  with_server(() => {
    _ = order("B1001")
    writes = each(1..=write_count)
    expect cut_after(writes).can_start == (writes == 1 or writes == write_count)
  })
}

test "a balance that's calibrated between recording the id and erasing keeps the newer values" {
  with_server(() => {
    first = order("B1001")
    var balance = cut_after(1)
    expect balance.record.id == first
    balance.calibrate(old_retuned)
    balance.resume()
    expect balance.can_start and balance.flash == Balance("B1001", old_retuned).flash

    ann = sign_in("ann")
    expect ann.send("HISTORY B1001").ends_with(", last refused: changed")
    expect ann.send("ABANDON B1001 {first}") == "OK abandoned"
    _ = order("B1001")
    balance.resume()
    expect_updated(balance, new_retuned)
  })
}

test "a balance that's calibrated between activating and saying so keeps the newer values" {
  with_server(() => {
    _ = order("B1001")
    var balance = cut_after(write_count)
    balance.calibrate(new_retuned)
    for _ in 0..2 { balance.resume() }
    expect_updated(balance, new_retuned)
  })
}

test "a block that was written badly is found by the read-back, and written again" {
  with_server(() => {
    _ = order("B1001")
    var balance = cut_after(write_count - 1)
    balance.flash[each(7, firmware.size + 14)] ^= 1
    balance.resume()
    expect not balance.can_start

    balance.resume()
    expect_updated(balance, new_b1001)
  })
}

test "a balance whose update is abandoned after any write gets its values from the next update" {
  with_server(() => {
    first = order("B1001")
    var balance = cut_after(each(1..=write_count))
    expect sign_in("ann").send("ABANDON B1001 {first}") == "OK abandoned"

    _ = order("B1001")
    balance.resume()
    expect_updated(balance, new_b1001)
  })
}

test "a balance whose release is recalled after any write gets its values from the next update" {
  with_server(() => {
    first = order("B1001")
    writes = each(1..=write_count)
    var balance = cut_after(writes)
    stage = if writes == write_count { "activating" } else { "writing" }
    expect recall() == "OK 1\nB1001 {first} {stage}"

    _ = order("B1001")
    balance.resume()
    expect_updated(balance, new_b1001)
  })
}

test "an approved update resumes after any write, or is abandoned and approved again" {
  with_server(() => {
    (stopped, first) = stop_and_approve()
    var balance = Balance("B1001", imprecise_b1001)
    balance.writes_left = each(1..=write_count)
    balance.resume()
    if each(false, true) {
      expect sign_in("ann").send("ABANDON B1001 {first}") == "OK abandoned"
      _ = approve(stopped, "reference=342")
    }

    balance.resume()
    expect_updated(balance, rounded_b1001)
  })
}

test "values that were written by a wrong table, and never activated, aren't carried on" {
  with_server(usual.with_wrong_table(), () => {
    first = order("B1001")
    var balance = cut_after(write_count - 1)
    expect sign_in("ann").send("ABANDON B1001 {first}") == "OK abandoned"

    restart(usual)
    _ = order("B1001")
    balance.resume()
    expect balance.new_memory() == new_b1001
    expect_updated(balance, new_b1001)
  })
}

test "whatever fails while two balances update at once, each resumes and ends with its own values" {
  set_time_limit(120s)
  with_server(() => {
    var balances: List<Balance> = [Balance("B1001", old_b1001), Balance("B1002", old_b1002)]
    ids = balances.map(balance => order(balance.serial))

    simulate(() => tasks.each(edit balances, (_, balance) => balance.resume()))
    for edit balance in balances { balance.resume() }

    expect balances[0].flash == image_with(new_b1001)
    expect balances[1].flash == image_with(new_b1002)
    ann = sign_in("ann")
    for i, balance in balances {
      expect balance.can_start
      expect ann.send("HISTORY {balance.serial}").starts_with("OK 1\n{ids[i]} done ")
    }
  })
}

// ## A balance's life, over several updates

type Writes = Int where 1 <= it <= write_count

// Each update is ordered unless one is open already, and the balance's power may fail during it.
type Event =
  | update(power_fails_after: Writes?)
  | update_by_wrong_table(power_fails_after: Writes)  // It's given up before the balance activates.
  | update_across_correction(power_fails_after: Writes)  // This one is left open.
  | give_up
  | recall
  | calibrate

type Events = List<Event> where it.size <= 8

fn update(edit balance: Balance, power_fails_after: Int?) {
  _ = sign_in("ann").send("ORDER {balance.serial} MX5 2.0")
  balance.writes_left = power_fails_after
  balance.resume()
}

fn live_through(events: [Event]) {
  var balance = Balance("B1001", old_b1001)
  var latest = (old_b1001, new_b1001), next = (old_retuned, new_retuned)
  for event in events {
    match event {
      :update(writes) => update(edit balance, writes)
      :update_by_wrong_table(writes) => {
        give_up()
        restart(usual.with_wrong_table())
        update(edit balance, min(writes, write_count - 1))
        give_up()
        restart(usual)
      }
      :update_across_correction(writes) => {
        give_up()
        restart(usual.with_wrong_table())
        update(edit balance, min(writes, write_count - 1))
        restart(usual)
        update(edit balance, none)
      }
      :give_up => give_up()
      :recall => expect recall().starts_with("OK ")
      :calibrate => if balance.can_start {
        swap(edit latest, edit next)
        balance.calibrate(if balance.has_new_firmware() { latest.1 } else { latest.0 })
      }
    }

    if balance.can_start {
      expect balance.holding() == "MX5 1.4 {latest.0}" or balance.flash == image_with(latest.1)
    }
  }

  give_up()
  update(edit balance, none)
  expect_updated(balance, latest.1)
}

test "a balance only ever runs with its latest calibration, and can always be updated" (
  events: Events,
) {
  set_time_limit(120s)
  with_server(() => live_through(events))
}

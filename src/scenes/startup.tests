// Which catalogs the server starts on, and what it says of the rest.
import server/scenarios { write_file }
import ../harness/clients {
  account, erase, fetch, finish_example, give_up, image_with, order, prepare, read_back, sign_in,
}
import ../harness/server {
  cut_power_and_restart, example, Files, refusal_at_startup, restart, usual, with_server,
}
import ../samples { firmware, old_b1001 }

with scenarios

// The example, with this in place of its digest's key and value.
fn example_with_digest(member: Str) -> Files {
  example.with_edit(",\n  \"firmware_sha256\": \"{samples.example_digest}\"", member)
}

// The example, with a `warmup` of 64 bits.
fn example_with_wide_warmup(kind: Str, default: Str) -> Files {
  example
    .with_edit(`"uint8"`, "\"{kind}\"")
    .with_edit(`"default": 30`, "\"default\": {default}")
    .with_edit(`"size": 32`, `"size": 39`)
    .with_edit(`"offset": 25`, `"offset": 32`)
}

// A table of 64 KiB with 4,096 fields, the first `span_count` of which have an unused span after.
fn largest_table(span_count: Size) -> Text {
  fields = List.filled_by(4_096, i => {
    "\{\"name\": \"f{i}\", \"offset\": {16 * i + 8}, \"type\": \"uint32\"}"
  })

  unused = List.filled_by(span_count, i => {
    "\{\"offset\": {16 * i + 12}, \"size\": {if i == 4_095 { 2 } else { 12 }}}"
  })

  """
    \{"size": 65536, "byte_order": "big", "signature": "ca", "serial": \{"offset": 1, "size": 7},
    "checksum": "crc16", "fields": [{fields.join(",")}], "unused": [{unused.join(",")}],
    "firmware_sha256": "{samples.digest_of(firmware)}"}
    """
}

fn make_empty_folder(path: Str) {
  write_file("{path}/file", "")
  scenarios.remove_file("{path}/file")
}

test "the server won't start with a mistake in its catalog, and says where it is" {
  (files, file, mistake) = each(
    (usual.with_edit(`"offset": 16`, `"offset": 15`), "layout.json", "zero overlaps span"),
    (usual.with_edit("step", "stepp"), "layout.json", "stepp"),
    (usual.with_edit("1/16", "0/16"), "layout.json", "must be a positive decimal"),
    (Files { firmware: some([]) }, "firmware.bin", "is empty"),
  )

  with_server(() => {
    complaint = refusal_at_startup(files)
    expect complaint.contains("catalog/MX5/2.0/{file}") and complaint.contains(mistake)
  })
}

test "the server won't start if a table leaves a field out, and names its first byte" {
  without_drift = samples.old_table.lines().filter(line => not line.contains("drift")).join("\n")
  with_server(() => {
    complaint = refusal_at_startup(Files { old_table: without_drift })
    expect complaint.contains("catalog/MX5/1.4/layout.json") and complaint.contains("offset 14 ")
  })
}

test "the README's example goes through, with the firmware's digest in either case" {
  published = each(copy samples.example_digest, samples.example_digest.upper_ascii())
  with_server(example.with_edit(samples.example_digest, published), () => {
    finish_example(erase("B1001", old_b1001))
  })
}

test "the server won't start with firmware that's cut short or has a byte changed" {
  var damaged = copy samples.example_firmware
  if each(true, false) { damaged.truncate(8) } else { damaged[each(0..17)] ^= 1 }
  with_server(() => {
    expect refusal_at_startup(Files { ..example, firmware: damaged })
      .contains(`"catalog/MX5/2.0/firmware.bin" has the wrong digest`)
  })
}

test "firmware needs a digest, but a release with no firmware doesn't" {
  with_server(() => {
    files = example_with_digest("")
    expect refusal_at_startup(files).contains(`"catalog/MX5/2.0/layout.json" is missing`)

    restart(Files { table: each(copy files.table, copy example.table), firmware: none })
    expect sign_in("ann").send("ORDER B1001 MX5 2.0") == "ERR release"
  })
}

test "a digest of null counts as left out" {
  member = `, "firmware_sha256": null`
  old_table = samples.old_table.replace(`"crc16"`, "\"crc16\"{member}")
  with_server(Files { ..example, old_table }, () => {
    _ = prepare("B1001", old_b1001)
    expect refusal_at_startup(example_with_digest(member))
      .contains(`2.0/layout.json" is missing the firmware's digest`)
  })
}

test "a folder whose name begins with a dot is passed over, but no other odd name is" {
  with_server(() => {
    make_empty_folder("catalog/.git")
    make_empty_folder("catalog/MX5/.draft")
    restart(example)
    _ = order("B1001")

    make_empty_folder("catalog/MX5/2.0 copy")
    complaint = refusal_at_startup(example)
    expect complaint.contains("2.0 copy") and complaint.contains("can't be a model or a version")
  })
}

test "the server won't start with a malformed digest, even if there's no firmware" {
  digest = samples.example_digest
  value: Text = each(
    "\"{digest[..63]}\"",
    "\"{digest[..62]}\"",
    "\"{digest}00\"",
    "\"{digest[..63]}g\"",
    `""`,
    "1".repeat(64),
    "[]",
  )

  var files = example_with_digest(", \"firmware_sha256\": {value}")
  if each(false, true) { files.firmware = none }
  with_server(() => {
    expect refusal_at_startup(files)
      .contains(`"catalog/MX5/2.0/layout.json" has a malformed digest`)
  })
}

test "a uint64 may have its highest count as its default, which the saved account keeps" {
  most = "18446744073709551615"
  new_memory = "ca024231303031000000000000200001f4cfffff3cf65801ffffffffffffffffffffff9f55362e"
  with_server(example_with_wide_warmup("uint64", most), () => {
    id = erase("B1001", old_b1001)
    expect fetch("B1001", id, 0) == image_with(new_memory)
    for _ in 0..2 {
      expect account(id).last()
        == "warmup added: none -> {most} min ({most} in uint64 at 24, step 1 min)"
      cut_power_and_restart()
    }

    expect sign_in("B1001").send(read_back(id, new_memory)) == "OK activate"
  })
}

test "the server won't start with a default that isn't a count of its field's type" {
  (kind, default) = each(
    ("uint64", "18446744073709551616"),
    ("uint64", "-1"),
    ("int64", "9223372036854775808"),
    ("int64", "-9223372036854775809"),
    ("uint64", "1000000000000000000000000000000000000000000"),
    ("uint64", "30.0"),
    ("uint64", "3e1"),
    ("uint64", `"30"`),
  )

  with_server(() => {
    expect refusal_at_startup(example_with_wide_warmup(kind, default)).contains("default")
  })
}

test "a step may be written as the account prints it, or with more zeros" {
  with_server(example, () => {
    first = prepare("B1001", old_b1001)
    give_up()
    old_table =
      samples.old_table.replace(`"0.1", "unit": "mg"`, `"0.1000000000000000000000", "unit": "mg"`)
    restart(Files { ..example.with_edit("1/16777216", "0.000000059604644775390625"), old_table })

    id = erase("B1001", old_b1001)
    finish_example(id)
    expect account(id) == account(first)
  })
}

test "the server won't start with a step that's beyond the limit, and gives the limit" {
  step = each("0.0000000000000000000000000000000000000001", "1/9223372036854775808")
  with_server(() => {
    expect refusal_at_startup(usual.with_edit("1/16777216", step))
      .contains("at most 9223372036854775807")
  })
}

test "the largest table is accepted with a span after each field, but not without its last" {
  with_server(Files { table: largest_table(4_096) }, () => {
    _ = order("B1001")
    expect refusal_at_startup(Files { table: largest_table(4_095) }).contains("offset 65532 ")
  })
}

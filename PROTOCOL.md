# The protocol and the catalog

A request is one line of words over TCP. The reply is `OK …` or `ERR …`, and a listing is `OK n` followed by n lines. Bytes are written in hex. A connection that's silent for five minutes is closed.

The first line signs in, and gets `OK`:

    BALANCE serial token
    TECHNICIAN name token

An update goes through the stages `pulling`, `ready`, `writing`, `activating` and `done`, unless it ends as `stopped`, `canceled` or `abandoned`. An instrument has at most one open update.

## A balance's requests

| Request | Reply | Meaning |
|-|-|-|
| `STATUS` | `OK idle` or `OK stage id` | Is there an open update? At `pulling`, the server wants the memory. |
| `MEMORY id model version memory` | `OK saved` | Here are my firmware version and my calibration memory. The server verifies, saves and converts it. |
| `BACKUP id` | `OK model version memory` | I erased for this update, and it was abandoned. What was my calibration? |
| `IMAGE id` | `OK firmware-size memory-size blocks sha256` | The image is the firmware, followed by this balance's new memory. |
| `ERASE id memory` | `OK erase` | Here is my memory, read again just now. May I erase it? |
| `BLOCK id n` | `OK bytes crc` | Send the image's 1,024 bytes from n × 1,024. Only the last block may be shorter. It's answered at `writing` and `activating`, and leaves the stage as it is. |
| `READBACK id sha256 memory` | `OK activate` | Here are the digest of the image in my flash, and my new memory. May I activate? |
| `RUNNING id model version` | `OK done` | The new firmware has started. |

A block's `crc` is the CRC-32 of the text `serial id n ` (with its last space) followed by the bytes, as eight hex digits. The balance works it out from its own serial number and what it asked for, so a block that's meant for another instrument, update or position fails the check.

**Out of date.** An image is out of date if the catalog has both of its tables, and the same update wouldn't now build that very memory from its saved copy. An approval counts as it would for a memory that arrived now. For such an image, `ERR release` takes the place of `OK erase` and `OK activate`, and the stage stays as it is. Every other reply is the same. The image is never rebuilt, and goes on if the tables are put back.

**Resuming.** Any request may be repeated if its reply was lost. A balance whose firmware can start may have been calibrated since the server last heard from it, so it keeps these rules:
1. Begin an erase only right after `OK erase`, with no chance to be calibrated since the memory was read for it. Activate only right after `OK activate`. `STATUS` allows nothing.
2. Take these steps in order, and finish each before the next. Keep the record where the erase won't reach it.
   1. Record the update's id, in place of any earlier record.
   2. Make the old firmware unable to start. From here until activation, nothing may calibrate the balance.
   3. Erase the firmware and the memory.
   4. Record that the erase has finished.
3. After reconnecting, send `STATUS`. If it's `OK idle`, ask again later. Otherwise go on by the row that fits. Firmware "can't start" only from step 2.2 until activation, and not because it's damaged.

   | The id is the recorded one | Firmware can start | The erase has finished | Go on with |
   |-|-|-|-|
   | no | yes | | `MEMORY` |
   | no | no | | `BACKUP` with the recorded id, and then `MEMORY` and `ERASE` with that reply in place of its own version and memory. What's in its flash is no calibration, even if the checksum is right. |
   | yes | yes | no | `MEMORY`, and then `ERASE` again. The earlier `OK erase` has lapsed. |
   | yes | no | no | The erase, from its start. It needs no new `OK erase`. |
   | yes | no | yes | The first block that isn't written, and then `READBACK`. |
   | yes | yes | yes | `RUNNING` alone. It has activated, so it never reads back or writes for this update again. |
4. If `READBACK` is refused with `mismatch`, record that the erase hasn't finished and no block is written, and go on from the erase.

## A technician's requests

| Request | Reply | Meaning |
|-|-|-|
| `ORDER serial model version` | `OK id` | Open an update to this release. |
| `HISTORY serial` | a listing | The instrument's updates, each with its stage, and the balance's last refusal since it took a step. Fetching blocks and repeating `MEMORY` don't clear that, so it may be out of date. Ending the update clears it, and an update that has ended gets no more. |
| `ACCOUNT serial id` | a listing | What the conversion made of each field. Those that stopped it are marked `STOP`, and those that a technician chose for, `APPROVED`. |
| `BACKUP serial id` | `OK model version memory` | The saved copy of the old memory. |
| `CANCEL serial id` | `OK canceled` | End an update. It's refused once erasing has been allowed. |
| `ABANDON serial id` | `OK abandoned` | End one after that. The balance may be left without firmware until another update is ordered. |
| `STOPPED` | a listing | Each instrument whose newest update is stopped, as `serial id model version`, with the ordered release. It's sorted by the serial number's bytes. |
| `CHOICES serial id` | a listing | Each stop of a stopped update, in the account's order, as `field reason: offer`. |
| `APPROVE serial id field=choice …` | `OK new-id` | Open a new update to a stopped one's release, with one offered choice for every stop, in any order. |
| `RECALL model version` | a listing | End every open update that was ordered to exactly this release. Each is listed as `serial id stage`, with the stage that it had reached, sorted by the serial number's bytes. |

A recalled update ends as `canceled`, or as `abandoned` if erasing had been allowed, so that its balance can still use `BACKUP`. The release needn't be in the catalog, and may be ordered or approved again afterward.

## Getting past a stop

| Reason | Offer |
|-|-|
| `precision` | The two counts on either side of the old value, as in `342 (21.375 degC) or 343 (21.4375 degC)`. The nearer comes first, or the lower on a tie. |
| `no_default` | Any count that the type holds, as in `0 to 255`. |
| `no_place` | `drop` |
| `overflow`, `unit` | `none`. The balance or the table needs correcting. |

A choice is a count or `drop`. The stopped update stays as it is, and may be approved again later. `HISTORY` has `, from id` after the new update's time. A refused `APPROVE` changes nothing, and gets the first of these that applies: `syntax`, `missing` or `stage`, `choice`, and the refusals of `ORDER`.

The balance sends its memory again. The choices apply only if the version and every byte are those of the stopped update's saved copy, and today's tables would give that same stopped account, line for line. Otherwise they all lapse, and the update goes on or stops as a plain order would. They belong to that one new update, and a plain `ORDER` never uses any.

When they apply, the image has the chosen counts, and every other field is converted exactly. A dropped value stays in the saved copy. The account has `APPROVED reason by technician` where `STOP reason` was.

## Refusals

The first three also close the connection.

| `ERR` | Meaning |
|-|-|
| `syntax` | The line isn't a request that this caller can make. |
| `denied` | The token doesn't belong to that name and role. |
| `down` | The server can't do it now. The request may have taken effect, and is safe to repeat. |
| `busy id` | The instrument already has this update open. |
| `release` | The catalog doesn't have that release, its firmware has changed since the image was built, or the image is out of date. |
| `long_serial` | The new layout has no room for the serial number. |
| `missing` | The instrument has no such update. |
| `stage name` | The update is at a stage that doesn't allow the request. |
| `choice field` | This is the first pair that names no stop, repeats a field or wasn't offered, or else the first stop that's left out. |
| `model` | The update was ordered for another model. |
| `memory size`, `checksum`, `signature` or `serial` | The old memory isn't right, and wasn't saved. It can be sent again. |
| `stopped field reason` | The first field that can't be converted: `overflow`, `precision`, `unit`, `no_default` or `no_place`. |
| `changed` | The balance's memory isn't the one that was saved. |
| `range` | The image has no such block. |
| `mismatch field name`, `memory`, `image` or `release` | The balance doesn't hold what was built for it. |

## The catalog

Each release is a folder `MODEL/VERSION` with a `layout.json`. One that balances may be updated to also has a `firmware.bin`. See example/catalog. A layout has:

| Key | Value |
|-|-|
| `size` | The memory's size in bytes, including its checksum. |
| `byte_order` | `little` or `big`, for the fields and the checksum. |
| `signature` | The bytes that the memory begins with, in hex. Two layouts may share a size and a signature, and then only the version that a balance reports tells them apart. |
| `serial` | The `offset` and `size` of the serial number, which is ASCII padded with zeros. |
| `checksum` | `crc16` (CCITT-FALSE) or `crc32`. It comes last, and covers all that comes before. |
| `fill` | What the unused bytes of a new memory hold. It's 255 if left out. |
| `fields` | A list of fields. |
| `unused` | The spans that hold nothing, each with an `offset` and a `size` of at least 1, in any order. It's empty if left out. |
| `firmware_sha256` | The SHA-256 of firmware.bin as the maker publishes it: 64 hex digits, in either case. A release with no firmware.bin may leave it out. |

Every memory holds its instrument's serial number and ends in a checksum, and its fields are integers. Each byte belongs to exactly one of the signature, the serial number, a field, an unused span and the checksum. An old memory may hold anything in its unused bytes. They stay in the saved copy, but aren't carried over or shown in the account.

A field has:

| Key | Value |
|-|-|
| `name` | Fields of two releases hold the same value if they have the same name. |
| `offset`, `type` | Where it is, and `int` or `uint` with 8, 16, 24, 32 or 64, as in `int16`. |
| `step` | What one count is worth, such as `"0.001"` or `"1/65536"`. It's 1 if left out. A fraction's numerator and denominator may each be at most 9223372036854775807. A decimal may have any number of places, if its value in lowest terms is such a fraction. |
| `unit` | Optional, but it has to be the same in both releases. |
| `default` | The count to store if the old release has no such field: any that the type holds, as a number with no point or exponent. Without one, that stops the update. |

A memory may have 64 KiB and 4,096 fields, a table 4 MiB, and firmware 64 MiB. Serial numbers, models, versions, names and units are 1 to 64 letters, digits, dashes, underscores or dots.

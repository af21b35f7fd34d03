# keepcal

A TCP server that updates the firmware of laboratory balances and keeps each one's calibration. It pulls and verifies the old calibration memory, converts it by the maker's layout tables, and sends the firmware and the new memory as one personal image, in checked blocks that can be resumed. The balance reads its values back before it may activate, and the technician gets an account of every field.

[PROTOCOL.md](PROTOCOL.md) describes the requests and the layout tables.

## Running it

    stet build
    tmp/main --listen 127.0.0.1:7070 --catalog example/catalog --tokens example/tokens

It saves its data in ./data, or in the folder that `--data` names. It opens an earlier server's data, but that server can't open what this one saves, so back it up first if you may need to go back.

It reads the catalog and the tokens at startup, and won't start if either has a mistake. Each line of the tokens needs role 1, for a balance, or 2, for a technician. A name may have several tokens in its one role, and a token is retired by removing its line. Nothing is encrypted, so use a trusted network or a tunnel.

This plays a technician and a balance, in bash:

```bash
exec 3<>/dev/tcp/127.0.0.1/7070 4<>/dev/tcp/127.0.0.1/7070
technician() { echo "$*" >&3; read -r reply <&3; echo "$reply"; }
balance() { echo "$*" >&4; read -r reply <&4; echo "$reply"; }
old=ca014231303031000000ff858010ff0600d71755
new=ca024231303031000000000000200001f4cfffff3cf658011effffff8425edfc
digest=9980e69975df1b1dd37c56d88defc89b90ddb9b5dde6a784a71558146a373701

technician TECHNICIAN ann example-token-of-ann
technician ORDER B1001 MX5 2.0; id=${reply#OK }
balance BALANCE B1001 example-token-of-B1001
balance MEMORY $id MX5 1.4 $old      # OK saved
balance IMAGE $id                    # OK 17 32 1, and the digest
balance ERASE $id $old               # OK erase
balance BLOCK $id 0                  # OK, the image, and its check
balance READBACK $id $digest $new    # OK activate
balance RUNNING $id MX5 2.0          # OK done
technician ACCOUNT B1001 $id; head -n 5 <&3
```

The account has lines such as these:

    zero moved,widened,rescaled: -12.3 mg (-123 in int16 at 10, step 0.1 mg) -> -12.3 mg (-12300 in int32 at 16, step 0.001 mg)
    warmup added: none -> 30 min (30 in uint8 at 24, step 1 min)

## Approving a way past a stop

A value that doesn't fit the new layout stops the update. If it only lacks precision, a default or a place, a technician can choose what becomes of it. Had the balance above held a `reference` of 21.4 degC:

    > STOPPED
    OK 1
    B1001 <id> MX5 2.0
    > CHOICES B1001 <id>
    OK 1
    reference precision: 342 (21.375 degC) or 343 (21.4375 degC)
    > APPROVE B1001 <id> reference=342
    OK <new id>

The balance then goes through the new update as through any other. The choices lapse if its memory has changed, or if the tables would now give another account. Otherwise the account has:

    reference APPROVED precision by ann: 21.4 degC (214 in int16 at 16, step 0.1 degC) -> 21.375 degC (342 in int16 at 22, step 0.0625 degC)

An approval is good for one update, however that ends. If it's canceled, abandoned or recalled, approve the stopped one again, since a plain `ORDER` would stop as before.

Updates that an earlier server stopped can be approved too.

## Recalling a release

If the maker reports a mistake in a release or its table, one request ends every open update to it:

    > RECALL MX5 2.0
    OK 2
    B1001 <id> ready
    B1002 <id> writing

Each line has the stage that the update had reached:
- **`pulling` or `ready`:** it's canceled, and the balance is as it was.
- **`writing`:** it's abandoned. The balance may have no firmware until its next update, which brings its calibration back.
- **`activating`:** it's abandoned too, but the balance may already be running the recalled release.

The release isn't barred, so order it again once the mistake is corrected.

## Correcting a table

Edit the table and restart the server. An image is then out of date if its update would no longer build the same memory, whether the mistake was in the old release's table or the new one's. Its balance gets `ERR release` in place of `OK erase` or `OK activate`, and `HISTORY` shows that. End the update, by `CANCEL` or `ABANDON`, and order another.

That takes both tables, so keep the old release's layout.json in the catalog. It doesn't help a balance that had already been told to activate.

## Bringing an older catalog up to date

The server won't start until each layout.json has these keys where it needs them, as example/catalog/MX5/2.0 does:

    "unused": [{ "offset": 25, "size": 3 }],
    "firmware_sha256": "0e63c059686d617623efb80a485202b7438eaf37e053ea71e6ec73cd1668b719"

- **`unused`** lists the bytes that aren't in the signature, the serial number, a field or the checksum. The server names the first one that's left out. Look it up in the maker's table before you call it unused, since it may be a field that's missing.
- **`firmware_sha256`** is needed if the release has a firmware.bin. Copy the digest that the maker publishes. One that's worked out from your own copy would pass even if that copy is damaged.

Saved data still opens, and updates that are under way go on with the images that were built for them, unless those are now out of date. If you find that a field was missing or a firmware file was damaged, end the open updates that used it, by `RECALL`, `CANCEL` or `ABANDON`, before their balances reconnect. Then order them again. For an update that's done, the saved copy still has the missing field's bytes.

## What's proved

The proofs take the maker's tables and the digests in them to be right, a balance to report its true version, and the storage library to work as documented. They don't cover how an earlier version of the server converted a memory, apart from the check that its image isn't out of date.

**Converting**
- A memory is saved only if its size, checksum, signature and serial number are right. No other path saves a copy, an account or an image.
- An image holds its instrument's serial number and every field of that instrument's saved copy, each meaning exactly the same, apart from those that its account shows as approved.
- No byte of the saved copy is left out of that: each is in one of those fields, the signature, the serial number, the checksum, or a span that the old table calls unused. A table is accepted only if each byte belongs to exactly one of them.
- A conversion succeeds exactly when everything fits or an approval applies. Everything fits if each old value has a new field that holds it exactly, and each added field has a default. A default never replaces an old value. If it stops, the field that it names really can't be converted, and the reason is the true one.
- The account that's saved has every field, old and new, with the numbers that are really in the saved copy and the image. That of a stopped update marks each field that's unfit, and no other.
- The digest that's saved is the SHA-256 of the firmware and that instrument's new memory.

**Approving**
- The choices that are offered for a stop are exactly these: the two counts on either side of a value that lacks precision, any count that a field with no default can hold, and dropping a field that has no place. An overflow or a change of unit has none.
- An approval is saved only by `APPROVE`, under the name of the technician who signed in. It has that request's choices and no others: one for every stop of that instrument's stopped update, and each of them offered.
- It comes with one new update to the same release, and is never changed or removed. No other update gets it, and the stopped one stays as it is.
- It applies only if the version and every byte that the balance sends are those of the stopped update's saved copy, and today's tables give the same account lines. That those lines show each field's numbers and units is only tested.
- A value is rounded, supplied or dropped only if it really couldn't be converted, the approval applies, and that was its choice for that field. A rounded value is less than one count from the old one. The saved account marks each such field, with the technician's name.

**Delivering**
- A balance is sent `OK erase` only if the memory in that very request is byte for byte its saved copy, its image is saved, the catalog has that image's firmware, and the change is on disk.
- It's sent `OK activate` only if the memory and the digest in that very request are those of its image, and the change is on disk.
- If the catalog has both tables, it's sent neither unless the image is right by them: it has this instrument's serial number, every value of its saved copy and each added field's default, apart from the choices of an approval that still applies. That an image is also out of date if only its unused bytes would differ is only tested.
- A new image isn't out of date by the tables that built it. That it still goes on after a restart, a harmless edit or the loss of a table is only tested.
- A block is the right part of the image: the memory that was saved for that instrument and that update, after firmware with the same SHA-256 as the one that the image was built on.
- That firmware has the SHA-256 that the ordered release's table gives. The catalog can't hold any other.
- A balance that has been allowed to erase can have every block until its update ends, so long as the catalog has its firmware. No read-back changes that.
- A balance can have back its saved copy from an abandoned update, to begin the next one with, and from no other.
- No step refuses a request that's in order: a good memory, an erase of the saved copy, a block of the image, a right read-back, or the start of the ordered release. The exceptions are an image that's out of date, and firmware that has left the catalog. The disk may still fail.
- A saved copy, account or image is never changed or removed. An update skips no stage, keeps its release, and is never reopened.

**Recalling**
- A recall leaves no update to the named release open, whatever stage it had reached, and succeeds only once that's on disk.
- It abandons each open update whose balance had been allowed to erase, so that the balance can have its saved copy back, and cancels the rest.
- It changes no update to another release, none that had already ended, and no saved copy, account, image or approval.
- The list that its reply is printed from has every update that it ended and no other, each with the stage that it had reached.

Three things around that are only tested: that a technician is sent `OK` only for a recall that succeeded, that a release which has left the catalog can be recalled, and that the open stages are just `pulling`, `ready`, `writing` and `activating`.

**Keeping instruments apart**
- A connection is served only under the name that its token belongs to, and a balance can't make a technician's requests.
- Each `OK` that a balance gets is made for that very request, from the instrument that it signed in as.
- The replies and refusals that are made for a balance, and what its steps save, depend on no other instrument's data. A step changes only its own update. This says nothing of timing, or of `ERR down` when a shared disk or memory is full.

No index or sum in this program's own code can go out of range. A few explicit panics remain, such as for a saved row whose companion is missing.

## What's only tested

- **The balance's side.** The server can't see what a balance really does. That an update never overwrites a newer calibration, and that a balance recovers from an abandoned one, rest on the resuming rules in PROTOCOL.md. A simulated balance keeps them through generated runs of updates, calibrations, corrected tables, abandons and recalls, and loses power after each of its writes in turn. No real one has been tried.
- Reading the tables, the tokens and the words of a request.
- That a token signs in only in the role that its own line gives.
- That a good catalog is accepted, and which file, offset and mistake are named for a bad one.
- Turning a step's result into its reply, apart from `OK erase` and `OK activate`: that the block which was asked for is the one that's sent, with its hex and check, what `IMAGE` and `BACKUP` say, and the account's wording.
- What `STOPPED`, `CHOICES` and `HISTORY` print, that a good `APPROVE` is accepted, and which refusal a bad one gets.
- What `RECALL` prints, and that its lines are sorted and don't repeat.
- Which field a bad read-back names, and the reply to a repeated `MEMORY`.
- That a step's refusal reaches the balance unchanged, and the rest of a technician's requests. The whole server is compared with a plain model, at every stage and on generated runs.
- That an earlier server's saved fields read back the same.
- That the CRCs are the standard ones. The claims use the same functions as the code.
- That whole updates go through, and resume after the server crashes, loses power or has a disk fault.
- Races between clients, a hundred balances at once, a recall of 10,000 updates, and the largest sizes.

That an instrument has only one open update is checked on every change. That an approval has an offered choice for each of today's stops is checked again whenever it's applied.

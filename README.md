# keepcal

keepcal is a TCP server that updates the firmware of laboratory balances without losing their calibration. Each balance holds correction values that were measured for that one instrument, and new firmware often stores them differently. The server saves the old calibration memory, converts it by the maker's layout tables, and sends it back with the new firmware as one image. An update that's interrupted resumes where it left off.

A technician can rely on four things:
1. **The calibration is saved first.** A balance is never told to erase until a verified copy of its calibration is on the server's disk.
2. **No value changes unless you approve.** A value that doesn't fit the new layout stops the update, and is named. You get an account of what became of every field.
3. **A balance gets only its own values,** however its update is interrupted and resumed.
4. **The result is checked.** A balance is never told to activate until it has read back exactly what was built for it.

These hold so long as the maker's tables are right and each balance reports its true version. [What's proved and what's only tested](#whats-proved-and-whats-only-tested) says how each is checked.

[PROTOCOL.md](PROTOCOL.md) describes every request and the layout tables. If you already run an earlier version, read [UPGRADING.md](UPGRADING.md) first.

## Running an update

Build the server, and start it on the example's catalog and tokens:

```bash
stet build
tmp/main --listen 127.0.0.1:7070 --catalog example/catalog --tokens example/tokens
```

Then paste this into bash in another terminal. It plays both the technician ann and the balance B1001, which goes from version 1.4 to 2.0. A real balance sends the `balance` lines by itself.

```bash
exec 3<>/dev/tcp/127.0.0.1/7070 4<>/dev/tcp/127.0.0.1/7070
technician() { echo "$*" >&3; read -r reply <&3; echo "$reply"; }
balance() { echo "$*" >&4; read -r reply <&4; echo "$reply"; }
list() { technician "$@"; for _ in $(seq "${reply#OK }"); do read -r line <&3; echo "$line"; done; }
old=ca014231303031000000ff858010ff0600d71755
new=ca024231303031000000000000200001f4cfffff3cf658011effffff8425edfc
digest=9980e69975df1b1dd37c56d88defc89b90ddb9b5dde6a784a71558146a373701

technician TECHNICIAN ann example-token-of-ann     # OK
technician ORDER B1001 MX5 2.0; id=${reply#OK }    # OK, and the update's id
balance BALANCE B1001 example-token-of-B1001       # OK
balance MEMORY $id MX5 1.4 $old                    # OK saved
balance IMAGE $id                                  # OK 17 32 1, and the digest
balance ERASE $id $old                             # OK erase
balance BLOCK $id 0                                # OK, the image, and its check
balance READBACK $id $digest $new                  # OK activate
balance RUNNING $id MX5 2.0                        # OK done
list ACCOUNT B1001 $id                             # OK 5, and a line for each field
```

Two of the account's five lines are these:

    zero moved,widened,rescaled: -12.3 mg (-123 in int16 at 10, step 0.1 mg) -> -12.3 mg (-12300 in int32 at 16, step 0.001 mg)
    warmup added: none -> 30 min (30 in uint8 at 24, step 1 min)

The examples below go on in the same terminal. The server closes a connection that's silent for five minutes, so try them without a long pause.

## Setting up a real server

**The catalog** has a folder for each release, with the maker's layout.json and, if balances may be updated to it, firmware.bin. The server reads the catalog and the tokens only at startup, and won't start if either has a mistake.

**The tokens** file has a line for each token, with a name and a role, as in example/tokens. The role is 1 for a balance, whose name is its serial number, or 2 for a technician. A name may have several tokens in its one role, and you retire a token by removing its line. Nothing is encrypted, so use a trusted network or a tunnel.

**The data** is saved in ./data, or in the folder that `--data` names. While a balance is erased, that folder has the only copy of its calibration, so keep backups of it. You can make one by stopping the server and copying the folder. Once the folder has data, set `DATA_THERE=1` in the server's environment. Otherwise a wrong path starts an empty server, which knows nothing of the updates that are under way.

## When an update stops

A value that doesn't fit the new layout stops the update before anything is erased. If a field only lacks precision, a default or a place, you can choose what becomes of it. Here the balance has a `reference` of 21.4 degC, and version 2.0 stores sixteenths of a degree:

```bash
other=ca014231303031000000ff858010ff0600d60774
technician ORDER B1001 MX5 2.0; id=${reply#OK }
balance MEMORY $id MX5 1.4 $other    # ERR stopped reference precision
list STOPPED                         # OK 1, and B1001 with the id and the release
list CHOICES B1001 $id               # OK 1, and 342 (21.375 degC) or 343 (21.4375 degC)
technician APPROVE B1001 $id reference=342; id=${reply#OK }
balance MEMORY $id MX5 1.4 $other    # OK saved
list ACCOUNT B1001 $id
```

`APPROVE` opens a new update, which the balance goes through as it would any other. The account shows the choice and who made it:

    reference APPROVED precision by ann: 21.4 degC (214 in int16 at 16, step 0.1 degC) -> 21.375 degC (342 in int16 at 22, step 0.0625 degC)

Your choices lapse if the balance's memory has changed, or if the tables would now give another account. An approval is good for one update, however that ends. If it's canceled, abandoned or recalled, approve the stopped one again, since a plain `ORDER` would stop as before.

## When a release or a table is wrong

### Recalling a release

One request ends every open update to a release:

```bash
list RECALL MX5 2.0    # OK 1, and B1001 with the id and `ready`
```

Each line of the reply has the stage that the update had reached.
- At `pulling` or `ready`, the update is canceled, and the balance is as it was.
- At `writing`, it's abandoned. The balance may have no firmware until its next update, which brings its calibration back.
- At `activating`, it's abandoned too, but the balance may already be running the recalled release.

A recall goes by the release that was ordered. So if the mistake is in the table that balances are coming from, recall each release that they're going to. A recall doesn't list the balances that had finished, and you find those by each one's `HISTORY`.

The release isn't barred, so you can order it again once the mistake is corrected. Keep a recalled release's layout.json in the catalog while any balance runs that release, since the server can't read that balance's memory without it.

### Correcting a table

Edit the table, and restart the server. An image is then out of date if its update would no longer build the same memory, whether the mistake was in the old release's table or the new one's. Its balance gets `ERR release` in place of `OK erase` or `OK activate`, and `HISTORY` shows that. End the update, by `CANCEL` or `ABANDON`, and order another. This check takes both tables, so keep the old release's layout.json in the catalog.

Neither a recall nor a correction helps a balance that has already activated by a wrong table. It carries those wrong values into its next update, with no warning. Its right ones are in the earlier saved copy, which `BACKUP` prints if you give it that earlier update's id.

## What's proved and what's only tested

The compiler proves the statements below for every input. The proofs take the maker's tables and the digests in them to be right, a balance to report its true version, and the storage library to work as documented. A balance that reports another version may have its values misread without a warning. The proofs don't cover how an earlier version of the server converted a memory, apart from the check that its image isn't out of date.

### Proved

**The calibration is saved first.**
- A memory is saved only if its size, checksum, signature and serial number are right. No other path saves a copy, an account or an image, and none of them is ever changed or removed.
- A balance is sent `OK erase` only if the memory in that very request is byte for byte its saved copy, its image is saved, the catalog has that image's firmware, and the change is on disk.
- A balance can have back its saved copy from an abandoned update, to begin the next one with, and from no other.

**No value changes unless you approve.**
- An image holds its instrument's serial number and every field of its saved copy. Each field means exactly the same, apart from those that the account shows as approved.
- No byte of the saved copy is left out of that. A table is accepted only if each byte belongs to exactly one field, the signature, the serial number, the checksum or a span that the table calls unused.
- A conversion succeeds exactly when everything fits or an approval applies. Everything fits if each old value has a new field that holds it exactly, and each added field has a default. A default never replaces an old value.
- If a conversion stops, the field that it names really can't be converted, and the reason is the true one.
- The saved account has every field, old and new, with the numbers that are really in the saved copy and the image. That of a stopped update marks each field that doesn't fit, and no other.
- You're offered exactly these choices: the two counts on either side of a value that lacks precision, any count that a field with no default can hold, and dropping a field that has no place. An overflow or a change of unit has none.
- An approval is saved only by `APPROVE`, under the name of the technician who signed in. It has just that request's choices, which are one offered choice for every stop of that instrument's stopped update.
- An approval belongs to one new update to the same release, and is never changed or removed. The stopped update stays as it is.
- An approval applies only if the version and every byte that the balance sends are those of the stopped update's saved copy, and today's tables give the same account lines.
- A value is rounded, supplied or dropped only if it really couldn't be converted, and an approval that applies made that choice for it. A rounded value is less than one count from the old one. The saved account marks each such field with the technician's name.

**A balance gets only its own values.**
- A connection is served only under the name that its token belongs to, and a balance can't make a technician's requests.
- Each `OK` that a balance gets is made for that very request, from the instrument that it signed in as.
- The replies and refusals that are made for a balance, and what its steps save, depend on no other instrument's data. A step changes only its own update. This says nothing of timing, or of `ERR down` when a shared disk or memory is full.
- A block is the right part of the image, which is the firmware that it was built on and then the memory that was saved for that instrument and that update. The digest that's saved is the SHA-256 of the two.
- That firmware has the SHA-256 that the ordered release's table gives, and the catalog can't hold any other.

**The result is checked.**
- A balance is sent `OK activate` only if the memory and the digest in that very request are those of its image, and the change is on disk.
- If the catalog has both tables, a balance is sent neither `OK erase` nor `OK activate` unless its image is right by them. The image has this instrument's serial number, every value of its saved copy and each added field's default, apart from the choices of an approval that still applies.

**An update can finish.**
- No step refuses a request that's in order: a good memory, an erase of the saved copy, a block of the image, a right read-back, or the start of the ordered release. The exceptions are an image that's out of date, and firmware that has left the catalog. The disk may still fail.
- A new image isn't out of date by the tables that built it.
- A balance that has been allowed to erase can have every block until its update ends, so long as the catalog has its firmware. No read-back changes that.
- An update skips no stage, keeps its release, and is never reopened.
- No index or sum in this program's own code can go out of range. A few explicit panics remain, such as for a saved row whose companion is missing.

**A recall is complete.**
- A recall leaves no update to the named release open, and succeeds only once that's on disk. It abandons each one whose balance had been allowed to erase, and cancels the rest.
- It changes no other update, and no saved copy, account, image or approval.
- The list that its reply is printed from has just the updates that it ended, each with the stage that it had reached.

### Checked as it runs

Every change is checked to leave an instrument with at most one open update. Whenever an approval is applied, it's checked again to have an offered choice for each of today's stops.

### Only tested

- **The balance's side.** The server can't see what a balance really does. Only the resuming rules in PROTOCOL.md keep an update from overwriting a newer calibration, and let a balance recover from an abandoned one. A simulated balance keeps them through generated runs of updates, calibrations, corrected tables, abandons and recalls, and loses power after each of its writes in turn. No real one has been tried.
- **Crashes and load.** Tests show that whole updates go through, and resume after the server crashes, loses power or has a disk fault. They also try races between clients, a hundred balances at once, a recall of 10,000 updates, and the largest sizes.
- **What the server reads.** Tests cover how the tables, the tokens and a request's words are read, and that a token signs in only in its own line's role. They show that a good catalog is accepted, which mistake is named for a bad one, and that an earlier server's saved fields read back the same. They also show that the CRCs are the standard ones, since the proofs use the same functions as the code.
- **What a balance is sent.** Apart from `OK erase` and `OK activate`, turning a step's result into its reply is only tested. That includes sending the block that was asked for with its hex and its check, what `IMAGE` and `BACKUP` say, and passing a refusal on unchanged. So are the field that a bad read-back names, and the reply to a repeated `MEMORY`.
- **What a technician is sent.** Tests cover the account's wording, including that its lines show each field's numbers and units, and what `STOPPED`, `CHOICES` and `HISTORY` print. They show that a good `APPROVE` is accepted, which refusal a bad one gets, and what the rest of a technician's requests do. The whole server is also compared with a plain model, at every stage and on generated runs.
- **Images that are out of date.** Tests show that an image is out of date even if only its unused bytes would differ, and that it goes on after a restart, a harmless edit or the loss of a table.
- **Recalls.** Tests show that `OK` is sent only for a recall that succeeded, that its lines are sorted and don't repeat, and that a release which has left the catalog can be recalled. They also show that the open stages are just `pulling`, `ready`, `writing` and `activating`.

# Reviews

## 2027-01-08, at 1898c5a
One small bug was found. Nothing was lost or misconverted without warning, except in the gaps that are listed for the owner.

**Tried, on the built server**
- 3,000 random pairs of tables against a separate model in exact fractions, with every type, both byte orders, extreme steps and odd names. About 1,000 were approved past a stop. The stops, offers, images and amounts all matched, and so did the accounts after a kill.
- 30 balances racing two technicians' recalls, through 25 kills. No update was listed twice or left open by a recall that listed it, and each `OK erase` kept its saved copy.
- Recalls of a million updates (12 s) and of 300,000 with the longest names, each followed by a kill, and one with too little memory. A hundred balances at once with the largest tables, one of which fetched 64 MiB.
- Strangers, borrowed tokens and ids, malformed and unfinished lines, odd tables, and stray files and links in the catalog.
- A second server on the same data, and data that was cut short, changed, or replaced while in use. A full disk wasn't tried.

### Bugs
1. **A `uint64` field can't have a default in the top half of its range** (minor).
   - Input: in the example's 2.0 table, give `warmup` the type `uint64` and the default `18446744073709551615`. Make room with a `size` of 39 and the unused span at 32.
   - Right: the server starts, and stores that count. PROTOCOL.md allows the type, and sets no other limit on a default. `CHOICES` offers that very count for this field, and `APPROVE` takes it.
   - Seen: it exits with 2, and `"fields[4].default": is out of range`, so no release is served. So does any default from 9223372036854775808 up.

### For the owner to decide
Each of these was seen, and most look deliberate. In the first three, the mistake is a 2.0 table that gives `zero` a step of 0.01 mg, where the firmware has 0.001. B1001 begins with the README's memory, whose `zero` is -12.3 mg.

1. **Should a balance that activated with wrong values get its calibration back?** B1001 gets `OK activate` and activates, and 2.0 is recalled. The table is corrected, and 2.0 is ordered again. That update ends in `OK done`, with `zero kept: -1.23 mg` and no warning. Rule 8 in NOTES.md promises the calibration back after a recall, though a later line there makes this exception. The right value is still in the first saved copy, but the resuming rules never send a running balance to it.
2. **Should a recall also name the balances that have finished?** If B1001 had reached `done`, the recall gives `OK 0`, as the ticket asks, and its next update keeps -1.23 mg too. Only a `HISTORY` for each serial number finds such balances.
3. **Should an image still be delivered once its table has been corrected?** B1001 is `ready`, and the server is restarted with the right table but no recall. It's allowed to erase, and finishes with -1.23 mg.
4. **Should a balance's word for its version be enough?** Add a release 1.3 that's like 1.4, but with a `zero` step of 1 mg. If B1001 wrongly reports 1.3, it finishes with -123 mg, and no warning.
5. **May a recalled update end as `abandoned`?** It does at `writing` and `activating`, though the ticket says `canceled`. This is the open question in NOTES.md. I'd keep it, since the erased balance did get its calibration back that way.
6. **Should `STOPPED` list a balance that needs approving again?** An approved update is recalled after `OK erase`. The balance has no firmware and gets `OK idle`, and `STOPPED` gives `OK 0`. Only the recall's own reply and `HISTORY` show it.
7. **Should a late `READBACK` from an old connection count?** A bad one after `OK activate` makes `RUNNING` fail, as NOTES.md says. A good one after a `mismatch` isn't mentioned: the balance, which is erasing again by resuming rule 4, then gets `ERR stage activating` for its blocks. No resuming rule gets it out, so it has no firmware until a technician abandons the update and orders another.
8. **Should a decimal step be limited to 18 places?** `"0.000000059604644775390625"` is how `ACCOUNT` prints the example's step for `span`. In a table, it stops the server with "must be a positive decimal or fraction". PROTOCOL.md gives no limit. `"1/16777216"` works.
9. **Should the server start on data that was cut short after a crash?** It refuses after a clean stop. After a kill, the storage library takes the cut for an unfinished write, logs it and goes on. An update that had got `OK erase` was back at `pulling`, with no saved copy. README.md doesn't say to keep backups of the data.

## 2027-01-08, a second look, at 406af52
One more small bug was found, in the tokens. No calibration was lost. The code hasn't changed since the review above, so its bug and its gaps still stand.

**Tried, on the built server**
- Data from three earlier builds (990e2ab, 8bc0318 and 52e6f0b), with an update at every stage, after a stop and after a kill. Each opened with the same histories, accounts and saved copies, and its stop could be approved. Going back worked, or was refused as README.md says.
- Writes that fail partway, by a limit on file size in place of a full disk, and six kills while the log was being rewritten, with 163 approvals of 4,096 choices. Every saved copy that had been acknowledged was kept.
- Full memory, with the largest tables. Balances that had erased could still finish. At limits of 256 MB and 1 GB, new data got `ERR down`. At 128 MB, a `MEMORY` or an `ACCOUNT` of that size could have its connection reset instead.
- Tokens that are shared, doubled, hashed or oddly written, and 500,000 of them. Odd spellings of steps and defaults, none of which was misread.
- CRLF, half-closed connections, a byte at a time, a million pipelined requests, five minutes of silence, 2,000 balances beside 5,000 strangers, 30,000 stops on one instrument, and 100 releases with the largest tables.

### Bugs
1. **A token with a role that doesn't exist is accepted, if its name has another token** (minor).
   - Input: add the line `ann 0 retired-token-of-ann` to example/tokens, as someone might who gave ann a new token and meant to retire the old one. Send `TECHNICIAN ann retired-token-of-ann`, `ORDER B1001 MX5 2.0` and `RECALL MX5 2.0`.
   - Right: the server doesn't start. README.md says that it won't if the tokens have a mistake, and as ann's only line, this one is refused with "ann needs role 1 or 2". At the least, the token gets `ERR denied`, which PROTOCOL.md gives for one that "doesn't belong to that name and role".
   - Seen: it starts with no warning about the line. The token signs in as a technician, orders and recalls. The order of ann's two lines makes no difference, and `B1001 3 retired-token-of-B1001` signs in as that balance too.

### For the owner to decide
Each of these was seen, and most look deliberate.

1. **How is a mistake in the table that balances are coming from recalled?** The 1.4 table gives `zero` a step of 1 mg instead of 0.1, and B1001 is `ready` for 2.0. The table is corrected, and `RECALL MX5 1.4` gives `OK 0`, as the ticket asks. B1001 then finishes with -123 mg instead of -12.3. The technician has to recall each release that they might be going to. README.md doesn't say so, and no listing shows where an update came from.
2. **Should the server record that a recalled balance did activate?** B1001 and B1002 both get `OK activate`, and 2.0 is recalled. B1001 sends `RUNNING`, which is refused, and B1002 sends nothing. `HISTORY` shows both as just `abandoned`, though one runs the recalled release and the other may have no firmware.
3. **Should a recall's list be kept?** If that recall's reply is lost, a repeat gives `OK 0`, as NOTES.md says, and so does `STOPPED`. It was the only list of the balances that may have no firmware, so finding them takes a `HISTORY` for every serial number.
4. **Should README.md say to keep a recalled release's table?** B1001 has finished its update to 2.0, and that folder is taken out, as the ticket suggests. An `ORDER` for 2.1 is accepted, but the balance's `MEMORY` gets `ERR release`, which doesn't say which release is missing. It goes through once 2.0's layout.json is put back without its firmware.bin.
5. **Should the server warn at startup that an erased balance's firmware is gone?** B1001 has `OK erase`, and 2.0's firmware and digest are replaced. The server starts with no word of it, and the balance gets `ERR release` for its blocks, as NOTES.md says. Only its own `HISTORY` shows that it's stuck.
6. **Should README.md say to set `DATA_THERE=1`?** Started on the wrong data folder, the server logs a warning and serves an empty store. A balance that had erased gets `OK idle`, and `ERR missing` for its `BACKUP`. With that setting, the server refuses to start. The default, ./data, depends on where it's started.
7. **Should a repeated `APPROVE` open a second update?** NOTES.md says that one whose reply was lost gets `ERR busy`, but that holds only while the first update is open. If the balance has finished by then, the repeat gets `OK`, and the balance erases and is written again, with the same values.
8. **Should ending an update clear its last refusal?** `CANCEL` and `ABANDON` remove `, last refused: …` from `HISTORY`, so the reason that it was stuck is lost. PROTOCOL.md has it there until the balance takes a step.

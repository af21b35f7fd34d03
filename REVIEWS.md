# Reviews

## 2027-01-08, at 1898c5a
One small bug was found. Nothing was lost or misconverted without warning, except in the gaps that are listed for the owner.

**Tried, on the built server**
- 3,000 random pairs of tables against a separate model in exact fractions, with every type, both byte orders, extreme steps and odd names. About 1,000 were approved past a stop. The stops, offers, images and amounts all matched, and so did the accounts after a kill.
- 30 balances racing two technicians' recalls, through 25 kills. No update was listed twice or left open by a recall that listed it, and each `OK erase` kept its saved copy.
- Recalls of a million updates (12 s) and of 300,000 with the longest names, each followed by a kill, and one with too little memory. A hundred balances at once with the largest tables, one of which fetched 64 MiB.
- Strangers, borrowed tokens and ids, malformed and unfinished lines, odd tables, and stray files and links in the catalog.
- A second server on the same data, and data that was cut short, changed, or replaced while in use. A full disk wasn't tried.

### Bugs
1. **A `uint64` field can't have a default in the top half of its range** (minor).
   - Input: in the example's 2.0 table, give `warmup` the type `uint64` and the default `18446744073709551615`. Make room with a `size` of 39 and the unused span at 32.
   - Right: the server starts, and stores that count. PROTOCOL.md allows the type, and sets no other limit on a default. `CHOICES` offers that very count for this field, and `APPROVE` takes it.
   - Seen: it exits with 2, and `"fields[4].default": is out of range`, so no release is served. So does any default from 9223372036854775808 up.

### For the owner to decide
Each of these was seen, and most look deliberate. In the first three, the mistake is a 2.0 table that gives `zero` a step of 0.01 mg, where the firmware has 0.001. B1001 begins with the README's memory, whose `zero` is -12.3 mg.

1. **Should a balance that activated with wrong values get its calibration back?** B1001 gets `OK activate` and activates, and 2.0 is recalled. The table is corrected, and 2.0 is ordered again. That update ends in `OK done`, with `zero kept: -1.23 mg` and no warning. Rule 8 in NOTES.md promises the calibration back after a recall, though a later line there makes this exception. The right value is still in the first saved copy, but the resuming rules never send a running balance to it.
2. **Should a recall also name the balances that have finished?** If B1001 had reached `done`, the recall gives `OK 0`, as the ticket asks, and its next update keeps -1.23 mg too. Only a `HISTORY` for each serial number finds such balances.
3. **Should an image still be delivered once its table has been corrected?** B1001 is `ready`, and the server is restarted with the right table but no recall. It's allowed to erase, and finishes with -1.23 mg.
4. **Should a balance's word for its version be enough?** Add a release 1.3 that's like 1.4, but with a `zero` step of 1 mg. If B1001 wrongly reports 1.3, it finishes with -123 mg, and no warning.
5. **May a recalled update end as `abandoned`?** It does at `writing` and `activating`, though the ticket says `canceled`. This is the open question in NOTES.md. I'd keep it, since the erased balance did get its calibration back that way.
6. **Should `STOPPED` list a balance that needs approving again?** An approved update is recalled after `OK erase`. The balance has no firmware and gets `OK idle`, and `STOPPED` gives `OK 0`. Only the recall's own reply and `HISTORY` show it.
7. **Should a late `READBACK` from an old connection count?** A bad one after `OK activate` makes `RUNNING` fail, as NOTES.md says. A good one after a `mismatch` isn't mentioned: the balance, which is erasing again by resuming rule 4, then gets `ERR stage activating` for its blocks. No resuming rule gets it out, so it has no firmware until a technician abandons the update and orders another.
8. **Should a decimal step be limited to 18 places?** `"0.000000059604644775390625"` is how `ACCOUNT` prints the example's step for `span`. In a table, it stops the server with "must be a positive decimal or fraction". PROTOCOL.md gives no limit. `"1/16777216"` works.
9. **Should the server start on data that was cut short after a crash?** It refuses after a clean stop. After a kill, the storage library takes the cut for an unfinished write, logs it and goes on. An update that had got `OK erase` was back at `pulling`, with no saved copy. README.md doesn't say to keep backups of the data.

# Notes

## Open questions
None.

## Rules that must always hold
1. My balance is never told to erase until a verified copy of the calibration that it holds is saved.
2. A saved copy is never changed or lost, even if the server crashes.
3. Every value means exactly the same after the update, except as rule 11 allows. One that would overflow or lose precision stops the update, and is named.
4. My balance never receives another instrument's values, however its update is interrupted and resumed.
5. My balance is never told to activate until it has read back exactly what was built for it.
6. The account shows every field, old and new, as it was really converted.
7. An update never writes older values over a newer calibration, wherever my balance loses power.
8. If an update is abandoned or recalled after my balance has erased, the next one that isn't stopped brings back its calibration.
9. No byte of my balance's calibration is left behind, unless the maker's table says that it's unused, or rule 11 allows it.
10. My balance is only ever sent firmware that has the digest which the catalog gives for that release.
11. None of my balance's values is rounded, supplied by hand or dropped, unless an update first stopped on it and a technician approved that very choice, for this balance and exactly this calibration.
12. The account shows each such choice, and who approved it.
13. When a recall answers `OK`, none of the updates that were open to that release is still open, even after a crash.
14. A recall changes no update to another release, and none that had already ended.
15. My balance is never told to erase or activate for an image that's out of date.
16. A token signs in only in the role that its own line gives.
17. No order of read-backs keeps an erased balance from its blocks.

## Other rules
- Every calibration memory holds its instrument's serial number and ends in a checksum. No two instruments share a serial number, even across models.
- Two layouts of one model may share a size and a signature. A balance is trusted to report its true version, and one that doesn't may have its values misread without a warning.
- The network is trusted. Callers sign in with tokens, but nothing is encrypted.
- A bootloader keeps the resuming rules in PROTOCOL.md. Rules 7 and 8 rest on that, and the server can't enforce it.
- For now, fields are integers. An old field that has no place in the new layout stops the update, and so does a change of unit. Only the first can be approved.
- A field may be narrowed or given a coarser step, and an older release may be ordered, as long as this instrument's values fit exactly or a technician approves.
- A balance that's calibrated again after its memory was saved gets `ERR changed`. A technician then ends that update, by `ABANDON` if erasing had been allowed, and orders another.
- Only the memory decides whether an image is out of date. An edit that changes the account but builds the same bytes holds nothing back, unless it makes an approval lapse. A missing firmware.bin doesn't make an image out of date.
- `ERASE` and a right `READBACK` convert the saved copy again, so they take as long as `MEMORY`. Other changes wait for that, about 0.2 s with the largest tables.
- An image is built on the firmware file that the catalog has when the memory arrives. If that file is then removed, or replaced along with its digest, the balance can't erase or fetch blocks until it's put back. One that has all its blocks can still finish.
- A choice is `drop`, or decimal digits with an optional minus sign. Any other word, such as `none`, `+342` or `21.375`, gets `ERR syntax`. A count that wasn't offered gets `ERR choice`, however large it is.
- `CHOICES` and `APPROVE` go by the stopped update's saved account. Whether today's tables still give that account isn't found out until the memory arrives.
- Accounts are compared as `ACCOUNT` prints them. So choices outlast an edit to a table that shows in no line, such as a step of `0.0625` for `1/16`, and they outlast new firmware for the same release.
- A memory that fails verification doesn't use up an update's choices.
- An `APPROVE` whose reply was lost gets `ERR busy` with the new id when it's repeated, as an `ORDER` does.
- An approval is good for one update, however that ends. So a balance that has erased for one which is then abandoned or recalled has no firmware until a technician approves again. Its calibration is safe meanwhile.
- A recall ends all of its updates or none. If its reply was lost, a repeat doesn't list them again, and it ends any that were ordered in between.
- Other changes wait for a recall, about a second for 100,000 updates. It needs about 1 KB of memory for each, and without that its connection is closed.
- A recall can't take back an `OK erase` or an `OK activate`. A balance that's listed at `activating` may be running the recalled release, though its `RUNNING` is refused, and its next update starts from the memory that it then holds.
- A bad `READBACK` takes back an earlier `OK activate`, even if it arrives late on an old connection. A balance that has activated by then keeps its values, but its `RUNNING` is refused, and a technician ends the update by `ABANDON`.
- The server names only the first mistake that it finds in the catalog. A byte that belongs to nothing is named once its table has no bad field or span.
- An empty firmware.bin is refused at startup, whatever its digest. A `firmware_sha256` of `null` counts as left out.
- Any technician may work on any instrument, and may order for one that has no token yet.
- Updates are kept forever, in memory as well as on disk. When the disk is full, changes get `ERR down`. When memory is, those that add data do.
- Names and serial numbers are case-sensitive.

# Notes

## Open questions
None.

## Rules that must always hold
1. My balance is never told to erase until a verified copy of the calibration that it holds is saved.
2. A saved copy is never changed or lost, even if the server crashes.
3. Every value means exactly the same after the update, and no byte is left behind unless the maker's table calls it unused. A value that doesn't fit stops the update, and is named. None is rounded, supplied by hand or dropped, unless a technician then approved that very choice, for this balance and exactly this calibration.
4. The account shows every field, old and new, as it was really converted, with each choice and who approved it.
5. My balance never receives another instrument's values, however its update is interrupted and resumed.
6. My balance is only ever sent firmware that has the digest which the catalog gives for that release.
7. My balance is never told to activate until it has read back exactly what was built for it.
8. My balance is never told to erase or activate for an image that's out of date.
9. No order of read-backs keeps an erased balance from its blocks.
10. So long as my balance keeps the resuming rules in PROTOCOL.md, an update never writes older values over a newer calibration, wherever the power fails. If one is abandoned or recalled after my balance has erased, the next one that isn't stopped brings back its calibration, unless it had already activated by a wrong table.
11. When a recall answers `OK`, it has ended every update that was open to that release, even after a crash, and has changed no other.
12. A token signs in only in the role that its own line gives.

## Other rules
These are the ones that SPEC.md, README.md and PROTOCOL.md don't give.

**Instruments and the catalog**
- No two instruments share a serial number, even across models. Names and serial numbers are case-sensitive.
- Any technician may work on any instrument, and may order for one that has no token yet.
- A field may be narrowed or given a coarser step, and an older release may be ordered, as long as this instrument's values fit exactly or a technician approves.
- The server names only the first mistake that it finds in the catalog. A byte that belongs to nothing is named once its table has no bad field or span.
- A name in the catalog that begins with a dot is passed over. Any other that can't be a model or a version is a mistake.
- An empty firmware.bin is refused at startup, whatever its digest. A `firmware_sha256` of `null` counts as left out.

**An update that's under way**
- A balance that's calibrated again after its memory was saved gets `ERR changed`. A technician then ends that update, by `ABANDON` if erasing had been allowed, and orders another.
- An image is built on the firmware file that the catalog has when the memory arrives. If that file is then removed, or replaced along with its digest, the balance can't erase or fetch blocks until it's put back. That doesn't make the image out of date, so a balance that has all its blocks can still finish.
- An edit to a table that changes the account but builds the same bytes holds nothing back, unless it makes an approval lapse.
- A bad `READBACK` takes back an earlier `OK activate`, even if it arrives late on an old connection. A balance that has activated by then keeps its values, but its `RUNNING` is refused, and a technician ends the update by `ABANDON`.

**Approving**
- A choice is `drop`, or decimal digits with an optional minus sign. Any other word, such as `none`, `+342` or `21.375`, gets `ERR syntax`. A count that wasn't offered gets `ERR choice`, however large it is.
- `CHOICES` and `APPROVE` go by the stopped update's saved account. It's compared with today's only once a memory has arrived and passed verification, and as `ACCOUNT` prints them both. So choices outlast a damaged memory, new firmware for the same release, and an edit that shows in no line, such as a step of `0.0625` for `1/16`.
- A repeated `APPROVE` or `ORDER` gets `ERR busy`, with the new id, only while the update that it opened is still open. After that, a repeat opens another.
- A balance that has erased for an approved update, which is then abandoned or recalled, has no firmware until a technician approves again. Its calibration is safe meanwhile.

**Recalling**
- A recall ends all of its updates or none. If its reply was lost, a repeat doesn't list them again, and it ends any that were ordered in between.
- A recall can't take back an `OK erase` or an `OK activate`. A balance that goes on to activate has its `RUNNING` refused, and its next update starts from the memory that it then holds.

**Time and space**
- `ERASE` and a right `READBACK` convert the saved copy again, so they take as long as `MEMORY`. Other changes wait for that, about 0.2 s with the largest tables.
- Other changes wait for a recall, about a second for 100,000 updates. It needs about 1 KB of memory for each, and without that its connection is closed.
- Updates are kept forever, in memory as well as on disk. When the disk is full, changes get `ERR down`. When memory is, those that add data do.

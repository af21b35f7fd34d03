# Notes

## Open questions
- **Does every calibration memory hold its instrument's serial number and end in a checksum?** The spec says "verified" without saying how. We assume both, since without them a damaged or borrowed memory can't be told from a good one. We also assume that no two instruments share a serial number, even across models.
- **May new firmware drop a field?** The spec lists only moving, widening, rescaling and adding. So an old field that has no place in the new layout stops the update, and so does a change of unit.
- **Does any firmware store floating-point values?** We assume integers, each with an exact step such as 0.001 or 1/65536.
- **Is the network trusted?** We assume a service network or a tunnel. Callers sign in with tokens, but nothing is encrypted.

## Rules that must always hold
1. My balance is never told to erase until a verified copy of the calibration that it holds is saved.
2. A saved copy is never changed or lost, even if the server crashes.
3. Every value means exactly the same after the update. One that would overflow or lose precision stops the update, and is named.
4. My balance never receives another instrument's values, however its update is interrupted and resumed.
5. My balance is never told to activate until it has read back exactly what was built for it.
6. The account shows every field, old and new, as it was really converted.

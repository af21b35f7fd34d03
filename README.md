# keepcal

A TCP server that updates the firmware of laboratory balances and keeps each one's calibration. It pulls and verifies the old calibration memory, converts it by the maker's layout tables, and sends the firmware and the new memory as one personal image, in checked blocks that can be resumed. The balance reads its values back before it may activate, and the technician gets an account of every field.

[PROTOCOL.md](PROTOCOL.md) describes the requests and the layout tables.

## Running it

    stet build
    tmp/main --listen 127.0.0.1:7070 --catalog example/catalog --tokens example/tokens

It saves its data in ./data, or in the folder that `--data` names. It reads the catalog and the tokens at startup, and won't start if either has a mistake. Nothing is encrypted, so use a trusted network or a tunnel.

This plays a technician and a balance, in bash:

```bash
exec 3<>/dev/tcp/127.0.0.1/7070 4<>/dev/tcp/127.0.0.1/7070
technician() { echo "$*" >&3; read -r reply <&3; echo "$reply"; }
balance() { echo "$*" >&4; read -r reply <&4; echo "$reply"; }
old=ca014231303031000000ff858010ff0600d71755
new=ca024231303031000000000000200001f4cfffff3cf658011effffff8425edfc
digest=9980e69975df1b1dd37c56d88defc89b90ddb9b5dde6a784a71558146a373701

technician TECHNICIAN ann example-token-of-ann
technician ORDER B1001 MX5 2.0; id=${reply#OK }
balance BALANCE B1001 example-token-of-B1001
balance MEMORY $id MX5 1.4 $old      # OK saved
balance IMAGE $id                    # OK 17 32 1, and the digest
balance ERASE $id $old               # OK erase
balance BLOCK $id 0                  # OK, the image, and its check
balance READBACK $id $digest $new    # OK activate
balance RUNNING $id MX5 2.0          # OK done
technician ACCOUNT B1001 $id; head -n 5 <&3
```

The account has lines such as these:

    zero moved,widened,rescaled: -12.3 mg (-123 in int16 at 10, step 0.1 mg) -> -12.3 mg (-12300 in int32 at 16, step 0.001 mg)
    warmup added: none -> 30 min (30 in uint8 at 24, step 1 min)

## What's proved

These are about the server's decisions and its saved data. They take the maker's tables to be right, and the storage library to work as documented.

- A memory is saved only if its size, checksum, signature and serial number are right.
- Erasing is allowed only if the memory that the balance reports is byte for byte the saved copy, and its image is saved too.
- A saved copy, account or image is never changed or removed. An update skips no stage, and is never reopened.
- An image holds its instrument's serial number and every value of that instrument's saved copy, each meaning exactly the same. So there's no image if a value would overflow or lose precision. Rescaling refuses a value only if the new field can't hold it, and gives the right one of those two reasons.
- A block holds nothing but the release's firmware and the memory that was saved for that instrument and that update.
- A read-back allows activation only if its memory and digest are those of the image.
- The account of a conversion that succeeds has every field, with the numbers that are really in the two memories.
- No index or sum in this program's own code can go out of range. A few explicit panics remain, such as for a saved row whose companion is missing.

## What's only tested

- Signing in, which ties a connection to its instrument, and the parsing of requests and wording of replies. That includes which fields a refusal names, and the account's text.
- The checksums and digests themselves, and that an update isn't resumed with a different firmware file.
- That good updates go through, that a reply waits for the disk, and that updates resume after crashes, power losses and disk faults.
- Races between clients, a hundred balances at once, and the largest sizes.

That an instrument has only one open update is checked on every change. The server can't see what a balance really does, so the balance has to keep the rules in PROTOCOL.md.

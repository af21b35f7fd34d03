# Upgrading from an earlier keepcal

You need this page only if you already have a data folder or a catalog from an earlier version.

## The data

Back up the data folder first, if you may need to go back. This server opens an earlier server's data, but an earlier one may refuse what this one saves.

Updates that are under way go on with the images that were built for them, unless those are now out of date. Updates that an earlier server stopped can be approved like any other.

## The catalog

The server won't start until each layout.json has these keys where it needs them, as example/catalog/MX5/2.0 does:

    "unused": [{ "offset": 25, "size": 3 }],
    "firmware_sha256": "0e63c059686d617623efb80a485202b7438eaf37e053ea71e6ec73cd1668b719"

- **`unused`** lists the bytes that aren't in the signature, the serial number, a field or the checksum. The server names the first one that's left out. Look it up in the maker's table before you call it unused, since it may be a field that's missing.
- **`firmware_sha256`** is needed if the release has a firmware.bin. Copy the digest that the maker publishes. One that's worked out from your own copy would pass even if that copy is damaged.

If you find that a field was missing or a firmware file was damaged, end the open updates that used it, by `RECALL`, `CANCEL` or `ABANDON`, before their balances reconnect. Then order them again. For an update that's done, the saved copy still has the missing field's bytes.

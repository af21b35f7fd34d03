{
  "size": 32,
  "byte_order": "little",
  "signature": "ca02",
  "serial": { "offset": 2, "size": 10 },
  "checksum": "crc32",
  "fields": [
    { "name": "span", "offset": 12, "type": "uint32", "step": "1/16777216" },
    { "name": "zero", "offset": 16, "type": "int32", "step": "0.001", "unit": "mg" },
    { "name": "drift", "offset": 20, "type": "int16", "step": "0.001", "unit": "ppm" },
    { "name": "reference", "offset": 22, "type": "int16", "step": "1/16", "unit": "degC" },
    { "name": "warmup", "offset": 24, "type": "uint8", "unit": "min", "default": 30 }
  ],
  "unused": [{ "offset": 25, "size": 3 }],
  "firmware_sha256": "0e63c059686d617623efb80a485202b7438eaf37e053ea71e6ec73cd1668b719"
}

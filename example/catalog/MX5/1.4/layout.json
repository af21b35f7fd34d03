{
  "size": 20,
  "byte_order": "big",
  "signature": "ca01",
  "serial": { "offset": 2, "size": 8 },
  "checksum": "crc16",
  "fields": [
    { "name": "zero", "offset": 10, "type": "int16", "step": "0.1", "unit": "mg" },
    { "name": "span", "offset": 12, "type": "uint16", "step": "1/32768" },
    { "name": "drift", "offset": 14, "type": "int16", "step": "0.01", "unit": "ppm" },
    { "name": "reference", "offset": 16, "type": "int16", "step": "0.1", "unit": "degC" }
  ]
}

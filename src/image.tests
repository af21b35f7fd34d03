import sha256

test "the blocks make up the image, wherever the firmware ends" {
  firmware = Firmware(List.filled_by(each(1, 1000, 1023, 1024, 1025, 2048), at => u8(at % 251)))
  memory = List.filled_by(each(1, 24, 1024, 3000), at => u8(255 - at % 241))
  image = Image(firmware, memory)

  var received = List<u8>()
  for index in 0..image.block_count(firmware) {
    expect received.size == index * 1024
    received.append(image.block(firmware, index) else panic("a block is missing"))
  }

  expect received == firmware.bytes + memory
  expect image.digest == sha256.sha256(received)
  expect image.block(firmware, image.block_count(firmware)) is none
}

test "an image knows its own firmware" {
  image = Image(Firmware([1, 2, 3]), [4])
  expect image.was_built_on(Firmware([1, 2, 3]))
  expect not image.was_built_on(Firmware([1, 2, 4]))
}

// This is zlib's CRC-32 of "B1001 abc 7 data".
expect block_check("B1001", "abc", 7, "data") == 0x1ce6d214

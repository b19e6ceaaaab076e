import codec

// These bytes were worked out with zlib.
test "a packet is a kind, a length, a body and a CRC-32" {
  expect codec.hex(Message.refused(:bad_command).encode()) == "52000400000001aba1b1b6"
}

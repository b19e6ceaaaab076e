import codec

// These bytes were worked out with zlib.
test "a packet is a kind, a length, a body and a CRC-32" {
  expect codec.hex(Message.refused(:too_little_memory, 70_000).encode())
    == "5200080000000300011170b53335da"
}

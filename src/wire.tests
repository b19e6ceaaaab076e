import codec

// These bytes were worked out with zlib.
test "a packet is a kind, a length, a body and a CRC-32" {
  expect codec.hex(Answer.refused(:too_little_memory, 70_000).encode())
    == "5200080000000300011170b53335da"
}

fn hex(message: Message) -> Text { codec.hex(message.encode()) }

expect hex(:keep(6, 500)) == "4b001000000006000001f4000000040000000855c02f91"
expect hex(:piece(6, 128, [1, 2, 3])) == "50000b000000060000008001020306e9f0e7"
expect hex(:show(6)) == "5300040000000693b22fa1"
expect hex(:answer(:rate(8000, 12))) == "54000800001f400000000cbbfd197e"
expect hex(:drop(6)) == "4400040000000631cb8de1"

test "the sizes that the planner counts are the packets' real sizes" {
  expect Message.piece(6, 0, [1, 2, 3]).encode().size == piece_overhead + 3
  expect Message.keep(6, 500).encode().size == max_keep_size
  expect Message.show(6).encode().size == show_size
  expect Message.drop(6).encode().size == drop_size
  expect Answer.rate(8000, 12).encode().size == rate_size
}

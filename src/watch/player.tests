import /src/wire { Message }

fn stream(messages: [Message]) -> List<u8> { messages.flat_map(message => message.encode()) }

fn play(memory: Int, messages: [Message]) -> List<Event> {
  var player = Player(memory)
  player.receive(stream(messages))
}

const two_frames: List<Message> = [
  :keep(0, 3),
  :piece(0, 0, [1, 2]),
  :keep(4, 1),
  :piece(4, 0, [9]),
  :piece(0, 2, [3]),
]

test "frames are put together however the stream is split" {
  bytes = stream(two_frames + [:show(4)])
  cut = each(0..=bytes.size)
  var player = Player(4)
  expect player.receive(bytes[..cut]) + player.receive(bytes[cut..]) == [:shown(4)]
  expect player.bytes_of(0) == [1, 2, 3]
}

test "instructions that can't be obeyed are caught" {
  expect play(3, two_frames) fails :out_of_memory(4)
  expect play(4, two_frames[..4] + [:show(4)]) fails :not_arrived(0)
  expect play(4, two_frames + [:drop(0), :show(4)]) fails :not_arrived(0)
  expect play(9, two_frames + [:keep(4, 1)]) fails :kept_twice(4)
  expect play(9, [:drop(4)]) fails :not_kept(4)
  expect play(9, [:keep(0, 3), :piece(0, 1, [1])]) fails :misplaced_piece(0)
  expect play(9, [:keep(0, 1), :piece(0, 0, [1, 2])]) fails :misplaced_piece(0)
}

test "a piece with any bit flipped is caught" {
  piece = Message.piece(0, 0, [1, 2, 3]).encode()
  var damaged = copy piece
  damaged[each(0..piece.size)] ^= u8(1) << each(0..8)

  // Enough follows to fill the packet, even if it's the length that's damaged.
  var player = Player(9)
  expect player.receive(
    stream([:keep(0, 3)]) + damaged + List.filled(1 << 16, u8(0))
  ) fails :damaged_packet
}

import /src/link { Link }
import /src/wire { Answer, Message }

fn stream(messages: [Message]) -> List<u8> { messages.flat_map(message => message.encode()) }

fn play(memory: Int, messages: [Message]) -> List<Event> {
  var player = Player(memory)
  player.receive(stream(messages))
}

const two_frames: List<Message> = [
  :keep(0, 3),
  :piece(0, 0, [1, 2]),
  :keep(4, 1),
  :piece(4, 0, [9]),
  :piece(0, 2, [3]),
]

test "frames are put together however the stream is split" {
  bytes = stream(two_frames + [:show(4)])
  cut = each(0..=bytes.size)
  var player = Player(4)
  expect player.receive(bytes[..cut]) + player.receive(bytes[cut..]) == [:shown(4)]
  expect player.bytes_of(0) == [1, 2, 3]
}

test "instructions that can't be obeyed are caught" {
  expect play(3, two_frames) fails :out_of_memory(4)
  expect play(4, two_frames[..4] + [:show(4)]) fails :not_arrived(0)
  expect play(4, two_frames + [:drop(0), :show(4)]) fails :not_arrived(0)
  expect play(9, two_frames + [:keep(4, 1)]) fails :kept_twice(4)
  expect play(9, [:drop(4)]) fails :not_kept(4)
  expect play(9, [:keep(0, 3), :piece(0, 1, [1])]) fails :misplaced_piece(0)
  expect play(9, [:keep(0, 1), :piece(0, 0, [1, 2])]) fails :misplaced_piece(0)
}

test "a piece with any bit flipped is caught" {
  piece = Message.piece(0, 0, [1, 2, 3]).encode()
  var damaged = copy piece
  damaged[each(0..piece.size)] ^= u8(1) << each(0..8)

  // Enough follows to fill the packet, even if it's the length that's damaged.
  var player = Player(9)
  expect player.receive(
    stream([:keep(0, 3)]) + damaged + List.filled(1 << 16, u8(0))
  ) fails :damaged_packet
}

// A packet of every kind and length that the server sends.
fn every_packet() -> List<List<u8>> {
  answers: List<Answer> = [
    :opened(1, 1, 1),
    :refused(:full, 0),
    :seeking(0),
    :shot(1, 1, 0, 0),
    :playing(1),
    :looping(1, 0, 1, 0),
    :paused(0),
    :rate(1, 0),
  ]

  others: List<Message> = [:keep(0, 1), :keep(4, 1), :keep(1, 1), :show(0), :drop(0), :ended(0)]
  longest = Link(link.max_rate).piece_size()
  pieces = List.filled_by(longest, i => Message.piece(0, 0, List.filled(i + 1, u8(0))))
  answers.map(answer => answer.encode()) + (others + pieces).map(message => message.encode())
}

test "the first three bytes of a packet are reported just if the server never sends them" {
  headers = Set.of(every_packet().map(packet => copy packet[..3]))
  kind = each("ORGHYLZTEKPSDX\0".bytes)
  for length in 0..=0xffff {
    header: List<u8> = [kind, u8(length >> 8), u8(length & 0xff)]
    var player = Player(9)
    if headers.has(header) {
      expect player.receive(header) == []
    } else {
      expect player.receive(header) fails :damaged_packet
    }
  }
}

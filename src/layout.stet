// PROTOCOL.md's table of packets, for proofs. It's kept apart from the encoder in wire.stet, so
// that one slip can't change both.
import crc
import ./frames { references }
import ./wire { Message, Refusal }

pub spec data Fields { kind: u8, numbers: List<Int>, rest: List<u8> = [] }

pub spec fn fields(message: Message) -> Fields {
  match message {
    :answer(:opened(frame_count, rate, memory)) => Fields {
      kind: 'O',
      numbers: [frame_count, 24, rate, memory],
    }
    :answer(:refused(reason, limit)) => Fields {
      kind: 'R',
      numbers: [reason_number(reason), limit],
    }
    :answer(:seeking(frame)) => Fields { kind: 'G', numbers: [frame] }
    :answer(:shot(number, count, first, last)) => Fields {
      kind: 'H',
      numbers: [number, count, first, last],
    }
    :answer(:playing(stride)) => Fields { kind: 'Y', numbers: [stride] }
    :answer(:looping(stride, lowest, highest, bytes)) => Fields {
      kind: 'L',
      numbers: [stride, lowest, highest, bytes],
    }
    :answer(:paused(frame)) => Fields { kind: 'Z', numbers: [frame] }
    :answer(:rate(rate, stride)) => Fields { kind: 'T', numbers: [rate, stride] }
    :ended(frame) => Fields { kind: 'E', numbers: [frame] }
    :keep(frame, size) => Fields {
      kind: 'K',
      numbers: [frame, size] + references(frame).map(earlier => Int(earlier)),
    }
    :piece(frame, offset, bytes) => Fields { kind: 'P', numbers: [frame, offset], rest: bytes }
    :show(frame) => Fields { kind: 'S', numbers: [frame] }
    :drop(frame) => Fields { kind: 'D', numbers: [frame] }
  }
}

spec fn reason_number(reason: Refusal) -> Int {
  match reason {
    :bad_open_or_overlong => 1
    :full => 2
    :too_little_memory => 3
    :no_such_frame => 4
    :mistyped => 5
    :no_such_shot => 6
    :cannot_loop => 7
  }
}

pub spec fn packet(message: Message) -> List<u8> { fields(message).bytes() }

spec fn Fields.body_size(self) -> Int { 4 * @numbers.size + @rest.size }

// Whether each number fits in its 4 bytes, and the whole packet's size in 2.
pub spec fn Fields.fit(self) -> Bool {
  @body_size() + 7 < 1 << 16 and every number in @numbers { 0 <= number < 1 << 32 }
}

pub spec fn Fields.bytes(self) -> List<u8> {
  claim result.size == @body_size() + 7

  checked = [@kind] + big_endian_bytes(@body_size(), 2) + numbers_bytes(@numbers) + @rest
  checked + big_endian_bytes(Int(crc.crc32_of(0, checked)), 4)
}

spec fn numbers_bytes(numbers: [Int]) -> List<u8> {
  claim result.size == 4 * numbers.size

  last = numbers.last() else return []
  numbers_bytes(numbers[..numbers.size - 1]) + big_endian_bytes(max(last, 0), 4)
}

// A player that reads a packet from a stream finds its end and each of its fields, whatever follows
// it, and the checksum covers all of them.
pub proof fn reads_back(sent: Fields, following: [u8]) {
  require sent.fit()

  spec stream = sent.bytes() + following
  spec end = 3 + big_endian(stream[1..3])
  claim stream[0] == sent.kind and stream[end + 4..] == following
  claim every i, number in sent.numbers { big_endian(stream[3 + 4 * i..7 + 4 * i]) == number }
  claim stream[3 + 4 * sent.numbers.size..end] == sent.rest
  claim big_endian(stream[end..end + 4]) == crc.crc32_of(0, stream[..end])
}

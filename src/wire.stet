// The messages that the server sends, and their bytes. PROTOCOL.md describes them.
import crc
import ./frames { Frame, frames_per_second, references }
import ./layout

pub table Refusal      | code: u8 {
  bad_open_or_overlong | 1
  full                 | 2
  too_little_memory    | 3
  no_such_frame        | 4
  mistyped             | 5
  no_such_shot         | 6
  cannot_loop          | 7
}

pub type Answer =
  | opened(frame_count: Int, rate: Int, memory: Int)
  | refused(reason: Refusal, limit: Int)
  | seeking(frame: Frame)
  | shot(number: Int, count: Int, first: Frame, last: Frame)
  | playing(stride: Int)
  | looping(stride: Int, lowest: Frame, highest: Frame, bytes_to_send: Int)
  | paused(frame: Frame)
  | rate(rate: Int, stride: Int)

pub type Message =
  | answer(Answer)
  | keep(frame: Frame, size: Int)
  | piece(frame: Frame, offset: Int, bytes: List<u8>)
  | show(frame: Frame)
  | drop(frame: Frame)
  | ended(frame: Frame)

const envelope_size = 7  // the kind, the length and the checksum
pub const piece_overhead = envelope_size + 8
pub const max_keep_size = envelope_size + 16
pub const show_size = envelope_size + 4
pub const drop_size = envelope_size + 4
pub const rate_size = envelope_size + 8

pub fn Message.encode(self) -> List<u8> {
  proved require layout.fields(self).fit()
  claim result == layout.packet(self)
  claim never panics

  match self {
    :answer(answer) => answer.encode()
    :keep(frame, size) => packet('K', [frame, size] + references(frame))
    :piece(frame, offset, bytes) => packet('P', [frame, offset], bytes)
    :show(frame) => packet('S', [frame])
    :drop(frame) => packet('D', [frame])
    :ended(frame) => packet('E', [frame])
  }
}

pub fn Message.size(self) -> u16 {
  proved require layout.fields(self).fit()
  claim result == layout.packet(self).size
  claim never panics

  u16(@encode().size)
}

pub fn Answer.encode(self) -> List<u8> {
  proved require layout.fields(:answer(self)).fit()
  claim result == layout.packet(:answer(self))

  match self {
    :opened(frame_count, rate, memory) =>
      packet('O', [frame_count, frames_per_second, rate, memory])
    :refused(reason, limit) => packet('R', [Int(reason.code), limit])
    :seeking(frame) => packet('G', [frame])
    :shot(number, count, first, last) => packet('H', [number, count, first, last])
    :playing(stride) => packet('Y', [stride])
    :looping(stride, lowest, highest, bytes) => packet('L', [stride, lowest, highest, bytes])
    :paused(frame) => packet('Z', [frame])
    :rate(rate, stride) => packet('T', [rate, stride])
  }
}

fn packet(kind: u8, numbers: [Int], rest: [u8] = []) -> List<u8> {
  proved require layout.Fields { kind, numbers, rest }.fit()
  claim result == layout.Fields { kind, numbers, rest }.bytes()

  var bytes: List<u8> = [kind]
  bytes.put_be16(u16(4 * numbers.size + rest.size))
  for number in numbers { bytes.put_be32(u32(number)) }
  bytes.extend(rest)
  bytes.put_be32(crc.crc32(0, bytes))
  bytes
}

// The messages that the server sends, and their bytes. PROTOCOL.md describes them.
import crc
import ./frames { frames_per_second }

pub table Refusal   | code: u8 {
  bad_command       | 1
  full              | 2
  too_little_memory | 3
}

pub type Message = opened(frame_count: Int) | refused(reason: Refusal, limit: Int)

pub fn Message.encode(self) -> List<u8> {
  match self {
    :opened(frame_count) => packet('O', [frame_count, frames_per_second])
    :refused(reason, limit) => packet('R', [Int(reason.code), limit])
  }
}

fn packet(kind: u8, numbers: [Int]) -> List<u8> {
  var bytes: List<u8> = [kind]
  bytes.put_be16(u16(4 * numbers.size))
  for number in numbers { bytes.put_be32(u32(number)) }
  bytes.put_be32(crc.crc32(0, bytes))
  bytes
}

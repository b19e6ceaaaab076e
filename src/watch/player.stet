// A strict player, which obeys the server's packets and fails on any that it couldn't. It's written
// from PROTOCOL.md and shares no code with the server, so that tests can use it as a judge.
import crc

// What a viewer would notice.
pub type Event =
  | opened(frame_count: Int, rate: Int)
  | refused(reason: Int, limit: Int)
  | seeking(frame: Int)
  | shot(number: Int, count: Int, first: Int, last: Int)
  | playing(stride: Int)
  | looping(stride: Int, lowest: Int, highest: Int, bytes_to_send: Int)
  | paused(frame: Int)
  | rate(rate: Int, stride: Int)
  | shown(frame: Int)
  | ended(frame: Int)

pub type Violation =
  | damaged_packet
  | out_of_memory(frame: Int)
  | kept_twice(frame: Int)
  | not_kept(frame: Int)
  | misplaced_piece(frame: Int)
  | not_arrived(frame: Int)

type Kept { size: Int, references: List<Int>, bytes: List<u8> = [] }

pub type Player {
  memory: Int,
  pub readonly used: Int = 0,
  pub readonly bytes_received: Int = 0,
  pub readonly frame_bytes_received: Int = 0,  // just those in pieces, without their headers
  frames: Map<Int, Kept> = Map(),
  unread: List<u8> = [],  // the start of a packet
}

pub fn Player.new(memory: Int) -> Player { Player { memory } }

pub fn Player.bytes_of(self, frame: Int) -> List<u8>? { (try @frames.get(frame)).bytes }

// Takes the next bytes of the stream, which may end in the middle of a packet.
pub fn Player.receive(edit self, bytes: [u8]) -> List<Event> fails Violation {
  @bytes_received += bytes.size
  stream = @unread + bytes
  var events = List<Event>(), start = 0
  while stream.be16(start + 1) is some(length) {
    // The checksum can't be found by a damaged length, and the bytes for it may never come.
    if not can_have(stream[start], length) { fail :damaged_packet }
    end = start + 3 + Int(length)
    checksum = stream.be32(end) else break
    if checksum != crc.crc32(0, stream[start..end]) { fail :damaged_packet }
    if @obey(stream[start], stream[start + 3..end]) is some(event) { events.push(event) }
    start = end + 4
  }

  @unread = stream[start..]
  events
}

// Whether a packet of this kind can have a body of this length.
table can_have(kind: u8, length: u16) -> Bool {
  'G' or 'Y' or 'Z' or 'E' or 'S' or 'D' | 4             => true
  'R' or 'T'                             | 8             => true
  'O' or 'H' or 'L'                      | 16            => true
  'K'                                    | 8 or 12 or 16 => true
  'P'                                    | 9..=1393      => true
  _                                      | _             => false
}

fn Player.obey(edit self, kind: u8, body: [u8]) -> Event? fails Violation {
  number_count = if kind == 'P' { 2 } else { body.size / 4 }
  numbers =
    List.filled_by(number_count, i => Int(body.be32(4 * i) else panic("its length was checked")))
  match (kind, numbers[..]) {
    ('O', [frame_count, _, rate, _]) => return :opened(frame_count, rate)
    ('G', [frame]) => return :seeking(frame)
    ('H', [number, count, first, last]) => return :shot(number, count, first, last)
    ('R', [reason, limit]) => return :refused(reason, limit)
    ('Y', [stride]) => return :playing(stride)
    ('L', [stride, lowest, highest, bytes]) => return :looping(stride, lowest, highest, bytes)
    ('Z', [frame]) => return :paused(frame)
    ('T', [rate, stride]) => return :rate(rate, stride)
    ('E', [frame]) => return :ended(frame)
    ('K', [frame, size, ..]) => @keep(frame, Kept { size, references: numbers[2..] })
    ('P', [frame, offset]) => @add_piece(frame, offset, body[8..])
    ('D', [frame]) => @used -= (@frames.swap_remove(frame) else fail :not_kept(frame)).size
    ('S', [frame]) => {
      @decode(frame)
      return :shown(frame)
    }
    else => panic("its kind and length were checked")
  }

  none
}

fn Player.keep(edit self, frame: Int, take kept: Kept) fails Violation {
  if @frames.has(frame) { fail :kept_twice(frame) }
  if kept.size > @memory - @used { fail :out_of_memory(frame) }
  @used += kept.size
  @frames[frame] = kept
}

fn Player.add_piece(edit self, frame: Int, offset: Int, bytes: [u8]) fails Violation {
  edit kept = @frames.get(frame) else fail :not_kept(frame)
  if offset != kept.bytes.size or offset + bytes.size > kept.size { fail :misplaced_piece(frame) }
  kept.bytes.extend(bytes)
  @frame_bytes_received += bytes.size
}

// There's no picture to make, so this only looks for all that a decoder would read.
fn Player.decode(self, frame: Int) fails Violation {
  var found = Set<Int>(), waiting: List<Int> = [frame]
  while waiting.pop() is some(next) {
    kept = @frames.get(next) else fail :not_arrived(next)
    if kept.bytes.size < kept.size { fail :not_arrived(next) }
    if found.add(next) { waiting.extend(kept.references) }
  }
}

// The lines that a player sends.
import ./planner { Speed, Thousandths }

pub const max_line_size = 256

// A player's first line, which states its link rate in bytes a second, and its memory in bytes.
pub data Open { rate: Int, memory: Int } where rate >= 1

pub table Direction | sign: Int {
  forward           | 1
  back              | -1
}

pub type Command = seek(frame: Int) | step(Direction) | play(Speed) | pause

pub fn parse_open(line: [u8]) -> Open? {
  ["open", rate, memory] = (try line.utf8()).words().list() else return none
  bytes_per_second = try rate.parse_digits(10)
  if bytes_per_second == 0 { return none }
  Open { rate: bytes_per_second, memory: try memory.parse_digits(10) }
}

pub fn parse(line: [u8]) -> Command? {
  match (try line.utf8()).words().list() {
    ["seek", frame] => :seek(try frame.parse_digits(10))
    ["step", direction] => :step(try Direction.from_name(direction))
    ["play", speed] => :play(try Speed.of(try Thousandths.read(speed)))
    ["pause"] => :pause
    else => none
  }
}

expect parse_open("open 8000 200000") == Open { rate: 8000, memory: 200_000 }
expect parse_open(each("", "open 8000", "open 0 200000", "open 8000 -1", "open a b")) is none

expect parse("seek 12") == :seek(12)
expect parse("step back") == :step(:back)
expect parse(each("step", "step up", "seek", "seek -1", "seek 1 2", "open 8000 200000")) is none
expect parse("play -0.25") == :play(-0.25)
expect parse("play {each("0", "-0.000", "0.0001", "1000001", "fast", "9".repeat(30))}") is none

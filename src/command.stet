// The lines that a player sends.

pub const max_line_size = 256

pub type Rate = Int where it >= 1  // in bytes a second

// A player's first line, which states its link rate and its memory in bytes.
pub data Open { rate: Rate, memory: Int }

pub fn parse_open(line: [u8]) -> Open? {
  ["open", rate, memory] = (try line.utf8()).words().list() else return none
  Open { rate: try Rate.of(try rate.parse_digits(10)), memory: try memory.parse_digits(10) }
}

expect parse_open("open 8000 200000") == Open { rate: 8000, memory: 200_000 }
expect parse_open(each("", "open 8000", "open 0 200000", "open 8000 -1", "open a b")) is none

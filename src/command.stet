// The lines that a player sends.
import ./shots { ShotName }
import ./speed { Speed, Thousandths }

pub const max_line_size = 256

// Bytes a second, which may be more than the server will use.
pub type StatedRate = Int where it >= 1

// A player's first line, which states its link rate in bytes a second, and its memory in bytes.
pub data Open { rate: Int, memory: Int } where rate >= 1

pub table Direction | sign: Int {
  forward           | 1
  back              | -1
}

pub type Command =
  | seek(frame: Int)
  | step(Direction)
  | shot(ShotName)
  | play(Speed, end: Int?)
  | loop_frames(Speed, first: Int, last: Int)
  | loop_shot(Speed)
  | pause
  | rate(StatedRate)

// Whether `line` is `open RATE MEMORY`, with these numbers.
pub spec fn states(line: [u8], rate: Int, memory: Int) -> Bool {
  line.word_list() is [word, first, second]
    and word == "open"
    and is_number(first, rate)
    and is_number(second, memory)
}

// Whether `line` is PROTOCOL.md's wording of `given`.
pub spec fn spells(line: [u8], given: Command) -> Bool {
  words = line.word_list()
  match given {
    :seek(frame) => words is [word, number] and word == "seek" and is_number(number, frame)
    :step(:forward) => words is [word, way] and word == "step" and way == "forward"
    :step(:back) => words is [word, way] and word == "step" and way == "back"
    :shot(:number(shot)) => words is [word, number] and word == "shot" and is_number(number, shot)
    :shot(:next) => words is [word, way] and word == "shot" and way == "next"
    :shot(:back) => words is [word, way] and word == "shot" and way == "back"
    :play(speed, none) => words is [word, number] and word == "play" and is_speed(number, speed)
    :play(speed, some(end)) => {
      words is [word, number, to, frame]
        and word == "play"
        and is_speed(number, speed)
        and to == "to"
        and is_number(frame, end)
    }
    :loop_frames(speed, first, last) => {
      words is [word, number, low, high]
        and word == "loop"
        and is_speed(number, speed)
        and is_number(low, first)
        and is_number(high, last)
    }
    :loop_shot(speed) => words is [word, number] and word == "loop" and is_speed(number, speed)
    :pause => words is [word] and word == "pause"
    :rate(rate) => words is [word, number] and word == "rate" and is_number(number, rate)
  }
}

// Any run of digits is a number. One that's far beyond every limit stands for the largest Size.
spec fn is_number(word: [u8], number: Int) -> Bool {
  word.size > 0
    and (every byte in word { '0' <= byte <= '9' })
    and number == min(value_of_digits(word, 10), Size.largest())
}

spec fn is_speed(word: [u8], speed: Speed) -> Bool {
  word.size <= 1 << 48 and word.utf8() is some(text) and Thousandths.read(text) == speed
}

pub fn parse_open(line: [u8]) -> Open? {
  claim if result is some(open) { states(line, open.rate, open.memory) }
  claim every open: Open {
    if line.is_ascii() and states(line, open.rate, open.memory) { result == open }
  }

  ["open", rate, memory] = (try line.utf8()).words().list() else return none
  bytes_per_second = try rate.parse_size_clamped()
  if bytes_per_second == 0 { return none }
  Open { rate: bytes_per_second, memory: try memory.parse_size_clamped() }
}

pub fn parse(line: [u8]) -> Command? {
  claim if result is some(given) { spells(line, given) }
  claim every given: Command {
    if line.is_ascii() and spells(line, given) { result == given }
  }

  claim never panics

  match (try line.utf8()).words().list() {
    ["seek", frame] => :seek(try frame.parse_size_clamped())
    ["step", direction] => :step(try Direction.from_name(direction))
    ["shot", "next"] => :shot(:next)
    ["shot", "back"] => :shot(:back)
    ["shot", number] => :shot(:number(try number.parse_size_clamped()))
    ["play", speed] => :play(try parse_speed(speed), none)
    ["play", speed, "to", end] => :play(try parse_speed(speed), some(try end.parse_size_clamped()))
    ["loop", speed, first, last] => :loop_frames(
      try parse_speed(speed),
      try first.parse_size_clamped(),
      try last.parse_size_clamped(),
    )
    ["loop", speed] => :loop_shot(try parse_speed(speed))
    ["pause"] => :pause
    ["rate", rate] => :rate(try StatedRate.of(try rate.parse_size_clamped()))
    else => none
  }
}

fn parse_speed(word: Str) -> Speed? { Speed.of(try Thousandths.read(word)) }

expect parse_open("open 8000 200000") == Open { rate: 8000, memory: 200_000 }
expect parse_open(each("", "open 8000", "open 0 200000", "open 8000 -1", "open a b")) is none

expect parse("seek 12") == :seek(12)
expect parse("step back") == :step(:back)
expect parse(each("step", "step up", "seek", "seek -1", "seek 1 2", "open 8000 200000")) is none
expect parse("shot 0") == :shot(:number(0))
expect parse(each("shot", "shot -1", "shot forward", "shot next 2")) is none
expect parse("play -0.25") == :play(-0.25, none)
expect parse("play 2 to 90") == :play(2, 90)

expect parse(each("play 1 to", "play to 90", "play 0 to 90", "play 1 to -1", "play 1 at 90"))
  is none

expect parse("play {each("0", "-0.000", "0.0001", "1000001", "fast", "9".repeat(30))}") is none
expect parse("loop 1") == :loop_shot(1)
expect parse("loop -0.5 60 50") == :loop_frames(-0.5, 60, 50)

expect parse(each("loop", "loop 0", "loop 0 1 9", "loop 1 5", "loop 1 -1 5", "loop 1 5 9 12"))
  is none

expect parse("rate 8000") == :rate(8000)
expect parse(each("rate", "rate 0", "rate -5", "rate +5", "rate 1.5", "rate 8000 300000")) is none

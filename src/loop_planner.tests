import random
import ./samples { draw_speed, three_minutes }

fn lap_for(rate: Int, memory: Int, speed: Speed, first: Frame, last: Frame) -> (Int, Int, Int)? {
  lap = try choose_lap(three_minutes, Budget { link: Link(rate), memory }, speed, first, last)
  (lap.stride, lap.lowest, lap.highest)
}

// The frames from 861 to 938 and all that they depend on take 186,915 bytes.
test lap_for {
  1_000_000, 186_915, 1, 861, 938   => (1, 861, 938)
  1_000_000, 186_914, 1, 861, 938   => (2, 862, 938)
  6231, 300_000, -1, 861, 938       => (1, 861, 938)
  6230, 300_000, -1, 861, 938       => (2, 862, 938)
  4000, 300_000, 1, 861, 938        => (4, 864, 936)
  1_000_000, 300_000, 5, 100, 130   => (6, 102, 126)
  1_000_000, 300_000, 1, 0, 4320    => (288, 0, 4320)
  1_000_000, 300_000, 100, 190, 400 => (192, 192, 384)
  1_000_000, 300_000, 4320, 0, 4320 => (4320, 0, 4320)
  1_000_000, 300_000, 1, 4319, 4320 => (1, 4319, 4320)
  1_000_000, 300_000, 1, 60, 50     => none
  1_000_000, 300_000, 1, 50, 50     => none
  1_000_000, 300_000, 60, 50, 60    => none
  1, 300_000, 1, 0, 4320            => none
}

// The rule as it's worded, which tries every stride and follows every reference.
fn plain_lap_for(
  rate: Int,
  memory: Int,
  speed: Speed,
  first: Frame,
  last: Frame,
) -> (Int, Int, Int)? {
  for stride in 1..=last {
    if 48 % stride != 0 and stride % 48 != 0 { continue }
    if 24 * speed.units.abs() > 24 * stride * 1000 { continue }
    shown = List
      .filled_by(last + 1, frame => Frame(frame))
      .filter(frame => frame >= first and frame % stride == 0)
    var needed = Set<Frame>(), waiting = copy shown
    while waiting.pop() is some(frame) {
      if needed.add(frame) { waiting.extend(frames.references(frame)) }
    }

    size = needed.keys().sum(frame => three_minutes.size_of(frame))
    if shown.size >= 2 and size <= memory and size <= 30 * rate {
      return (stride, shown[0], shown[shown.size - 1])
    }
  }

  none
}

test "a loop's stride is the shortest that the rule allows" (seed: Int) {
  var rng = random.new(seed)
  for _ in 0..5 {
    speed = draw_speed(edit rng, [0.001, -0.5, 1, -1, 1.001, 5, -24, 48, 48.001, -100])
    rate = 1 + rng.below(1 << rng.between(9, 17))
    memory = three_minutes.min_memory + rng.below(1 << rng.between(1, 20))
    first = rng.below(4321)
    last = min(max(first - 2, 0) + rng.below(1 << rng.between(2, 12)), 4320)
    expect lap_for(rate, memory, speed, first, last)
      == plain_lap_for(rate, memory, speed, first, last)
  }
}

fn thinned(
  rate: Int,
  speed: Speed,
  stride: Int,
  lowest: Frame,
  highest: Frame,
) -> (Int, Int, Int)? {
  lap = try thin_lap(Link(rate), speed, Lap { stride, lowest, highest })
  (lap.stride, lap.lowest, lap.highest)
}

test thinned {
  264, 1, 1, 861, 938   => (1, 861, 938)
  263, -1, 1, 861, 938  => (2, 862, 938)
  132, 0.5, 1, 861, 938 => (1, 861, 938)
  60, 1, 1, 861, 938    => (6, 864, 936)
  60, 1, 4, 864, 936    => (8, 864, 936)
  6, 1, 1, 861, 938     => (48, 864, 912)
  5, 1, 1, 861, 938     => none
  263, 1, 1, 0, 1       => none
  1, 1, 96, 0, 4320     => (288, 0, 4320)
}

// Follows the references one by one.
fn reachable(frame: Frame) -> Set<Frame> {
  var found = Set<Frame>(), waiting: List<Frame> = [frame]
  while waiting.pop() is some(next) {
    if found.add(next) { waiting.extend(references(next)) }
  }

  found
}

expect needs(48) == [48]
expect needs(57) == [48, 52, 56, 60, 58, 57]
expect needs(47) == [0, 4, 8, 12, 16, 20, 24, 28, 32, 36, 40, 44, 48, 46, 47]

test "a frame needs just what its references lead to, each after its own references" {
  frame = each(0..=2 * key_interval) + each(0, max_frame - 2 * key_interval)
  needed = needs(frame)
  expect needed.sorted() == reachable(frame).keys().sorted()
  for at, one in needed {
    expect references(one).all(earlier => needed[..at].has(earlier))
  }
}

test "a frame's users are the frames that need it" {
  for shown in 0..=3 * key_interval {
    needed = reachable(shown)
    for frame in 0..=4 * key_interval { expect is_needed_by(frame, shown) == needed.has(frame) }
  }
}

import ./samples { minute }

// Takes the frames one by one.
fn all_needed(lap: Lap) -> Set<Frame> {
  var needed = Set<Frame>()
  for shown in lap.lowest..=lap.highest by lap.stride { needed.extend(frames.needs(shown)) }
  needed
}

test "a lap needs just its frames and what they depend on, and those make up its size" {
  last = each(197, 240, 1439, 1440)
  lap = Lap.between(each(0, 1, 47), last, each(1, 2, 3, 16, 48, 96)) else panic("too few frames")
  needed = all_needed(lap)
  for frame in 0..=1440 { expect lap.needs(frame) == needed.has(frame) }
  size = needed.keys().sum(frame => minute.size_of(frame))
  expect lap.fits(minute, size) and not lap.fits(minute, size - 1)
}

test "the bytes to send leave out those that the player holds, even of part of a frame" {
  lap = Lap { stride: 48, lowest: 48, highest: 144 }
  var held = Memory(100_000)
  for frame in [0, 48, 52] {
    held.record(:keep(frame, minute.size_of(frame)))
    held.record(:piece(frame, 0, [1, 2, 3]))
  }

  expect lap.bytes_to_send(minute, held, 100_000)
    == [48, 96, 144].sum(frame => minute.size_of(frame)) - 3
}

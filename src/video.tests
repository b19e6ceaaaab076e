test "a seed repeats its video, and another seed makes another" {
  expect make_up(1, 7) == make_up(1, 7)
  expect make_up(1, 7) != make_up(1, 8)
}

test "a key frame is larger than the frames that follow it" (seed: Int) {
  video = make_up(1, seed)
  expect video.frame_count() == 1441
  for frame in 1..key_interval { expect video.size_of(frame) < video.size_of(0) }
}

test "the least memory is what the hungriest frame needs" {
  var sizes = List<FrameSize>.filled(49, 1000)
  sizes[45] = 3000
  expect Video(sizes).min_memory == 14 * 1000 + 3000
}

test "a frame's bytes don't depend on how it's cut, and aren't another frame's" (cut: u8) {
  video = make_up(1, 1)
  whole = video.bytes_of(48, 0, 1000)
  expect video.bytes_of(48, 0, 3 * Int(cut)) + video.bytes_of(48, 3 * Int(cut), 1000 - 3 * Int(cut))
    == whole
  expect video.bytes_of(96, 0, 1000) != whole
}

// Members know a match by its seed, and many tests name its frames, so the generator mustn't drift.
// The last sum weighs each size by its frame's number, to catch sizes that change places.
test "a seed always makes the same frames" {
  totals = [1, 2, -7].map(seed => make_up(3, seed).sizes.sum(size => Int(size)))
  expect totals == [5_017_405, 4_772_199, 4_652_325]
  video = make_up(3, 1)
  expect List.filled_by(4321, frame => frame * video.size_of(frame)).sum() == 10_832_226_016
}

// The twelfth has a second strike at 3534, before the coins are at rest.
test "a shot lasts for as long as the coins move" {
  expect make_up(3, 1).shots.map(shot => (shot.first, shot.last)) == [
    (307, 366),
    (404, 464),
    (861, 938),
    (1041, 1089),
    (1202, 1261),
    (1331, 1379),
    (1484, 1539),
    (1580, 1659),
    (2474, 2547),
    (2753, 2820),
    (3373, 3417),
    (3481, 3620),
    (3977, 4046),
    (4102, 4147),
  ]
}
